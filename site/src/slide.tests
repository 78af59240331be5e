import shading { vec2 }

fn Slide.at(self, x: F32, y: F32) -> u8 { @clarity[spots.under(vec2(x, y))] }

test "a stroke clears the glass along its length, and nowhere else" {
  var slide = Slide.smoked()
  slide.stroke(vec2(120, 50), vec2(20, 50), 4)
  expect [slide.at(18, 50), slide.at(70, 52), slide.at(122, 50)] == [255, 255, 255]
  expect [slide.at(14, 50), slide.at(70, 55), slide.at(50, 70)] == [0, 0, 0]
}

test "a dot of soot covers clear glass" {
  var slide = Slide.smoked().inverted()
  slide.stroke(vec2(30, 40), vec2(30, 40), 3, clarity: 0)
  expect slide.at(30, 40) == 0 and slide.at(36, 40) == 255
}

test "a stroke from anywhere touches just the spots that are near it" (x: i16, y: i16, size: u8) {
  (from, to, radius) = (vec2(F32(x), F32(y)), vec2(100, 80), F32(size) / 8)
  var slide = Slide.smoked()
  slide.stroke(from, to, radius)
  for spot, level in slide.clarity {
    beyond = distance_to_line(spots.middle_of(spot), from, to) - radius
    expect beyond.abs() < 0.6 or level == (if beyond < 0 { 255 } else { 0 })
  }
}

fn grays(level_at: fn(Int) -> u8) -> List<u8> {
  List.filled_by(4 * spots.count, k => level_at(k / 4))
}

test "a dull photograph is stretched from soot to clear glass, and a blank one is all soot" {
  expect Slide.of_pixels(grays(spot => u8(100 + spot % 3 * 20))).clarity[..3] == [0, 64, 255]
  expect Slide.of_pixels(grays(_ => 200)) == Slide.smoked()
}
