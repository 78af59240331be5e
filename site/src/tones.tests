import shading { vec2 }

// A photograph of five equal upright bands, from black to white.
pub fn bands() -> Slide {
  greys: [u8] = [0, 64, 128, 191, 255]
  Slide.of_pixels(List.filled_by(4 * spots.count, k => {
    greys[(2 * (k / 4 % spots.across) + 1) * greys.size / (2 * spots.across)]
  }))
}

// Every level lies in the two rows in the middle of the dish, from (32, 95) on.
fn spot_of(level: Int) -> Int {
  spots.under(vec2(F32(32 + level % 128), F32(95 + level / 128)))
}

fn depth_of_each(levels: [u8], polarity: Polarity) -> List<F32> {
  var slide = Slide { clarity: List.filled(spots.count, levels[0]) }
  for k, level in levels { slide.clarity[spot_of(k)] = level }
  found = depths(slide, polarity)
  List.filled_by(levels.size, k => found[spot_of(k)])
}

test "every level of clarity asks for its own depth, in order, from bare paper to the deepest" {
  levels = List.filled_by(256, level => u8(level))
  for rising in [depth_of_each(levels, :negative), depth_of_each(levels.reversed(), :positive)] {
    expect rising[0] == 0 and rising[255] == 1
    for k in 1..256 { expect rising[k - 1] < rising[k] }
  }
}

test "any two greys of a photograph that are a quarter of the range apart ask for unlike depths" {
  photo = Slide.of_pixels(List.filled_by(4 * spots.count, k => u8(k / 4 % 256)))
  levels = photo.clarity[..256]
  for rising in [depth_of_each(levels, :negative), depth_of_each(levels.reversed(), :positive)] {
    for k in 64..256 {
      expect rising[k] > max(rising[k - 64] * 1.3, rising[k - 64] + 0.1)
    }
  }
}

test "a faint slide is printed with the whole range" {
  expect depth_of_each([100, 120], :positive) == [1, 0]
  expect depth_of_each([100, 120], :negative) == [0, 1]
}

test "a slide is even until it's marked somewhere over the dish, and then it asks for green" {
  var slide = Slide { clarity: List.filled(spots.count, each(0, 90, 255)) }
  polarity = each(Polarity.all)
  slide.stroke(vec2(5, 5), vec2(15, 5), 4, clarity: 0.6)
  expect is_even(slide) and depths(slide, polarity).all(depth => depth == 0)
  slide.stroke(vec2(96, 187), vec2(96, 187), 1, clarity: 0.6)
  expect not is_even(slide) and depths(slide, polarity).max() == 1
  expect depths(slide, polarity)[spots.under(vec2(10, 5))] == 0
}
