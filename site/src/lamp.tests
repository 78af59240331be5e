import shading { vec2 }

fn powers(lamp: Lamp, first_beat: F32, ticks: Size) -> List<F32> {
  var beat = first_beat
  List.filled_by(ticks, _ => {
    beat = lamp.beat_after(beat)
    lamp.power(beat)
  })
}

test "a lamp at three hertz goes dark three times a second" {
  levels = powers(Lamp { hertz: 3 }, 0, ticks_per_second)
  expect List.filled_by(levels.size - 1, k => levels[k] > 0.5 >= levels[k + 1]).count(fell => fell)
    == 3
}

test "a lamp that's made steady in the dark comes back to its full brightness" {
  expect powers(Lamp { stops: 2 }, 0.5, 30)[15..].all(power => power == 4)
}

test "the light is bright under clear glass, dim beside it and faint far away" {
  var slide = Slide.smoked()
  slide.stroke(vec2(40, 120), vec2(40, 120), 20)
  surface = light_through(project(slide), 1)
  expect surface[spots.under(vec2(40, 120))] >= usual_light - 1
  expect 255 < surface[spots.under(vec2(62, 120))] < 400
  expect 224 <= surface[spots.under(vec2(120, 40))] <= 225
}

test "at any setting and all through a beat, the glass passes its share of the lamp's light" (
  setting: Lamp,
) {
  shares: [F32] = [soot_leak, 0.5, 1]
  for power in powers(setting, 0, 10 * ticks_per_second) {
    for k, light in light_through(shares, power) {
      expect (F32(light) - shares[k] * power * usual_light).abs() <= 1
    }
  }
}
