// The slides that come with the darkroom.
import shading { Vec2, direction, mix, vec2 }
import ./slide { Slide }

pub fn fern() -> Slide {
  var slide = Slide.smoked(), at = vec2(72, 180)
  for joint in 0..17 {
    along = F32(joint) / 17
    angle = -1.62 + along * along * 1.15
    next = at + direction(angle) * mix(14, 6, along)
    slide.stroke(at, next, mix(1.9, 0.9, along))
    reach = 58 * (1 - along) * min(0.55 + along * 2.6, 1) + 3
    if joint > 1 { add_leaf(edit slide, at, angle - 1.25, reach, curl: 0.05) }
    if joint > 0 {
      add_leaf(edit slide, at.mix(next, 0.5), angle + 1.45, reach, curl: -0.04)
    }

    at = next
  }

  slide
}

fn add_leaf(edit slide: Slide, base: Vec2, first_angle: F32, reach: F32, curl: F32 = 0) {
  var at = base
  joints = (reach / 5).to_int_clamped(1, 20)
  for joint in 0..joints {
    (angle, taper) = (first_angle + F32(joint) * curl, 1 - F32(joint) / F32(joints))
    next = at + direction(angle) * 5
    slide.stroke(at, next, 0.9)
    for side in [F32(-1), 1] {
      tip = next + direction(angle + side) * (taper * reach * 0.095)
      slide.stroke(next, tip, 0.7 + taper * 0.7)
    }

    at = next
  }
}
