import shading { Vec2, direction, mix, vec2 }
import ../sketch { Sketch }

const joints = 17

pub fn sketch() -> Sketch {
  var fern = Sketch {}, at = vec2(-8, 86)
  for joint in 0..joints {
    along = F32(joint) / joints
    angle = -1.62 + along * along * 1.05
    next = at + direction(angle) * mix(14.5, 6, along)
    fern.line(at, next, mix(1.9, 0.9, along))
    reach = 74 * (1 - along) * min(0.55 + along * 2.6, 1) + 3
    if joint > 1 { add_leaf(edit fern, at, angle - 1.3, reach, curl: 0.04) }
    if joint > 0 {
      add_leaf(edit fern, at.mix(next, 0.5), angle + 1.45, reach, curl: -0.035)
    }

    at = next
  }

  fern
}

fn add_leaf(edit fern: Sketch, base: Vec2, first_angle: F32, reach: F32, curl: F32 = 0) {
  var at = base
  pairs = (reach / 5).to_int_clamped(1, 20)
  for pair in 0..pairs {
    (angle, taper) = (first_angle + F32(pair) * curl, 1 - F32(pair) / F32(pairs))
    next = at + direction(angle) * 5
    fern.line(at, next, 0.9)
    for side in [F32(-1), 1] {
      fern.line(next, next + direction(angle + side) * (taper * reach * 0.075), 0.7 + taper * 0.6)
    }

    at = next
  }
}
