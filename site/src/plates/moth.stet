import math { pi }
import shading { Vec2, direction, mix, sin, vec2 }
import ../sketch { Sketch }

const shoulder = vec2(4, -12)

pub fn sketch() -> Sketch {
  var moth = Sketch {}
  add_wing(edit moth, -0.5, 0.2, 8, across => mix(78, 56, across) + sin(across * pi) * 3)
  add_wing(edit moth, 0.42, 1.22, 7, across => 50 + sin(across * pi) * 12)
  moth.curve((3.5, 1.4), t => vec2(27 - sin(t * pi) * 4 + t * t * 12, 44 + t * 32))
  add_eye(edit moth, vec2(52, -21), 8)
  add_eye(edit moth, vec2(33, 20), 7)
  add_antenna(edit moth)
  moth.mirror()

  moth.line(vec2(0, -20), vec2(0, 26), 7, clarity: 0)
  moth.dot(vec2(0, -25), 3.8)
  moth.line(vec2(0, -15), vec2(0, -6), 5)
  for ring in 0..7 {
    (y, half_width) = (3 + F32(ring) * 5, 3.4 - F32(ring) * 0.5)
    moth.line(vec2(-half_width, y), vec2(half_width, y), 1.7)
  }

  moth
}

// A wing is a fan of strokes, and the gaps between them are its veins.
fn add_wing(
  edit moth: Sketch,
  first_angle: F32,
  last_angle: F32,
  rays: Size,
  reach: fn(F32) -> F32,
) {
  for ray in 0..rays {
    across = F32(ray) / F32(rays - 1)
    angle = mix(first_angle, last_angle, across)
    moth.curve((0.6, 3), t => shoulder + direction(angle - sin(t * pi) * 0.1) * (reach(across) * t))
  }
}

fn add_eye(edit moth: Sketch, at: Vec2, radius: F32) {
  moth.dot(at, radius + 2.5, clarity: 0)
  moth.dot(at, radius - 1)
  moth.dot(at, radius - 4, clarity: 0)
}

fn add_antenna(edit moth: Sketch) {
  moth.curve((1, 0.8), antenna)
  for barb in 2..8 {
    t = F32(barb) / 8
    for angle in [F32(-2.2), 0.1] {
      moth.line(antenna(t), antenna(t) + direction(angle + t * 0.3) * (sin(t * pi) * 6), 0.8)
    }
  }
}

fn antenna(t: F32) -> Vec2 { vec2(1 + t * 8 + t * t * 16, -28 - t * 44 + t * t * 6) }
