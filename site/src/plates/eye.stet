import math { pi, tau }
import shading { Vec2, direction, mix, random, sin, vec2 }
import ../sketch { Sketch }

const pupil = vec2(0, 4)

pub fn sketch() -> Sketch {
  var eye = Sketch {}

  // The white is only half wiped, so it holds fewer cells.
  for row in 1..10 {
    eye.curve((2.5, 2.5), t => on_lid(t, mix(-30, 26, F32(row) / 10)), clarity: 0.5)
  }

  eye.dot(pupil, 31, clarity: 0)
  for fiber in 0..34 {
    outward = direction(F32(fiber) / 34 * tau)
    eye.line(pupil + outward * (12 + random(fiber) * 6), pupil + outward * 26, 1.1)
  }

  eye.curve((1.4, 1.4), t => pupil + direction(t * tau) * 27, pieces: 32)
  eye.dot(pupil + vec2(7, -7), 4.5)
  eye.curve((2, 2.6), t => on_lid(t, -35), pieces: 24)
  eye.curve((1.4, 1.4), t => on_lid(t, 31), pieces: 24)
  for lash in 2..15 {
    along = F32(lash) / 16
    add_lash(edit eye, along, -35, 30)
    add_lash(edit eye, along, 31, 17)
  }

  eye
}

fn on_lid(along: F32, bulge: F32) -> Vec2 { vec2(mix(-80, 80, along), 8 + sin(along * pi) * bulge) }

fn add_lash(edit eye: Sketch, along: F32, bulge: F32, length: F32) {
  outward = vec2((along - 0.5) * 0.8, shading.sign(bulge)) * length
  curl = vec2((along - 0.35) * length * 0.5, 0)
  eye.curve((1.7, 0.7), t => on_lid(along, bulge) + outward * t + curl * (t * t), pieces: 5)
}
