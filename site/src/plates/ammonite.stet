import math { pi, tau }
import shading { Vec2, direction, exp, mix, sin, vec2 }
import ../sketch { Sketch }

const turns: F32 = 4
const ribs = 72

pub fn sketch() -> Sketch {
  var shell = Sketch {}
  shell.curve((0.8, 2.2), t => wall((1 - t) * turns), pieces: 160)
  for rib in reverse 0..ribs {
    // The inner ribs are spaced more widely, or they'd run together.
    along = F32(rib) / ribs
    turn = along * 1.7 + along.powi(3) * 1.2
    width = 2.5 * size_at(turn) + 0.3
    shell.curve((width * 0.4, width), t => on_rib(turn, t), pieces: 6)
  }

  shell
}

// Both of these count turns inward from the shell's mouth.
fn size_at(turn: F32) -> F32 { exp(-turn * 0.72) }

fn wall(turn: F32) -> Vec2 {
  vec2(-10, -9) + direction(0.9 - turn * tau) * (94 * size_at(turn))
}

fn on_rib(turn: F32, outward: F32) -> Vec2 {
  bowed = turn + sin(outward * pi) * 0.018
  wall(bowed + 1).mix(wall(bowed), mix(0.14, 0.97, outward))
}
