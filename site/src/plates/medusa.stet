import math { pi }
import shading { Vec2, cos, random, sin, vec2 }
import ../sketch { Sketch }

const ribs = 11
const tentacles = 12

pub fn sketch() -> Sketch {
  var medusa = Sketch {}
  for rib in 0..ribs {
    across = -cos((F32(rib) + 0.5) / ribs * pi)
    medusa.curve((0.7, 1.4 + (1 - across * across) * 3), down => on_bell(across, down))
  }

  for bead in 0..=16 { medusa.dot(on_bell(F32(bead) / 8 - 1, 1) + vec2(0, 8), 2.2) }
  for tentacle in 0..tentacles {
    across = F32(tentacle) / (tentacles - 1) * 2 - 1
    length = 92 - across * across * 24 - random(tentacle) * 14
    radii: (F32, F32) = if across.abs() < 0.3 { (3, 1) } else { (1.2, 0.8) }
    medusa.curve(radii, t => on_tentacle(across, t * length), pieces: 28)
  }

  medusa
}

// `across` runs from -1 to 1, and `down` from 0 at the crown to 1 at the hem.
fn on_bell(across: F32, down: F32) -> Vec2 {
  angle = down * pi / 2
  vec2(across * sin(angle) * 56, -30 - cos(angle) * 48 + (1 - across * across) * down * 9)
}

fn on_tentacle(across: F32, along: F32) -> Vec2 {
  sway = sin(along * 0.085 + across * 1.3) * along * 0.13
  on_bell(across, 1) + vec2(sway - across * along * 0.1, 13 + along)
}
