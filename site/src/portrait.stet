// A cell, close up: an egg with a green cup in it, a red eyespot, and two flagella at the front.
import math { tau }
import shading { Quad, Rgb, Rgba, Vec2, direction, mix, noise, rgb, smoothstep, vec2 }
import ./scene { pigment }
import ./speck { Speck }

// A quad reaches this many body radii from its middle, to leave room for the flagella.
const quad_radii: F32 = 3.4

const eyespot_red = rgb(1, 0.07, 0.01)
const membrane = rgb(0.6, 0.8, 0.6)

pub fn quad(speck: Speck, radius: F32) -> Quad {
  across = speck.heading * (radius * quad_radii)
  Quad { center: speck.at, across, down: across.perpendicular() }
}

// `blur` runs from 0, in focus, to 1.
pub fn color(speck: Speck, uv: Vec2, blur: F32, time: F32) -> Rgba {
  // This is measured in body radii, with x forward and y to the cell's right.
  point = (uv * 2 - 1) * quad_radii
  softness = 0.05 + blur * 0.55
  from_middle = vec2(point.x / 1.2, point.y * (1 + point.x * 0.1)).length()
  body = smoothstep(1 + softness, 1 - softness, from_middle)
  whip = flagella(speck, point, time) * smoothstep(0.5, 0, blur)
  inside = insides(speck, point, from_middle).mix(pigment(speck.energy) * 0.5, blur)
  membrane.mix(inside, body / max(body + whip * (1 - body), 0.001))
    .with_alpha(max(body, whip) * (1 - blur * 0.7))
}

fn insides(speck: Speck, point: Vec2, from_middle: F32) -> Rgb {
  // The granules turn with the cell, so its roll can be seen.
  around = direction(speck.roll * tau)
  granules = noise(vec2(point.x * 4 + speck.quirk * 50, point.y * 3 + around.x * 1.5))
  chloroplast = pigment(speck.energy) * (0.45 + granules * 0.6) * (1.15 - from_middle.powi(2) * 0.6)
  clear_front = smoothstep(0.6, 0.2, (point - vec2(0.75, 0)).length())
  starch = smoothstep(0.08, 0, (point + vec2(0.4, 0)).length() - 0.1 - speck.energy * 0.35)
  chloroplast
    .mix(membrane * 0.7, clear_front * 0.6)
    .mix(rgb(0.8, 0.9, 0.45), starch * 0.45)
    .mix(membrane, smoothstep(0.84, 1, from_middle) * 0.7)
    .mix(eyespot_red, eyespot(point, around))
}

// The eyespot goes from the left, over the top, to the right, and is faint as it passes underneath.
fn eyespot(point: Vec2, around: Vec2) -> F32 {
  offset = (point - vec2(0.25, -around.x * 0.72)) * vec2(0.8, 1 + around.x.abs() * 0.4)
  smoothstep(0.26, 0.17, offset.length()) * mix(0.3, 1, smoothstep(-0.6, 0, around.y))
}

// The flagella swim a breaststroke, which is wider the faster the cell goes. A sinking cell has
// shed them.
fn flagella(speck: Speck, point: Vec2, time: F32) -> F32 {
  if speck.is_sinking { return 0 }

  from_root = vec2(point.x - 1.1, point.y.abs())
  along = from_root.length()
  stroke = (time * 19 + speck.quirk * 40 - along * 1.6).sin() * (0.18 + speck.speed)
  angle = 0.45 + along * (0.45 + stroke)
  off_curve = (from_root - direction(angle) * along).length()
  smoothstep(0.11, 0.03, off_curve) * smoothstep(2.2, 1.6, along) * 0.8
}
