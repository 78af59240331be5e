// A swimmer as it's drawn. The dish's swimmers are packed into words, since tens of thousands of
// records would be slow to copy from Wasm to the page, and on to the GPU.
import shading { Rgba, Vec2, rgba, vec2 }
import ./cell { Cell }
import ./light
import ./mind

pub const words_per_swimmer = 3

// The fields after `speed` run from 0 to 1. `light` is its part of
// the lamp's, and `quirk` makes each cell look a little different.
pub data Speck {
  at: Vec2,
  heading: Vec2,
  is_sinking: Bool,
  speed: F32,
  roll: F32,
  energy: F32,
  light: F32,
  depth: F32,
  quirk: F32,
}

pub fn Speck.of(swimmer: Cell, lamplight: F32) -> Speck {
  Speck {
    at: swimmer.at,
    heading: swimmer.heading,
    is_sinking: swimmer.is_sinking,
    speed: swimmer.speed,
    roll: shading.fract((F32(Int(swimmer.facing)) - min(F32(swimmer.glance_in) / 3, 1)) / 4),
    energy: F32(swimmer.mind.energy) / mind.full_energy,
    light: F32(swimmer.absorbed) * light.absorbed_divisor / lamplight,
    depth: F32(swimmer.depth) / cell.floor_depth,
    quirk: F32(swimmer.id % 256) / 255,
  }
}

// Where it will be after part of a tick.
pub fn Speck.moved(self, ticks: F32) -> Speck {
  Speck { ..self, at: @at + @heading * (@speed * ticks) }
}

pub fn Speck.pack(self) -> [u32; words_per_swimmer] {
  // No cell swims as fast as 1, so that speed stands for sinking.
  speed = if @is_sinking { 1 } else { @speed }
  [
    pack_place(@at),
    rgba(@heading.x / 2 + 0.5, @heading.y / 2 + 0.5, speed, @roll).to_bytes(),
    // The square root keeps dim light from being rounded away.
    rgba(@energy, @light.sqrt(), @depth, @quirk).to_bytes(),
  ]
}

pub fn Speck.unpack(place: u32, motion_word: u32, state_word: u32) -> Speck {
  (motion, state) = (Rgba.from_bytes(motion_word), Rgba.from_bytes(state_word))
  is_sinking = motion.b > 0.9
  Speck {
    at: unpack_place(place),
    heading: motion.rg() * 2 - 1,
    is_sinking,
    speed: if is_sinking { 0 } else { motion.b },
    roll: motion.a,
    energy: state.r,
    light: state.g * state.g,
    depth: state.b,
    quirk: state.a,
  }
}

const steps_per_spot = 256

pub fn pack_place(at: Vec2) -> u32 {
  steps = at * steps_per_spot
  (u32(steps.y.to_int_clamped(0, 65_535)) << 16) | u32(steps.x.to_int_clamped(0, 65_535))
}

pub fn unpack_place(word: u32) -> Vec2 {
  vec2(F32(word & 0xffff), F32(word >> 16)) / steps_per_spot
}

test "a swimmer survives packing" {
  var swimmer = Cell { id: 51, at: vec2(12.3, 180.7), depth: 250, heading: vec2(0.6, -0.8) }
  (swimmer.absorbed, swimmer.mind.energy, swimmer.speed) = (100, 70_000, 0.4)
  [place, motion, state] = Speck.of(swimmer, 6000).pack()
  speck = Speck.unpack(place, motion, state)
  expect (speck.at - swimmer.at).length() < 0.01
    and (speck.heading - swimmer.heading).length() < 0.01
  fields = [speck.speed, speck.energy, speck.light, speck.depth, speck.quirk]
  expect fields.map(field => field.to_fixed(2)) == ["0.40", "0.50", "0.10", "0.25", "0.20"]
}
