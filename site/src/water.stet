// The current that a stirring rod leaves in the dish, which dies away in a second or two.
import shading { Vec2, exp, vec2 }
import ./spots

const spots_per_node = 4
const nodes_across = spots.across / spots_per_node + 1

pub const rod_reach: F32 = 14

// The speed that the water gains, for each spot that the rod moves.
const grip: F32 = 0.1
const kept_per_tick: F32 = 0.95
const ticks_to_calm = 120

// `flow` is a coarse grid of velocities, in spots per tick.
pub type Current {
  flow: List<Vec2> = List.filled(nodes_across * nodes_across, Vec2.zero()),
  ticks_left: Size = 0,
}

pub fn Current.new() -> Current { Current {} }

pub fn Current.is_calm(self) -> Bool { @ticks_left == 0 }

pub fn Current.stir(edit self, from: Vec2, to: Vec2) {
  pieces = ((to - from).length() / spots_per_node).to_int_clamped(0, 50) + 1
  for piece in 0..pieces {
    rod = from.mix(to, (F32(piece) + 0.5) / F32(pieces))
    for node in 0..@flow.size {
      place = vec2(F32(node % nodes_across), F32(node / nodes_across)) * spots_per_node
      @flow[node] += wake(place - rod, (to - from) * (grip / F32(pieces)))
    }
  }

  @ticks_left = ticks_to_calm
}

// Water follows the rod, and curls back on both sides of it, so that none piles up.
fn wake(offset: Vec2, push: Vec2) -> Vec2 {
  scaled = offset / rod_reach
  curl = scaled.perpendicular() * (2 * push.perpendicular().dot(scaled))
  (push + curl) * exp(-scaled.length_squared())
}

pub fn Current.fade(edit self) {
  @ticks_left = max(@ticks_left - 1, 0)
  for edit velocity in @flow { velocity *= kept_per_tick }
}

pub fn Current.at(self, place: Vec2) -> Vec2 {
  scaled = place / spots_per_node
  column = scaled.x.to_int_clamped(0, nodes_across - 2)
  row = scaled.y.to_int_clamped(0, nodes_across - 2)
  (top, bottom) = (row * nodes_across + column, (row + 1) * nodes_across + column)
  part = scaled - vec2(F32(column), F32(row))
  @flow[top].mix(@flow[top + 1], part.x).mix(@flow[bottom].mix(@flow[bottom + 1], part.x), part.y)
}

pub spec fn after_stirring(current: Current, from: Vec2, to: Vec2) -> Current {
  var later = current
  later.stir(from, to)
  later
}

pub spec fn after_fading(current: Current) -> Current {
  var later = current
  later.fade()
  later
}

test "water follows the rod, flows back beside it, and comes to rest" {
  var current = Current.new()
  current.stir(vec2(60, 100), vec2(70, 100))
  expect current.at(vec2(65, 100)).x > 0.5
  expect current.at(vec2(65, 117)).x < -0.1 and current.at(vec2(65, 83)).x < -0.1
  expect current.at(vec2(150, 40)).length() < 0.001
  for _ in 0..ticks_to_calm { current.fade() }
  expect current.is_calm() and current.at(vec2(65, 100)).length() < 0.01
}
