// A cell's body, which rolls as it swims and does what its mind says.
import math { tau }
import random { Rng }
import shading { Vec2, direction, vec2 }
import ./mind { Light, Mind }
import ./spots { Spot }

// Depth runs from the surface, where the light comes in, to the paper on the floor of the dish.
pub const floor_depth = 1000
pub type Depth = Int where 0 <= it <= floor_depth

// These are for one tick, at full effort.
const top_speed: F32 = 0.42
const top_dive = 30
pub type Dive = Int where -top_dive <= it <= top_dive

pub type TicksToGlance = Int where 1 <= it <= 4

// Some cells sink faster than others, so a print comes up gradually.
const slowest_sinking = 7

// A cell is poured in just hungry enough to start looking for light.
const energy_in_flask = mind.hungry_below - 1000

// The sharpest turn that one glance can cause, in radians.
const sharpest_turn: F32 = 1

// The water jostles a cell by up to this angle between glances, whatever the cell wants.
const jostle: F32 = 0.22

// How far to the side an eyespot gathers light from.
const eye_reach: F32 = 1.6

pub table Facing | next: Facing | sideways: F32 | downward: Int {
  left           | :up          | -1            | 0
  up             | :right       | 0             | -1
  right          | :down        | 1             | 0
  down           | :left        | 0             | 1
}

// `facing` is the way that the eyespot will face at its next glance, which is `glance_in` ticks
// away. Until then, the heading is rotated by `veer` in each tick. `absorbed` and `on_eyespot` are
// the light that the cell met in the latest tick.
pub data Cell {
  id: Int,
  at: Vec2,
  depth: Depth,
  heading: Vec2,
  veer: Vec2 = vec2(1, 0),
  speed: F32 = 0,
  dive: Dive = 0,
  facing: Facing = :left,
  glance_in: TicksToGlance = 1,
  absorbed: Light = 0,
  on_eyespot: Light = 0,
  is_sinking: Bool = false,
  mind: Mind = Mind {},
}

pub fn Cell.new(id: Int, at: Vec2, edit rng: Rng) -> Cell {
  Cell {
    id,
    at,
    depth: rng.below(floor_depth),
    heading: direction(F32(rng.float()) * tau),
    facing: Facing.all[rng.below(4)],
    glance_in: rng.between(1, 4),
    mind: Mind { energy: energy_in_flask },
  }
}

pub fn Cell.spot(self) -> Spot {
  claim if spots.is_on_grid(@at) { spots.covers(result, @at) }

  spots.under(@at)
}

// The spot that the eyespot is looking into.
pub fn Cell.gaze(self) -> Spot {
  spots.under(@at + @heading.perpendicular() * (@facing.sideways * eye_reach))
}

// What the eyespot read when it faced this way, in its latest roll or the one before.
pub fn Cell.reading(self, facing: Facing, rolls_ago: Size = 0) -> Light {
  age = (Int(@facing) - 1 - Int(facing)).floor_mod(mind.readings_per_roll)
  @mind.readings[age + rolls_ago * mind.readings_per_roll]
}

pub fn Cell.has_landed(self) -> Bool { @is_sinking and @depth == floor_depth }

// Lives for one tick on the light that has just fallen.
pub fn Cell.live(edit self, edit rng: Rng) {
  claim never panics

  // A cell gains no more energy than the light that it absorbed.
  claim @mind.energy <= old @mind.energy + old @absorbed

  // A sinking cell has stopped feeding and steering, and goes straight down.
  claim if old @is_sinking {
    identical(self, Cell { ..old self, speed: 0, depth: @depth })
      and (@depth > old @depth or @has_landed())
  }

  claim if not old @is_sinking {
    has_thought(old self, self)
      and has_obeyed_its_mind(old self, self, old rng)
      and has_swum(old self, self)
  }

  claim identical(
    (@id, @is_sinking, @absorbed, @on_eyespot),
    old (@id, @is_sinking, @absorbed, @on_eyespot),
  )

  if @is_sinking {
    (@speed, @depth) = (0, min(@depth + slowest_sinking + @id.floor_mod(16), floor_depth))
    return
  }

  @mind.feed(@absorbed)
  if @glance_in > 1 { @glance_in -= 1 } else { @roll(@glance(), edit rng) }

  @heading = @heading.rotate(@veer)
  @move_by(@heading * @speed)
  @depth = (@depth + @dive).clamp(0, floor_depth)
}

// One rule does all the steering. Bending toward the eyespot is a turn when that faces sideways,
// and a climb or a dive when it faces up or down. Returns the angle of the turn.
fn Cell.glance(edit self) -> F32 {
  @mind.see(@on_eyespot)
  stroke = @mind.steer()
  @speed = top_speed * F32(stroke.effort) / 100
  if @facing is :up | :down { @dive = @facing.downward * top_dive * stroke.bend / 100 }
  @facing.sideways * sharpest_turn * F32(stroke.bend) / 100
}

// Starts the next quarter of a roll, and spreads a turn over it. A roll takes about 0.4 seconds,
// though no two are quite alike.
fn Cell.roll(edit self, turn: F32, edit rng: Rng) {
  (delay, knock) = rng.float32_pair()
  @facing = @facing.next
  @glance_in = 2 + (delay * 3).to_int_clamped(0, 2)
  @veer = direction((turn + (knock * 2 - 1) * jostle) / F32(@glance_in))
  @heading = @heading.normalize_or_zero()
}

// A cell that meets the glass bounces off it.
pub fn Cell.move_by(edit self, step: Vec2) {
  claim identical(self, Cell { ..old self, at: @at, heading: @heading })

  // In open water, it goes just where it's sent, and isn't turned.
  claim if spots.is_in_dish(old @at + step) {
    identical((@at, @heading), (old @at + step, old @heading))
  }

  @at += step
  if (@at - spots.center).length_squared() <= spots.dish_radius * spots.dish_radius { return }

  outward = (@at - spots.center).normalize_or_zero()
  @at = spots.center + outward * spots.dish_radius
  @heading -= outward * (2 * max(@heading.dot(outward), 0))
}

// The rest of this file says what a tick does to a cell, for the claims.

spec fn is_due_to_glance(cell: Cell) -> Bool { cell.glance_in == 1 }

// The mind is fed just what the cell absorbed, and sees just what fell on the eyespot, at least
// once in four ticks.
spec fn has_thought(was: Cell, now: Cell) -> Bool {
  now.mind.energy == mind.energy_after(was.mind.energy, was.absorbed)
    and if is_due_to_glance(was) {
      now.mind.readings[..] == [was.on_eyespot] + was.mind.readings[..mind.memory - 1]
        and now.facing == was.facing.next
        and 2 <= now.glance_in <= 4
    } else {
      now.mind.readings == was.mind.readings
        and now.facing == was.facing
        and now.glance_in == was.glance_in - 1
    }
}

// At a glance, the stroke that the mind chooses sets the speed, and the turn or the dive. Nothing
// else does, apart from a knock from the water.
spec fn has_obeyed_its_mind(was: Cell, now: Cell, water: Rng) -> Bool {
  if not is_due_to_glance(was) {
    return identical((now.speed, now.veer, now.dive), (was.speed, was.veer, was.dive))
  }

  stroke = now.mind.steer()
  turn = was.facing.sideways * sharpest_turn * F32(stroke.bend) / 100
  identical(now.speed, top_speed * F32(stroke.effort) / 100)
    and now.dive == match was.facing {
      :up => -top_dive * stroke.bend / 100
      :down => top_dive * stroke.bend / 100
      :left | :right => was.dive
    }
    and identical(now.veer, direction((turn + next_knock(water)) / F32(now.glance_in)))
}

spec fn next_knock(water: Rng) -> F32 {
  var later = water
  (_, knock) = later.float32_pair()
  (knock * 2 - 1) * jostle
}

// Nothing turns or moves the cell but its veer, its speed, its dive and the glass.
spec fn has_swum(was: Cell, now: Cell) -> Bool {
  straight_on = if is_due_to_glance(was) { was.heading.normalize_or_zero() } else { was.heading }
  heading = straight_on.rotate(now.veer)
  moved = after_moving(Cell { ..was, heading }, heading * now.speed)
  identical((now.at, now.heading), (moved.at, moved.heading))
    and now.depth == (was.depth + now.dive).clamp(0, floor_depth)
}

pub spec fn after_moving(cell: Cell, step: Vec2) -> Cell {
  var later = cell
  later.move_by(step)
  later
}

// The glass treats all cells alike, so a bounce is no way for one to steer.
pub proof fn bounces_alike(one: Cell, other: Cell, step: Vec2) {
  spec a = after_moving(one, step)
  spec b = after_moving(Cell { ..other, at: one.at, heading: one.heading }, step)
  claim identical((a.at, a.heading), (b.at, b.heading))
}

// Put a swimming cell anywhere else, at any depth and on any heading, with the same light on it and
// the same knocks from the water. It thinks the same, and swims, turns and dives just as hard.
pub proof fn steers_alike_anywhere(
  here: Cell,
  id: Int,
  at: Vec2,
  depth: Depth,
  heading: Vec2,
  rng: Rng,
) {
  spec a = after_living(here, rng)
  spec b = after_living(Cell { ..here, id, at, depth, heading }, rng)
  claim identical(without_whereabouts(a.cell), without_whereabouts(b.cell))
  claim identical(a.water, b.water)
}

spec fn without_whereabouts(cell: Cell) -> Cell {
  Cell { ..cell, id: 0, at: spots.center, depth: 0, heading: vec2(1, 0) }
}

// `water` has the knocks that are still to come.
pub spec data Lived { cell: Cell, water: Rng }

pub spec fn after_living(cell: Cell, rng: Rng) -> Lived {
  var later = cell, water = rng
  later.live(edit water)
  Lived { cell: later, water }
}
