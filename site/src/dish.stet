// The dish, which holds every cell that has been poured in. Other modules can only change it
// through these methods, so its claims hold whatever they do.
import math { tau }
import random { Rng }
import shading { Vec2, direction, vec2 }
import ./cell { Cell }
import ./light
import ./mind { Light }
import ./spots
import ./water { Current }

// More swimmers than this would be too slow to watch.
pub const most_swimmers = 80_000

// A cell that has settled on the paper.
pub data Grain { id: Int, at: Vec2 }

// `floor` is the light that got past all of the swimmers in the latest tick.
pub type Dish {
  pub readonly swimmers: List<Cell> = [],
  pub readonly settled: List<Grain> = [],
  pub readonly poured: Size = 0,
  pub readonly floor: List<Light> = List.filled(spots.count, 0),
  rng: Rng,
}
  claim @swimmers.size + @settled.size == @poured
  claim @swimmers.size <= most_swimmers

  // They're the very same cells. Each that was poured is swimming or settled, just once.
  claim every id in 0..@poured { is_counted_once(id, @swimmers, @settled) }
  claim @swimmers.all(swimmer => swimmer.id < @poured) and @settled.all(grain => grain.id < @poured)

  // These hold for a method that's added later, too. The print lasts, only a step changes what a
  // cell has met or knows, and only a step or the current moves one.
  claim every method { (old @settled).is_prefix_of(@settled) }
  claim every pub method except [step] { is_undisturbed(old @swimmers, @swimmers) }
  claim every pub method except [step, drift] { is_unmoved(old @swimmers, @swimmers) }

  // No cell begins to sink unless it's let.
  claim every pub method except [step, let_some_settle] { sinks_no_more(old @swimmers, @swimmers) }

pub fn Dish.new(seed: u32) -> Dish { Dish { rng: random.new(seed) } }

// Spreads as many of `count` cells as there's room for evenly over a circle.
pub fn Dish.pour(edit self, count: Size, at: Vec2, radius: F32) {
  claim @poured == old @poured + min(count, max(most_swimmers - old @swimmers.size, 0))
  claim identical(@settled, old @settled)

  for _ in 0..min(count, most_swimmers - @swimmers.size) {
    (angle, area) = @rng.float32_pair()
    var newcomer = Cell.new(@poured, at, edit @rng)
    newcomer.move_by(direction(angle * tau) * (area.sqrt() * radius))
    @swimmers.push(newcomer)
    @poured += 1
  }
}

// Moves on by one tick, with this light falling on each spot of the surface.
pub fn Dish.step(edit self, surface: [Light]) {
  require surface.size == spots.count

  claim @poured == old @poured

  // Each swimmer lives once, on the light that it met in the tick before, and nothing else feeds,
  // turns or moves it. `surface` has no part in this. The sort is stable, so cells at the same
  // depth stay in the order that they had.
  spec lived = all_after_living(old @swimmers, old @rng)
  spec unlanded = lived.cells.filter(swimmer => not swimmer.has_landed())
  claim identical(@rng, lived.water)
  claim identical(@settled, old @settled + lived.cells.filter(Cell.has_landed).map(grain_of))
  claim identical(@swimmers.map(unlit), unlanded.sorted_by(swimmer => swimmer.depth).map(unlit))

  // The swimmers gain no more energy between them than the light that they had absorbed.
  claim @swimmers.sum(energy_of) <= (old @swimmers).sum(was => was.mind.energy + was.absorbed)

  // The print lasts: what has settled never moves or goes.
  claim @settled.size >= old @settled.size
  claim every k, grain in old @settled { identical(@settled[k], grain) }

  // Only a cell that was sinking lands, and just below where it was.
  claim every grain in @settled[old @settled.size..] {
    any was in old @swimmers { was.is_sinking and identical(grain, grain_of(was)) }
  }

  // No light is made or lost, and no cell gets any that a shallower one has absorbed.
  claim every spot in 0..spots.count {
    @floor[spot] + light.absorbed_in(spot, @swimmers) == surface[spot]
  }

  claim light.is_shallowest_first(@swimmers)
  claim every k, swimmer in @swimmers { light.has_its_share(surface, @swimmers[..k], swimmer) }
  claim every k, swimmer in @swimmers { light.sees_what_is_left(surface, @swimmers[..k], swimmer) }
  claim every swimmer in @swimmers { light.is_shaded_from_above(surface, @swimmers, swimmer) }

  for k, edit swimmer in @swimmers {
    invariant identical(@swimmers[..k], all_after_living((old @swimmers)[..k], old @rng).cells)
    invariant identical(@rng, all_after_living((old @swimmers)[..k], old @rng).water)

    swimmer.live(edit @rng)
  }

  prove identical(@swimmers, lived.cells)
  @land_sunken_cells()
  prove identical(@swimmers, unlanded)
  @swimmers.sort_by_int(swimmer => swimmer.depth)
  spec in_order = @swimmers
  @floor.clear()
  @floor.extend(surface)
  light.shine(edit @floor, edit @swimmers)

  // The quick sort gives the plain one's order, and the light changes nothing else.
  spec expected = unlanded.sorted_by(swimmer => swimmer.depth)
  proof stable_sorts_agree(in_order, expected, unlanded, (a, b) => a.depth < b.depth)
  prove identical(@swimmers.map(unlit), in_order.map(unlit))

  // So each cell is still there just once.
  prove every id in 0..@poured { is_counted_once(id, @swimmers, @settled) } by {
    prove is_counted_once(id, unlanded, @settled)
    prove in_order.count(each => each.id == id) == unlanded.count(each => each.id == id)
    prove @swimmers.count(each => each.id == id) == in_order.count(each => each.id == id)
  }

  // Landing, sorting and the light add no energy.
  prove unlanded.sum(energy_of) <= lived.cells.sum(energy_of)
  prove in_order.sum(energy_of) == unlanded.sum(energy_of)
  prove @swimmers.sum(energy_of) == in_order.sum(energy_of)
}

fn Dish.land_sunken_cells(edit self) {
  claim identical(@swimmers, (old @swimmers).filter(swimmer => not swimmer.has_landed()))
  claim identical(@settled, old @settled + (old @swimmers).filter(Cell.has_landed).map(grain_of))
  claim @poured == old @poured and identical(@rng, old @rng)

  for landed in @swimmers.filter(Cell.has_landed) {
    @settled.push(Grain { id: landed.id, at: landed.at })
  }

  @swimmers.retain(swimmer => not swimmer.has_landed())

  // Each cell goes one way or the other.
  spec landed = (old @swimmers).filter(Cell.has_landed)
  proof permutation_partition(old @swimmers, Cell.has_landed, swimmer => not swimmer.has_landed())
  prove identical(@settled, old @settled + landed.map(grain_of))
  prove every id in 0..@poured { is_counted_once(id, @swimmers, @settled) } by {
    prove landed.map(grain_of).count(grain => grain.id == id) == landed.count(each => each.id == id)
    prove landed.count(each => each.id == id) + @swimmers.count(each => each.id == id)
      == (old @swimmers).count(each => each.id == id)
  }
}

// Carries the swimmers along for one tick. The settled cells have stuck to the paper.
pub fn Dish.drift(edit self, current: Current) {
  claim @poured == old @poured and identical(@settled, old @settled)
  claim identical(@rng, old @rng)

  // Each goes with the water where it is, whatever it wants.
  claim every k, was in old @swimmers {
    identical(@swimmers[k], cell.after_moving(was, current.at(was.at)))
  }

  for edit swimmer in @swimmers { swimmer.move_by(current.at(swimmer.at)) }
}

// A fed cell is heavy with starch, and about a third of those stop swimming and sink. The hungry
// ones that are still searching stay up, which keeps the print's background clean.
pub fn Dish.let_some_settle(edit self) {
  claim @poured == old @poured and identical(@settled, old @settled)

  // No hungry cell begins to sink, and none that's sinking swims again.
  claim every k, was in old @swimmers {
    if was.is_sinking or was.mind.energy < mind.hungry_below { identical(@swimmers[k], was) }
  }

  for edit swimmer in @swimmers {
    if swimmer.mind.mood() != :hungry and @rng.below(3) == 0 { swimmer.is_sinking = true }
  }
}

// Put another slide under the lamp. In that tick, each cell still goes to the same place, in the
// same state of mind, so the slide can only steer a cell by the light that then falls on it.
pub proof fn slide_moves_no_cell(dish: Dish, surface: [Light], other: [Light]) {
  require surface.size == spots.count, other.size == spots.count

  claim if after_step(dish, surface) returns some(a) and after_step(dish, other) returns some(b) {
    identical(a.swimmers.map(unlit), b.swimmers.map(unlit))
      and identical((a.settled, a.rng), (b.settled, b.rng))
  }
}

// Only claims call these two. To a claim, the result is none if the method doesn't return.
pub fn after_drift(dish: Dish, current: Current) -> Dish? {
  var later = dish
  later.drift(current)
  later
}

pub fn after_step(dish: Dish, surface: [Light]) -> Dish? {
  var later = dish
  later.step(surface)
  later
}

spec fn is_counted_once(id: Int, swimmers: [Cell], settled: [Grain]) -> Bool {
  swimmers.count(swimmer => swimmer.id == id) + settled.count(grain => grain.id == id) == 1
}

// The cells that were there have at most been carried along, or begun to sink if they were fed. The
// newcomers are afloat and at rest, and have met no light yet.
pub spec fn is_undisturbed(before: [Cell], after: [Cell]) -> Bool {
  before.size <= after.size and every k, now in after {
    if k < before.size {
      identical(now, Cell {
        ..before[k],
        at: now.at,
        heading: now.heading,
        is_sinking: before[k].is_sinking
          or (now.is_sinking and before[k].mind.energy >= mind.hungry_below),
      })
    } else {
      not now.is_sinking
        and now.speed == 0
        and now.veer == vec2(1, 0)
        and now.dive == 0
        and now.absorbed == 0
        and now.on_eyespot == 0
        and now.mind.readings.all(reading => reading == 0)
        and now.mind.energy < mind.hungry_below
    }
  }
}

pub spec fn is_unmoved(before: [Cell], after: [Cell]) -> Bool {
  before.size <= after.size and every k, was in before {
    identical((after[k].at, after[k].heading), (was.at, was.heading))
  }
}

pub spec fn sinks_no_more(before: [Cell], after: [Cell]) -> Bool {
  every k, now in after {
    not now.is_sinking or (k < before.size and before[k].is_sinking)
  }
}

spec data AllLived { cells: [Cell], water: Rng }

// The cells live one after another, and the water's knocks are all that passes between them.
spec fn all_after_living(cells: [Cell], water: Rng) -> AllLived {
  claim result.cells.size == cells.size
  claim result.cells.sum(energy_of) <= cells.sum(was => was.mind.energy + was.absorbed)

  last = cells.last() else return AllLived { cells: [], water }
  earlier = all_after_living(cells[..cells.size - 1], water)
  lived = cell.after_living(last, earlier.water)
  AllLived { cells: earlier.cells + [lived.cell], water: lived.water }
}

spec fn unlit(swimmer: Cell) -> Cell { Cell { ..swimmer, absorbed: 0, on_eyespot: 0 } }

spec fn grain_of(swimmer: Cell) -> Grain { Grain { id: swimmer.id, at: swimmer.at } }

spec fn energy_of(swimmer: Cell) -> Int { swimmer.mind.energy }
