// The dish, which holds every cell that has been poured in. Other modules can only change it
// through these methods, so its claims hold whatever they do.
import math { tau }
import random { Rng }
import shading { Vec2, direction }
import ./cell { Cell }
import ./light
import ./mind { Light }
import ./spots
import ./water { Current }

// More swimmers than this would be too slow to watch.
pub const most_swimmers = 80_000

// A cell that has settled on the paper.
pub data Grain { id: Int, at: Vec2 }

// `floor` is the light that got past all of the swimmers in the latest tick.
pub type Dish {
  pub readonly swimmers: List<Cell> = [],
  pub readonly settled: List<Grain> = [],
  pub readonly poured: Size = 0,
  pub readonly floor: List<Light> = List.filled(spots.count, 0),
  rng: Rng,
}
  claim @swimmers.size + @settled.size == @poured

pub fn Dish.new(seed: u32) -> Dish { Dish { rng: random.new(seed) } }

// Spreads as many of `count` cells as there's room for evenly over a circle.
pub fn Dish.pour(edit self, count: Size, at: Vec2, radius: F32) {
  claim @poured == old @poured + min(count, max(most_swimmers - old @swimmers.size, 0))
  claim identical(@settled, old @settled)

  for _ in 0..min(count, most_swimmers - @swimmers.size) {
    (angle, area) = @rng.float32_pair()
    var newcomer = Cell.new(@poured, at, edit @rng)
    newcomer.move_by(direction(angle * tau) * (area.sqrt() * radius))
    @swimmers.push(newcomer)
    @poured += 1
  }
}

// Moves on by one tick, with this light falling on each spot of the surface.
pub fn Dish.step(edit self, surface: [Light]) {
  require surface.size == spots.count

  claim @poured == old @poured

  // The print lasts: what has settled never moves or goes.
  claim @settled.size >= old @settled.size
  claim every k, grain in old @settled { identical(@settled[k], grain) }

  // No light is made or lost, and no cell gets any that a shallower one has absorbed.
  claim every spot in 0..spots.count {
    @floor[spot] + light.absorbed_in(spot, @swimmers) == surface[spot]
  }

  claim light.is_shallowest_first(@swimmers)
  claim every k, swimmer in @swimmers { light.has_its_share(surface, @swimmers[..k], swimmer) }
  claim every k, swimmer in @swimmers { light.sees_what_is_left(surface, @swimmers[..k], swimmer) }
  claim every swimmer in @swimmers { light.is_shaded_from_above(surface, @swimmers, swimmer) }

  for edit swimmer in @swimmers { swimmer.live(edit @rng) }
  @land_sunken_cells()
  @swimmers.sort_by_int(swimmer => swimmer.depth)
  @floor.clear()
  @floor.extend(surface)
  light.shine(edit @floor, edit @swimmers)
}

fn Dish.land_sunken_cells(edit self) {
  for landed in @swimmers.filter(Cell.has_landed) {
    @settled.push(Grain { id: landed.id, at: landed.at })
  }

  @swimmers.retain(swimmer => not swimmer.has_landed())
}

// Carries the swimmers along for one tick. The settled cells have stuck to the paper.
pub fn Dish.drift(edit self, current: Current) {
  claim @poured == old @poured and identical(@settled, old @settled)

  for edit swimmer in @swimmers { swimmer.move_by(current.at(swimmer.at)) }
}

// A fed cell is heavy with starch, and about a third of those stop swimming and sink. The hungry
// ones that are still searching stay up, which keeps the print's background clean.
pub fn Dish.let_some_settle(edit self) {
  claim @poured == old @poured and identical(@settled, old @settled)

  for edit swimmer in @swimmers {
    if swimmer.mind.mood() != :hungry and @rng.below(3) == 0 { swimmer.is_sinking = true }
  }
}
