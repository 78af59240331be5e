// Toning is the making of a print in tones, from the press until its last cell has landed.
//
// It shines the lamp through a mask of soot in place of the slide. Under the soot the cells stay
// hungry, and keep swimming. One that finds a pinhole is fed there, and can then be let settle. So
// the mask is pricked again and again, wherever the paper still has too few grains.
//
// This only looks at the dish. It has no way to change a cell.
import random { Rng }
import shading { mix }
import ./dish { Dish }
import ./lamp { Lamp, ticks_per_second }
import ./slide { Slide }
import ./spots
import ./tones { Polarity }

pub const fewest_swimmers = 24_000

// This feeds a cell in a pinhole at once, but leaks too little through the soot to feed any other.
pub const setting = Lamp { stops: 1 }

// These count from the press. At first the mask is whole, so that the cells grow hungry and spread
// out. Then the whole picture deepens together, and the parts that are behind have time to catch
// up.
const first_pinholes = 20 * ticks_per_second
const full_depth = 70 * ticks_per_second
const last_pinholes = 80 * ticks_per_second
const all_landed = 85 * ticks_per_second

// So a spot can't be lit and darkened more than one and a half times a second.
const ticks_per_mask = 10

// If a print took more of the cells, too few would be left to find the last of its shadows.
const share_of_cells: F32 = 0.68
const most_grains_per_spot: F32 = 3.5

// How readily a spot that lacks grains is pricked. More would overshoot, and fewer would lag.
const eagerness: F32 = 0.13

// `image` is the mask as the lamp throws it. The grains before `first_grain` were there already.
pub type Toning {
  depths: List<F32>,
  pub readonly ticks: Size = 0,
  pub readonly mask: Slide,
  pub readonly image: List<F32>,
  first_grain: Size = 0,
  grains_at_deepest: F32 = 0,
  rng: Rng = random.new(1),
}

pub fn Toning.new(slide: Slide, polarity: Polarity) -> Toning {
  mask = Slide.smoked()
  Toning { depths: tones.depths(slide, polarity), image: lamp.project(mask), mask }
}

pub fn Toning.percent_done(self) -> Int { min(100 * @ticks / all_landed, 99) }

pub fn Toning.is_finished(self, dish: Dish) -> Bool {
  @ticks > last_pinholes and not dish.swimmers.any(swimmer => swimmer.is_sinking)
}

// Gets the light ready for the next tick. Returns whether the fed cells should be let settle first.
pub fn Toning.advance(edit self, dish: Dish) -> Bool {
  if @ticks == first_pinholes { @plan(dish) }
  if first_pinholes <= @ticks <= last_pinholes and @ticks % ticks_per_mask == 0 {
    @mask = if @ticks < last_pinholes { @next_mask(dish) } else { Slide.smoked() }
    @image = lamp.project(@mask)
  }

  @ticks += 1
  first_pinholes < @ticks <= last_pinholes
}

// By now, any cells that were sinking at the press have landed.
fn Toning.plan(edit self, dish: Dish) {
  @first_grain = dish.settled.size
  affordable = share_of_cells * F32(dish.swimmers.size) / max(@depths.sum(), 1)
  @grains_at_deepest = min(affordable, most_grains_per_spot)
}

fn Toning.next_mask(edit self, dish: Dish) -> Slide {
  // The picture deepens quickly at first, while there are cells to spare.
  time_left = max(F32(full_depth - @ticks) / (full_depth - first_pinholes), 0)
  grains_due = @grains_at_deepest * (1 - time_left * time_left)

  var lacking = @depths.map(depth => depth * grains_due), afloat = 0
  for grain in dish.settled[@first_grain..] { lacking[spots.under(grain.at)] -= 1 }
  for swimmer in dish.swimmers {
    if swimmer.is_sinking { lacking[swimmer.spot()] -= 1 } else { afloat += 1 }
  }

  // A pale grey has less than a grain to a spot, so each spot is judged with its neighbors. It
  // counts for more than they do, or the grains would fall into ripples.
  lacking_nearby = spots.blurred(lacking, 1)

  // The fewer the cells, the more pinholes it takes to catch them.
  chance_per_grain = eagerness * (spots.dish_area / F32(max(afloat, 1))).sqrt()
  var mask = Slide.smoked()
  for spot, depth in @depths {
    chance = mix(lacking_nearby[spot], lacking[spot], 0.25) * chance_per_grain
    if depth > 0 and @rng.chance(F64(chance)) { mask.clarity[spot] = 255 }
  }

  mask
}
