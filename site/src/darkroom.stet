// The whole world: a lamp, shining through a slide, onto a dish. The page runs this module as
// Wasm, and reaches the world only through its exports.
import shading { Vec2 }
import ./closeup { Microscope }
import ./dish { Dish }
import ./lamp { Lamp }
import ./slide { Slide }
import ./snapshot { Census, Snapshot, ToningReport }
import ./speck { Speck, pack_place }
import ./spots
import ./tones { Polarity }
import ./toning { Toning }
import ./water { Current }

pub const first_pouring = 48_000
const cells_per_drop = 300
pub const drop_radius: F32 = 5

// What can be done to the dish, by the visitor, the artist or a print in tones.
pub type Order =
  | pour(at: Vec2)
  | stir(from: Vec2, to: Vec2)
  | follow(near: Vec2)
  | settle
  | start_toning(slide: Slide, polarity: Polarity)
  | stop_toning

// `image` is always the visitor's slide. While a print in tones is being made, the dish is lit by
// `toning` instead.
pub unique type Darkroom {
  dish: Dish,
  current: Current = Current.new(),
  microscope: Microscope = Microscope.aimed_at(spots.center),
  image: List<F32>,
  toning: Toning? = none,
  beat: F32 = 0,
  power: F32 = 1,
}
  // The dish is never swapped for another, and only a tick feeds or moves its cells.
  claim every method { (old @dish.settled).is_prefix_of(@dish.settled) }
  claim every method except [tick] {
    dish.is_undisturbed(old @dish.swimmers, @dish.swimmers)
      and dish.is_unmoved(old @dish.swimmers, @dish.swimmers)
  }

  // Looking at the dish or changing the slide does nothing to the cells or the water.
  claim every method except [tick, obey] { identical((@dish, @current), old (@dish, @current)) }

  // A print in tones never touches the slide's own image, and never begins by itself.
  claim every method except [load] { identical(@image, old @image) }
  claim every method except [obey] { old @toning is not none or @toning is none }

export fn open(seed: u32, slide: Slide) -> Darkroom {
  claim result.dish.poured == 48_000 and result.dish.settled.is_empty() and result.current.is_calm()
  claim result.dish.swimmers.size == 48_000
  claim result.dish.swimmers.all(swimmer => not swimmer.is_sinking)
  claim result.toning is none

  var dish = Dish.new(seed)
  dish.pour(first_pouring, spots.center, spots.dish_radius)
  Darkroom { dish, image: lamp.project(slide) }
}

export fn Darkroom.load(edit self, slide: Slide) { @image = lamp.project(slide) }

export fn Darkroom.obey(edit self, order: Order) {
  spec room_left = dish.most_swimmers - old @dish.swimmers.size
  claim @dish.poured == old @dish.poured + if order is :pour(_) { min(300, room_left) } else { 0 }
  claim if order is not :pour(_) | :settle { identical(@dish, old @dish) }

  // Only Settle lets a cell sink.
  claim if order is not :settle { dish.sinks_no_more(old @dish.swimmers, @dish.swimmers) }

  // Only the rod stirs the water.
  claim match order {
    :stir(from, to) => identical(@current, water.after_stirring(old @current, from, to))
    else => identical(@current, old @current)
  }

  // A print in tones starts from the beginning, and the tools leave it running.
  claim match order {
    :start_toning(_, _) => @toning is some(print) and print.ticks == 0
    :stop_toning => @toning is none
    else => identical(@toning, old @toning)
  }

  match order {
    :pour(at) => @dish.pour(cells_per_drop, at, drop_radius)
    :stir(from, to) => @current.stir(from, to)
    :follow(near) => @microscope = Microscope.aimed_at(near)
    :settle => @dish.let_some_settle()
    :start_toning(slide, polarity) => @toning = Toning(slide, polarity)
    :stop_toning => @toning = none
  }
}

export fn Darkroom.count_sinking(self) -> Size {
  @dish.swimmers.count(swimmer => swimmer.is_sinking)
}

// This comes before each tick. It returns whether a print in tones wants the order to Settle, which
// is its only way to sink a cell.
export fn Darkroom.tend_toning(edit self) -> Bool {
  // Once a print has ended, it asks for nothing more.
  claim if @toning is none { not result }

  // It doesn't finish while a cell is still on its way down.
  claim if old @toning is not none and @toning is none {
    @dish.swimmers.all(swimmer => not swimmer.is_sinking)
  }

  // Its light changes only on every tenth tick.
  claim if old @toning is some(was) and @toning is some(now) {
    now.ticks == was.ticks + 1 and (was.ticks % 10 == 0 or identical(now.image, was.image))
  }

  if @toning is some(print) and print.is_finished(@dish) { @toning = none }
  if edit @toning is some(print) { print.advance(@dish) } else { false }
}

export fn Darkroom.tick(edit self, setting: Lamp) {
  // The cells drift if the water has been stirred, and then take one step under the lamp. Nothing
  // else happens to them, so the dish's claims are about the tick that the page runs.
  spec was_calm = (old @current).is_calm()
  spec drifted = if was_calm { some(old @dish) } else { dish.after_drift(old @dish, old @current) }
  spec image = if old @toning is some(print) { print.image } else { old @image }
  claim drifted is some(carried)
    and dish.after_step(carried, lamp.light_through(image, @power)) is some(stepped)
    and identical(@dish, stepped)

  // Unless a print in tones has the lamp, it's the visitor's, as the slide is. A print's is steady.
  spec shining_now = if old @toning is none { setting } else { Lamp { stops: 1, hertz: 0 } }
  claim identical((@beat, @power), (shining_now.beat_after(old @beat), shining_now.power(@beat)))
  claim identical(@toning, old @toning)

  // The light doesn't stir the water.
  claim identical(@current, if was_calm { old @current } else { water.after_fading(old @current) })

  if not @current.is_calm() {
    @dish.drift(@current)
    @current.fade()
  }

  shining = if @toning is none { setting } else { toning.setting }
  @beat = shining.beat_after(@beat)
  @power = shining.power(@beat)
  thrown = if @toning is some(print) { print.image[..] } else { @image[..] }
  @dish.step(lamp.light_through(thrown, @power))
}

// The caller has already drawn `grains_drawn` of the settled cells.
export fn Darkroom.snapshot(edit self, grains_drawn: Size) -> Snapshot {
  // The page is told the dish's own figures, and is given that many cells to draw.
  claim result.census.swimming() == @dish.swimmers.size
  claim result.census.settled == @dish.settled.size and result.census.poured == @dish.poured
  claim result.census.sinking == @dish.swimmers.count(swimmer => swimmer.is_sinking)
  claim result.swimmers.size == speck.words_per_swimmer * result.census.swimming()
  claim grains_drawn + result.new_grains.size == result.census.settled
  claim (result.toning is none) == (@toning is none)

  lamplight = @power * lamp.usual_light
  var swimmers = List<u32>()
  for swimmer in @dish.swimmers { swimmers.extend(Speck.of(swimmer, lamplight).pack()) }

  Snapshot {
    swimmers,
    new_grains: @dish.settled[grains_drawn..].map(grain => pack_place(grain.at)),
    floor: @dish.floor.map(beam => F32(beam) / lamplight),
    power: @power,
    census: Census.of(@dish),
    closeup: @microscope.look(@dish.swimmers, lamplight),
    toning: @toning.map(print => ToningReport {
      percent_done: print.percent_done(),
      mask: print.mask,
    }),
  }
}
