// The whole world: a lamp, shining through a slide, onto a dish. The page runs this module as
// Wasm, and reaches the world only through its exports.
import shading { Vec2 }
import ./closeup { Microscope }
import ./dish { Dish }
import ./lamp { Lamp }
import ./slide { Slide }
import ./snapshot { Census, Snapshot }
import ./speck { Speck, pack_place }
import ./spots
import ./water { Current }

pub const first_pouring = 48_000
const cells_per_drop = 300
pub const drop_radius: F32 = 5

// What the artist can do to the dish.
pub type Order = pour(at: Vec2) | stir(from: Vec2, to: Vec2) | follow(near: Vec2) | settle

pub unique type Darkroom {
  dish: Dish,
  current: Current = Current.new(),
  microscope: Microscope = Microscope.aimed_at(spots.center),
  image: List<F32>,
  beat: F32 = 0,
  power: F32 = 1,
}

export fn open(seed: u32, slide: Slide) -> Darkroom {
  var dish = Dish.new(seed)
  dish.pour(first_pouring, spots.center, spots.dish_radius)
  Darkroom { dish, image: lamp.project(slide) }
}

export fn Darkroom.load(edit self, slide: Slide) { @image = lamp.project(slide) }

export fn Darkroom.obey(edit self, order: Order) {
  match order {
    :pour(at) => @dish.pour(cells_per_drop, at, drop_radius)
    :stir(from, to) => @current.stir(from, to)
    :follow(near) => @microscope = Microscope.aimed_at(near)
    :settle => @dish.let_some_settle()
  }
}

export fn Darkroom.tick(edit self, setting: Lamp) {
  if not @current.is_calm() {
    @dish.drift(@current)
    @current.fade()
  }

  @beat = setting.beat_after(@beat)
  @power = setting.power(@beat)
  @dish.step(lamp.light_through(@image, @power))
}

// The caller has already drawn `grains_drawn` of the settled cells.
export fn Darkroom.snapshot(edit self, grains_drawn: Size) -> Snapshot {
  lamplight = @power * lamp.usual_light
  var swimmers = List<u32>()
  for swimmer in @dish.swimmers { swimmers.extend(Speck.of(swimmer, lamplight).pack()) }

  Snapshot {
    swimmers,
    new_grains: @dish.settled[grains_drawn..].map(grain => pack_place(grain.at)),
    floor: @dish.floor.map(beam => F32(beam) / lamplight),
    power: @power,
    census: Census.of(@dish),
    closeup: @microscope.look(@dish.swimmers, lamplight),
  }
}
