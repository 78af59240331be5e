import shading { Vec2, vec2 }
import ./cell { Cell }

// Clear upright bars, which cover a quarter of the slide.
fn is_on_bar(place: Vec2) -> Bool { place.x.to_int_clamped() % 32 < 8 }

fn bars() -> Slide {
  Slide.painted(place => if is_on_bar(place) { 1 } else { 0 })
}

fn Darkroom.expose(edit self, setting: Lamp, seconds: Int) {
  for _ in 0..seconds * lamp.ticks_per_second { @tick(setting) }
}

fn Darkroom.percent_on_bars(self) -> Int {
  100 * @dish.swimmers.count(swimmer => is_on_bar(swimmer.at)) / @dish.swimmers.size
}

pub fn percent_on_bars_under(setting: Lamp) -> Int {
  var room = open(1, bars())
  room.expose(setting, 12)
  room.percent_on_bars()
}

test "a steady lamp develops the slide, fast flicker blurs it, and it comes back" {
  set_time_limit(120s)
  var room = open(1, bars())
  expect 23 <= room.percent_on_bars() <= 27
  room.expose(Lamp {}, 8)
  expect room.percent_on_bars() > 90
  room.expose(Lamp { hertz: 3 }, 8)
  expect room.percent_on_bars() < 45
  room.expose(Lamp {}, 8)
  expect room.percent_on_bars() > 90
}

test "a slow pulse leaves the picture sharp" {
  set_time_limit(120s)
  expect percent_on_bars_under(Lamp { hertz: 0.25 }) > 85
}

test "a fierce lamp drives the cells under the soot, and makes a negative" {
  set_time_limit(120s)
  expect percent_on_bars_under(Lamp { stops: 4 }) < 5
}

test "the page is handed a steady floor, even under the fiercest flicker" {
  var room = open(1, Slide.smoked().inverted())
  for _ in 0..10 {
    room.tick(Lamp { stops: 4, hertz: 3 })

    // No cell shades this corner, which is outside the glass.
    expect room.snapshot(0).floor[0] > 0.999
  }
}

test "in a bright light, overexposed cells lie behind their neighbors" {
  set_time_limit(120s)
  var room = open(1, bars())
  room.expose(Lamp { stops: 1 }, 12)
  overexposed = room.dish.swimmers.filter(swimmer => swimmer.mind.mood() == :overexposed)
  content = room.dish.swimmers.filter(swimmer => swimmer.mind.mood() == :content)
  expect overexposed.size > 1000
  expect mean_depth(overexposed) > mean_depth(content) + 50
}

fn mean_depth(cells: [Cell]) -> Int { cells.sum(cell => Int(cell.depth)) / cells.size }

test "each grain is handed over once, however often the page asks" {
  set_time_limit(120s)
  var room = open(1, bars()), drawn = List<u32>()
  room.expose(Lamp {}, 8)
  room.obey(:settle)
  for _ in 0..5 {
    room.expose(Lamp {}, 1)
    drawn.extend(room.snapshot(drawn.size).new_grains)
  }

  expect drawn.size > 10_000 and drawn == room.snapshot(0).new_grains
  expect drawn.count(place => is_on_bar(speck.unpack_place(place))) > drawn.size * 9 / 10
}

test "stirring smears the picture, and it swims back" {
  set_time_limit(120s)
  var room = open(1, bars())
  room.expose(Lamp {}, 6)
  for y in 30..170 by 30 { room.obey(:stir(vec2(10, F32(y)), vec2(180, F32(y)))) }
  room.expose(Lamp {}, 1)
  expect room.percent_on_bars() < 60
  room.expose(Lamp {}, 9)
  expect room.percent_on_bars() > 90
}
