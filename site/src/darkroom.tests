import shading { Vec2, vec2 }
import ./cell { Cell }
import ./tones { bands }

// Clear upright bars, which cover a quarter of the slide.
fn is_on_bar(place: Vec2) -> Bool { place.x.to_int_clamped() % 32 < 8 }

fn bars() -> Slide {
  Slide.painted(place => if is_on_bar(place) { 1 } else { 0 })
}

fn Darkroom.expose(edit self, setting: Lamp, seconds: Int) {
  for _ in 0..seconds * lamp.ticks_per_second { @run_one_tick(setting) }
}

// This is what the page does for each tick.
fn Darkroom.run_one_tick(edit self, setting: Lamp) {
  if @tend_toning() { @obey(:settle) }
  @tick(setting)
}

fn Darkroom.percent_on_bars(self) -> Int {
  100 * @dish.swimmers.count(swimmer => is_on_bar(swimmer.at)) / @dish.swimmers.size
}

pub fn percent_on_bars_under(setting: Lamp) -> Int {
  var room = open(1, bars())
  room.expose(setting, 12)
  room.percent_on_bars()
}

// Where the grains land, if Settle is pressed after a fresh dish has had 40 seconds of this light.
pub fn paper_under(slide: Slide, setting: Lamp) -> List<Vec2> {
  var room = open(1, slide)
  room.expose(setting, 40)
  room.obey(:settle)
  while room.dish.swimmers.any(swimmer => swimmer.is_sinking) { room.expose(setting, 1) }
  room.dish.settled.map(grain => grain.at)
}

test "a steady lamp develops the slide, fast flicker blurs it, and it comes back" {
  set_time_limit(120s)
  var room = open(1, bars())
  expect 23 <= room.percent_on_bars() <= 27
  room.expose(Lamp {}, 8)
  expect room.percent_on_bars() > 90
  room.expose(Lamp { hertz: 3 }, 8)
  expect room.percent_on_bars() < 45
  room.expose(Lamp {}, 8)
  expect room.percent_on_bars() > 90
}

// Two blocks of the same size, side by side.
fn is_on_block(place: Vec2, left: F32) -> Bool {
  left <= place.x < left + 50 and 50 <= place.y < 142
}

fn Darkroom.cells_on_blocks(self) -> List<Int> {
  lefts: [F32] = [30, 112]
  lefts.map(left => @dish.swimmers.count(swimmer => is_on_block(swimmer.at, left)))
}

test "a block that's cleared late stays thin, but a fresh dish fills both alike" {
  set_time_limit(5m)
  both = Slide.painted(at => if is_on_block(at, 30) or is_on_block(at, 112) { 1 } else { 0 })
  var stale = open(1, Slide.painted(at => if is_on_block(at, 30) { 1 } else { 0 }))
  stale.expose(Lamp {}, 30)
  stale.load(both)
  stale.expose(Lamp {}, 15)
  expect stale.cells_on_blocks()[1] < 12_000

  for seed in 2..6 {
    var fresh = open(u32(seed), both)
    expect fresh.cells_on_blocks().all(cells => 7500 <= cells <= 8500)
    fresh.expose(Lamp {}, 15)
    expect fresh.cells_on_blocks().all(cells => 21_000 <= cells <= 24_000)
  }
}

test "a fresh dish is spread evenly, from the middle to the glass and all the way round" {
  set_time_limit(120s)

  // Six rings of equal area, each cut into eight, should hold a thousand cells to a piece.
  var pieces = List.filled(48, 0)
  for swimmer in open(u32(each(0..20) * 52_631), bars()).dish.swimmers {
    offset = (swimmer.at - spots.center) / spots.dish_radius
    ring = (offset.length_squared() * 6).to_int_clamped(0, 5)
    halves = [offset.x > 0, offset.y > 0, offset.x.abs() > offset.y.abs()]
    pieces[8 * ring + 4 * Int(halves[0]) + 2 * Int(halves[1]) + Int(halves[2])] += 1
  }

  expect pieces.sum() == 48_000 and pieces.all(cells => 860 < cells < 1140)
}

test "a slow pulse leaves the picture sharp" {
  set_time_limit(120s)
  expect percent_on_bars_under(Lamp { hertz: 0.25 }) > 85
}

test "a fierce lamp drives the cells under the soot, and makes a negative" {
  set_time_limit(120s)
  expect percent_on_bars_under(Lamp { stops: 4 }) < 5
}

test "the page is handed a steady floor, even under the fiercest flicker" {
  var room = open(1, Slide.smoked().inverted())
  for _ in 0..10 {
    room.tick(Lamp { stops: 4, hertz: 3 })

    // No cell shades this corner, which is outside the glass.
    expect room.snapshot(0).floor[0] > 0.999
  }
}

test "in a bright light, overexposed cells lie behind their neighbors" {
  set_time_limit(120s)
  var room = open(1, bars())
  room.expose(Lamp { stops: 1 }, 12)
  overexposed = room.dish.swimmers.filter(swimmer => swimmer.mind.mood() == :overexposed)
  content = room.dish.swimmers.filter(swimmer => swimmer.mind.mood() == :content)
  expect overexposed.size > 1000
  expect mean_depth(overexposed) > mean_depth(content) + 50
}

fn mean_depth(cells: [Cell]) -> Int { cells.sum(cell => Int(cell.depth)) / cells.size }

test "each grain is handed over once, however often the page asks" {
  set_time_limit(120s)
  var room = open(1, bars()), drawn = List<u32>()
  room.expose(Lamp {}, 8)
  room.obey(:settle)
  for _ in 0..5 {
    room.expose(Lamp {}, 1)
    drawn.extend(room.snapshot(drawn.size).new_grains)
  }

  expect drawn.size > 10_000 and drawn == room.snapshot(0).new_grains
  expect drawn.count(place => is_on_bar(speck.unpack_place(place))) > drawn.size * 9 / 10
}

test "the census foretells how many cells each Settle will leave afloat, hungry ones included" {
  set_time_limit(120s)
  var room = open(1, Slide.smoked().inverted())
  room.expose(Lamp {}, 5)
  for _ in 0..each(0, 40) { room.obey(:pour(spots.center)) }
  first = Census.of(room.dish)
  for k, fed_left in [32_000, 21_333, 14_222] {
    before = Census.of(room.dish)
    room.obey(:settle)
    afloat = room.dish.swimmers.count(swimmer => not swimmer.is_sinking)
    expect Census.of(room.dish).afloat_after(0) == afloat
    for guess in [
      first.poured - 48_000 + fed_left,
      first.afloat_after(k + 1),
      before.afloat_after(1),
    ] {
      expect (guess - afloat).abs() < 400
    }
  }
}

test "stirring smears the picture, and it swims back" {
  set_time_limit(120s)
  var room = open(1, bars())
  room.expose(Lamp {}, 6)
  for y in 30..170 by 30 { room.obey(:stir(vec2(10, F32(y)), vec2(180, F32(y)))) }
  room.expose(Lamp {}, 1)
  expect room.percent_on_bars() < 60
  room.expose(Lamp {}, 9)
  expect room.percent_on_bars() > 90
}

// Leaves a print in tones to finish, which it has to do in time and with every cell accounted for.
// Returns the places of its grains.
fn Darkroom.print(
  edit self,
  slide: Slide,
  polarity: Polarity,
  dials: Lamp = Lamp {},
) -> List<Vec2> {
  (poured, grains_before) = (@dish.poured, @dish.settled.size)
  @obey(:start_toning(slide, polarity))
  for _ in 0..90 * lamp.ticks_per_second {
    @run_one_tick(dials)
    expect @dish.swimmers.size + @dish.settled.size == poured
    if @toning is none { break }
  }

  expect @toning is none and not @dish.swimmers.any(swimmer => swimmer.is_sinking)
  @dish.settled[grains_before..].map(grain => grain.at)
}

// A patch lies in the middle of each of the five bands.
fn patches(grains: [Vec2]) -> List<Int> {
  List.filled_by(5, band => {
    middle = vec2((F32(band) + 0.5) * spots.across / 5, 96)
    grains.count(at => (at.x - middle.x).abs() < 8 and (at.y - middle.y).abs() < 24)
  })
}

// The deepest patch comes first.
fn expect_five_tones(counts: [Int]) {
  for k in 1..5 { expect 5 * counts[k - 1] >= 6 * counts[k] }
  expect 20 * counts[4] < counts[0] < 20 * counts[3]
}

test "a positive of the bands gets paler from left to right, with sharp edges" {
  set_time_limit(10m)
  var room = open(1, bands())
  grains = room.print(bands(), :positive)
  expect_five_tones(patches(grains))
  expect patches(grains)[0] > 1500

  // The white band begins at 154. The two columns before it are as deep as the rest of theirs.
  expect grains.count(at => at.x > 156) < 10
  expect grains.count(at => 152 <= at.x < 154 and (at.y - 96).abs() < 48) > patches(grains)[3] / 6
}

test "an even grey prints smoothly, with less scatter from spot to spot than chance would give" {
  set_time_limit(10m)
  var room = open(1, bands()), counts = List.filled(spots.count, 0)
  for at in room.print(bands(), :positive) { counts[spots.under(at)] += 1 }
  black = List.filled_by(16 * 48, k => counts[(72 + k / 16) * spots.across + 11 + k % 16])
  mean = F64(black.sum()) / F64(black.size)
  expect black.sum(count => (F64(count) - mean).pow(2)) / F64(black.size) < 0.6 * mean
}

test "a positive is as good after the cells have crowded into the light, under any dials" {
  set_time_limit(10m)
  var room = open(2, bands())
  room.expose(Lamp {}, 60)
  dials = Lamp { stops: 2, hertz: 2.5 }
  expect_five_tones(patches(room.print(bands(), :positive, dials: dials)))

  // Then that lamp shines through the bands again. No cell shades the corners.
  var powers = List<F32>()
  for _ in 0..12 {
    room.run_one_tick(dials)
    powers.push(room.power)
    corners = [0, spots.across - 1].map(spot => F32(room.dish.floor[spot]) / room.power)
    expect (corners[0] - 225).abs() < 3 and (corners[1] - 4500).abs() < 3
  }

  expect powers.any(power => power > 7) and powers.any(power => power < 1)
}

test "a negative of the bands gets paler from right to left" {
  set_time_limit(10m)
  var room = open(3, bands())
  expect_five_tones(patches(room.print(bands(), :negative)).reversed())
}

test "a negative puts its grains on clear bars, and a positive keeps them off" {
  set_time_limit(10m)
  polarity = each(Polarity.all)
  var room = open(4, bars())
  grains = room.print(bars(), polarity)
  on_bars = 100 * grains.count(is_on_bar) / grains.size
  expect grains.size > 15_000 and if polarity == :negative { on_bars >= 95 } else { on_bars < 3 }
}

test "a print's greys are in order even if the cells were feeding in a huddle, far from the shadows" {
  set_time_limit(10m)
  (cells, polarity, x) = each((24_000, Polarity.positive, 180), (80_000, Polarity.negative, 12))
  huddle = vec2(F32(x), 96)
  var lure = Slide.smoked(), crowd = Dish.new(5)
  lure.stroke(huddle, huddle, 20)
  crowd.pour(cells, huddle, 10)
  var room = Darkroom { dish: crowd, image: lamp.project(lure) }
  room.expose(Lamp { stops: 1 }, 2)
  expect room.dish.swimmers.count(swimmer => (swimmer.at - huddle).length() < 30) > cells * 3 / 4
  counts = patches(room.print(bands(), polarity))
  expect_five_tones(if polarity == :positive { counts } else { counts.reversed() })
}

test "a print goes over the grains that are there, and makes do if most cells were sinking" {
  set_time_limit(10m)
  var room = open(6, Slide.smoked().inverted())
  room.expose(Lamp {}, 5)
  for _ in 0..4 { room.obey(:settle) }
  sinking = room.dish.swimmers.count(swimmer => swimmer.is_sinking)
  expect sinking > 30_000
  grains = room.print(bands(), :negative)
  expect_five_tones(patches(grains[sinking..]).reversed())
}

test "a print finishes even if every cell was sinking at the press" {
  set_time_limit(10m)
  var room = open(7, Slide.smoked().inverted())
  room.expose(Lamp {}, 2)
  for _ in 0..40 { room.obey(:settle) }
  expect room.print(bands(), :positive).size == 48_000
}

fn is_in_order(counts: [Int]) -> Bool { [1, 2, 3, 4].all(k => counts[k - 1] > counts[k]) }

test "the greys of an inverted photograph still print in order" {
  set_time_limit(10m)
  polarity = each(Polarity.all)
  var room = open(8, bands().inverted())
  counts = patches(room.print(bands().inverted(), polarity))
  expect is_in_order(if polarity == :negative { counts } else { counts.reversed() })
}

test "a print's light is steady for a third of a second at a time, even if the dial says flicker" {
  set_time_limit(10m)
  var room = open(9, bands()), changes = List<Int>(), before = List<Int>()
  room.obey(:start_toning(bands(), :positive))
  for tick in 0..30 * lamp.ticks_per_second {
    room.run_one_tick(Lamp { hertz: 3 })
    var fallen = room.dish.floor.map(beam => Int(beam))
    for swimmer in room.dish.swimmers { fallen[swimmer.spot()] += swimmer.absorbed }
    if fallen != before { changes.push(tick) }
    before = fallen
  }

  expect changes.size > 20
  for k in 1..changes.size { expect changes[k] - changes[k - 1] >= 10 }
}

test "once a print is stopped, only the cells that are sinking land, and another begins afresh" {
  set_time_limit(10m)
  var room = open(10, bands())
  room.obey(:start_toning(bands(), :positive))
  room.expose(Lamp {}, 25)
  room.obey(:stop_toning)
  census = Census.of(room.dish)
  room.expose(Lamp {}, 10)
  expect census.sinking > 0 and room.dish.settled.size == census.settled + census.sinking

  // The cells have been feeding under the slide, but a print begins by letting them go hungry.
  room.obey(:start_toning(bands(), :positive))
  room.expose(Lamp {}, 15)
  expect Census.of(room.dish).hungry == 48_000 - census.settled - census.sinking
}
