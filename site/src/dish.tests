import shading { vec2 }

type Event = pour(count: u8, x: u8, y: u8) | shine(level: Light) | stir(x: u8, y: u8) | settle

fn even(level: Light) -> List<Light> { List.filled(spots.count, level) }

fn run(edit dish: Dish, surface: [Light], ticks: Int) {
  for _ in 0..ticks { dish.step(surface) }
}

fn after_events(events: [Event]) -> Dish {
  var dish = Dish.new(1)
  for event in events {
    match event {
      :pour(count, x, y) => dish.pour(count, vec2(F32(x), F32(y)), 5)
      :shine(level) => run(edit dish, even(level), 10)
      :stir(x, y) => {
        var current = Current.new()
        current.stir(spots.center, vec2(F32(x), F32(y)))
        dish.drift(current)
      }
      :settle => dish.let_some_settle()
    }
  }

  dish
}

test "each cell that was poured is either swimming or settled, just once" (events: List<Event>) {
  dish = after_events(events)
  poured = events.sum(event => if event is :pour(count, _, _) { Int(count) } else { 0 })
  ids = dish.swimmers.map(swimmer => swimmer.id) + dish.settled.map(grain => grain.id)
  expect ids.sorted() == List.filled_by(poured, id => id)
}

test "a full dish takes no more" {
  var dish = Dish.new(1)
  dish.pour(most_swimmers - 10, spots.center, 90)
  dish.pour(25, spots.center, 90)
  expect dish.poured == most_swimmers and dish.swimmers.size == most_swimmers
}

test "a third of the fed cells settle, straight down from where they were" {
  var dish = Dish.new(1)
  dish.pour(900, spots.center, 90)
  run(edit dish, even(3000), 120)
  places = Map.of(dish.swimmers, swimmer => (swimmer.id, swimmer.at))
  dish.let_some_settle()
  run(edit dish, even(0), 150)
  expect 260 < dish.settled.size < 340
  expect dish.settled.all(grain => places.get(grain.id) == grain.at)
}

test "hungry cells don't settle, and nor do those that only dive for shade" {
  var dish = Dish.new(1)
  dish.pour(900, spots.center, 90)
  dish.let_some_settle()
  run(edit dish, even(60_000), 600)
  expect dish.settled.is_empty()
}

// A cell that has rested, and won't move before its next glance, which is four ticks away.
fn resting(id: Int, depth: cell.Depth, dive: cell.Dive = 0) -> Cell {
  Cell { id, at: spots.center + 0.5, depth, heading: vec2(1, 0), dive, glance_in: 4 }
}

fn dish_of(swimmers: [Cell]) -> Dish {
  Dish { swimmers, poured: swimmers.size, rng: random.new(1) }
}

fn Dish.shares(self) -> List<(Int, Light)> { @swimmers.map(each => (each.id, each.absorbed)) }

test "cells at the same depth don't take turns: the one that was poured first stays in front" {
  var dish = dish_of([resting(0, 0), resting(1, 0)])
  for _ in 0..3 {
    dish.step(even(3600))
    expect dish.shares() == [(0, 600), (1, 500)]
  }

  // Each has eaten its first two shares, and burned a 128th of the first.
  expect dish.swimmers.map(swimmer => swimmer.mind.energy) == [1195, 996]
}

test "a cell that climbs to the surface lies behind one that's already there" {
  var dish = dish_of([resting(0, 50, dive: -30), resting(1, 0)])
  for _ in 0..3 {
    dish.step(even(3600))
    expect dish.shares() == [(1, 600), (0, 500)]
  }

  expect dish.swimmers.all(swimmer => swimmer.depth == 0)
}

test "however the dish is stirred and lit, its cells stay inside the glass" (events: List<Event>) {
  dish = after_events(events)
  places = dish.swimmers.map(swimmer => swimmer.at) + dish.settled.map(grain => grain.at)
  expect places.all(at => (at - spots.center).length() < spots.dish_radius + 0.001)
}

// A plain version of a step, which works out each cell's light from scratch.
fn plain_step(edit cells: List<Cell>, edit rng: Rng, surface: [Light]) {
  for edit each in cells { each.live(edit rng) }
  cells = cells.filter(each => not each.has_landed()).sorted_by(each => each.depth)
  for k in 0..cells.size {
    cells[k].absorbed = left_by(cells[..k], cells[k].spot(), surface) / 6
    cells[k].on_eyespot = left_by(cells[..k], cells[k].gaze(), surface)
      - if cells[k].facing == :down { cells[k].absorbed } else { 0 }
  }
}

fn left_by(in_front: [Cell], spot: Int, surface: [Light]) -> Light {
  var left = surface[spot]
  for _ in 0..in_front.count(each => each.spot() == spot) { left -= left / 6 }
  left
}

// The proofs cover this too. But a proof that a slip has broken may only say that it's stuck, and
// this shows a cell that went wrong.
test "a crowd on a striped slide does just what the plain version does" (seed: u32) {
  set_time_limit(120s)
  stripes = List.filled_by(spots.count, spot => Light(if spot % 16 < 6 { 9000 } else { 200 }))
  var dish = Dish.new(seed)
  dish.pour(160, spots.center, 4)
  for tick in 0..90 {
    if tick == 40 { dish.let_some_settle() }
    var expected = copy dish.swimmers, rng = copy dish.rng
    plain_step(edit expected, edit rng, stripes)
    dish.step(stripes)
    expect dish.swimmers.size == expected.size
    for k, swimmer in dish.swimmers { expect swimmer == expected[k] }
  }
}
