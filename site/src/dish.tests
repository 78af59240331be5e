import shading { vec2 }

type Event = pour(count: u8, x: u8, y: u8) | shine(level: Light) | stir(x: u8, y: u8) | settle

fn even(level: Light) -> List<Light> { List.filled(spots.count, level) }

fn run(edit dish: Dish, surface: [Light], ticks: Int) {
  for _ in 0..ticks { dish.step(surface) }
}

test "each cell that was poured is either swimming or settled, just once" (events: List<Event>) {
  var dish = Dish.new(1), poured = 0
  for event in events {
    match event {
      :pour(count, x, y) => {
        dish.pour(count, vec2(F32(x), F32(y)), 5)
        poured += count
      }
      :shine(level) => run(edit dish, even(level), 10)
      :stir(x, y) => {
        var current = Current.new()
        current.stir(spots.center, vec2(F32(x), F32(y)))
        dish.drift(current)
      }
      :settle => dish.let_some_settle()
    }
  }

  ids = dish.swimmers.map(swimmer => swimmer.id) + dish.settled.map(grain => grain.id)
  expect ids.sorted() == List.filled_by(poured, id => id)
}

test "a full dish takes no more" {
  var dish = Dish.new(1)
  dish.pour(most_swimmers - 10, spots.center, 90)
  dish.pour(25, spots.center, 90)
  expect dish.poured == most_swimmers and dish.swimmers.size == most_swimmers
}

test "a third of the fed cells settle, straight down from where they were" {
  var dish = Dish.new(1)
  dish.pour(900, spots.center, 90)
  run(edit dish, even(3000), 120)
  places = Map.of(dish.swimmers, swimmer => (swimmer.id, swimmer.at))
  dish.let_some_settle()
  run(edit dish, even(0), 150)
  expect 260 < dish.settled.size < 340
  expect dish.settled.all(grain => places.get(grain.id) == grain.at)
}

test "hungry cells don't settle, and nor do those that only dive for shade" {
  var dish = Dish.new(1)
  dish.pour(900, spots.center, 90)
  dish.let_some_settle()
  run(edit dish, even(60_000), 600)
  expect dish.settled.is_empty()
}
