// The dish and the slide share one square grid of spots. Each spot has a beam of light of its own,
// and is about as wide as a cell. Every place is measured in spots, from the top left corner.
import math { pi }
import shading { Vec2, vec2 }

pub const across = 192
pub const count = across * across
pub const center = vec2(96, 96)
pub const dish_radius: F32 = 94
pub const dish_area: F32 = pi * dish_radius * dish_radius

pub type Spot = Int where 0 <= it < count

pub spec fn is_on_grid(place: Vec2) -> Bool { 0 <= place.x < across and 0 <= place.y < across }

pub spec fn is_in_dish(place: Vec2) -> Bool { (place - center).length_squared() <= 94 * 94 }

pub spec fn covers(spot: Spot, place: Vec2) -> Bool {
  place.x.floor() == F32(spot % across) and place.y.floor() == F32(spot / across)
}

// Past an edge, this is the nearest spot inside.
pub fn under(place: Vec2) -> Spot {
  claim if is_on_grid(place) { covers(result, place) }

  (column, row) = (place.x.to_int_clamped(0, across - 1), place.y.to_int_clamped(0, across - 1))

  // On the grid, rounding toward zero is rounding down.
  prove if is_on_grid(place) {
    place.x.floor() == F32(column) and place.y.floor() == F32(row)
  }

  row * across + column
}

pub fn middle_of(spot: Int) -> Vec2 { vec2(F32(spot % across), F32(spot / across)) + 0.5 }

// Each spot becomes the mean of the square that reaches `radius` spots beyond it.
pub fn blurred(image: [F32], radius: Size) -> List<F32> {
  blur_and_flip(blur_and_flip(image, radius), radius)
}

// Blurs along the rows and swaps them with the columns, so two calls blur both ways.
fn blur_and_flip(image: [F32], radius: Size) -> List<F32> {
  List.filled_by(count, spot => {
    (row, column) = (spot % across, spot / across)
    var sum: F32 = 0
    for offset in -radius..=radius {
      sum += image[row * across + (column + offset).clamp(0, across - 1)]
    }

    sum / F32(2 * radius + 1)
  })
}

expect under(vec2(3.9, 2.1)) == 2 * across + 3
expect under(vec2(-5, 500)) == count - across

test "a spot's middle is over that spot" (spot: Spot) { expect under(middle_of(spot)) == spot }
