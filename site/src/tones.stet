// How deep a green each spot of a slide asks for, when it's printed in tones.
import shading { mix }
import ./slide { Slide }
import ./spots

pub table Polarity | label: Str | hint: Str {
  positive         | "Positive" | "The darker the slide, the deeper the green."
  negative         | "Negative" | "The clearer the slide, the deeper the green."
}

// No cell can reach the slide's corners, so they count for nothing here.
fn is_over_dish(spot: Int) -> Bool {
  (spots.middle_of(spot) - spots.center).length_squared() <= spots.dish_radius * spots.dish_radius
}

pub fn is_even(slide: Slide) -> Bool {
  middle = slide.clarity[spots.under(spots.center)]
  for spot, level in slide.clarity {
    if level != middle and is_over_dish(spot) { return false }
  }

  true
}

// A slide's clarity is the square of its photograph's grey, so the root undoes that. Invert would
// leave that photograph's shadows all but alike, and a little of the mirrored curve parts them.
fn grey_of(level: u8) -> F32 {
  clarity = F32(level) / 255
  mix(clarity.sqrt(), 1 - (1 - clarity).sqrt(), 0.2)
}

// Each runs from 0, for bare paper, to 1 for the deepest green. An even slide asks for none.
pub fn depths(slide: Slide, polarity: Polarity) -> List<F32> {
  var found = List.filled(spots.count, F32(0))
  spots_over_dish = List.filled_by(spots.count, spot => spot).filter(is_over_dish)
  greys = spots_over_dish.map(spot => grey_of(slide.clarity[spot]))
  (darkest, clearest) = (greys.min() else 0, greys.max() else 0)
  if darkest == clearest { return found }

  for k, spot in spots_over_dish {
    from_bare = if polarity == :positive { clearest - greys[k] } else { greys[k] - darkest }
    tone = from_bare / (clearest - darkest)

    // Grains hide one another, so each step down into the shadows takes more of them.
    found[spot] = tone * (1 + tone) / 2
  }

  found
}
