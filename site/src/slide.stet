// The slide: a plate of smoked glass, which lets light through wherever it has been wiped.
import bytes { Bytes }
import shading { Vec2, mix, saturate }
import ./spots

// A spot's clarity is 0 where the soot is whole, and 255 where the glass is clear.
pub data Slide { clarity: List<u8> } where clarity.size == spots.count
pub Slide is Bytes

pub fn Slide.smoked() -> Slide { Slide { clarity: List.filled(spots.count, 0) } }

// `clarity_at` gives each place a clarity from 0 to 1.
pub fn Slide.painted(clarity_at: fn(Vec2) -> F32) -> Slide {
  Slide { clarity: List.filled_by(spots.count, spot => to_byte(clarity_at(spots.middle_of(spot)))) }
}

// Each pixel has four bytes, which begin with red, green and blue. The darkest becomes whole soot
// and the brightest clear glass. Middle tones are darkened, since there are too few cells to fill
// them all.
pub fn Slide.of_pixels(bytes: [u8]) -> Slide {
  require bytes.size == 4 * spots.count

  levels = List.filled_by(spots.count, spot => {
    3 * Int(bytes[4 * spot]) + 6 * Int(bytes[4 * spot + 1]) + bytes[4 * spot + 2]
  })

  (darkest, brightest) = (levels.min() else 0, levels.max() else 0)
  range = F32(max(brightest - darkest, 1))
  Slide { clarity: levels.map(level => to_byte((F32(level - darkest) / range).powi(2))) }
}

fn to_byte(clarity: F32) -> u8 { u8((clarity * 255 + 0.5).to_int_clamped(0, 255)) }

pub fn Slide.inverted(self) -> Slide { Slide { clarity: @clarity.map(level => 255 - level) } }

// Draws a line with round ends and a soft edge, in a clarity from 0 to 1.
pub fn Slide.stroke(edit self, from: Vec2, to: Vec2, radius: F32, clarity: F32 = 1) {
  first = spots.under(from.min(to) - (radius + 1))
  last = spots.under(from.max(to) + (radius + 1))
  for row in first / spots.across..=last / spots.across {
    for column in first % spots.across..=last % spots.across {
      spot = row * spots.across + column
      cover = saturate(radius + 0.5 - distance_to_line(spots.middle_of(spot), from, to))
      @clarity[spot] = to_byte(mix(F32(@clarity[spot]) / 255, clarity, cover))
    }
  }
}

pub fn distance_to_line(place: Vec2, from: Vec2, to: Vec2) -> F32 {
  along = saturate((place - from).dot(to - from) / max((to - from).length_squared(), 0.0001))
  (place - from.mix(to, along)).length()
}
