// The lamp, and the image of the slide that it throws on the dish.
import math { tau }
import shading { fract, mix }
import ./mind { Light }
import ./slide { Slide }
import ./spots

pub const ticks_per_second = 30

// What a lamp at zero stops sends through clear glass. Much more would overexpose a cell.
pub const usual_light = 4500

// Even whole soot lets this much through, so under a fierce lamp it's the comfortable place.
const soot_leak: F32 = 0.05

// Some light is scattered into a halo round each bright shape, which leads cells in from the dark.
const halo_share: F32 = 0.05
const halo_radius = 5

// These are the ranges of the two dials.
pub const fewest_stops = -2.0
pub const most_stops = 4.0
pub const most_hertz = 3.0
pub type Stops = F64 where fewest_stops <= it <= most_stops
pub type Hertz = F64 where 0 <= it <= most_hertz

// Each stop doubles the brightness, and a lamp with no `hertz` is steady.
pub data Lamp { stops: Stops = 0, hertz: Hertz = 0 }

// Where the lamp is in its beat one tick later. A beat runs from 0 to 1, and a lamp that's made
// steady finishes its beat, so that it doesn't stay dark or jump.
pub fn Lamp.beat_after(self, beat: F32) -> F32 {
  if @hertz > 0 { return fract(beat + F32(@hertz) / ticks_per_second) }
  if 0 < beat < 0.95 { beat + 0.05 } else { 0 }
}

// As a multiple of the usual one.
pub fn Lamp.brightness(self) -> F32 { F32(2.0.pow(@stops)) }

// The brightness at one moment. A beat swells as much as it dips, so flicker changes when the light
// comes, and not how much of it there is.
pub fn Lamp.power(self, beat: F32) -> F32 { @brightness() * (1 + 0.9 * (beat * tau).sin()) }

// The part of the lamp's light that reaches each spot.
pub fn project(slide: Slide) -> List<F32> {
  sharp = slide.clarity.map(level => mix(soot_leak, 1, F32(level) / 255))
  halo = spots.blurred(spots.blurred(sharp, halo_radius), halo_radius)
  List.filled_by(spots.count, spot => mix(sharp[spot], halo[spot], halo_share))
}

// A Light can hold the peak of the fiercest lamp's beat, so nothing is cut off.
pub fn light_through(image: [F32], power: F32) -> List<Light> {
  image.map(share => Light((share * power * usual_light).to_int_clamped()))
}
