// A drawing, kept as the strokes that make it, so that it can be drawn again one stroke at a time.
import shading { Vec2, mix, vec2 }
import ./slide { Slide }
import ./spots

pub data Mark { from: Vec2, to: Vec2, radius: F32, clarity: F32 }

// Its methods measure places from the middle of the dish.
pub data Sketch { marks: List<Mark> = [] }

pub fn Sketch.line(edit self, from: Vec2, to: Vec2, radius: F32, clarity: F32 = 1) {
  @marks.push(Mark { from: spots.center + from, to: spots.center + to, radius, clarity })
}

pub fn Sketch.dot(edit self, at: Vec2, radius: F32, clarity: F32 = 1) {
  @line(at, at, radius, clarity: clarity)
}

// Follows `path` from 0 to 1, while the brush goes from the first radius to the second.
pub fn Sketch.curve(
  edit self,
  radii: (F32, F32),
  path: fn(F32) -> Vec2,
  pieces: Size = 12,
  clarity: F32 = 1,
) {
  for piece in 0..pieces {
    (start, end) = (F32(piece) / F32(pieces), F32(piece + 1) / F32(pieces))
    @line(path(start), path(end), mix(radii.0, radii.1, start), clarity: clarity)
  }
}

// Adds the mirror image of all that has been drawn.
pub fn Sketch.mirror(edit self) {
  @marks += @marks.map(mark => Mark { ..mark, from: mirrored(mark.from), to: mirrored(mark.to) })
}

fn mirrored(place: Vec2) -> Vec2 { vec2(2 * spots.center.x - place.x, place.y) }

pub fn Sketch.to_slide(self) -> Slide {
  var slide = Slide.smoked()
  for mark in @marks {
    slide.stroke(mark.from, mark.to, mark.radius, clarity: mark.clarity)
  }

  slide
}
