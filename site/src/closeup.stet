// The microscope, which follows one cell round the dish.
import shading { Vec2 }
import ./cell { Cell }
import ./speck { Speck }

// How far from its subject the microscope can see, in spots.
pub const field_radius: F32 = 4.5

// The neighbors come deepest first.
pub data Closeup { subject: Cell, speck: Speck, neighbors: List<Speck> }

pub type Microscope { at: Vec2, subject_id: Int? = none }

pub fn Microscope.aimed_at(at: Vec2) -> Microscope { Microscope { at } }

// If its subject has settled, the microscope picks the nearest cell that hasn't.
pub fn Microscope.look(edit self, swimmers: [Cell], lamplight: F32) -> Closeup? {
  subject = swimmers.first_where(swimmer => swimmer.id == @subject_id)
    else try swimmers.min_by(swimmer => (swimmer.at - @at).length_squared())
  (@at, @subject_id) = (subject.at, subject.id)

  var neighbors = List<Speck>()
  for other in reverse swimmers {
    is_near = (other.at - subject.at).length_squared() < field_radius * field_radius
    if is_near and other.id != subject.id { neighbors.push(Speck.of(other, lamplight)) }
  }

  Closeup { subject, speck: Speck.of(subject, lamplight), neighbors }
}
