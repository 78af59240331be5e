// The microscope, which follows one cell round the dish.
import shading { Vec2 }
import ./cell { Cell }
import ./speck { Speck }

// How far from its subject the microscope can see, in spots.
pub const field_radius: F32 = 4.5

pub const slice_width: F32 = 30

// `slice` has the cells in one row of spots, on both sides of `slice_at`. Both lists begin with the
// deepest cell.
pub data Closeup {
  subject: Cell,
  speck: Speck,
  neighbors: List<Speck>,
  slice: List<Speck>,
  slice_at: Vec2,
}

pub type Microscope { at: Vec2, slice_at: Vec2, subject_id: Int? = none }

pub fn Microscope.aimed_at(at: Vec2) -> Microscope { Microscope { at, slice_at: at } }

pub fn Microscope.look(edit self, swimmers: [Cell], lamplight: F32) -> Closeup? {
  subject = try @follow(swimmers)
  var neighbors = List<Speck>(), slice = List<Speck>()
  for other in reverse swimmers {
    is_near = (other.at - subject.at).length_squared() < field_radius * field_radius
    if is_near and other.id != subject.id { neighbors.push(Speck.of(other, lamplight)) }
    if @slices_through(other.at) { slice.push(Speck.of(other, lamplight)) }
  }

  Closeup { subject, speck: Speck.of(subject, lamplight), neighbors, slice, slice_at: @slice_at }
}

// If its subject has settled, the microscope picks the nearest cell that hasn't.
fn Microscope.follow(edit self, swimmers: [Cell]) -> Cell? {
  subject = swimmers.first_where(swimmer => swimmer.id == @subject_id)
    else try swimmers.min_by(swimmer => (swimmer.at - @at).length_squared())
  (@at, @subject_id) = (subject.at, subject.id)

  // A slice that moved all the time would flicker, so it waits for the subject to rest elsewhere.
  is_elsewhere = (@at - @slice_at).length() > slice_width / 3
  if is_elsewhere and subject.mind.mood() == :content and subject.speed < 0.1 { @slice_at = @at }
  subject
}

fn Microscope.slices_through(self, place: Vec2) -> Bool {
  place.y.floor() == @slice_at.y.floor() and (place.x - @slice_at.x).abs() < slice_width / 2 + 1
}
