// What's on the artist's bench, and all that can be done with it.
import shading { Vec2 }
import extra/undo
import ./cell { Cell }
import ./darkroom { Darkroom, Order }
import ./lamp { Lamp }
import ./plates { Plate }
import ./slide { Slide }
import ./snapshot { Census, Snapshot }

pub var setting = Lamp {}
pub var slide = Plate.fern.sketch().to_slide()

// This counts the changes to the slide, so that its picture is only made again when it has to be.
pub var slide_version = 0

var history = undo.History<Slide>.new(max_steps: 50)
pub live can_undo = @history.can_undo()

pub var ticks_so_far = 0
pub var census = Census {}

// The cell that the microscope is following.
pub var subject: Cell? = none

// These wait for the next tick.
var orders = List<Order>()
var projected_version = 0

// Whether more cells are on their way to the paper.
pub live is_settling = @census.sinking > 0 or @orders.any(next => next is :settle)

pub fn advance(edit room: Darkroom, ticks: Int, grains_drawn: Size) -> Snapshot {
  if @projected_version != @slide_version {
    room.load(@slide)
    @projected_version = @slide_version
  }

  for next in @orders { room.obey(next) }
  @orders.clear()
  for _ in 0..ticks { room.tick(@setting) }
  @ticks_so_far += ticks
  latest = room.snapshot(grains_drawn)
  @census = latest.census
  @subject = latest.closeup?.subject
  latest
}

pub fn order(next: Order) { @orders.push(next) }

pub fn set_lamp(next: Lamp) { @setting = next }

// All of the strokes from here to the next call are undone together.
pub fn begin_drawing() { @history.record(@slide) }

pub fn stroke(from: Vec2, to: Vec2, radius: F32, clarity: F32) {
  @slide.stroke(from, to, radius, clarity: clarity)
  @slide_version += 1
}

pub fn change_slide(take next: Slide) {
  begin_drawing()
  @slide = next
  @slide_version += 1
}

pub fn undo_drawing() {
  @history.undo(edit @slide)
  @slide_version += 1
}
