// The slide that's being worked on, with the others that Undo and Redo bring back.
import shading { Vec2 }
import extra/undo
import ./slide { Slide }

// `version` counts the changes, so that the slide's picture is only made again when it has to be.
pub type Drawing {
  pub readonly slide: Slide,
  pub readonly version: Int = 0,
  history: undo.History<Slide> = undo.History<Slide>.new(max_steps: 50),
  is_step_saved: Bool = false,
}
  claim not (@is_step_saved and @history.can_redo())
  claim every method {
    @version > old @version or identical((@slide, @version), old (@slide, @version))
  }

pub fn Drawing.new(take slide: Slide) -> Drawing { Drawing { slide } }

pub fn Drawing.can_undo(self) -> Bool { @history.can_undo() }

pub fn Drawing.can_redo(self) -> Bool { @history.can_redo() }

// The strokes from here on are undone together.
pub fn Drawing.begin_step(edit self) { @is_step_saved = false }

pub fn Drawing.stroke(edit self, from: Vec2, to: Vec2, radius: F32, clarity: F32) {
  claim not @can_redo()

  if not @is_step_saved { @save_step() }
  @slide.stroke(from, to, radius, clarity: clarity)
  @version += 1
}

pub fn Drawing.replace(edit self, take next: Slide) {
  claim not @can_redo()

  @save_step()
  @slide = next
  @version += 1
}

// Begins again from this slide, with nothing to undo or redo.
pub fn Drawing.start_over(edit self, take first: Slide) {
  self = Drawing { slide: first, version: @version + 1 }
}

pub fn Drawing.undo(edit self) {
  @begin_step()
  @history.undo(edit @slide)
  @version += 1
}

pub fn Drawing.redo(edit self) {
  @begin_step()
  @history.redo(edit @slide)
  @version += 1
}

fn Drawing.save_step(edit self) {
  @history.record(@slide)
  @is_step_saved = true
}

// Whatever has been done before, Undo and then Redo gives exactly the slide that there was.
pub proof fn redo_takes_back_undo(drawing: Drawing) {
  claim if drawing.can_undo() {
    after_undo_and_redo(drawing) is some(after) and identical(after.slide, drawing.slide)
  }
}

// It's none if Redo isn't offered.
fn after_undo_and_redo(take drawing: Drawing) -> Drawing? {
  drawing.undo()
  if not drawing.can_redo() { return none }
  drawing.redo()
  drawing
}
