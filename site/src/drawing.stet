// The slide that's being worked on, with the earlier ones that Undo brings back.
import shading { Vec2 }
import extra/undo
import ./slide { Slide }

// `version` counts the changes, so that the slide's picture is only made again when it has to be.
pub type Drawing {
  pub readonly slide: Slide,
  pub readonly version: Int = 0,
  history: undo.History<Slide> = undo.History<Slide>.new(max_steps: 50),
  is_step_saved: Bool = false,
}
  claim every method {
    @version > old @version or identical((@slide, @version), old (@slide, @version))
  }

pub fn Drawing.new(take slide: Slide) -> Drawing { Drawing { slide } }

pub fn Drawing.can_undo(self) -> Bool { @history.can_undo() }

// The strokes from here on are undone together.
pub fn Drawing.begin_step(edit self) { @is_step_saved = false }

pub fn Drawing.stroke(edit self, from: Vec2, to: Vec2, radius: F32, clarity: F32) {
  if not @is_step_saved { @save_step() }
  @slide.stroke(from, to, radius, clarity: clarity)
  @version += 1
}

pub fn Drawing.replace(edit self, take next: Slide) {
  @save_step()
  @slide = next
  @version += 1
}

pub fn Drawing.undo(edit self) {
  @history.undo(edit @slide)
  @version += 1
  @begin_step()
}

fn Drawing.save_step(edit self) {
  @history.record(@slide)
  @is_step_saved = true
}
