// The browser asks before the visitor leaves, if something of theirs would be lost.
import router
import ./kept_slide

var has_work = false

pub fn note_work() { @has_work = true }

task ask_first {
  run while @has_work or kept_slide.is_at_risk

  await router.ask_before_leaving("Leave, and lose your slide and any prints that aren't saved?")
}
