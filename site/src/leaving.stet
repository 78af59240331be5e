// Nothing outlasts the page, so once the visitor has made something, the browser asks before they
// leave. What the artist makes doesn't count.
import router

var has_work = false

pub fn note_work() { @has_work = true }

task ask_first {
  run while @has_work

  await router.ask_before_leaving("Leave, and lose your slide and any prints that aren't saved?")
}
