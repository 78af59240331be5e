// The browser asks before the visitor leaves, if something of theirs would be lost.
import router
import ./drying_line
import ./kept_slide
import ./studio

task ask_first {
  run while studio.print_owner == :visitor or drying_line.is_at_risk or kept_slide.is_at_risk

  await router.ask_before_leaving("Leave, and lose the work that isn't kept?")
}
