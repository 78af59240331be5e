// Keeps the slide as the visitor last changed it, for their next visit.
import bytes
import ./cabinet { Drawer }
import ./slide { Slide }

const key = cabinet.folder + "slide"

// A stroke changes the slide faster than it can be written, so only the latest one waits.
var waiting: Slide? = none
var is_writing = false
var has_failed = false

pub live is_at_risk = @waiting is not none or @is_writing or @has_failed

// Returns the slide to bring back, if there is one. One function does both jobs so that nothing is
// written before the read, and nothing at all if the browser wouldn't read.
pub fn read_then_start_writing() -> Slide? {
  // The kept slide is only written over once it has been read, or there's known to be none.
  claim before write_changes() {
    Drawer.read(:under(key)) returned :found(_) or Drawer.read(:under(key)) returned :missing
  }

  reading = await cabinet.get(:under(key))
  if reading is :refused {
    cabinet.warn(
      "This browser couldn't look for a slide from your last visit. "
        + "Changes to the slide won't be kept until you reload."
    )
    return none
  }

  found = if reading is :whole(contents) { bytes.try_decode<Slide>(contents) } else { none }
  if found is not none {
    // A touch in the moment before the kept slide came back mustn't replace it.
    @waiting = none
  } else if reading is not :missing {
    cabinet.warn("Your kept slide is damaged, so it couldn't be brought back.")
  }

  write_changes()
  found
}

pub fn keep(latest: Slide) { @waiting = latest }

// A slide that failed isn't tried again, since another tab may have kept a later one.
action write_changes() {
  skip if running

  loop {
    await until @waiting is not none
    while @waiting.take() is some(latest) {
      @is_writing = true
      is_kept = await cabinet.put(key, bytes.encode(latest))
      if not is_kept and not @has_failed {
        cabinet.warn("Your slide couldn't be kept. The page will try again when you change it.")
      }

      (@is_writing, @has_failed) = (false, not is_kept)
    }
  }
}
