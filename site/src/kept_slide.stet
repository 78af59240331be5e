// Keeps the slide as the visitor last changed it, for their next visit.
import bytes
import ./cabinet { Drawer }
import ./seal
import ./slide { Slide }

const key = cabinet.folder + "slide"

// A stroke changes the slide faster than it can be written, so only the latest one waits.
var waiting: Slide? = none
var is_writing = false
var has_failed = false

pub live is_at_risk = @waiting is not none or @is_writing or @has_failed

// It's none if there's no slide to bring back. Nothing is written until this has returned, and
// nothing at all if the browser wouldn't read.
pub fn fetch() -> Slide? {
  // The kept slide is only written over once it has been read, or there's known to be none.
  claim before write_changes() {
    Drawer.read(key) returned :found(_) or Drawer.read(key) returned :missing
  }

  found = match await Drawer.read(key) {
    :found(sealed) => unseal(sealed)
    :missing => none
    else => {
      cabinet.warn(
        "This browser couldn't look for a slide from your last visit. "
          + "Changes to the slide won't be kept until you reload."
      )
      return none
    }
  }

  // A touch in the moment before the kept slide came back mustn't replace it.
  if found is not none { @waiting = none }
  write_changes()
  found
}

fn unseal(sealed: [u8]) -> Slide? {
  if seal.unsealed(sealed) is some(contents) and bytes.try_decode<Slide>(contents) is some(found) {
    return found
  }

  cabinet.warn("Your kept slide is damaged, so it couldn't be brought back.")
  none
}

pub fn keep(latest: Slide) { @waiting = latest }

// A slide that failed isn't tried again, since another tab may have kept a later one.
action write_changes() {
  skip if running

  loop {
    await until @waiting is not none
    while @waiting.take() is some(latest) {
      @is_writing = true
      is_kept = await cabinet.put(key, bytes.encode(latest))
      if not is_kept and not @has_failed {
        cabinet.warn("Your slide couldn't be kept. The page will try again when you change it.")
      }

      (@is_writing, @has_failed) = (false, not is_kept)
    }
  }
}
