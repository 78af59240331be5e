// Where the visitor's work is kept between visits: one sealed file for each thing, in the browser.
// `put` seals each file, and `get` is the one way back to what's in it.
import widgets/toasts
import ./seal

pub const folder = "cabinet/"

// A file that came from listing its folder needn't be looked up again.
pub type Source = under(key: Text) | listed(File)

// A file that the browser has `refused` to read may still be whole.
pub type Reading = whole(contents: List<u8>) | damaged | missing | refused

// A test's browser never refuses to read, so reading is a port, which a test can have refuse. What
// it finds is still sealed.
pub port Drawer {
  read(source: Source) within forever -> found(List<u8>) | missing | refused
}

pub data BrowserDrawer {}

pub BrowserDrawer is Drawer {
  fn read(self, source: Source) -> Drawer.read {
    claim if result is :missing {
      source is :under(key) and Storage.get_file(key) returned :missing
    }

    claim if result is :found(sealed) {
      last Files.read_bytes returned some(whole) and whole == sealed
    }

    file = match source {
      :listed(known) => known
      :under(key) => match await Storage.get_file(key) {
        :found(found) => found
        :missing => return :missing
        :failed(_) => return :refused
      }
    }

    :found(await Files.read_bytes(file) else return :refused)
  }
}

pub fn get(source: Source) -> Reading {
  match await Drawer.read(source) {
    :found(sealed) => :whole((seal.unsealed(sealed) else return :damaged).list())
    :missing => :missing
    else => :refused
  }
}

// Returns true once it's on disk, and false if the browser couldn't keep it.
pub fn put(key: Str, contents: [u8]) -> Bool {
  file = Files.from_bytes("kept", "application/octet-stream", seal.sealed(contents))
  await Storage.set_file(key, file)
}

// Returns false if the browser refused.
pub fn remove(key: Str) -> Bool { await Storage.set_file(key, none) }

pub fn holds_anything() -> Bool {
  await Storage.files(folder) is some(found) and not found.is_empty()
}

// News of lost work stays until it's dismissed.
pub fn warn(words: Str) { toasts.show(words, kind: :error, duration: 0s) }
