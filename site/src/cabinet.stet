// Where the visitor's work is kept between visits: one sealed file for each thing, in the browser.
import widgets/toasts
import ./seal

pub const folder = "cabinet/"

// A test's browser never refuses to read, so reading is a port, which a test can have refuse. What
// it finds is still sealed.
pub port Drawer {
  read(key: Str) within forever -> found(List<u8>) | missing | refused
}

pub data BrowserDrawer {}

pub BrowserDrawer is Drawer {
  fn read(self, key: Str) -> Drawer.read {
    claim if result is :missing { Storage.get_file(key) returned :missing }
    claim if result is :found(sealed) {
      last Files.read_bytes returned some(whole) and whole == sealed
    }

    match await Storage.get_file(key) {
      :found(file) => :found(await Files.read_bytes(file) else return :refused)
      :missing => :missing
      :failed(_) => :refused
    }
  }
}

// Returns true once it's on disk, and false if the browser couldn't keep it.
pub fn put(key: Str, contents: [u8]) -> Bool {
  file = Files.from_bytes("kept", "application/octet-stream", seal.sealed(contents))
  await Storage.set_file(key, file)
}

// Returns false if the browser refused.
pub fn remove(key: Str) -> Bool { await Storage.set_file(key, none) }

// It's none if the file is damaged.
pub fn contents_of(file: File) -> List<u8>? {
  kept = try await Files.read_bytes(file)
  (try seal.unsealed(kept)).list()
}

pub fn holds_anything() -> Bool {
  await Storage.files(folder) is some(found) and not found.is_empty()
}

// News of lost work stays until it's dismissed.
pub fn warn(words: Str) { toasts.show(words, kind: :error, duration: 0s) }
