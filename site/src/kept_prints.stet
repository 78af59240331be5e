// Keeps the visitor's prints for their next visit. Each has a file of its own, so that one tab
// can't write over another's, and damage to one leaves the rest.
import browser
import bytes { Bytes }
import page
import ./cabinet
import ./line { Print }

// A key goes on with the print's number, and then an id. A number may be used again once its print
// has been taken down, while another tab still shows that one.
const folder = cabinet.folder + "prints/"

data Sheet is Bytes { cells: Size, png: [u8] }

// What's done under a lock can't give its result back, and leaves it here.
var just_kept: Print? = none

fn key_for(number: Int) -> Text { "{folder}{number}/{page.uuid()}" }

fn number_in(key: Str) -> Int? { (try key.strip_prefix(folder)).cut('/').0.to_int() }

pub fn file_of(number: Int, png: [u8]) -> File {
  Files.from_bytes("algae-print-{number}.png", "image/png", png)
}

// The newest comes first. It's none if the browser won't say.
pub fn list() -> List<(Text, File)>? {
  (try await Storage.files(folder)).sorted_by(((key, _)) => number_in(key) else 0).reversed()
}

// It's none if the print is damaged, or the browser won't read it. The page calls both damaged.
pub fn read_print(key: Str, file: File) -> Print? {
  number = try number_in(key)
  :whole(contents) = await cabinet.get(:listed(file)) else return none
  Sheet { cells, png } = try bytes.try_decode<Sheet>(contents)
  Print { number, file: file_of(number, png), cells, keeping: :kept(key) }
}

// Gives the print a number that's at least `lowest`, and above every kept one. It's none if the
// browser couldn't keep it.
pub fn keep(png: [u8], cells: Size, lowest: Int) -> Print? {
  // Tabs take turns, or two could choose the same number.
  _ = await navigator.locks.request(
    folder,
    _ => @just_kept = await keep_in_turn(png, cells, lowest),
  ) catch _ {
    return none
  }

  @just_kept.take()
}

fn keep_in_turn(png: [u8], cells: Size, lowest: Int) -> Print? {
  highest = (try await list()).filter_map(((key, _)) => number_in(key)).max() else 0
  number = max(lowest, highest + 1)
  key = key_for(number)
  if not await cabinet.put(key, bytes.encode(Sheet { cells, png })) { return none }
  Print { number, file: file_of(number, png), cells, keeping: :kept(key) }
}
