import test_tabs { BrowserTab, css }
import ./cabinet { Drawer }
import ./kept_slide { FakeDrawer }
import ./seal
import ./visit {
  caption, captions, hang_a_print, look_of_slide, open_page, prints_on_line, reload,
  take_down_print, warnings,
}

with test_tabs

fn kept_bytes(cells: Size) -> List<u8> {
  seal.sealed(bytes.encode(Sheet { cells, png: "a picture of {cells} grains".bytes }))
}

fn test_key(number: Int) -> Text { "{folder}{number}/from-a-test" }

// Keeps a print of a hundred times as many cells as its number, as an earlier visit might have.
fn keep_print(tab: BrowserTab, number: Size) {
  tab.store_file(test_key(number), kept_bytes(100 * number))
}

test "if one print is damaged, the page says so, and shows the slide and the other print" {
  set_time_limit(5m)
  tab = open_page()
  tab.click("Moth")
  moth = look_of_slide(tab)
  keep_print(tab, 1)
  whole = kept_bytes(200)
  var flipped = copy whole
  flipped[whole.size - 1] ^= 1
  for damaged in [flipped, whole[..whole.size / 2].list(), [], seal.sealed([0xff])] {
    tab.store_file(test_key(2), damaged)
    reload(tab)
    expect tab.has_text(css(".toast"), "Couldn't bring back 1 damaged print.")
    expect captions(tab) == [caption(1, 100)] and look_of_slide(tab) == moth
  }

  tab.click("Discard")
  reload(tab)
  expect warnings(tab).is_empty() and captions(tab) == [caption(1, 100)]
}

test "a print that the browser won't read is called damaged too, and is left where it is"
    with Drawer = FakeDrawer { answer: :refused } {
  set_time_limit(5m)
  tab = open_page()
  keep_print(tab, 1)
  reload(tab)
  expect tab.has_text(css(".toast"), "Couldn't bring back 1 damaged print.")
  expect captions(tab).is_empty() and tab.stored_file(test_key(1))?.body == kept_bytes(100)
}

test "while a print of the visitor's is on the line, it says that only Save makes a lasting copy" {
  set_time_limit(5m)
  tab = open_page()
  expect tab.count(css("#keeping")) == 0
  keep_print(tab, 1)
  reload(tab)
  expect tab.texts(css("#drying-line #keeping"))
    == ["Prints are kept only in this browser. Open one and press Save for a lasting copy."]
  take_down_print(tab, 1)
  expect tab.count(css("#keeping")) == 0
}

test "a kept print with no number, or with another's, counts as damaged" {
  set_time_limit(5m)
  tab = open_page()
  keep_print(tab, 1)
  for key in ["{folder}1/twin", "{folder}one"] { tab.store_file(key, kept_bytes(100)) }
  reload(tab)
  expect tab.has_text(css(".toast"), "Couldn't bring back 2 damaged prints.")
  expect captions(tab) == [caption(1, 100)]
}

test "prints come back by number, and a new one's is above them all, even a damaged one's" {
  set_time_limit(5m)
  tab = open_page()
  for number in [9, 10, 2] { keep_print(tab, Size(number)) }
  tab.store_file(test_key(11), [])
  reload(tab)
  cells = hang_a_print(tab)
  expect captions(tab) == [caption(12, cells), caption(10, 1000), caption(9, 900), caption(2, 200)]
}

test "a print can be taken down to make room, when the browser's storage is full" {
  set_time_limit(5m)
  tab = open_page()
  keep_print(tab, 1)
  reload(tab)
  tab.set_storage_full(true)
  take_down_print(tab, 1)
  reload(tab)
  expect captions(tab).is_empty() and tab.stored_file(test_key(1)) is none
}

test "the page is still sound on a phone, with a long line" {
  set_time_limit(5m)
  tab = open_page()
  for number in 1..=40 { keep_print(tab, Size(number)) }
  tab.resize(360, 740)
  reload(tab)
  expect prints_on_line(tab) == 40 and not tab.overflows_horizontally(css("html"))
  tab.click("Print 40")
  expect not tab.overflows_horizontally(css(".viewer"))
}
