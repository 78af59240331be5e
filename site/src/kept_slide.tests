import codec
import shading { vec2 }
import test_tabs { BrowserTab, css, wait }
import ./plates { Plate }
import ./seal
import ./visit {
  all_swimming, choose_photo, color_near, drag_across, drag_by_keys, draw_an_l, figures, is_dark,
  is_leaf_green, look_of_slide, open_page, open_water, pour_a_drop, reload, warnings,
}

with test_tabs

pub fn kept(tab: BrowserTab) -> Slide? {
  file = try tab.stored_file(key)
  bytes.try_decode<Slide>(try seal.unsealed(file.body))
}

test "the slide comes back, and the lamp, the dish and Undo start afresh, with the artist waiting" {
  set_time_limit(5m)
  tab = open_page()
  draw_an_l(tab)
  (look, drawn) = (look_of_slide(tab), kept(tab) else panic("the L is kept"))
  pour_a_drop(tab)
  tab.type("Brightness", "1")
  reload(tab)
  expect tab.browser_messages().is_empty() and warnings(tab).is_empty()
  expect look_of_slide(tab) == look
  expect tab.texts(css("#brightness-value")) == ["×1.0"] and figures(tab) == all_swimming
  expect tab.is_disabled("Undo") and tab.is_disabled("Redo") and tab.is_visible("Watch the artist")

  // Inverting it shows that the page has the same slide, spot for spot.
  tab.click("Invert")
  expect kept(tab) == drawn.inverted()
}

type Means = wipe | soot_by_keys | blank | invert | photo | plate | undo | redo

// A PNG that's black above and white below.
const photo =
  "iVBORw0KGgoAAAANSUhEUgAAAAIAAAACCAAAAABX3VL4AAAADklEQVR4nGNgYGD4/x8AAwMB/zKHA2oAAAAASUVORK5CYII="

test "the slide is kept however it was changed, so the browser doesn't ask" {
  set_time_limit(5m)
  tab = open_page()
  tab.type("Brush", "8")
  for means in Means.all {
    before = kept(tab)
    match means {
      :wipe => drag_across(tab, "#slide", open_water, open_water)
      :soot_by_keys => {
        tab.click("Soot")
        drag_by_keys(tab)
      }
      :blank => tab.click("Blank")
      :invert => tab.click("Invert")
      :photo => choose_photo(tab, codec.from_base64(photo) else panic("it's base64"))
      :plate => tab.click("Moth")
      :undo => tab.click("Undo")
      :redo => tab.press("ctrl+shift+z")
    }

    expect (means, kept(tab) != before) == (means, true)
  }

  expect kept(tab) == Plate.moth.to_slide()
  reload(tab)
  expect tab.browser_messages().is_empty()
}

test "the artist keeps nothing, and nor does an Undo that has nothing to undo" {
  set_time_limit(5m)
  tab = open_page()
  tab.press("ctrl+z")
  tab.press("ctrl+shift+z")
  reload(tab)
  expect kept(tab) is none and tab.is_visible("Take over")

  tab.click("Moth")
  tab.click("Watch the artist")
  wait(2s)
  tab.click("Take over")
  expect kept(tab) == Plate.moth.to_slide()
}

test "of two tabs, the one that changed its slide last has it kept" {
  set_time_limit(5m)
  (first, second) = (open_page(), open_page())
  second.click("Eye")
  first.click("Moth")
  second.close()
  expect kept(first) == Plate.moth.to_slide()
}

test "a slide that can't be kept is spoken of once, and is asked about until it's kept" {
  set_time_limit(5m)
  tab = open_page()
  tab.set_storage_full(true)
  draw_an_l(tab)
  expect warnings(tab).size == 1 and warnings(tab)[0].contains("Your slide couldn't be kept")
  reload(tab)
  expect tab.browser_messages() == ["Leave site?"]

  tab.click("Blank")
  tab.set_storage_full(false)
  tab.click("Moth")
  reload(tab)
  expect tab.browser_messages() == ["Leave site?"] and kept(tab) == Plate.moth.to_slide()
}

test "a damaged slide is spoken of, and the page opens with the fern" {
  set_time_limit(5m)
  tab = open_page()
  fern = look_of_slide(tab)
  tab.click("Moth")
  var flipped = (tab.stored_file(key) else panic("the moth is kept")).body
  flipped[20_000] ^= 1
  for damaged in [flipped, [], seal.sealed("not a slide")] {
    tab.store_file(key, damaged)
    reload(tab)
    expect tab.has_text(css(".toast"), "Your kept slide is damaged") and look_of_slide(tab) == fern
  }
}

// Stands in for the browser, and gives whatever answer the test has put here.
pub shared type FakeDrawer { pub answer: Drawer.read = :missing }

pub FakeDrawer is Drawer {
  fn read(self, _source: cabinet.Source) -> Drawer.read { @answer }
}

fn sealed_slide(tab: BrowserTab) -> List<u8> {
  (tab.stored_file(key) else panic("a slide is kept")).body
}

test "a slide that the browser won't read isn't replaced, and the page says so and goes on working"
    with Drawer = FakeDrawer {} {
  set_time_limit(10m)
  tab = open_page()
  tab.click("Moth")
  moth = look_of_slide(tab)
  Drawer.answer = :refused
  reload(tab)
  said = warnings(tab)

  // With no change to lose, the browser doesn't ask.
  reload(tab)
  expect tab.browser_messages().is_empty()

  draw_an_l(tab)
  wait(4s)
  whole_l = look_of_slide(tab)
  expect is_leaf_green(color_near(tab, "#dish", vec2(70, 100)))
  expect is_dark(color_near(tab, "#dish", vec2(122, 80)))
  tab.click("Undo")
  expect look_of_slide(tab) != whole_l
  tab.click("Redo")
  expect look_of_slide(tab) == whole_l
  expect kept(tab) == Plate.moth.to_slide()
  expect said.size == 1 and said[0].starts_with("This browser couldn't") and warnings(tab) == said
  expect said[0].contains("Changes to the slide won't be kept until you reload.")

  Drawer.answer = :found(sealed_slide(tab))
  reload(tab)
  expect tab.browser_messages() == ["Leave site?"] and warnings(tab).is_empty()
  expect look_of_slide(tab) == moth
  tab.click("Invert")
  expect kept(tab) == Plate.moth.to_slide().inverted()
}

test "a slide that was read and found damaged is replaced at the next change" {
  set_time_limit(5m)
  tab = open_page()
  tab.store_file(key, seal.sealed("not a slide"))
  reload(tab)
  expect tab.has_text(css(".toast"), "Your kept slide is damaged")
  tab.click("Moth")
  reload(tab)
  expect tab.browser_messages().is_empty() and warnings(tab).is_empty()
  expect kept(tab) == Plate.moth.to_slide()
}
