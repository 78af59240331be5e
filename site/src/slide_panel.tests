// The ready-made slides, Photo, Invert, Undo and Redo.
import shading { vec2 }
import test_tabs { BrowserTab, css }
import ./kept_slide { kept }
import ./spots
import ./visit {
  choose_photo, color_near, drag_across, ferns_stalk, is_dark, is_lamplit, open_page, open_water,
  redraw, reload,
}

with test_tabs

test "a ready-made slide replaces the fern" {
  set_time_limit(5m)
  tab = open_page()
  tab.click("Moth")
  redraw(tab)
  expect is_dark(color_near(tab, "#slide", ferns_stalk))
  for wing in [vec2(70, 80), vec2(122, 80)] { expect is_lamplit(color_near(tab, "#slide", wing)) }
}

test "the pear is a sixth ready-made slide, and all six fit on the shelf" {
  set_time_limit(5m)
  tab = open_page()
  tab.click("Pear")
  expect tab.texts(css(".plates button")) == ["Fern", "Moth", "Medusa", "Shell", "Eye", "Pear"]
  expect not tab.overflows_horizontally(css(".shelf.left"))
  redraw(tab)
  across_belly = [75, 110, 125].map(x => color_near(tab, "#slide", vec2(F32(x), 125)).r)
  expect color_near(tab, "#slide", open_water).r > across_belly[0] + 30
  expect across_belly[0] > across_belly[1] + 30 and across_belly[1] > across_belly[2] + 15
}

// It's 576 by 192, and black but for the upper half of its middle third, which is white.
const panorama: [u8] = embed "panorama.png"

// It's 192 by 192, with a black square of 64 by 64 in the middle of a transparent ground.
const square: [u8] = embed "square.png"

fn clarity_of_photo(tab: BrowserTab, picture: [u8]) -> List<u8> {
  choose_photo(tab, picture)
  (kept(tab) else panic("the photograph is kept")).clarity
}

test "a photograph is cropped to its middle square, and a transparent ground counts as white" {
  set_time_limit(5m)
  tab = open_page()
  tab.click("Take over")
  (cropped, half) = (clarity_of_photo(tab, panorama), 96 * spots.across)
  expect cropped[..half].all(level => level == 255) and cropped[half..].all(level => level == 0)
  grounded = clarity_of_photo(tab, square)
  expect grounded.count(level => level == 0) == 4096
  expect grounded.count(level => level == 255) == 32_768
}

test "a file that isn't a picture leaves the slide as it was" {
  set_time_limit(5m)
  tab = open_page()
  choose_photo(tab, "not a picture")
  expect tab.is_visible("That file isn't a picture that this browser can read.")
  expect tab.is_disabled("Undo")
}

test "the slide can be inverted and sooted, and Undo takes back a whole stroke" {
  set_time_limit(5m)
  tab = open_page()
  tab.click("Invert")
  tab.click("Soot")
  tab.type("Brush", "8")
  drag_across(tab, "#slide", open_water, open_water + vec2(0, 20))
  redraw(tab)
  expect is_dark(color_near(tab, "#slide", open_water))
  tab.click("Undo")
  redraw(tab)
  expect is_lamplit(color_near(tab, "#slide", open_water))
  tab.press("ctrl+z")
  expect tab.is_disabled("Undo")
}

// Stroke A is the highest of four level ones, and D is the lowest.
fn height_of_stroke(name: Char) -> F32 { 50 + 30 * F32(Int(name) - Int('A')) }

fn draw_stroke(tab: BrowserTab, name: Char) {
  drag_across(tab, "#dish", vec2(70, height_of_stroke(name)), vec2(120, height_of_stroke(name)))
}

fn strokes_on_slide(tab: BrowserTab) -> Text {
  redraw(tab)
  var found = ""
  for name in "ABCD".chars {
    if is_lamplit(color_near(tab, "#slide", vec2(96, height_of_stroke(name)))) {
      found.push_char(name)
    }
  }

  found
}

test "Redo brings back what was undone, until the slide is changed in another way" {
  set_time_limit(5m)
  tab = open_page()
  tab.press("ctrl+shift+z")
  expect tab.is_disabled("Redo") and tab.is_visible("Take over")
  tab.click("Blank")
  for name in "ABC".chars { draw_stroke(tab, name) }
  for _ in 0..2 { tab.click("Undo") }
  expect strokes_on_slide(tab) == "A"
  tab.click("Redo")
  expect strokes_on_slide(tab) == "AB" and tab.is_enabled("Redo")
  draw_stroke(tab, 'D')
  expect tab.is_disabled("Redo")
  tab.press("ctrl+shift+z")
  expect strokes_on_slide(tab) == "ABD"
  tab.press("ctrl+z")
  expect strokes_on_slide(tab) == "AB"
  tab.press("ctrl+shift+z")
  expect strokes_on_slide(tab) == "ABD" and tab.is_disabled("Redo")
  reload(tab)
  expect strokes_on_slide(tab) == "ABD"
}

test "a stroke that changes no spot still ends Redo, and is a step for Undo" {
  set_time_limit(5m)
  tab = open_page()
  for button in ["Blank", "Moth", "Undo", "Soot"] { tab.click(button) }
  expect tab.is_enabled("Redo") and kept(tab) == Slide.smoked()
  drag_across(tab, "#dish", open_water, open_water)
  expect tab.is_disabled("Redo") and kept(tab) == Slide.smoked()
  for _ in 0..2 { tab.click("Undo") }
  expect tab.is_disabled("Undo")
}
