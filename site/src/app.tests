import math { tau }
import shading { Rgb, vec2 }
import test_tabs { BoundingBox, BrowserTab, becomes_true, css, open_tab, wait }
import ./hand { Tool }
import ./visit {
  all_swimming, caption, captions, choose_photo, color_in, color_near, colors_in, dials,
  drag_across, drag_by_keys, expect_fern_on_saved_print, fed_cells_in, ferns_heart, ferns_stalk,
  figures, hang_a_print, is_dark, is_lamplit, is_leaf_green, is_pale, is_paper, is_printed, lens,
  open_page, open_water, point_at_place, pour_a_drop, prints_on_line, redraw, redraw_on_new_gpu,
  reload, settle_after, settle_fed_cells,
}

with test_tabs

test "the cells develop the fern, and it's still there after the GPU has been lost" {
  set_time_limit(5m)
  tab = open_page()
  redraw(tab)
  expect not is_leaf_green(color_near(tab, "#dish", ferns_stalk))
  wait(6s)
  redraw_on_new_gpu(tab)
  expect is_leaf_green(color_near(tab, "#dish", ferns_stalk))
  expect is_dark(color_near(tab, "#dish", open_water))
}

test "the fern is still there after a sleep, in which the GPU went and came back" {
  set_time_limit(5m)
  tab = open_page()
  wait(6s)
  tab.hide()
  tab.lose_gpu(missing_for: 1s)
  wait(10s)
  tab.show()
  wait(200ms)
  redraw(tab)
  expect is_leaf_green(color_near(tab, "#dish", ferns_stalk))
}

test "a browser with no GPU is told so" {
  tab = open_tab("/")
  wait(100ms)
  expect tab.is_visible("This page needs a browser with WebGPU.")
}

test "a line that's drawn on the dish shows on the slide, and the cells gather on it" {
  set_time_limit(5m)
  tab = open_page()
  tab.click("Blank")
  tab.type("Brush", "6")
  drag_across(tab, "#dish", vec2(110, 50), vec2(150, 70))
  wait(4s)
  redraw(tab)
  (on_line, mirrored) = (vec2(130, 60), vec2(60, 130))
  expect is_lamplit(color_near(tab, "#slide", on_line))
  expect is_dark(color_near(tab, "#slide", mirrored))
  expect is_leaf_green(color_near(tab, "#dish", on_line))
  expect is_dark(color_near(tab, "#dish", mirrored))
  expect tab.attribute(css(".dish .reach"), "r") == "6"
}

test "a line can be drawn with the keyboard alone, and undone" {
  set_time_limit(5m)
  tab = open_page()
  tab.press_in("Blank", "enter")
  drag_by_keys(tab)
  for _ in 0..2 { tab.press("shift+left") }
  redraw(tab)
  for y in [96, 108, 120] {
    expect is_lamplit(color_near(tab, "#slide", vec2(120, F32(y))))
  }

  for y in [96, 120] { expect is_dark(color_near(tab, "#slide", vec2(108, F32(y)))) }
  tab.press("ctrl+z")
  redraw(tab)
  expect is_dark(color_near(tab, "#slide", vec2(120, 96)))
}

test "a tool that Space is holding down is lifted when the dish loses the focus" {
  set_time_limit(5m)
  tab = open_page()
  tab.click("Pour")
  tab.focus(css(".dish"))
  tab.key_down("space")
  tab.key_repeat("space")
  tab.focus("Blank")
  wait(500ms)
  expect figures(tab) == [48_300, 0, 48_300]
}

test "flicker spreads fed cells out beyond a line's edges" {
  set_time_limit(5m)
  tab = open_page()
  tab.click("Blank")
  tab.type("Brush", "12")
  drag_across(tab, "#dish", vec2(30, 96), vec2(160, 96))
  wait(6s)
  expect fed_cells_in(tab, vec2(0.3, 0.575), vec2(0.7, 0.59)) < 5
  tab.type("Flicker", "2.5")
  wait(4s)
  expect fed_cells_in(tab, vec2(0.3, 0.575), vec2(0.7, 0.59)) > 20
}

test "the slide can be inverted and sooted, and Undo takes back a whole stroke" {
  set_time_limit(5m)
  tab = open_page()
  tab.click("Invert")
  tab.click("Soot")
  tab.type("Brush", "8")
  drag_across(tab, "#slide", open_water, open_water + vec2(0, 20))
  redraw(tab)
  expect is_dark(color_near(tab, "#slide", open_water))
  tab.click("Undo")
  redraw(tab)
  expect is_lamplit(color_near(tab, "#slide", open_water))
  tab.press("ctrl+z")
  expect tab.is_disabled("Undo")
}

test "after Ctrl+Z in the middle of a stroke, the rest of it can be undone too" {
  set_time_limit(5m)
  tab = open_page()
  tab.click("Soot")
  tab.type("Brush", "8")
  point_at_place(tab, "#dish", ferns_heart)
  tab.pointer_down()
  tab.press("ctrl+z")
  point_at_place(tab, "#dish", ferns_stalk)
  tab.pointer_up()
  tab.press("ctrl+z")
  redraw(tab)
  expect is_lamplit(color_near(tab, "#slide", ferns_stalk))
}

// Stroke A is the highest of four level ones, and D is the lowest.
fn height_of_stroke(name: Char) -> F32 { 50 + 30 * F32(Int(name) - Int('A')) }

fn draw_stroke(tab: BrowserTab, name: Char) {
  drag_across(tab, "#dish", vec2(70, height_of_stroke(name)), vec2(120, height_of_stroke(name)))
}

fn strokes_on_slide(tab: BrowserTab) -> Text {
  redraw(tab)
  var found = ""
  for name in "ABCD".chars {
    if is_lamplit(color_near(tab, "#slide", vec2(96, height_of_stroke(name)))) {
      found.push_char(name)
    }
  }

  found
}

test "Redo brings back what was undone, until the slide is changed in another way" {
  set_time_limit(5m)
  tab = open_page()
  tab.press("ctrl+shift+z")
  expect tab.is_disabled("Redo") and tab.is_visible("Take over")
  tab.click("Blank")
  for name in "ABC".chars { draw_stroke(tab, name) }
  for _ in 0..2 { tab.click("Undo") }
  expect strokes_on_slide(tab) == "A"
  tab.click("Redo")
  expect strokes_on_slide(tab) == "AB" and tab.is_enabled("Redo")
  draw_stroke(tab, 'D')
  expect tab.is_disabled("Redo")
  tab.press("ctrl+shift+z")
  expect strokes_on_slide(tab) == "ABD"
  tab.press("ctrl+z")
  expect strokes_on_slide(tab) == "AB"
  tab.press("ctrl+shift+z")
  expect strokes_on_slide(tab) == "ABD" and tab.is_disabled("Redo")
  reload(tab)
  expect strokes_on_slide(tab) == "ABD"
}

test "a fierce lamp drives the cells out of the light, and feeds those under the soot" {
  set_time_limit(5m)
  tab = open_page()
  expect dials(tab) == ["×1.0", "steady"]
  tab.type("Flicker", "2.5")
  expect tab.has_text(css("#forecast"), "Too fast.")
  expect dials(tab) == ["×1.0", "2.5 a second"]
  tab.type("Flicker", "0")
  tab.type("Brightness", "4")
  expect tab.has_text(css("#forecast"), "Fierce.")
  expect dials(tab) == ["×16.0", "steady"]
  wait(4s)
  redraw(tab)
  expect is_lamplit(color_near(tab, "#dish", ferns_stalk))
  amid_leaves = colors_in(tab, "#dish", vec2(0.3, 0.5), vec2(0.6, 0.7), 12)
  expect amid_leaves.count(color => color.r > color.g + 15 and color.r > color.b + 110) > 20

  // The cells there are far apart, but they've turned from blue-green to green.
  under_soot = color_near(tab, "#dish", open_water)
  expect under_soot.g > max(under_soot.r, under_soot.b) + 20
}

test "the lamp's note follows Brightness, and from ×2.0 through ×3.4 warns of a washed-out picture" {
  set_time_limit(5m)
  tab = open_page()
  for (stops, shown, note) in [
    ("-2", "×0.3", "Nobody gets enough to eat"),
    ("-1.75", "×0.3", "The light is barely enough"),
    ("-1.25", "×0.4", "The light is barely enough"),
    ("-1", "×0.5", "Comfortable."),
    ("0.75", "×1.7", "Harsh."),
    ("1", "×2.0", "The picture washes out"),
    ("1.25", "×2.4", "The picture washes out"),
    ("1.5", "×2.8", "The picture washes out"),
    ("1.75", "×3.4", "The picture washes out"),
    ("2", "×4.0", "crowd along the edges"),
    ("2.25", "×4.8", "crowd along the edges"),
    ("2.5", "×5.7", "Fierce."),
  ] {
    tab.type("Brightness", stops)
    expect tab.texts(css("#brightness-value")) == [shown] and tab.has_text(css("#forecast"), note)
  }

  tab.type("Brightness", "1.25")
  tab.type("Flicker", "2")
  expect tab.has_text(css("#forecast"), "Too fast.")
}

test "settled cells make a print, which outlasts the slide and the GPU" {
  set_time_limit(5m)
  tab = open_page()
  expect tab.texts(css(".sum span")) == ["48,000 swimming", "0 settled", "48,000 poured in"]
  wait(6s)
  tab.click("Settle")
  tab.click("Blank")
  redraw(tab)
  expect colors_in(tab, "#dish", vec2(0.44, 0.75), vec2(0.475, 0.92), 12).any(is_pale)
  wait(6s)
  redraw_on_new_gpu(tab)
  expect color_near(tab, "#dish", ferns_stalk).r > color_near(tab, "#dish", open_water).r + 10
  expect is_printed(color_near(tab, "#print", ferns_stalk))
  expect is_paper(color_near(tab, "#print", open_water))
  [swimming, on_paper, poured] = figures(tab) else panic("there are three figures")
  (bar, its_part) = (tab.bounding_box(css(".census")), tab.bounding_box(css(".census .settled")))
  expect (its_part.width / bar.width - F64(on_paper) / 48_000).abs() < 0.01
  expect on_paper > 5000 and swimming + on_paper == 48_000 and poured == 48_000
}

test "cells are poured where the pointer is held, until the dish is full" {
  set_time_limit(5m)
  tab = open_page()
  tab.click("Pour")
  drag_across(tab, "#dish", open_water, open_water, hold: 470ms)
  redraw(tab)
  expect figures(tab) == [51_000, 0, 51_000]
  expect color_near(tab, "#dish", open_water).g > color_near(tab, "#dish", vec2(25, 70)).g + 20
  drag_across(tab, "#dish", open_water, open_water, hold: 5.5s)
  expect figures(tab) == [80_000, 0, 80_000]
  expect tab.is_visible("The dish is full. Let some cells settle, to make room.")
}

test "the rod drags fed cells out into the dark" {
  set_time_limit(5m)
  tab = open_page()
  wait(6s)
  (from, to) = (vec2(0.74, 0.54), vec2(0.82, 0.6))
  expect fed_cells_in(tab, from, to) < 2
  tab.click("Stir")
  drag_across(tab, "#dish", vec2(60, 110), open_water)
  wait(1s)
  expect fed_cells_in(tab, from, to) > 8
}

test "whenever the GPU goes and comes back, the same dish swims on and is drawn" {
  set_time_limit(5m)
  tab = open_page()
  pour_a_drop(tab)
  waits_after_losses: [[Duration]] = [[100ms], [3s], [3s, 100ms], [3s, 3s]]
  for is_hidden in [false, true] {
    for gaps in waits_after_losses {
      if is_hidden { tab.hide() }
      for gap in gaps {
        tab.lose_gpu(missing_for: 1s)
        wait(gap)
      }

      if is_hidden { tab.show() }
      before = lens(tab)
      expect becomes_true(3s, () => lens(tab) != before)
      redraw(tab)
      expect is_lamplit(color_near(tab, "#slide", ferns_stalk))
      expect figures(tab) == [48_300, 0, 48_300]
    }
  }
}

fn subjects_colors(tab: BrowserTab) -> List<Rgb> {
  colors_in(tab, "#microscope", vec2(0.43, 0.39), vec2(0.57, 0.61), 12)
}

test "the microscope shows the cell that was touched, with its eyespot, among its neighbors" {
  set_time_limit(5m)
  tab = open_page()
  wait(8s)
  tab.click("Follow")
  drag_across(tab, "#dish", ferns_heart, ferns_heart)
  redraw(tab)
  expect (lens(tab) - ferns_heart).length() < 2
  expect tab.texts(css("#doing")) == ["Content. It has stored enough light."]
  body = subjects_colors(tab)
  expect body.count(is_leaf_green) > 20
  around = colors_in(tab, "#microscope", vec2(0.05, 0.05), vec2(0.35, 0.95), 8)
    + colors_in(tab, "#microscope", vec2(0.65, 0.05), vec2(0.95, 0.95), 8)
  expect around.count(color => color.g > color.r + 5 and color.g > color.b + 20) > 10

  // Its energy is drawn between the marks for hunger and overexposure, and it has seen light.
  expect 5 < tab.bounding_box(css(".energy .bars div")).height < 26
  expect tab.bounding_boxes(css(".bars div")).count(bar => bar.height > 12) >= 4

  // The eyespot is faint while it's underneath, so this looks again half a roll later.
  wait(100ms)
  redraw(tab)
  expect (body + subjects_colors(tab)).any(color => color.r > color.g + 60)
}

test "every tool can be used with the keyboard alone" {
  set_time_limit(5m)
  tool = each(Tool.all)
  tab = open_page()
  midway = vec2(120, 108)
  tab.click("Follow")
  drag_across(tab, "#dish", midway, midway)
  wait(100ms)
  tab.click("Blank")
  if tool == :soot { tab.press_in("Invert", "enter") }
  tab.press_in(tool.label, "enter")
  before = lens(tab)
  drag_by_keys(tab)
  redraw(tab)
  expect match tool {
    :wipe => is_lamplit(color_near(tab, "#slide", midway))
    :soot => is_dark(color_near(tab, "#slide", midway))
    :stir => lens(tab).y > before.y + 3  // No cell swims half as far in one frame.
    :pour => figures(tab) == [48_300, 0, 48_300]
    :follow => (lens(tab) - vec2(120, 96)).length() < 3
  }
}

test "a hungry cell hurries through the dark, unless it's in slow motion" {
  set_time_limit(5m)
  tab = open_page()
  tab.click("Blank")
  wait(5s)
  expect tab.texts(css("#doing")) == ["Hungry. It turns to the brighter side."]
  redraw(tab)

  // Only the flagella reach this far from a cell that's alone in the dark.
  beyond_body = List.filled_by(90, k => shading.direction(F32(k) * tau / 90) * vec2(0.14, 0.224))
  expect beyond_body.any(offset => is_pale(color_in(tab, "#microscope", offset + 0.5)))
  start = lens(tab)
  wait(500ms)
  middle = lens(tab)
  tab.click("Slow motion")
  wait(500ms)
  expect (middle - start).length() > 4 and 0.5 < (lens(tab) - middle).length() < 1.5
}

test "from the side, the light is bright above the cells and dimmer below them" {
  set_time_limit(5m)
  tab = open_page()
  wait(8s)
  tab.click("Follow")
  drag_across(tab, "#dish", ferns_stalk, ferns_stalk)
  redraw(tab)
  above = colors_in(tab, "#slice", vec2(0.48, 0.02), vec2(0.52, 0.06), 4)
  among = colors_in(tab, "#slice", vec2(0.45, 0.13), vec2(0.55, 0.35), 8)
  below = colors_in(tab, "#slice", vec2(0.48, 0.8), vec2(0.52, 0.88), 4)
  expect above.all(is_lamplit) and among.any(color => color.g > 150 and color.g > color.r + 60)
  expect below.all(color => color.r < 140)
  expect colors_in(tab, "#slice", vec2(0.05, 0.02), vec2(0.25, 0.06), 3).all(is_dark)
}

test "a ready-made slide replaces the fern" {
  set_time_limit(5m)
  tab = open_page()
  tab.click("Moth")
  redraw(tab)
  expect is_dark(color_near(tab, "#slide", ferns_stalk))
  for wing in [vec2(70, 80), vec2(122, 80)] { expect is_lamplit(color_near(tab, "#slide", wing)) }
}

test "the pear is a sixth ready-made slide, and all six fit on the shelf" {
  set_time_limit(5m)
  tab = open_page()
  tab.click("Pear")
  expect tab.texts(css(".plates button")) == ["Fern", "Moth", "Medusa", "Shell", "Eye", "Pear"]
  expect not tab.overflows_horizontally(css(".shelf.left"))
  redraw(tab)
  across_belly = [75, 110, 125].map(x => color_near(tab, "#slide", vec2(F32(x), 125)).r)
  expect color_near(tab, "#slide", open_water).r > across_belly[0] + 30
  expect across_belly[0] > across_belly[1] + 30 and across_belly[1] > across_belly[2] + 15
}

test "every cell can settle, and more can then be poured in" {
  set_time_limit(5m)
  tab = open_page()
  settle_fed_cells(tab)
  wait(6s)
  redraw(tab)
  expect figures(tab) == [0, 48_000, 48_000] and tab.is_visible("No cell is swimming.")
  expect is_lamplit(color_near(tab, "#dish", open_water))
  pour_a_drop(tab)
  redraw(tab)
  expect figures(tab) == [300, 48_000, 48_300] and not tab.is_visible("No cell is swimming.")
}

test "a file that isn't a picture leaves the slide as it was" {
  set_time_limit(5m)
  tab = open_page()
  choose_photo(tab, "not a picture")
  expect tab.is_visible("That file isn't a picture that this browser can read.")
  expect tab.is_disabled("Undo")
}

test "a print that's hung up can be looked at and saved, and the dish starts afresh" {
  set_time_limit(5m)
  tab = open_page()
  expect tab.is_disabled("Hang up")
  cells = settle_after(tab, 4s)
  redraw_on_new_gpu(tab)
  tab.set_gpu_drawing(true)
  tab.click("Hang up")
  expect becomes_true(10s, () => figures(tab) == all_swimming)
  redraw(tab)
  expect is_paper(color_near(tab, "#print", ferns_stalk))
  expect captions(tab) == [caption(1, cells)]
  expect_fern_on_saved_print(tab, 1)
}

fn expect_one_print_of_every_cell(tab: BrowserTab) {
  expect becomes_true(10s, () => prints_on_line(tab) > 0)
  wait(500ms)
  expect prints_on_line(tab) == 1 and figures(tab) == all_swimming
  expect captions(tab) == ["No. 1: 48,000 cells on paper"]
}

test "a print that's hung up as the first cells land gets those that were still sinking" {
  set_time_limit(5m)
  tab = open_page()
  settle_fed_cells(tab)
  expect becomes_true(5s, () => tab.is_enabled("Hang up"))
  tab.click("Hang up")
  expect tab.is_visible("Waiting for the last cells to land.") and tab.is_disabled("Settle")
  expect_one_print_of_every_cell(tab)
}

test "the artist hangs up the visitor's whole print, even if none of it has landed yet" {
  set_time_limit(5m)
  tab = open_page()
  settle_fed_cells(tab)
  expect figures(tab) == all_swimming
  tab.click("Watch the artist")
  expect_one_print_of_every_cell(tab)
}

test "the artist flickers the lamp, and steps aside when the visitor draws" {
  set_time_limit(5m)
  tab = open_page()
  wait(14s)
  expect tab.has_text(css("#remark"), "the lamp flickers") and tab.value("Flicker") == "2.5"
  drag_across(tab, "#dish", open_water, open_water)
  expect tab.value("Flicker") == "0" and tab.is_visible("Watch the artist")

  // By now, the artist would have let some cells settle.
  wait(20s)
  expect figures(tab) == all_swimming
}

test "left alone, the artist hangs up four prints and then stops" {
  set_time_limit(40m)
  tab = open_page()
  expect becomes_true(5m, () => tab.is_visible("Watch the artist"))
  expect prints_on_line(tab) == 4 and tab.count(css("#keeping")) == 0
  expect figures(tab) == [60_000, 0, 60_000]
}

test "the page's memory doesn't grow with each frame" {
  set_time_limit(5m)
  tab = open_page()
  tab.click("Take over")
  tab.click("Slow motion")
  tab.set_frame_rate(60)
  wait(5s)
  before = tab.memory()
  wait(15s)
  expect tab.memory() - before < 30_000
}

type Work = settling | hanging

test "the browser asks before a reload loses a print that the visitor has yet to hang" {
  set_time_limit(5m)
  tab = open_page()
  match each(Work.all) {
    :settling => tab.click("Settle")
    :hanging => {
      // The artist has let these cells settle.
      expect becomes_true(40s, () => tab.is_enabled("Hang up"))
      tab.click("Hang up")
    }
  }

  tab.reload()
  expect tab.browser_messages() == ["Leave site?"]
}

test "a Settle that sinks no cell leaves nothing to ask about" {
  set_time_limit(5m)
  tab = open_page()
  tab.click("Blank")
  wait(10s)
  tab.click("Settle")
  wait(200ms)
  tab.reload()
  expect tab.browser_messages().is_empty()
}

test "a visitor who has only looked round isn't asked before leaving" {
  set_time_limit(5m)
  tab = open_page()
  tab.click("Moth")
  tab.type("Flicker", "2")
  tab.click("Follow")
  drag_across(tab, "#dish", open_water, open_water)
  tab.click("Watch the artist")
  wait(1s)
  tab.reload()
  expect tab.browser_messages().is_empty()
}

test "on a phone, nothing is too wide, and the dish stays in view" {
  set_time_limit(5m)
  tab = open_page()
  tab.resize(360, 740)
  expect not tab.overflows_horizontally(css("html"))
  tab.click("Slow motion")
  expect tab.bounding_box(css("#dish")).y >= 0
}

fn is_in_window(box: BoundingBox, width: Int, height: Int) -> Bool {
  box.x >= 0
    and box.y >= 0
    and box.x + box.width <= F64(width)
    and box.y + box.height <= F64(height)
}

// Tabs from Moth down to Slow motion, and goes back up to the dish. Returns the controls that were
// out of the window or under the dish when they had the focus.
fn hidden_with_focus(tab: BrowserTab, width: Int, height: Int) -> List<Text> {
  var hidden = List<Text>()
  tab.resize(width, height)
  tab.focus("Moth")
  for (key, last) in [("tab", "Slow motion"), ("shift+tab", "Watch the artist")] {
    while not tab.is_focused(last) {
      tab.press(key)
      box = tab.bounding_box(css(":focus"))
      if not is_in_window(box, width, height) or box.overlaps(tab.bounding_box(css(".dish"))) {
        hidden.push(tab.name_of(css(":focus")))
      }
    }
  }

  hidden
}

test "in a narrow window, the focus is never under the dish, and the dish stays in view" {
  set_time_limit(5m)
  tab = open_page()
  tab.click("Moth")
  for (width, height) in [(390, 800), (600, 900), (640, 400)] {
    expect (width, hidden_with_focus(tab, width, height)) == (width, [])
    tab.scroll_by(css(".caption"), 0, 10_000)
    expect is_in_window(tab.bounding_box(css("#slice")), width, height)
    expect is_in_window(tab.bounding_box(css("#dish")), width, height)
  }
}

// The widths run from the least that the page needs, to the most at which it has one column.
test "in one column of any shape, each control can be seen while it has the focus" {
  set_time_limit(20m)
  tab = open_page()
  _ = hang_a_print(tab)
  for button in ["Moth", "Eye", "Undo"] { tab.click(button) }
  for width in [330, 480, 640] {
    for height in [320, 600, 1200] {
      expect (width, height, hidden_with_focus(tab, width, height)) == (width, height, [])
      expect not tab.overflows_horizontally(css("html"))
    }
  }
}
