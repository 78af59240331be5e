// The Fresh dish button. darkroom.tests counts where a fresh dish's cells are.
import shading { vec2 }
import test_tabs { BrowserTab, becomes_true, css, wait }
import ./visit {
  all_swimming, caption, captions, color_near, colors_in, dials, drag_across, fed_cells_in,
  ferns_stalk, figures, is_dark, is_paper, lens, look_of_slide, open_page, open_water, pour_a_drop,
  prints_on_line, redraw, redraw_on_new_gpu, reload, settle_after, settle_fed_cells, settled,
}

with test_tabs

// The dish is replaced in one frame, and shown in the next.
fn get_fresh_dish(tab: BrowserTab) {
  tab.click("Fresh dish")
  wait(200ms)
}

// With the widest brush, this clears about 50 spots across.
fn wipe_block(tab: BrowserTab, left: F32) {
  for x in [left + 12, left + 25, left + 38] {
    drag_across(tab, "#dish", vec2(x, 55), vec2(x, 137))
  }
}

// The fewer cells there are on a block, the more of the lamp's red shows between them.
fn extra_red_on_right(tab: BrowserTab) -> F32 {
  redraw(tab)
  corners = [vec2(0.19, 0.3), vec2(0.6, 0.3)]
  reds = corners.map(corner => {
    colors_in(tab, "#dish", corner, corner + vec2(0.21, 0.4), 15).sum(color => color.r) / 225
  })

  reds[1] - reds[0]
}

test "a block that's wiped late stays thin, until a fresh dish fills it like the first" {
  set_time_limit(10m)
  tab = open_page()
  tab.click("Blank")
  tab.type("Brush", "12")
  wipe_block(tab, 30)
  wait(30s)
  wipe_block(tab, 112)
  wait(5s)
  expect extra_red_on_right(tab) > 20
  get_fresh_dish(tab)
  expect extra_red_on_right(tab).abs() < 10
  wait(15s)
  expect extra_red_on_right(tab).abs() < 10
  expect fed_cells_in(tab, vec2(0.6, 0.3), vec2(0.8, 0.7)) > 130
}

test "a full dish goes back to 48,000, and has room again" {
  set_time_limit(5m)
  tab = open_page()
  tab.click("Pour")
  drag_across(tab, "#dish", open_water, open_water, hold: 6s)
  expect figures(tab) == [80_000, 0, 80_000] and tab.has_text(css(".caption"), "The dish is full.")
  get_fresh_dish(tab)
  expect figures(tab) == all_swimming and not tab.has_text(css(".caption"), "The dish is full.")
  pour_a_drop(tab)
  wait(100ms)
  expect figures(tab) == [48_300, 0, 48_300] and prints_on_line(tab) == 0
}

test "by keyboard, it leaves the slide, Undo, Redo, the kept slide and every setting as they were" {
  set_time_limit(10m)
  tab = open_page()
  [moth, pear, eye] = ["Moth", "Pear", "Eye"].map(plate => {
    tab.click(plate)
    look_of_slide(tab)
  }) else panic("there are three")

  expect moth != pear and pear != eye

  tab.click("Undo")
  for (dial, level) in [("Brightness", "1"), ("Flicker", "1.5"), ("Brush", "7")] {
    tab.type(dial, level)
  }

  pour_a_drop(tab)  // The figures will then show that the press was heard.
  for choice in ["Stir", "Slow motion", "Negative"] { tab.click(choice) }
  tab.focus("Follow")
  tab.press("tab")
  tab.press("space")
  wait(200ms)
  expect tab.is_focused("Fresh dish") and dials(tab) == ["×2.0", "1.5 a second"]
  expect ["Stir", "Negative"].all(choice => tab.attribute(choice, "aria-pressed") == "true")
  expect tab.value("Brush") == "7" and tab.is_checked("Slow motion")
  expect figures(tab) == all_swimming
  expect tab.is_visible(css("#doing")) and (lens(tab) - vec2(96, 96)).length() < 2
  expect look_of_slide(tab) == pear and look_of_slide(open_page()) == pear
  tab.click("Redo")
  expect look_of_slide(tab) == eye
  for _ in 0..2 { tab.click("Undo") }
  expect look_of_slide(tab) == moth
}

test "the artist steps aside with a steady lamp, and nothing is kept" {
  set_time_limit(5m)
  tab = open_page()
  fern = look_of_slide(tab)
  (pause, flicker) = each((5s, "0"), (14s, "2.5"))
  wait(pause)
  expect tab.value("Flicker") == flicker
  get_fresh_dish(tab)
  expect tab.is_visible("Watch the artist") and look_of_slide(tab) == fern
  expect dials(tab) == ["×1.0", "steady"] and tab.is_disabled("Undo")
  reload(tab)
  expect tab.browser_messages().is_empty() and tab.is_visible("Take over")
}

test "a print in tones stops, the slide lights the dish again, and no cell settles" {
  set_time_limit(20m)
  tab = open_page()
  for button in ["Pear", "Print in tones"] { tab.click(button) }
  wait(10s)
  redraw(tab)
  expect is_dark(color_near(tab, "#dish", open_water))
  get_fresh_dish(tab)
  redraw(tab)
  expect tab.is_enabled("Print in tones") and color_near(tab, "#dish", open_water).r > 120
  expect not becomes_true(90s, () => figures(tab) != all_swimming)
  reload(tab)
  expect tab.browser_messages().is_empty() and captions(tab).is_empty()
}

test "if it's pressed while the GPU is lost, the fresh dish comes once that's back" {
  set_time_limit(5m)
  tab = open_page()
  pour_a_drop(tab)
  wait(100ms)
  tab.lose_gpu(missing_for: 5s)
  wait(1s)
  tab.click("Fresh dish")
  wait(3s)
  expect figures(tab) == [48_300, 0, 48_300] and tab.is_disabled("Settle")
  expect tab.is_disabled("Print in tones") and tab.has_text(css("#toning"), "on its way")
  expect becomes_true(4s, () => figures(tab) == all_swimming)
  expect tab.is_enabled("Settle") and tab.is_enabled("Print in tones")
}

test "a drop and a stir that were still waiting for their tick don't reach the fresh dish" {
  set_time_limit(5m)
  tab = open_page()
  for button in ["Blank", "Slow motion"] { tab.click(button) }
  tab.set_frame_rate(60)
  wait(each(0..3) * 60ms)
  pour_a_drop(tab)
  tab.click("Stir")
  for _ in 0..5 { drag_across(tab, "#dish", vec2(60, 96), vec2(130, 96)) }
  tab.click("Fresh dish")
  wait(1s)

  // In these seven ticks, no cell can swim three spots.
  expect figures(tab) == all_swimming and (lens(tab) - vec2(96, 96)).length() < 4
}

test "on a phone it's whole, and on a laptop it's in line with the tools" {
  set_time_limit(5m)
  tab = open_page()
  tab.resize(390, 800)
  button = tab.bounding_box("Fresh dish")
  expect button.x >= 0 and button.x + button.width <= 390 and button.y + button.height <= 800
  expect not tab.overflows_horizontally("Fresh dish")
    and not tab.overflows_horizontally(css("html"))
  tab.resize(1280, 720)
  expect (tab.bounding_box("Fresh dish").y - tab.bounding_box("Wipe").y).abs() < 8
}

fn expect_blank_paper(tab: BrowserTab) {
  expect figures(tab) == all_swimming
  redraw(tab)
  expect is_paper(color_near(tab, "#print", ferns_stalk))
}

test "a print that's in the dish is hung first, without a question, and is kept" {
  set_time_limit(10m)
  tab = open_page()
  cells = settle_after(tab, 4s)
  redraw_on_new_gpu(tab)
  expect not is_paper(color_near(tab, "#print", ferns_stalk))
  for _ in 0..2 { tab.click("Fresh dish") }
  expect becomes_true(5s, () => prints_on_line(tab) > 0)
  wait(200ms)
  expect_blank_paper(tab)
  reload(tab)
  expect tab.browser_messages().is_empty() and captions(tab) == [caption(1, cells)]
}

test "cells that are sinking, or about to, all land on the print before the dish goes" {
  set_time_limit(10m)
  tab = open_page()
  settle_fed_cells(tab, gpu_lost_for: each(0s, 1s))
  tab.click("Fresh dish")
  wait(500ms)
  expect tab.has_text(css(".caption"), "The print goes on the line first")
  expect tab.is_enabled("Fresh dish") and tab.is_disabled("Settle")
  pour_a_drop(tab)
  expect becomes_true(8s, () => prints_on_line(tab) > 0)
  wait(200ms)
  expect figures(tab) == all_swimming and captions(tab) == [caption(1, 48_000)]
  expect not tab.has_text(css(".caption"), "The print goes on the line first")
}

test "after a Settle that sinks no cell, the fresh dish comes and nothing is hung" {
  set_time_limit(5m)
  tab = open_page()
  tab.click("Blank")
  pour_a_drop(tab)
  wait(10s)
  tab.click("Settle")
  get_fresh_dish(tab)
  expect figures(tab) == all_swimming and prints_on_line(tab) == 0 and tab.is_enabled("Settle")
}

test "what a print in tones has settled so far is hung, and is the visitor's" {
  set_time_limit(10m)
  tab = open_page()
  for button in ["Pear", "Print in tones"] { tab.click(button) }
  expect becomes_true(30s, () => settled(tab) > 100)
  tab.click("Fresh dish")
  expect not tab.is_visible("Stop")
  expect becomes_true(6s, () => prints_on_line(tab) > 0)
  wait(5s)
  expect figures(tab) == all_swimming and tab.is_enabled("Print in tones")
  hung = captions(tab)
  reload(tab)
  expect tab.browser_messages().is_empty() and hung.size == 1 and captions(tab) == hung
}

test "a print that only the artist settled is hung as the artist's, and isn't kept" {
  set_time_limit(10m)
  tab = open_page()
  expect becomes_true(40s, () => tab.is_enabled("Hang up"))
  tab.click("Fresh dish")
  expect becomes_true(6s, () => prints_on_line(tab) == 1)
  wait(200ms)
  expect figures(tab) == all_swimming and tab.is_visible("Watch the artist")
  reload(tab)
  expect tab.browser_messages().is_empty() and captions(tab).is_empty()
  expect tab.is_visible("Take over")
}
