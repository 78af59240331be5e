// The tools, by pointer and by keyboard.
import shading { vec2 }
import test_tabs { css, wait }
import ./kept_slide { kept }
import ./plates { Plate }
import ./visit {
  color_near, drag_across, drag_by_keys, fed_cells_in, ferns_heart, ferns_stalk, figures, is_dark,
  is_lamplit, is_leaf_green, lens, look_of_slide, open_page, open_water, point_at_place, redraw,
  reload,
}

with test_tabs

test "a line that's drawn on the dish shows on the slide, and the cells gather on it" {
  set_time_limit(5m)
  tab = open_page()
  tab.click("Blank")
  tab.type("Brush", "6")
  drag_across(tab, "#dish", vec2(110, 50), vec2(150, 70))
  wait(4s)
  redraw(tab)
  (on_line, mirrored) = (vec2(130, 60), vec2(60, 130))
  expect is_lamplit(color_near(tab, "#slide", on_line))
  expect is_dark(color_near(tab, "#slide", mirrored))
  expect is_leaf_green(color_near(tab, "#dish", on_line))
  expect is_dark(color_near(tab, "#dish", mirrored))
  expect tab.attribute(css(".dish .reach"), "r") == "6"
}

test "a line can be drawn with the keyboard alone, and undone" {
  set_time_limit(5m)
  tab = open_page()
  tab.press_in("Blank", "enter")
  drag_by_keys(tab)
  for _ in 0..2 { tab.press("shift+left") }
  redraw(tab)
  for y in [96, 108, 120] {
    expect is_lamplit(color_near(tab, "#slide", vec2(120, F32(y))))
  }

  for y in [96, 120] { expect is_dark(color_near(tab, "#slide", vec2(108, F32(y)))) }
  tab.press("ctrl+z")
  redraw(tab)
  expect is_dark(color_near(tab, "#slide", vec2(120, 96)))
}

test "cells are poured where the pointer is held, until the dish is full" {
  set_time_limit(5m)
  tab = open_page()
  tab.click("Pour")
  drag_across(tab, "#dish", open_water, open_water, hold: 470ms)
  redraw(tab)
  expect figures(tab) == [51_000, 0, 51_000]
  expect color_near(tab, "#dish", open_water).g > color_near(tab, "#dish", vec2(25, 70)).g + 20
  drag_across(tab, "#dish", open_water, open_water, hold: 5.5s)
  expect figures(tab) == [80_000, 0, 80_000]
  expect tab.is_visible("The dish is full. Let some cells settle, to make room.")
}

test "the rod drags fed cells out into the dark" {
  set_time_limit(5m)
  tab = open_page()
  wait(6s)
  (from, to) = (vec2(0.74, 0.54), vec2(0.82, 0.6))
  expect fed_cells_in(tab, from, to) < 2
  tab.click("Stir")
  drag_across(tab, "#dish", vec2(60, 110), open_water)
  wait(1s)
  expect fed_cells_in(tab, from, to) > 8
}

test "every tool can be used with the keyboard alone" {
  set_time_limit(5m)
  chosen = each(Tool.all)
  tab = open_page()
  midway = vec2(120, 108)
  tab.click("Follow")
  drag_across(tab, "#dish", midway, midway)
  wait(100ms)
  tab.click("Blank")
  if chosen == :soot { tab.press_in("Invert", "enter") }
  tab.press_in(chosen.label, "enter")
  before = lens(tab)
  drag_by_keys(tab)
  redraw(tab)
  expect match chosen {
    :wipe => is_lamplit(color_near(tab, "#slide", midway))
    :soot => is_dark(color_near(tab, "#slide", midway))
    :stir => lens(tab).y > before.y + 3  // No cell swims half as far in one frame.
    :pour => figures(tab) == [48_300, 0, 48_300]
    :follow => (lens(tab) - vec2(120, 96)).length() < 3
  }
}

test "a tool that Space is holding down is lifted when the dish loses the focus" {
  set_time_limit(5m)
  tab = open_page()
  tab.click("Pour")
  tab.focus(css(".dish"))
  tab.key_down("space")
  tab.key_repeat("space")
  tab.focus("Blank")
  wait(500ms)
  expect figures(tab) == [48_300, 0, 48_300]
}

test "after Ctrl+Z in the middle of a stroke, the rest of it can be undone too" {
  set_time_limit(5m)
  tab = open_page()
  tab.click("Soot")
  tab.type("Brush", "8")
  point_at_place(tab, "#dish", ferns_heart)
  tab.pointer_down()
  tab.press("ctrl+z")
  point_at_place(tab, "#dish", ferns_stalk)
  tab.pointer_up()
  tab.press("ctrl+z")
  redraw(tab)
  expect is_lamplit(color_near(tab, "#slide", ferns_stalk))
}

test "a press is one step for Undo, even if its tool is changed before it's lifted" {
  set_time_limit(5m)
  tab = open_page()
  for button in ["Moth", each("Follow", "Stir", "Wipe")] { tab.click(button) }
  point_at_place(tab, "#dish", open_water)
  tab.pointer_down()
  for k, tool in ["Wipe", "Follow", "Wipe"] {
    tab.press_in(tool, "enter")
    point_at_place(tab, "#dish", open_water + vec2(0, 10 * F32(k + 1)))
  }

  tab.pointer_up()
  moth = Plate.moth.to_slide()
  expect kept(tab) != moth
  tab.click("Undo")
  expect kept(tab) == moth
}

type Touch = by_pointer | by_space

test "however often cells are followed while the artist draws, one Undo brings back the slide" {
  set_time_limit(10m)
  touch = each(Touch.all)
  tab = open_page()
  tab.click("Moth")
  moth = look_of_slide(tab)
  reload(tab)
  for button in ["Follow", "Watch the artist"] { tab.click(button) }
  for _ in 0..60 {
    wait(100ms)
    match touch {
      :by_pointer => drag_across(tab, "#dish", open_water, open_water)
      :by_space => tab.press_in(css(".dish"), "space")
    }
  }

  expect tab.has_text(css("#remark"), "A fern, wiped into the soot")
  for button in ["Take over", "Undo"] { tab.click(button) }
  expect tab.is_disabled("Undo") and kept(tab) == Plate.moth.to_slide()
  reload(tab)
  expect look_of_slide(tab) == moth
}
