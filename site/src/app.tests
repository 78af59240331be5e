import shading { vec2 }
import test_tabs { BrowserTab, css, open_tab, wait }
import ./visit {
  color_near, drag_across, is_dark, is_lamplit, is_leaf_green, is_paper, is_printed, open_page,
  redraw, redraw_on_new_gpu,
}

with test_tabs

const ferns_stalk = vec2(71.5, 170)
const open_water = vec2(160, 110)

test "the cells develop the fern, and it's still there after the GPU has been lost" {
  set_time_limit(5m)
  tab = open_page()
  redraw(tab)
  expect not is_leaf_green(color_near(tab, "#dish", ferns_stalk))
  wait(6s)
  redraw_on_new_gpu(tab)
  expect is_leaf_green(color_near(tab, "#dish", ferns_stalk))
  expect is_dark(color_near(tab, "#dish", open_water))
}

test "a browser with no GPU is told so" {
  tab = open_tab("/")
  wait(100ms)
  expect tab.is_visible("This page needs a browser with WebGPU.")
}

test "a line that's drawn on the dish shows on the slide, and the cells gather on it" {
  set_time_limit(5m)
  tab = open_page()
  tab.click("Blank")
  tab.type("Brush", "6")
  drag_across(tab, "#dish", vec2(110, 50), vec2(150, 70))
  wait(4s)
  redraw(tab)
  (on_line, mirrored) = (vec2(130, 60), vec2(60, 130))
  expect is_lamplit(color_near(tab, "#slide", on_line))
  expect is_dark(color_near(tab, "#slide", mirrored))
  expect is_leaf_green(color_near(tab, "#dish", on_line))
  expect is_dark(color_near(tab, "#dish", mirrored))
}

test "the slide can be inverted and sooted, and Undo takes back a whole stroke" {
  set_time_limit(5m)
  tab = open_page()
  tab.click("Invert")
  tab.click("Soot")
  tab.type("Brush", "8")
  drag_across(tab, "#slide", open_water, open_water + vec2(0, 20))
  redraw(tab)
  expect is_dark(color_near(tab, "#slide", open_water))
  tab.click("Undo")
  redraw(tab)
  expect is_lamplit(color_near(tab, "#slide", open_water))
  tab.click("Undo")
  expect tab.is_disabled("Undo")
}

test "a fierce lamp drives the cells out of the light, and feeds those under the soot" {
  set_time_limit(5m)
  tab = open_page()
  expect tab.texts(css(".dial span")) == ["×1.0", "steady"]
  tab.type("Flicker", "2.5")
  expect tab.has_text(css("#forecast"), "Too fast.")
  expect tab.texts(css(".dial span")) == ["×1.0", "2.5 a second"]
  tab.type("Flicker", "0")
  tab.type("Brightness", "4")
  expect tab.has_text(css("#forecast"), "Fierce.")
  expect tab.texts(css(".dial span")) == ["×16.0", "steady"]
  wait(4s)
  redraw(tab)
  expect is_lamplit(color_near(tab, "#dish", ferns_stalk))

  // The cells there are far apart, but they've turned from blue-green to green.
  under_soot = color_near(tab, "#dish", open_water)
  expect under_soot.g > max(under_soot.r, under_soot.b) + 20
}

fn figures(tab: BrowserTab) -> List<Int> {
  tab.texts(css(".sum b")).filter_map(text => text.replace(",", "").to_int())
}

test "settled cells make a print, which outlasts the slide and the GPU" {
  set_time_limit(5m)
  tab = open_page()
  expect tab.texts(css(".sum span")) == ["48,000 swimming", "0 settled", "48,000 poured in"]
  wait(6s)
  tab.click("Settle")
  tab.click("Blank")
  wait(6s)
  redraw_on_new_gpu(tab)
  expect is_printed(color_near(tab, "#print", ferns_stalk))
  expect is_paper(color_near(tab, "#print", open_water))
  [swimming, settled, poured] = figures(tab) else panic("there are three figures")
  expect settled > 5000 and swimming + settled == 48_000 and poured == 48_000
}

test "cells are poured where the pointer is held, until the dish is full" {
  set_time_limit(5m)
  tab = open_page()
  tab.click("Pour")
  drag_across(tab, "#dish", open_water, open_water, hold: 470ms)
  redraw(tab)
  expect figures(tab) == [51_000, 0, 51_000]
  expect color_near(tab, "#dish", open_water).g > color_near(tab, "#dish", vec2(110, 160)).g + 20
  drag_across(tab, "#dish", open_water, open_water, hold: 5.5s)
  expect figures(tab) == [80_000, 0, 80_000]
  expect tab.is_visible("The dish is full. Let some cells settle, to make room.")
}

test "the rod drags fed cells out into the dark" {
  set_time_limit(5m)
  tab = open_page()
  wait(6s)
  tab.click("Stir")
  drag_across(tab, "#dish", vec2(60, 110), open_water)
  wait(1s)
  redraw(tab)
  expect color_near(tab, "#dish", vec2(140, 110)).g > color_near(tab, "#dish", vec2(150, 60)).g + 25
}
