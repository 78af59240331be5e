// The microscope, the slice from the side, and Slow motion.
import math { tau }
import shading { Rgb, direction, vec2 }
import test_tabs { BrowserTab, css, wait }
import ./visit {
  clear_whole_slide, color_in, colors_in, drag_across, ferns_heart, ferns_stalk, is_dark,
  is_lamplit, is_leaf_green, is_pale, lens, open_page, redraw,
}

with test_tabs

fn subjects_colors(tab: BrowserTab) -> List<Rgb> {
  colors_in(tab, "#microscope", vec2(0.43, 0.39), vec2(0.57, 0.61), 12)
}

test "the microscope shows the cell that was touched, with its eyespot, among its neighbors" {
  set_time_limit(5m)
  tab = open_page()
  wait(8s)
  tab.click("Follow")
  drag_across(tab, "#dish", ferns_heart, ferns_heart)
  redraw(tab)
  expect (lens(tab) - ferns_heart).length() < 2
  expect tab.texts(css("#doing")) == ["Content. It has stored enough light."]
  body = subjects_colors(tab)
  expect body.count(is_leaf_green) > 20
  around = colors_in(tab, "#microscope", vec2(0.05, 0.05), vec2(0.35, 0.95), 8)
    + colors_in(tab, "#microscope", vec2(0.65, 0.05), vec2(0.95, 0.95), 8)
  expect around.count(color => color.g > color.r + 5 and color.g > color.b + 20) > 10

  // Its energy is drawn between the marks for hunger and overexposure, and it has seen light.
  expect 5 < tab.bounding_box(css(".energy .bars div")).height < 26
  expect tab.bounding_boxes(css(".bars div")).count(bar => bar.height > 12) >= 4

  // The eyespot is faint while it's underneath, so this looks again half a roll later.
  wait(100ms)
  redraw(tab)
  expect (body + subjects_colors(tab)).any(color => color.r > color.g + 60)
}

test "a hungry cell hurries through the dark, unless it's in slow motion" {
  set_time_limit(5m)
  tab = open_page()
  tab.click("Blank")
  wait(5s)
  expect tab.texts(css("#doing")) == ["Hungry. It turns to the brighter side."]
  redraw(tab)

  // Only the flagella reach this far from a cell that's alone in the dark.
  beyond_body = List.filled_by(90, k => direction(F32(k) * tau / 90) * vec2(0.14, 0.224))
  expect beyond_body.any(offset => is_pale(color_in(tab, "#microscope", offset + 0.5)))
  start = lens(tab)
  wait(500ms)
  middle = lens(tab)
  tab.click("Slow motion")
  wait(500ms)
  expect (middle - start).length() > 4 and 0.5 < (lens(tab) - middle).length() < 1.5
}

test "an overexposed cell is said to dive for shade, until it's let settle" {
  set_time_limit(5m)
  tab = open_page()
  clear_whole_slide(tab)
  tab.type("Brightness", "4")
  wait(5s)
  expect tab.texts(css("#doing")) == ["Overexposed. It dives for shade."]
  for _ in 0..40 { tab.click("Settle") }
  wait(300ms)
  expect tab.texts(css("#doing")) == ["Settling. It sinks to the paper."]
}

test "from the side, the light is bright above the cells and dimmer below them" {
  set_time_limit(5m)
  tab = open_page()
  wait(8s)
  tab.click("Follow")
  drag_across(tab, "#dish", ferns_stalk, ferns_stalk)
  redraw(tab)
  above = colors_in(tab, "#slice", vec2(0.48, 0.02), vec2(0.52, 0.06), 4)
  among = colors_in(tab, "#slice", vec2(0.45, 0.13), vec2(0.55, 0.35), 8)
  below = colors_in(tab, "#slice", vec2(0.48, 0.8), vec2(0.52, 0.88), 4)
  expect above.all(is_lamplit) and among.any(color => color.g > 150 and color.g > color.r + 60)
  expect below.all(color => color.r < 140)
  expect colors_in(tab, "#slice", vec2(0.05, 0.02), vec2(0.25, 0.06), 3).all(is_dark)
}
