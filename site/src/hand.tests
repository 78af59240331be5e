import shading { vec2 }
import test_tabs { css, wait }
import ./kept_slide { kept }
import ./plates { Plate }
import ./visit { drag_across, look_of_slide, open_page, open_water, point_at_place, reload }

with test_tabs

type Touch = by_pointer | by_space

test "however often cells are followed while the artist draws, one Undo brings back the slide" {
  set_time_limit(10m)
  touch = each(Touch.all)
  tab = open_page()
  tab.click("Moth")
  moth = look_of_slide(tab)
  reload(tab)
  for button in ["Follow", "Watch the artist"] { tab.click(button) }
  for _ in 0..60 {
    wait(100ms)
    match touch {
      :by_pointer => drag_across(tab, "#dish", open_water, open_water)
      :by_space => tab.press_in(css(".dish"), "space")
    }
  }

  expect tab.has_text(css("#remark"), "A fern, wiped into the soot")
  for button in ["Take over", "Undo"] { tab.click(button) }
  expect tab.is_disabled("Undo") and kept(tab) == Plate.moth.sketch().to_slide()
  reload(tab)
  expect look_of_slide(tab) == moth
}

test "a press is one step for Undo, even if its tool is changed before it's lifted" {
  set_time_limit(5m)
  tab = open_page()
  for button in ["Moth", each("Follow", "Stir", "Wipe")] { tab.click(button) }
  point_at_place(tab, "#dish", open_water)
  tab.pointer_down()
  for k, tool in ["Wipe", "Follow", "Wipe"] {
    tab.press_in(tool, "enter")
    point_at_place(tab, "#dish", open_water + vec2(0, 10 * F32(k + 1)))
  }

  tab.pointer_up()
  moth = Plate.moth.sketch().to_slide()
  expect kept(tab) != moth
  tab.click("Undo")
  expect kept(tab) == moth
}
