// The artist's tour.
import test_tabs { becomes_true, css, wait }
import ./visit { all_swimming, drag_across, figures, open_page, open_water, prints_on_line }

with test_tabs

test "the artist flickers the lamp, and steps aside when the visitor draws" {
  set_time_limit(5m)
  tab = open_page()
  wait(14s)
  expect tab.has_text(css("#remark"), "the lamp flickers") and tab.value("Flicker") == "2.5"
  drag_across(tab, "#dish", open_water, open_water)
  expect tab.value("Flicker") == "0" and tab.is_visible("Watch the artist")

  // By now, the artist would have let some cells settle.
  wait(20s)
  expect figures(tab) == all_swimming
}

test "left alone, the artist hangs up four prints and then stops" {
  set_time_limit(40m)
  tab = open_page()
  expect becomes_true(5m, () => tab.is_visible("Watch the artist"))
  expect prints_on_line(tab) == 4 and tab.count(css("#keeping")) == 0
  expect figures(tab) == [60_000, 0, 60_000]
}
