// The artist's tour.
import test_tabs { BrowserTab, becomes_true, css, wait }
import ./visit { all_swimming, dials, drag_across, figures, open_page, open_water, prints_on_line }

with test_tabs

test "the artist flickers the lamp, and steps aside when the visitor draws" {
  set_time_limit(5m)
  tab = open_page()
  wait(14s)
  expect tab.has_text(css("#remark"), "the lamp flickers") and tab.value("Flicker") == "2.5"
  drag_across(tab, "#dish", open_water, open_water)
  expect tab.value("Flicker") == "0" and tab.is_visible("Watch the artist")

  // By now, the artist would have let some cells settle.
  wait(20s)
  expect figures(tab) == all_swimming
}

test "left alone, the artist hangs up four prints and then stops" {
  set_time_limit(40m)
  tab = open_page()
  expect becomes_true(5m, () => tab.is_visible("Watch the artist"))
  expect prints_on_line(tab) == 4 and tab.count(css("#keeping")) == 0
  expect figures(tab) == [60_000, 0, 60_000]
}

fn open_during_flicker() -> BrowserTab {
  tab = open_page()
  wait(15s)
  expect dials(tab) == ["×1.0", "2.5 a second"]
  tab
}

test "Slow motion, Brush and Follow leave the artist at work, and Stir takes over but leaves them" {
  set_time_limit(5m)
  tab = open_during_flicker()
  tab.click("Slow motion")
  tab.type("Brush", "9")
  tab.click("Follow")
  drag_across(tab, "#dish", open_water, open_water)
  wait(200ms)
  expect tab.is_visible("Take over") and dials(tab) == ["×1.0", "2.5 a second"]
  tab.click("Stir")
  expect tab.is_visible("Watch the artist") and dials(tab) == ["×1.0", "steady"]
  expect tab.is_checked("Slow motion") and tab.value("Brush") == "9"
}

test "a click anywhere in the Print or the Slide panel takes over, but one on Lamp doesn't" {
  set_time_limit(10m)
  (target, takes_over) = each(
    (css("button", text: "Negative"), true),
    (css("h2", text: "Print"), true),
    (css("h2", text: "Slide"), true),
    (css("h2", text: "Lamp"), false),
  )
  tab = open_during_flicker()
  tab.click(target)
  expect tab.is_visible("Watch the artist") == takes_over
  expect dials(tab) == ["×1.0", if takes_over { "steady" } else { "2.5 a second" }]
}
