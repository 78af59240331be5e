import test_tabs { becomes_true, css, wait }
import ./visit {
  caption, captions, draw_an_l, hang_a_print, look_of_slide, open_page, prints_on_line, reload,
  saved_bytes, settle_after, take_down_print, warnings,
}

with test_tabs

test "prints come back in order and unchanged, but for one that's taken down after a yes" {
  set_time_limit(20m)
  tab = open_page()
  tab.click("Take over")
  (first, second, third) = (hang_a_print(tab), hang_a_print(tab), hang_a_print(tab, is_drawn: true))
  picture = saved_bytes(tab, 3)
  expect picture != saved_bytes(tab, 1)
  tab.click("Print 2")
  tab.click("Take down")
  tab.click("Leave it up")
  tab.click("Close")
  expect captions(tab) == [caption(3, third), caption(2, second), caption(1, first)]

  take_down_print(tab, 2)
  expect not tab.is_visible(css(".viewer")) and tab.is_focused(css("#drying-line"))
  reload(tab)
  expect tab.browser_messages().is_empty() and tab.is_visible("Watch the artist")
  expect captions(tab) == [caption(3, third), caption(1, first)] and warnings(tab).is_empty()
  expect saved_bytes(tab, 3) == picture

  fourth = hang_a_print(tab)
  expect captions(tab) == [caption(4, fourth), caption(3, third), caption(1, first)]
}

test "a print that the visitor settled is theirs, even if the artist hangs it" {
  set_time_limit(20m)
  tab = open_page()
  tab.click("Take over")
  cells = settle_after(tab, 10s)
  tab.click("Watch the artist")
  expect becomes_true(5s, () => prints_on_line(tab) == 1)
  reload(tab)
  expect tab.browser_messages().is_empty() and captions(tab) == [caption(1, cells)]
}

test "a print that the artist settled is the visitor's if they hang it" {
  set_time_limit(20m)
  tab = open_page()
  expect becomes_true(40s, () => tab.is_enabled("Hang up"))
  tab.click("Hang up")
  expect becomes_true(10s, () => prints_on_line(tab) == 1)
  before = captions(tab)
  reload(tab)
  expect tab.browser_messages().is_empty() and captions(tab) == before
}

test "the artist's prints and slides last only for that visit, even after one of the visitor's" {
  set_time_limit(20m)
  tab = open_page()
  draw_an_l(tab)
  look = look_of_slide(tab)
  own = hang_a_print(tab)
  tab.click("Watch the artist")
  expect becomes_true(3m, () => prints_on_line(tab) == 3)
  expect captions(tab).map(said => said.cut(':').0) == ["No. 3", "No. 2", "No. 1"]
  reload(tab)
  expect tab.browser_messages().is_empty()
  expect look_of_slide(tab) == look and captions(tab) == [caption(1, own)]
}

test "two tabs keep each other's prints, under different numbers, and the later slide" {
  set_time_limit(20m)
  (first, second) = (open_page(), open_page())
  for tab in [first, second] { tab.click("Take over") }
  wait(1s)
  first.click("Settle")
  for _ in 0..2 { second.click("Settle") }

  // Both are waiting for their last cells, so they hang their prints at about the same moment.
  expect becomes_true(6s, () => first.is_enabled("Hang up") and second.is_enabled("Hang up"))
  for tab in [first, second] { tab.click("Hang up") }
  expect becomes_true(10s, () => [first, second].all(tab => prints_on_line(tab) == 1))
  both = (captions(first) + captions(second)).sorted().reversed()
  expect both.map(said => said.cut(':').0) == ["No. 2", "No. 1"]

  draw_an_l(first)
  second.click("Moth")
  moth = look_of_slide(second)
  for tab in [second, first] { tab.close() }
  later = open_page()
  expect captions(later) == both and look_of_slide(later) == moth
}

test "taking down a print that's already gone leaves another tab's of the same number" {
  set_time_limit(20m)
  first = open_page()
  _ = hang_a_print(first)
  second = open_page()
  take_down_print(second, 1)
  cells = hang_a_print(second)
  take_down_print(first, 1)
  reload(first)
  expect captions(first) == [caption(1, cells)]
}

test "a print that can't be kept is spoken of, can be saved, and is asked about" {
  set_time_limit(20m)
  tab = open_page()
  tab.set_storage_full(true)
  cells = hang_a_print(tab, is_drawn: true)
  expect tab.has_text(css(".toast"), "Print No. 1 couldn't be kept.")
  expect captions(tab) == [caption(1, cells)] and saved_bytes(tab, 1).size > 100_000
  tab.click("Print 1")
  expect not tab.bounding_box(css(".toast")).overlaps(tab.bounding_box("Save"))
  reload(tab)
  expect tab.browser_messages() == ["Leave site?"]

  // Once it's taken down, there's nothing to lose.
  _ = hang_a_print(tab)
  take_down_print(tab, 1)
  reload(tab)
  expect tab.browser_messages() == ["Leave site?"]
}
