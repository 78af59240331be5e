// What the page says of a Settle that sinks no cell.
import test_tabs { BrowserTab, css, wait }
import ./visit { figures, open_page, says_none_sank }

with test_tabs

// Gives a fresh dish 40 seconds of the light, presses Settle, and waits for the last cell to land.
fn settle_fresh_dish(tab: BrowserTab) {
  tab.click("Fresh dish")
  wait(40s)
  expect not says_none_sank(tab)
  tab.click("Settle")
  wait(6s)
}

test "under clear glass, the lowest notch sinks no cell and the page says so, but the next one does" {
  set_time_limit(20m)
  tab = open_page()
  for button in ["Blank", "Invert"] { tab.click(button) }
  tab.type("Brightness", "-2")
  settle_fresh_dish(tab)
  expect tab.has_text(css("#forecast"), "Nobody gets enough to eat")
  expect says_none_sank(tab) and figures(tab) == [48_000, 0, 48_000]

  tab.type("Brightness", "-1.75")
  settle_fresh_dish(tab)
  expect tab.has_text(css("#forecast"), "barely enough")
  expect not says_none_sank(tab) and figures(tab)[1] > 8000
}

test "under a Blank slide, Settle sinks no cell and the page says so" {
  set_time_limit(10m)
  tab = open_page()
  tab.click("Blank")
  settle_fresh_dish(tab)
  expect says_none_sank(tab) and figures(tab) == [48_000, 0, 48_000]
}
