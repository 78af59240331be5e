import test_tabs { BrowserTab, becomes_true, css, wait }
import ./visit { caption, captions, hang_a_print, open_page }

with test_tabs

fn take_down_print(tab: BrowserTab, number: Int) {
  tab.click("Print {number}")
  tab.click("Take down")
  tab.click("Take it down")
}

test "a print is taken down only after a yes, and the next one gets a number of its own" {
  set_time_limit(10m)
  tab = open_page()
  tab.click("Take over")
  [first, second, third] = List.filled_by(3, _ => hang_a_print(tab)) else panic("there are three")
  tab.click("Print 2")
  tab.click("Take down")
  tab.click("Leave it up")
  tab.click("Close")
  expect captions(tab) == [caption(3, third), caption(2, second), caption(1, first)]

  take_down_print(tab, 2)
  expect not tab.is_visible(css(".viewer")) and tab.is_focused(css("#drying-line"))
  fourth = hang_a_print(tab)
  expect captions(tab) == [caption(4, fourth), caption(3, third), caption(1, first)]
}
