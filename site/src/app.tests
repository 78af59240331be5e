// The page's layout. Each part of the page has its tests in a file of its own.
import test_tabs { BoundingBox, BrowserTab, css }
import ./visit { hang_a_print, open_page }

with test_tabs

test "on a phone, nothing is too wide, and the dish stays in view" {
  set_time_limit(5m)
  tab = open_page()
  tab.resize(360, 740)
  expect not tab.overflows_horizontally(css("html"))
  tab.click("Slow motion")
  expect tab.bounding_box(css("#dish")).y >= 0
}

fn is_in_window(box: BoundingBox, width: Int, height: Int) -> Bool {
  box.x >= 0
    and box.y >= 0
    and box.x + box.width <= F64(width)
    and box.y + box.height <= F64(height)
}

// Tabs from Moth down to Slow motion, and goes back up to the dish. Returns the controls that were
// out of the window or under the dish when they had the focus.
fn hidden_with_focus(tab: BrowserTab, width: Int, height: Int) -> List<Text> {
  var hidden = List<Text>()
  tab.resize(width, height)
  tab.focus("Moth")
  for (key, last) in [("tab", "Slow motion"), ("shift+tab", "Watch the artist")] {
    while not tab.is_focused(last) {
      tab.press(key)
      box = tab.bounding_box(css(":focus"))
      if not is_in_window(box, width, height) or box.overlaps(tab.bounding_box(css(".dish"))) {
        hidden.push(tab.name_of(css(":focus")))
      }
    }
  }

  hidden
}

test "in a narrow window, the focus is never under the dish, and the dish stays in view" {
  set_time_limit(5m)
  tab = open_page()
  tab.click("Moth")
  for (width, height) in [(390, 800), (600, 900), (640, 400)] {
    expect (width, hidden_with_focus(tab, width, height)) == (width, [])
    tab.scroll_by(css(".caption"), 0, 10_000)
    expect is_in_window(tab.bounding_box(css("#slice")), width, height)
    expect is_in_window(tab.bounding_box(css("#dish")), width, height)
  }
}

// The widths run from the least that the page needs, to the most at which it has one column.
test "in one column of any shape, each control can be seen while it has the focus" {
  set_time_limit(20m)
  tab = open_page()
  _ = hang_a_print(tab)
  for button in ["Moth", "Eye", "Undo"] { tab.click(button) }
  for width in [330, 480, 640] {
    for height in [320, 600, 1200] {
      expect (width, height, hidden_with_focus(tab, width, height)) == (width, height, [])
      expect not tab.overflows_horizontally(css("html"))
    }
  }
}
