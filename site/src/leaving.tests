// When the browser asks before the visitor leaves.
import test_tabs { becomes_true, wait }
import ./visit { drag_across, open_page, open_water }

with test_tabs

type Work = settling | hanging

test "the browser asks before a reload loses a print that the visitor has yet to hang" {
  set_time_limit(5m)
  tab = open_page()
  match each(Work.all) {
    :settling => tab.click("Settle")
    :hanging => {
      // The artist has let these cells settle.
      expect becomes_true(40s, () => tab.is_enabled("Hang up"))
      tab.click("Hang up")
    }
  }

  tab.reload()
  expect tab.browser_messages() == ["Leave site?"]
}

test "a Settle that sinks no cell leaves nothing to ask about" {
  set_time_limit(5m)
  tab = open_page()
  tab.click("Blank")
  wait(10s)
  tab.click("Settle")
  wait(200ms)
  tab.reload()
  expect tab.browser_messages().is_empty()
}

test "a visitor who has only looked round isn't asked before leaving" {
  set_time_limit(5m)
  tab = open_page()
  tab.click("Moth")
  tab.type("Flicker", "2")
  tab.click("Follow")
  drag_across(tab, "#dish", open_water, open_water)
  tab.click("Watch the artist")
  wait(1s)
  tab.reload()
  expect tab.browser_messages().is_empty()
}
