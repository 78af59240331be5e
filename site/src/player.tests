// The world keeps running and being drawn, whatever becomes of the GPU.
import test_tabs { becomes_true, open_tab, wait }
import ./visit {
  color_near, ferns_stalk, figures, is_dark, is_lamplit, is_leaf_green, lens, open_page, open_water,
  pour_a_drop, redraw, redraw_on_new_gpu,
}

with test_tabs

test "the cells develop the fern, and it's still there after the GPU has been lost" {
  set_time_limit(5m)
  tab = open_page()
  redraw(tab)
  expect not is_leaf_green(color_near(tab, "#dish", ferns_stalk))
  wait(6s)
  redraw_on_new_gpu(tab)
  expect is_leaf_green(color_near(tab, "#dish", ferns_stalk))
  expect is_dark(color_near(tab, "#dish", open_water))
}

test "the fern is still there after a sleep, in which the GPU went and came back" {
  set_time_limit(5m)
  tab = open_page()
  wait(6s)
  tab.hide()
  tab.lose_gpu(missing_for: 1s)
  wait(10s)
  tab.show()
  wait(200ms)
  redraw(tab)
  expect is_leaf_green(color_near(tab, "#dish", ferns_stalk))
}

test "a browser with no GPU is told so" {
  tab = open_tab("/")
  wait(100ms)
  expect tab.is_visible("This page needs a browser with WebGPU.")
}

test "whenever the GPU goes and comes back, the same dish swims on and is drawn" {
  set_time_limit(5m)
  tab = open_page()
  pour_a_drop(tab)
  waits_after_losses: [[Duration]] = [[100ms], [3s], [3s, 100ms], [3s, 3s]]
  for is_hidden in [false, true] {
    for gaps in waits_after_losses {
      if is_hidden { tab.hide() }
      for gap in gaps {
        tab.lose_gpu(missing_for: 1s)
        wait(gap)
      }

      if is_hidden { tab.show() }
      before = lens(tab)
      expect becomes_true(3s, () => lens(tab) != before)
      redraw(tab)
      expect is_lamplit(color_near(tab, "#slide", ferns_stalk))
      expect figures(tab) == [48_300, 0, 48_300]
    }
  }
}

test "the page's memory doesn't grow with each frame" {
  set_time_limit(5m)
  tab = open_page()
  tab.click("Take over")
  tab.click("Slow motion")
  tab.set_frame_rate(60)
  wait(5s)
  before = tab.memory()
  wait(15s)
  expect tab.memory() - before < 30_000
}
