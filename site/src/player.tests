import test_tabs { becomes_true, css, wait }
import ./print_picture { GpuWait }
import ./visit {
  caption, captions, choose_photo, color_near, drag_across, ferns_stalk, figures, lens, open_page,
  open_water, redraw,
}

// Keeps a lifting waiting, so that the test can take the GPU away in the middle of it.
shared type BusyGpu { is_busy: Bool = true, is_awaited: Bool = false }

BusyGpu is GpuWait {
  fn until_ready(edit self) -> GpuWait.until_ready {
    @is_awaited = true
    if @is_busy { :timed_out } else { :ready }  // Here, :timed_out means "not yet".
  }
}

test "if the GPU is lost while a print is lifted, it's hung whole, once, and a fresh dish swims"
    with test_tabs, GpuWait = BusyGpu {} {
  set_time_limit(5m)
  tab = open_page()
  wait(4s)
  tab.click("Settle")
  wait(6s)
  settled = figures(tab)[1]
  tab.click("Hang up")
  expect becomes_true(1s, () => GpuWait.is_awaited)
  expect tab.count(css(".line img")) == 0

  tab.lose_gpu(missing_for: 1s)
  GpuWait.is_busy = false
  tab.set_gpu_drawing(true)
  expect becomes_true(5s, () => tab.count(css(".line img")) > 0)
  tab.set_gpu_drawing(false)
  wait(500ms)
  before = lens(tab)
  wait(3s)
  expect lens(tab) != before and figures(tab) == [48_000, 0, 48_000]
  expect tab.count(css(".line img")) == 1 and tab.is_enabled("Settle")

  // Read back as a slide, the saved picture has the fern's grains on it.
  tab.click("Print 1")
  expect tab.texts(css(".viewer p")) == ["No. 1: {settled.with_commas()} cells on paper"]
  tab.click("Save")
  wait(1s)
  tab.click("Close")
  choose_photo(tab, tab.downloads()[0].body)
  redraw(tab)
  expect color_near(tab, "#slide", ferns_stalk).r < 140
  expect color_near(tab, "#slide", open_water).r > 220
}

test "Fresh dish, pressed while a print is being lifted, gives one print and an even dish"
    with test_tabs, GpuWait = BusyGpu {} {
  set_time_limit(5m)
  tab = open_page()
  wait(4s)
  tab.click("Settle")
  wait(6s)
  settled = figures(tab)[1]
  tab.click("Hang up")
  expect becomes_true(1s, () => GpuWait.is_awaited)
  tab.click("Pour")
  drag_across(tab, "#dish", open_water, open_water)
  tab.click("Fresh dish")
  wait(1s)
  expect figures(tab) == [48_000 - settled, settled, 48_000]

  if each(false, true) { tab.lose_gpu(missing_for: 1s) }
  GpuWait.is_busy = false
  expect becomes_true(5s, () => tab.count(css(".line img")) > 0)
  wait(1s)
  expect figures(tab) == [48_000, 0, 48_000] and captions(tab) == [caption(1, settled)]
}
