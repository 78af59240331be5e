import test_tabs { becomes_true, wait }
import ./print_picture { GpuWait }
import ./visit {
  all_swimming, caption, captions, expect_fern_on_saved_print, figures, lens, open_page,
  pour_a_drop, prints_on_line, settle_after,
}

// Keeps a lifting waiting, so that the test can take the GPU away in the middle of it.
shared type BusyGpu { is_busy: Bool = true, is_awaited: Bool = false }

BusyGpu is GpuWait {
  fn until_ready(edit self) -> GpuWait.until_ready {
    @is_awaited = true
    if @is_busy { :timed_out } else { :ready }  // Here, :timed_out means "not yet".
  }
}

test "if the GPU is lost while a print is lifted, it's hung whole, once, and a fresh dish swims"
    with test_tabs, GpuWait = BusyGpu {} {
  set_time_limit(5m)
  tab = open_page()
  cells = settle_after(tab, 4s)
  tab.click("Hang up")
  expect becomes_true(1s, () => GpuWait.is_awaited)
  expect prints_on_line(tab) == 0

  tab.lose_gpu(missing_for: 1s)
  GpuWait.is_busy = false
  tab.set_gpu_drawing(true)
  expect becomes_true(5s, () => prints_on_line(tab) > 0)
  tab.set_gpu_drawing(false)
  wait(500ms)
  before = lens(tab)
  wait(3s)
  expect lens(tab) != before and figures(tab) == all_swimming
  expect prints_on_line(tab) == 1 and tab.is_enabled("Settle")
  expect captions(tab) == [caption(1, cells)]
  expect_fern_on_saved_print(tab, 1)
}

test "Fresh dish, pressed while a print is being lifted, gives one print and an even dish"
    with test_tabs, GpuWait = BusyGpu {} {
  set_time_limit(5m)
  tab = open_page()
  cells = settle_after(tab, 4s)
  tab.click("Hang up")
  expect becomes_true(1s, () => GpuWait.is_awaited)
  pour_a_drop(tab)
  tab.click("Fresh dish")
  wait(1s)
  expect figures(tab) == [48_000 - cells, cells, 48_000]

  if each(false, true) { tab.lose_gpu(missing_for: 1s) }
  GpuWait.is_busy = false
  expect becomes_true(5s, () => prints_on_line(tab) > 0)
  wait(1s)
  expect figures(tab) == all_swimming and captions(tab) == [caption(1, cells)]
}
