// Hanging a print, which loses none of its cells. drying_line.tests has what becomes of it then.
import test_tabs { BrowserTab, becomes_true, css, wait }
import ./print_picture { GpuWait, PngMaker }
import ./visit {
  all_swimming, caption, captions, color_near, expect_fern_on_saved_print, ferns_stalk, figures,
  is_paper, lens, open_page, pour_a_drop, prints_on_line, redraw, redraw_on_new_gpu, settle_after,
  settle_fed_cells,
}

with test_tabs

test "a print that's hung up can be looked at and saved, and the dish starts afresh" {
  set_time_limit(5m)
  tab = open_page()
  expect tab.is_disabled("Hang up")
  cells = settle_after(tab, 4s)
  redraw_on_new_gpu(tab)
  tab.set_gpu_drawing(true)
  tab.click("Hang up")
  expect becomes_true(10s, () => figures(tab) == all_swimming)
  redraw(tab)
  expect is_paper(color_near(tab, "#print", ferns_stalk))
  expect captions(tab) == [caption(1, cells)]
  expect_fern_on_saved_print(tab, 1)
}

fn expect_one_print_of_every_cell(tab: BrowserTab) {
  expect becomes_true(10s, () => prints_on_line(tab) > 0)
  wait(500ms)
  expect prints_on_line(tab) == 1 and figures(tab) == all_swimming
  expect captions(tab) == ["No. 1: 48,000 cells on paper"]
}

test "a print that's hung up as the first cells land gets those that were still sinking" {
  set_time_limit(5m)
  tab = open_page()
  settle_fed_cells(tab)
  expect becomes_true(5s, () => tab.is_enabled("Hang up"))
  tab.click("Hang up")
  expect tab.is_visible("Waiting for the last cells to land.") and tab.is_disabled("Settle")
  expect_one_print_of_every_cell(tab)
}

test "the artist hangs up the visitor's whole print, even if none of it has landed yet" {
  set_time_limit(5m)
  tab = open_page()
  settle_fed_cells(tab)
  expect figures(tab) == all_swimming
  tab.click("Watch the artist")
  expect_one_print_of_every_cell(tab)
}

// Keeps a lifting waiting, so that the test can take the GPU away in the middle of it.
shared type BusyGpu { is_busy: Bool = true, is_awaited: Bool = false }

BusyGpu is GpuWait {
  fn until_ready(edit self) -> GpuWait.until_ready {
    @is_awaited = true
    if @is_busy { :timed_out } else { :ready }  // Here, :timed_out means "not yet".
  }
}

test "if the GPU is lost while a print is lifted, it's hung whole, once, and a fresh dish swims"
    with GpuWait = BusyGpu {} {
  set_time_limit(5m)
  tab = open_page()
  cells = settle_after(tab, 4s)
  tab.click("Hang up")
  expect becomes_true(1s, () => GpuWait.is_awaited)
  expect prints_on_line(tab) == 0

  tab.lose_gpu(missing_for: 1s)
  GpuWait.is_busy = false
  tab.set_gpu_drawing(true)
  expect becomes_true(5s, () => prints_on_line(tab) > 0)
  tab.set_gpu_drawing(false)
  wait(500ms)
  before = lens(tab)
  wait(3s)
  expect lens(tab) != before and figures(tab) == all_swimming
  expect prints_on_line(tab) == 1 and tab.is_enabled("Settle")
  expect captions(tab) == [caption(1, cells)]
  expect_fern_on_saved_print(tab, 1)
}

test "Fresh dish, pressed while a print is being lifted, gives one print and an even dish"
    with GpuWait = BusyGpu {} {
  set_time_limit(5m)
  tab = open_page()
  cells = settle_after(tab, 4s)
  tab.click("Hang up")
  expect becomes_true(1s, () => GpuWait.is_awaited)
  pour_a_drop(tab)
  tab.click("Fresh dish")
  wait(1s)
  expect figures(tab) == [48_000 - cells, cells, 48_000]

  if each(false, true) { tab.lose_gpu(missing_for: 1s) }
  GpuWait.is_busy = false
  expect becomes_true(5s, () => prints_on_line(tab) > 0)
  wait(1s)
  expect figures(tab) == all_swimming and captions(tab) == [caption(1, cells)]
}

// Stands in for the browser, and gives whatever answer the test has put here.
shared type FakePngMaker { answer: PngMaker.encode = :failed }

FakePngMaker is PngMaker {
  fn encode(self, _pixels: [u8], _side: Int) -> PngMaker.encode { @answer }
}

test "a print that can't be lifted out stays in its dish, and the page says so"
    with PngMaker = FakePngMaker {} {
  set_time_limit(10m)
  button = each("Hang up", "Fresh dish")
  tab = open_page()
  tab.click("Take over")
  cells = settle_after(tab, 4s)
  before = figures(tab)
  tab.click(button)
  wait(1s)
  expect tab.is_visible("The print couldn't be lifted out, so it's still in the dish.")
  expect cells > 0 and figures(tab) == before and prints_on_line(tab) == 0
  expect ["Settle", "Hang up", "Print in tones"].all(other => tab.is_enabled(other))
  tab.reload()
  expect tab.browser_messages() == ["Leave site?"]
}

test "a print that couldn't be lifted out is only tried again at the next press"
    with PngMaker = FakePngMaker {} {
  set_time_limit(10m)
  tab = open_page()
  cells = settle_after(tab, 4s)
  tab.click("Fresh dish")
  expect becomes_true(1s, () => tab.has_text(css(".toast"), "couldn't be lifted out"))
  PngMaker.answer = :png("a picture".bytes.list())
  expect not becomes_true(1s, () => prints_on_line(tab) > 0)
  tab.click("Hang up")
  expect becomes_true(5s, () => prints_on_line(tab) > 0)
  wait(200ms)
  expect figures(tab) == all_swimming and captions(tab) == [caption(1, cells)]
}
