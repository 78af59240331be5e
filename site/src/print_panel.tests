// Settle, and what the page says of one that sinks no cell.
import codec
import shading { vec2 }
import test_tabs { BrowserTab, becomes_true, css, wait }
import ./visit {
  all_swimming, choose_photo, clear_whole_slide, color_near, colors_in, ferns_stalk, figures,
  is_lamplit, is_pale, is_paper, is_printed, open_page, open_water, pour_a_drop, redraw,
  redraw_on_new_gpu, says_none_sank, settle_after, settle_fed_cells, settled,
}

with test_tabs

test "settled cells make a print, which outlasts the slide and the GPU" {
  set_time_limit(5m)
  tab = open_page()
  expect tab.texts(css(".sum span")) == ["48,000 swimming", "0 settled", "48,000 poured in"]
  wait(6s)
  tab.click("Settle")
  tab.click("Blank")
  redraw(tab)
  expect colors_in(tab, "#dish", vec2(0.44, 0.75), vec2(0.475, 0.92), 12).any(is_pale)
  wait(6s)
  redraw_on_new_gpu(tab)
  expect color_near(tab, "#dish", ferns_stalk).r > color_near(tab, "#dish", open_water).r + 10
  expect is_printed(color_near(tab, "#print", ferns_stalk))
  expect is_paper(color_near(tab, "#print", open_water))
  [swimming, on_paper, poured] = figures(tab) else panic("there are three figures")
  (bar, its_part) = (tab.bounding_box(css(".census")), tab.bounding_box(css(".census .settled")))
  expect (its_part.width / bar.width - F64(on_paper) / 48_000).abs() < 0.01
  expect on_paper > 5000 and swimming + on_paper == 48_000 and poured == 48_000
}

test "every cell can settle, and more can then be poured in" {
  set_time_limit(5m)
  tab = open_page()
  settle_fed_cells(tab)
  wait(6s)
  redraw(tab)
  expect figures(tab) == [0, 48_000, 48_000] and tab.is_visible("No cell is swimming.")
  expect is_lamplit(color_near(tab, "#dish", open_water))
  pour_a_drop(tab)
  redraw(tab)
  expect figures(tab) == [300, 48_000, 48_300] and not tab.is_visible("No cell is swimming.")
}

// Gives a fresh dish 40 seconds of the light, presses Settle, and waits for the last cell to land.
fn settle_fresh_dish(tab: BrowserTab) {
  tab.click("Fresh dish")
  wait(40s)
  expect not says_none_sank(tab)
  tab.click("Settle")
  wait(6s)
}

test "under clear glass, the lowest notch sinks no cell and the page says so, but the next one does" {
  set_time_limit(20m)
  tab = open_page()
  clear_whole_slide(tab)
  tab.type("Brightness", "-2")
  settle_fresh_dish(tab)
  expect tab.has_text(css("#forecast"), "Nobody gets enough to eat")
  expect says_none_sank(tab) and figures(tab) == all_swimming

  tab.type("Brightness", "-1.75")
  settle_fresh_dish(tab)
  expect tab.has_text(css("#forecast"), "barely enough")
  expect not says_none_sank(tab) and settled(tab) > 8000
}

test "under a Blank slide, Settle sinks no cell and the page says so" {
  set_time_limit(10m)
  tab = open_page()
  tab.click("Blank")
  settle_fresh_dish(tab)
  expect says_none_sank(tab) and figures(tab) == all_swimming
}

test "it's still said after the slide, the lamp and the water have changed, until Fresh dish" {
  set_time_limit(10m)
  tab = open_page()
  tab.click("Blank")
  expect settle_after(tab, 10s) == 0 and says_none_sank(tab)
  tab.click("Moth")
  tab.type("Brightness", "1")
  tab.click("Undo")
  pour_a_drop(tab)
  wait(200ms)
  expect says_none_sank(tab)
  tab.click("Fresh dish")
  expect not says_none_sank(tab)
}

test "it goes by the latest Settle, whatever earlier ones have left sinking, landing or settled" {
  set_time_limit(10m)
  tab = open_page()

  // The presses all wait for one tick. The first sinks a third of the dish, and the last finds
  // none.
  settle_fed_cells(tab)
  for _ in 0..6 {
    wait(1s)
    expect says_none_sank(tab)
    tab.click("Settle")
  }

  wait(200ms)
  expect says_none_sank(tab) and figures(tab) == [0, 48_000, 48_000]
  pour_a_drop(tab)
  wait(3s)
  tab.click("Settle")
  expect not becomes_true(6s, () => says_none_sank(tab)) and settled(tab) > 48_000

  for _ in 0..40 { tab.click("Settle") }
  expect becomes_true(1s, () => says_none_sank(tab))
  tab.click("Hang up")
  expect not becomes_true(6s, () => says_none_sank(tab))
}

// The cells have been in the dark, and have only just been given a slide that can be printed.
fn open_with_hungry_cells() -> BrowserTab {
  tab = open_page()
  tab.click("Blank")
  wait(2s)
  tab.click("Moth")
  tab
}

test "it's said even if the Settle had to wait for the GPU, and is taken back by the next press" {
  set_time_limit(10m)
  next = each("Settle", "Fresh dish", "Print in tones", "Watch the artist")
  tab = open_with_hungry_cells()
  tab.lose_gpu(missing_for: 1s)
  for button in ["Settle", "Fresh dish"] { tab.click(button) }
  expect not says_none_sank(tab)
  wait(4s)
  expect says_none_sank(tab)
  tab.click(next)
  expect not says_none_sank(tab)
}

test "it's never said of the Settles within a print in tones" {
  set_time_limit(10m)
  tab = open_with_hungry_cells()
  for button in ["Settle", "Print in tones"] { tab.click(button) }
  wait(19s)
  expect says_none_sank(tab)

  // The print's first Settles come as its pinholes open, when no cell has fed yet.
  wait(2s)
  expect not becomes_true(10s, () => says_none_sank(tab)) and tab.is_visible("Stop")
}

// A PNG of white on a transparent ground, which loads as whole soot.
const white_drawing = "iVBORw0KGgoAAAANSUhEUgAAAAIAAAACCAQAAADYv8WvAAAAEElEQVR42mP4/58BBP7/BwAT9gP9AbpX4wAAAABJRU5ErkJggg=="

test "it's never said of the artist's Settles, even one that sinks no cell" {
  set_time_limit(10m)
  tab = open_page()
  choose_photo(tab, codec.from_base64(white_drawing) else panic("it's base64"))
  expect becomes_true(35s, () => tab.has_text(css("#remark"), "sink to the paper"))
  expect not becomes_true(5s, () => says_none_sank(tab)) and figures(tab) == all_swimming
}
