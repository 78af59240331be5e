import shading { Rgb, vec2 }
import test_tabs { BrowserTab, becomes_true, css, wait }
import ./visit {
  caption, captions, choose_photo, colors_in, drag_across, figures, is_paper, look_of_slide,
  open_page, open_water, redraw, redraw_on_new_gpu, reload,
}

with test_tabs

// Five equal upright bands, with greys of 0, 64, 128, 191 and 255.
const bands: [u8] = embed "bands.png"

fn open_with_bands() -> BrowserTab {
  tab = open_page()
  choose_photo(tab, bands)
  tab
}

fn is_running(tab: BrowserTab) -> Bool { tab.is_visible("Stop") }

fn is_finished(tab: BrowserTab) -> Bool { tab.has_text(css("#toning"), "The print is finished.") }

fn percent_done(tab: BrowserTab) -> Int {
  tab.texts(css(".tones .progress")).first()?.strip_suffix("%")?.to_int() else panic("it's running")
}

fn settled(tab: BrowserTab) -> Int { figures(tab)[1] }

// The colors all over the patch in the middle of each band.
fn patches(tab: BrowserTab, canvas: Str) -> List<List<Rgb>> {
  List.filled_by(5, band => {
    (middle, reach) = (vec2((F32(band) + 0.5) * 38.4 + 4, 100) / 200, vec2(8, 24) / 200)
    colors_in(tab, canvas, middle - reach, middle + reach, 8)
  })
}

// Each grain takes the same part of the red that's left, so the logarithm goes by their number.
fn darkness(colors: [Rgb]) -> F32 { -colors.sum(color => color.r.ln()) / F32(colors.size) }

// darkroom.tests counts the grains themselves. The page can only show their green.
fn expect_five_tones_on_paper(tab: BrowserTab) {
  redraw_on_new_gpu(tab)
  found = patches(tab, "#print")
  greens = found.map(patch => darkness(patch) - darkness(found[4]))
  for k in 1..5 { expect greens[k - 1] >= 1.2 * greens[k] }
  expect found[4].all(is_paper) and greens[3] > greens[0] / 20 and greens[0] > 0.5
}

test "one press prints the bands in five tones, which can be hung, saved and kept" {
  set_time_limit(20m)
  tab = open_with_bands()
  expect tab.attribute("Positive", "aria-pressed") == "true"
  tab.click("Print in tones")
  expect becomes_true(90s, () => {
    [swimming, on_paper, poured] = figures(tab) else panic("there are three figures")
    expect swimming + on_paper == 48_000 and poured == 48_000
    is_finished(tab)
  })

  cells = settled(tab)
  expect_five_tones_on_paper(tab)
  expect settled(tab) == cells and tab.count(css(".line img")) == 0
  tab.set_gpu_drawing(true)
  tab.click("Hang up")
  expect becomes_true(5s, () => tab.count(css(".line img")) == 1)
  tab.set_gpu_drawing(false)
  expect not is_finished(tab)
  for button in ["Print 1", "Save", "Close"] { tab.click(button) }
  wait(1s)

  // Read back as a slide, the saved picture gets paler from left to right.
  choose_photo(tab, tab.downloads()[0].body)
  redraw(tab)
  saved = patches(tab, "#slide").map(patch => darkness(patch))
  for k in 1..5 { expect saved[k - 1] > saved[k] + 0.05 }
  reload(tab)
  expect tab.browser_messages().is_empty() and captions(tab) == [caption(1, cells)]
}

test "a print waits while the GPU is lost or the tab is hidden, and then goes on" {
  set_time_limit(20m)
  tab = open_with_bands()
  tab.click("Print in tones")
  wait(20s)
  expect percent_done(tab) == 23
  tab.lose_gpu(missing_for: 5s)
  wait(5s)
  expect percent_done(tab) == 23
  wait(10s)
  (before, cells) = (percent_done(tab), settled(tab))
  expect 32 <= before <= 35 and cells > 0
  tab.hide()
  wait(30s)
  expect percent_done(tab) == before and settled(tab) == cells
  tab.show()
  expect becomes_true(60s, () => is_finished(tab))
  expect_five_tones_on_paper(tab)
}

test "a negative is deepest where the slide is clear, and each visit starts with Positive" {
  set_time_limit(20m)
  tab = open_with_bands()
  tab.click("Negative")
  tab.click("Print in tones")
  expect tab.is_disabled("Positive") and tab.is_disabled("Negative")
  wait(35s)
  tab.click("Stop")
  expect tab.is_enabled("Positive") and tab.attribute("Negative", "aria-pressed") == "true"
  redraw_on_new_gpu(tab)
  found = patches(tab, "#print")
  expect found[0].all(is_paper) and darkness(found[4]) > darkness(found[2]) + 0.05
  reload(tab)
  expect tab.attribute("Positive", "aria-pressed") == "true"
}

test "it's disabled, and says why, for an even slide, too few cells or a print that's being hung" {
  set_time_limit(10m)
  tab = open_page()
  tab.click("Blank")
  expect tab.is_disabled("Print in tones") and tab.has_text(css("#toning"), "one even tone")
  drag_across(tab, "#dish", open_water, open_water)
  expect tab.is_enabled("Print in tones") and not tab.has_text(css("#toning"), "one even tone")

  tab.click("Fern")
  while figures(tab)[0] >= 24_000 {
    expect tab.is_enabled("Print in tones")
    tab.click("Settle")
    wait(5s)
  }

  tab.click("Pour")
  while figures(tab)[0] < 24_000 {
    expect tab.is_disabled("Print in tones") and tab.has_text(css("#toning"), "Fewer than 24,000")
    drag_across(tab, "#dish", open_water, open_water)
    wait(100ms)
  }

  expect tab.is_enabled("Print in tones")
  for button in ["Settle", "Hang up"] { tab.click(button) }
  expect tab.is_disabled("Print in tones") and tab.has_text(css("#toning"), "being hung")
  expect becomes_true(10s, () => tab.is_enabled("Print in tones"))
}
