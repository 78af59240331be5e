import shading { Rgb, vec2 }
import test_tabs { BrowserTab, becomes_true, css, wait }
import ./visit {
  all_swimming, caption, captions, choose_photo, color_near, colors_in, dials, drag_across, figures,
  hang_a_print, is_dark, is_lamplit, is_paper, load_saved_print_as_slide, look_of_slide, open_page,
  open_water, prints_on_line, redraw, redraw_on_new_gpu, reload, saved_bytes, settle_fed_cells,
  settled, take_down_print,
}

with test_tabs

// Five equal upright bands, with greys of 0, 64, 128, 191 and 255.
const bands: [u8] = embed "bands.png"

fn open_with_bands() -> BrowserTab {
  tab = open_page()
  tab.click("Take over")  // A real press on Photo would do this, but a test's file needs none.
  choose_photo(tab, bands)
  tab
}

fn is_running(tab: BrowserTab) -> Bool { tab.is_visible("Stop") }

fn is_finished(tab: BrowserTab) -> Bool { tab.has_text(css("#toning"), "The print is finished.") }

fn percent_done(tab: BrowserTab) -> Int {
  tab.texts(css(".tones .progress")).first()?.strip_suffix("%")?.to_int() else panic("it's running")
}

// The colors all over the patch in the middle of each band.
fn patches(tab: BrowserTab, canvas: Str) -> List<List<Rgb>> {
  List.filled_by(5, band => {
    (middle, reach) = (vec2((F32(band) + 0.5) * 38.4 + 4, 100) / 200, vec2(8, 24) / 200)
    colors_in(tab, canvas, middle - reach, middle + reach, 8)
  })
}

// Each grain takes the same part of the red that's left, so the logarithm goes by their number.
fn darkness(colors: [Rgb]) -> F32 { -colors.sum(color => color.r.ln()) / F32(colors.size) }

// darkroom.tests counts the grains themselves. The page can only show their green.
fn expect_five_tones_on_paper(tab: BrowserTab) {
  redraw_on_new_gpu(tab)
  found = patches(tab, "#print")
  greens = found.map(patch => darkness(patch) - darkness(found[4]))
  for k in 1..5 { expect greens[k - 1] >= 1.2 * greens[k] }
  expect found[4].all(is_paper) and greens[3] > greens[0] / 20 and greens[0] > 0.5
}

test "one press prints the bands in five tones, which can be hung, saved and kept" {
  set_time_limit(20m)
  tab = open_with_bands()
  expect tab.attribute("Positive", "aria-pressed") == "true"
  tab.click("Print in tones")
  expect becomes_true(90s, () => {
    [swimming, on_paper, poured] = figures(tab) else panic("there are three figures")
    expect swimming + on_paper == 48_000 and poured == 48_000
    is_finished(tab)
  })

  cells = settled(tab)
  expect_five_tones_on_paper(tab)
  expect settled(tab) == cells and prints_on_line(tab) == 0
  tab.set_gpu_drawing(true)
  tab.click("Hang up")
  expect becomes_true(5s, () => prints_on_line(tab) == 1)
  tab.set_gpu_drawing(false)
  expect not is_finished(tab)

  // The saved picture gets paler from left to right.
  load_saved_print_as_slide(tab, 1)
  saved = patches(tab, "#slide").map(patch => darkness(patch))
  for k in 1..5 { expect saved[k - 1] > saved[k] + 0.05 }
  reload(tab)
  expect tab.browser_messages().is_empty() and captions(tab) == [caption(1, cells)]
}

test "a print waits while the GPU is lost or the tab is hidden, and then goes on" {
  set_time_limit(20m)
  tab = open_with_bands()
  tab.click("Print in tones")
  wait(20s)
  expect percent_done(tab) == 23
  tab.lose_gpu(missing_for: 5s)
  wait(5s)
  expect percent_done(tab) == 23
  wait(10s)
  (before, cells) = (percent_done(tab), settled(tab))
  expect 32 <= before <= 35 and cells > 0
  tab.hide()
  wait(30s)
  expect percent_done(tab) == before and settled(tab) == cells
  tab.show()
  expect becomes_true(60s, () => is_finished(tab))
  expect_five_tones_on_paper(tab)
}

test "a negative is deepest where the slide is clear, and each visit starts with Positive" {
  set_time_limit(20m)
  tab = open_with_bands()
  tab.click("Negative")
  tab.click("Print in tones")
  expect tab.is_disabled("Positive") and tab.is_disabled("Negative")
  wait(35s)
  tab.click("Stop")
  expect tab.is_enabled("Positive") and tab.attribute("Negative", "aria-pressed") == "true"
  redraw_on_new_gpu(tab)
  found = patches(tab, "#print")
  expect found[0].all(is_paper) and darkness(found[4]) > darkness(found[2]) + 0.05
  reload(tab)
  expect tab.attribute("Positive", "aria-pressed") == "true"
}

test "it's disabled, and says why, for an even slide, too few cells or a print that's being hung" {
  set_time_limit(10m)
  tab = open_page()
  tab.click("Blank")
  expect tab.is_disabled("Print in tones") and tab.has_text(css("#toning"), "one even tone")
  drag_across(tab, "#dish", open_water, open_water)
  expect tab.is_enabled("Print in tones") and not tab.has_text(css("#toning"), "one even tone")

  tab.click("Fern")
  while figures(tab)[0] >= 24_000 {
    expect tab.is_enabled("Print in tones")
    tab.click("Settle")
    wait(5s)
  }

  tab.click("Pour")
  while figures(tab)[0] < 24_000 {
    expect tab.is_disabled("Print in tones") and tab.has_text(css("#toning"), "Fewer than 24,000")
    drag_across(tab, "#dish", open_water, open_water)
    wait(100ms)
  }

  expect tab.is_enabled("Print in tones")
  for button in ["Settle", "Hang up"] { tab.click(button) }
  expect tab.is_disabled("Print in tones") and tab.has_text(css("#toning"), "being hung")
  expect becomes_true(10s, () => tab.is_enabled("Print in tones"))
}

fn blames_sinking_cells(tab: BrowserTab) -> Bool {
  tab.has_text(css("#toning"), "Sinking cells don't count")
}

test "after one Settle there are still enough cells that aren't sinking, but not after two" {
  set_time_limit(10m)
  (times, gpu_lost_for) = (each(1, 2), each(0s, 5s))
  tab = open_page()
  settle_fed_cells(tab, times: times, fed_for: 5s, gpu_lost_for: gpu_lost_for)
  tab.click("Pear")
  for pause in [0s, 200ms] {
    wait(pause)
    expect tab.is_disabled("Print in tones") == (times == 2)
    expect blames_sinking_cells(tab) == (times == 2) and figures(tab) == all_swimming
  }

  // Once they've landed, they're no longer the reason.
  wait(12s)
  expect tab.is_disabled("Print in tones") == (times == 2) and not blames_sinking_cells(tab)
  expect tab.has_text(css("#toning"), "Fewer than 24,000 cells are swimming.") == (times == 2)
}

test "cells that are poured in make up for those that are still sinking" {
  set_time_limit(10m)
  tab = open_page()
  settle_fed_cells(tab, times: 2, fed_for: 5s)
  tab.click("Pear")
  tab.click("Pour")
  drag_across(tab, "#dish", open_water, open_water, hold: 270ms)
  wait(100ms)
  expect figures(tab)[2] == 49_800 and tab.is_disabled("Print in tones")
  drag_across(tab, "#dish", open_water, open_water, hold: 270ms)
  wait(100ms)
  expect figures(tab)[2] == 51_600 and tab.is_enabled("Print in tones")
  expect settled(tab) < 1000
}

// Returns how the moth, the pear and the eye look on the small slide.
fn print_pear_between_moth_and_eye(tab: BrowserTab) -> List<List<Rgb>> {
  looks = ["Moth", "Pear", "Eye"].map(plate => {
    tab.click(plate)
    look_of_slide(tab)
  })

  expect looks[0] != looks[1] and looks[1] != looks[2]

  tab.click("Undo")
  tab.click("Print in tones")
  wait(1s)
  expect look_of_slide(tab) == looks[1]
  expect becomes_true(30s, () => settled(tab) > 0)
  expect look_of_slide(tab) == looks[1]
  looks
}

test "after Stop, the sinking cells land and no more, and the slide, Undo and Redo are as they were" {
  set_time_limit(20m)
  tab = open_page()
  [moth, pear, eye] = print_pear_between_moth_and_eye(tab) else panic("there are three")
  at_stop = settled(tab)
  tab.click("Stop")
  wait(10s)
  landed = settled(tab)
  wait(10s)
  expect landed > at_stop and settled(tab) == landed and not is_finished(tab)
  expect look_of_slide(tab) == pear
  tab.click("Redo")
  expect look_of_slide(tab) == eye
  for _ in 0..2 { tab.click("Undo") }
  expect look_of_slide(tab) == moth
}

test "the browser asks before a reload in the middle of a print, and the slide comes back" {
  set_time_limit(20m)
  tab = open_page()
  pear = print_pear_between_moth_and_eye(tab)[1]
  reload(tab)
  expect tab.browser_messages() == ["Leave site?"] and look_of_slide(tab) == pear
}

test "the print is the visitor's from the press, unless it's stopped while the paper is blank" {
  set_time_limit(5m)
  is_stopped = each(false, true)
  tab = open_page()
  tab.click("Print in tones")
  wait(1s)
  expect is_running(tab) and tab.is_visible("Watch the artist")
  expect tab.name_of(css("progress")) == "Printing in tones"
  if is_stopped { tab.click("Stop") }
  tab.reload()
  expect tab.browser_messages().size == if is_stopped { 0 } else { 1 }
}

test "the tools don't stop a print, but Hang up does, and hangs all of it" {
  set_time_limit(20m)
  tab = open_page()
  tab.click("Pear")
  pear = look_of_slide(tab)
  tab.click("Print in tones")
  for tool in ["Follow", "Pour", "Stir"] {
    tab.click(tool)
    drag_across(tab, "#dish", open_water, open_water + vec2(-30, 0))
  }

  expect becomes_true(30s, () => settled(tab) > 0)
  [swimming, at_press, poured] = figures(tab) else panic("there are three figures")
  expect is_running(tab) and swimming + at_press == 48_300 and poured == 48_300
  tab.click("Hang up")
  expect not is_running(tab)
  var landed = at_press
  expect becomes_true(6s, () => {
    landed = max(landed, settled(tab))
    prints_on_line(tab) == 1
  })

  wait(90s)
  expect figures(tab) == all_swimming and look_of_slide(tab) == pear
  [said] = captions(tab) else panic("there's one print")
  cells = said.strip_prefix("No. 1: ")?.cut(' ').0.replace(",", "").to_int() else panic("a count")

  // The last few land in the very frame that the print is hung.
  expect at_press < landed <= cells < landed + 20
}

test "slow motion slows a print, and neither it nor the drying line stops it" {
  set_time_limit(10m)
  tab = open_page()
  _ = hang_a_print(tab)
  tab.click("Print in tones")
  tab.click("Slow motion")
  take_down_print(tab, 1)
  wait(10s)
  expect percent_done(tab) == 2
}

type Interruption = stroke | plate | undo | redo | photo | brightness | flicker | settle | artist

test "changing the slide or a dial, Settle and the artist each stop a print, and act as usual" {
  set_time_limit(20m)
  tab = open_page()
  for what in Interruption.all {
    before = look_of_slide(tab)
    tab.click("Print in tones")
    wait(1s)
    expect (what, is_running(tab), percent_done(tab)) == (what, true, 1)
    match what {
      :stroke => drag_across(tab, "#dish", open_water, open_water)
      :plate => tab.click("Moth")
      :undo => tab.press("ctrl+z")
      :redo => tab.click("Redo")
      :photo => choose_photo(tab, bands)
      :brightness => tab.type("Brightness", "0.5")
      :flicker => tab.type("Flicker", "0.5")
      :settle => tab.click("Settle")
      :artist => tab.click("Watch the artist")
    }

    expect (what, is_running(tab)) == (what, false)
    wait(3s)
    expect (what, true)
      == (
        what,
        match what {
          :stroke | :plate | :undo | :redo | :photo => look_of_slide(tab) != before
          :brightness => tab.value("Brightness") == "0.5"
          :flicker => tab.value("Flicker") == "0.5"
          :settle => settled(tab) > 0
          :artist => tab.is_visible("Take over")
        },
      )
  }
}

test "a print borrows the lamp but leaves the dials, and then their light shines again" {
  set_time_limit(20m)
  tab = open_with_bands()
  is_stopped = each(false, true)
  wait(if is_stopped { 1s } else { 60s })
  tab.type("Brightness", "2")
  tab.type("Flicker", "2.5")
  tab.click("Print in tones")
  wait(12s)
  redraw(tab)
  expect is_dark(color_near(tab, "#dish", open_water))
  expect tab.has_text(css("#forecast"), "The print has the lamp for now.")
  expect dials(tab) == ["×4.0", "2.5 a second"]
  if is_stopped { tab.click("Stop") } else { expect becomes_true(78s, () => is_finished(tab)) }

  wait(1s)
  redraw(tab)
  expect color_near(tab, "#dish", open_water).r > 140
  expect tab.has_text(css("#forecast"), "Too fast.")
  expect dials(tab) == ["×4.0", "2.5 a second"]
  if not is_stopped { expect_five_tones_on_paper(tab) }
}

// Whether the microscope's water and the beams in the slice look lit.
fn close_views_are_lit(tab: BrowserTab) -> [Bool; 2] {
  redraw(tab)
  water = colors_in(tab, "#microscope", vec2(0.3, 0.2), vec2(0.7, 0.8), 6)
  beams = colors_in(tab, "#slice", vec2(0.4, 0.02), vec2(0.6, 0.06), 3)
  [water.count(color => color.r > 120) > 12, beams.any(is_lamplit)]
}

test "the microscope and the slice show the print's light too, while it has the lamp" {
  set_time_limit(10m)
  tab = open_page()
  for button in ["Pear", "Follow"] { tab.click(button) }
  drag_across(tab, "#dish", open_water, open_water)
  wait(2s)
  expect close_views_are_lit(tab) == [true, true]
  tab.click("Print in tones")
  expect close_views_are_lit(tab) == [false, false]
  tab.click("Stop")
  expect close_views_are_lit(tab) == [true, true]
}

test "a finished print is spoken of until it's hung, whatever is done to the slide and the lamp" {
  set_time_limit(20m)
  tab = open_page()
  for button in ["Pear", "Print in tones"] { tab.click(button) }
  wait(88s)
  expect is_finished(tab)
  cells = settled(tab)
  tab.click("Moth")
  tab.type("Brightness", "1")
  wait(200ms)
  expect is_finished(tab)
  tab.click("Hang up")
  expect becomes_true(5s, () => prints_on_line(tab) == 1)
  wait(200ms)
  expect tab.texts(css("#toning")) == ["The darker the slide, the deeper the green."]
  expect captions(tab) == [caption(1, cells)] and not saved_bytes(tab, 1).is_empty()
}
