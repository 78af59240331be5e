import shading { vec2 }
import test_tabs { becomes_true, css, wait }
import ./darkroom { paper_under, percent_on_bars_under }
import ./slide { Slide, distance_to_line }
import ./visit {
  color_near, colors_in, dials, drag_across, fed_cells_in, ferns_stalk, is_lamplit, open_page,
  open_water, redraw,
}

// A steady lamp at each notch of Brightness.
fn notches() -> List<Lamp> {
  count = ((lamp.most_stops - lamp.fewest_stops) * 4).to_int_clamped() + 1
  List.filled_by(count, notch => Lamp { stops: lamp.fewest_stops + F64(notch) / 4 })
}

type Outcome = picture | washed_out | driven_off

// The bars cover a quarter of the slide, so a picture has twice its share of cells on them. A
// negative has under half of its share, and so do cells that crowd beside such narrow bars.
table outcome(percent_on_bars: Int) -> Outcome {
  0..=11  => :driven_off
  12..=49 => :washed_out
  else    => :picture
}

fn foretold_by(note: Str) -> Outcome {
  if note.contains("washes out") { return :washed_out }
  if note.contains("negative") or note.contains("edges") { :driven_off } else { :picture }
}

test "at every notch of Brightness, the note foretells what the cells make of a slide" {
  set_time_limit(40m)
  for setting in notches() {
    expect (setting, foretold_by(forecast(setting)))
      == (setting, outcome(percent_on_bars_under(setting)))
  }
}

// Draws an L with the brush as it comes, and prints it. Returns how far each grain is from the L's
// middle line.
fn print_an_l(setting: Lamp) -> List<F32> {
  (top, corner, toe) = (vec2(70, 50), vec2(70, 140), vec2(130, 140))
  var drawn = Slide.smoked()
  for end in [top, toe] { drawn.stroke(corner, end, 3) }
  paper_under(drawn, setting)
    .map(at => min(distance_to_line(at, top, corner), distance_to_line(at, corner, toe)))
}

fn count_far(distances: [F32]) -> Int { distances.count(distance => distance > 15) }

test "at ×4.0 and ×4.8 an L prints on bare paper, and the note speaks of edges" {
  set_time_limit(10m)
  setting = Lamp { stops: each(2.0, 2.25) }
  expect count_far(print_an_l(setting)) < 100
  expect not forecast(setting).contains("negative") and forecast(setting).contains("edges")
}

test "at ×8.0 the note promises a negative, and the paper round an L is green" {
  set_time_limit(10m)
  setting = Lamp { stops: 3 }
  expect forecast(setting).contains("negative") and count_far(print_an_l(setting)) > 10_000
}

fn grains_under_clear_glass(setting: Lamp) -> Int {
  paper_under(Slide.smoked().inverted(), setting).size
}

test "for three notches below ×0.5 clear glass feeds the cells, and the note says that it barely does" {
  set_time_limit(10m)
  setting = Lamp { stops: each(-1.25, -1.5, -1.75) }
  expect grains_under_clear_glass(setting) > 8000
  expect forecast(setting).contains("barely enough") and not forecast(setting).contains("Nobody")
}

test "at the lowest notch not even clear glass feeds a cell, and the note says so" {
  set_time_limit(10m)
  setting = Lamp { stops: lamp.fewest_stops }
  expect forecast(setting).contains("Nobody gets enough to eat")
  expect grains_under_clear_glass(setting) == 0
}

// A note that this doesn't know agrees with no paper.
fn agrees_with_paper(note: Str, distances: [F32]) -> Bool {
  grains = distances.size
  if note.contains("Nobody gets enough to eat") { return grains == 0 }
  if grains == 0 { return false }

  // The brush reaches three spots from the middle line. The usual lamp gives about 2,600 grains.
  percent_on = 100 * distances.count(distance => distance <= 3) / grains
  percent_far = 100 * count_far(distances) / grains
  if note.contains("barely enough") { return percent_on >= 80 and grains < 400 }
  if note.contains("Comfortable") or note.contains("Harsh") {
    return percent_on >= 80 and grains >= 400
  }

  if note.contains("washes out") { return 33 <= percent_on < 80 and percent_far == 0 }
  if note.contains("edges") { return percent_on < 33 and percent_far == 0 }
  note.contains("negative") and percent_on < 5 and percent_far >= 50
}

test "at every notch of Brightness, a steady lamp's note agrees with what Settle puts on the paper" {
  set_time_limit(40m)
  expect notches().filter(setting => not agrees_with_paper(forecast(setting), print_an_l(setting)))
    == []
}

test "taking over by Brightness steadies the lamp, and after that each dial leaves the other alone"
    with test_tabs {
  set_time_limit(5m)
  tab = open_page()
  wait(15s)
  expect dials(tab) == ["×1.0", "2.5 a second"]
  tab.press_in("Brightness", "right")
  expect dials(tab) == ["×1.2", "steady"] and tab.value("Flicker") == "0"
  tab.type("Flicker", "2")
  expect dials(tab) == ["×1.2", "2.0 a second"]
  tab.press_in("Brightness", "right")
  expect dials(tab) == ["×1.4", "2.0 a second"]
}

test "taking over by Flicker brings Brightness back to ×1.0" with test_tabs {
  set_time_limit(40m)
  tab = open_page()
  expect becomes_true(5m, () => dials(tab) == ["×5.7", "steady"])
  tab.type("Flicker", "0.5")
  expect dials(tab) == ["×1.0", "0.5 a second"] and tab.value("Brightness") == "0"
}

test "the lamp's note follows Brightness, and from ×2.0 through ×3.4 warns of a washed-out picture"
    with test_tabs {
  set_time_limit(5m)
  tab = open_page()
  for (stops, shown, note) in [
    ("-2", "×0.3", "Nobody gets enough to eat"),
    ("-1.75", "×0.3", "The light is barely enough"),
    ("-1.25", "×0.4", "The light is barely enough"),
    ("-1", "×0.5", "Comfortable."),
    ("0.75", "×1.7", "Harsh."),
    ("1", "×2.0", "The picture washes out"),
    ("1.25", "×2.4", "The picture washes out"),
    ("1.5", "×2.8", "The picture washes out"),
    ("1.75", "×3.4", "The picture washes out"),
    ("2", "×4.0", "crowd along the edges"),
    ("2.25", "×4.8", "crowd along the edges"),
    ("2.5", "×5.7", "Fierce."),
  ] {
    tab.type("Brightness", stops)
    expect tab.texts(css("#brightness-value")) == [shown] and tab.has_text(css("#forecast"), note)
  }

  tab.type("Brightness", "1.25")
  tab.type("Flicker", "2")
  expect tab.has_text(css("#forecast"), "Too fast.")
}

test "a slow pulse has a note of its own only under a comfortable lamp, and a fast one always has"
    with test_tabs {
  set_time_limit(5m)
  tab = open_page()
  for (stops, hertz, shown, note) in [
    ("0", "0.1", "×1.0", "A slow pulse."),
    ("0", "0.9", "×1.0", "A slow pulse."),
    ("0", "1", "×1.0", "Too fast."),
    ("-1", "0.5", "×0.5", "A slow pulse."),
    ("0.5", "0.5", "×1.4", "A slow pulse."),
    ("0.75", "0.5", "×1.7", "Harsh."),
    ("2", "0.5", "×4.0", "Glaring."),
    ("-1.25", "0.5", "×0.4", "Dim. The light is barely enough"),
    ("-2", "1", "×0.3", "Too fast."),
    ("4", "1", "×16.0", "Too fast."),
  ] {
    tab.type("Brightness", stops)
    tab.type("Flicker", hertz)
    expect dials(tab)[0] == shown and tab.texts(css("#forecast"))[0].starts_with(note)
  }
}

test "flicker spreads fed cells out beyond a line's edges" with test_tabs {
  set_time_limit(5m)
  tab = open_page()
  tab.click("Blank")
  tab.type("Brush", "12")
  drag_across(tab, "#dish", vec2(30, 96), vec2(160, 96))
  wait(6s)
  expect fed_cells_in(tab, vec2(0.3, 0.575), vec2(0.7, 0.59)) < 5
  tab.type("Flicker", "2.5")
  wait(4s)
  expect fed_cells_in(tab, vec2(0.3, 0.575), vec2(0.7, 0.59)) > 20
}

test "a fierce lamp drives the cells out of the light, and feeds those under the soot"
    with test_tabs {
  set_time_limit(5m)
  tab = open_page()
  expect dials(tab) == ["×1.0", "steady"]
  tab.type("Flicker", "2.5")
  expect tab.has_text(css("#forecast"), "Too fast.")
  expect dials(tab) == ["×1.0", "2.5 a second"]
  tab.type("Flicker", "0")
  tab.type("Brightness", "4")
  expect tab.has_text(css("#forecast"), "Fierce.")
  expect dials(tab) == ["×16.0", "steady"]
  wait(4s)
  redraw(tab)
  expect is_lamplit(color_near(tab, "#dish", ferns_stalk))
  amid_leaves = colors_in(tab, "#dish", vec2(0.3, 0.5), vec2(0.6, 0.7), 12)
  expect amid_leaves.count(color => color.r > color.g + 15 and color.r > color.b + 110) > 20

  // The cells there are far apart, but they've turned from blue-green to green.
  under_soot = color_near(tab, "#dish", open_water)
  expect under_soot.g > max(under_soot.r, under_soot.b) + 20
}
