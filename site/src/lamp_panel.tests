import ./darkroom { percent_on_bars_under }

type Outcome = picture | washed_out | negative

// The bars cover a quarter of the slide, so a picture has twice its share of cells on them, and a
// negative has under half of its share.
table outcome(percent_on_bars: Int) -> Outcome {
  0..=11  => :negative
  12..=49 => :washed_out
  else    => :picture
}

fn foretold_by(note: Str) -> Outcome {
  if note.contains("washes out") { return :washed_out }
  if note.contains("negative") { :negative } else { :picture }
}

test "at every notch of Brightness, the note foretells what the cells make of a slide" {
  set_time_limit(40m)
  for notch in 0..=((lamp.most_stops - lamp.fewest_stops) * 4).to_int_clamped() {
    setting = Lamp { stops: lamp.fewest_stops + F64(notch) / 4 }
    expect (setting, foretold_by(forecast(setting)))
      == (setting, outcome(percent_on_bars_under(setting)))
  }
}
