import ./spots

test "each sketched plate fits in the dish, and clears about as much glass as the cells can fill" {
  sketches = [fern.sketch(), moth.sketch(), medusa.sketch(), ammonite.sketch(), eye.sketch()]
  for sketch in sketches {
    expect sketch.marks.all(mark => (mark.to - spots.center).length() < spots.dish_radius)
    expect 4000 < sketch.to_slide().clarity.count(level => level > 100) < 10_000
  }

  // That's every plate but the pear, which has a test of its own.
  expect Plate.all.map(Plate.to_slide)
    == sketches.map(sketch => sketch.to_slide()) + [pear.painted()]
}
