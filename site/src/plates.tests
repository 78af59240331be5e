import ./spots

test "each plate fits in the dish, and clears about as much glass as the cells can fill" {
  for plate in Plate.all {
    sketch = plate.sketch()
    expect sketch.marks.all(mark => (mark.to - spots.center).length() < spots.dish_radius)
    expect 4000 < sketch.to_slide().clarity.count(level => level > 100) < 10_000
  }
}
