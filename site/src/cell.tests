import shading { vec2 }

// Swims east from the middle for a second. The eyespot reads `north` or `south` when it looks that
// way, and a little more from above than from below.
fn after_swimming(energy: mind.Energy, north: Light, south: Light) -> Cell {
  var rng = random.new(1)
  var cell = Cell { id: 0, at: spots.center + 0.5, depth: 500, heading: vec2(1, 0) }
  cell.mind.readings = [500; mind.memory]
  for _ in 0..30 {
    cell.mind.energy = energy
    cell.on_eyespot = match cell.facing {
      :up => 500
      :down => 200
      else => if spots.middle_of(cell.gaze()).y < cell.at.y { north } else { south }
    }

    cell.live(edit rng)
  }

  cell
}

test "a hungry cell turns toward the brighter side, and climbs" {
  expect after_swimming(0, 900, 300).heading.y < -0.5
  expect after_swimming(0, 300, 900).heading.y > 0.5
  expect after_swimming(0, 500, 500).depth < 400
}

test "an overexposed cell turns toward the darker side, and dives" {
  expect after_swimming(mind.full_energy, 900, 300).heading.y > 0.5
  expect after_swimming(mind.full_energy, 300, 900).heading.y < -0.5
  expect after_swimming(mind.full_energy, 500, 500).depth > 600
}

test "on any heading, a hungry cell turns toward a glare at its side, and an overexposed one away" (
  bearing: u8,
  seed: u32,
) {
  heading = direction(F32(bearing) / 256 * tau)
  for facing in [Facing.left, :right] {
    for (energy, wants_light) in [(0, true), (mind.full_energy, false)] {
      var rng = random.new(seed)
      var cell = Cell {
        id: 0,
        at: spots.center + 0.5,
        depth: 500,
        heading,
        facing,
        on_eyespot: 900,
      }

      cell.mind = Mind { readings: [300; mind.memory], energy }
      toward_glare = (spots.middle_of(cell.gaze()) - cell.at).normalize_or_zero()
      cell.live(edit rng)
      expect ((cell.heading - heading).dot(toward_glare) > 0) == wants_light
    }
  }
}

test "the glass turns a cell back as a mirror would, whatever its mood" (energy: mind.Energy) {
  var cell = Cell { id: 0, at: vec2(189.7, 95.6), depth: 0, heading: vec2(0.6, 0.8) }
  cell.mind.energy = energy
  cell.move_by(vec2(0.6, 0.4))
  expect (cell.at - vec2(190, 96)).length() < 0.001
  expect (cell.heading - vec2(-0.6, 0.8)).length() < 0.001
}

test "no push takes a cell out of the dish" (x: i16, y: i16) {
  var cell = Cell { id: 0, at: spots.center, depth: 0, heading: vec2(1, 0) }
  cell.move_by(vec2(F32(x), F32(y)))
  expect (cell.at - spots.center).length() < spots.dish_radius + 0.001
}

test "a cell remembers what it saw in each direction" {
  cell = after_swimming(50_000, 700, 700)
  expect Facing.all.map(facing => cell.reading(facing)) == [700, 500, 700, 200]
  expect Facing.all.map(facing => cell.reading(facing, rolls_ago: 1)) == [700, 500, 700, 200]
}

// How many columns and rows the spot that the eyespot looks into is from the cell's own.
fn gaze_offset(cell: Cell) -> (Int, Int) {
  (own, seen) = (cell.spot(), cell.gaze())
  (seen % spots.across - own % spots.across, seen / spots.across - own / spots.across)
}

// Rows run down the screen, so south is to the right of a cell that's swimming east.
test "an eyespot looks two spots to its cell's left or right, or else into its own" (
  x: u8,
  y: u8,
  depth: Depth,
) {
  at = vec2(F32(2 + x % 188), F32(2 + y % 188)) + 0.5
  headings_and_rights = [
    (vec2(1, 0), (0, 2)),
    (vec2(0, 1), (-2, 0)),
    (vec2(-1, 0), (0, -2)),
    (vec2(0, -1), (2, 0)),
    (vec2(0.6, 0.8), (-1, 1)),
  ]
  for (heading, (columns, rows)) in headings_and_rights {
    offsets = Facing.all.map(facing => gaze_offset(Cell { id: 0, at, depth, heading, facing }))
    expect offsets == [(-columns, -rows), (0, 0), (columns, rows), (0, 0)]
  }
}
