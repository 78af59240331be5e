const content_energy = 40_000

// The readings are given oldest first.
fn having_seen(readings: [Light], energy: Energy) -> Mind {
  var mind = Mind { energy }
  for reading in readings { mind.see(reading) }
  mind
}

fn mood_after_feeding(absorbed: Light, energy: Energy) -> Mood {
  var mind = Mind { energy }
  for _ in 0..300 { mind.feed(absorbed) }
  mind.mood()
}

test "the dark makes any cell hungry, and a glare overexposes it" (energy: Energy) {
  expect mood_after_feeding(0, energy) == :hungry
  expect mood_after_feeding(600, energy) == :content
  expect mood_after_feeding(3000, energy) == :overexposed
}

test "the same readings turn a hungry cell one way, and an overexposed one the other" {
  expect having_seen([100, 500, 900], 0).steer().bend == 100
  expect having_seen([100, 500, 900], full_energy).steer().bend == -100
}

test "even light gives a cell no reason to turn" (light: Light, energy: Energy) {
  expect having_seen([light; memory], energy).steer().bend == 0
}

test "a hungry cell rests in the light, and an overexposed one in the shade" {
  expect having_seen([100; memory], 0).steer().effort == 100
  expect having_seen([4000; memory], 0).steer().effort < 20
  expect having_seen([100; memory], full_energy).steer().effort < 20
  expect having_seen([20_000; memory], full_energy).steer().effort >= 50
}

test "a flicker alarms a content cell, but a slow fade or an edge doesn't" {
  flicker = having_seen([4000, 2000, 200, 300, 3800, 3500, 400, 100], content_energy)
  fade = having_seen([4000, 3800, 3600, 3400, 3200, 3000, 2800, 2600], content_energy)
  edge = having_seen([4000, 4000, 200, 3300, 4000, 4000, 200, 3300], content_energy)
  expect edge.alarm() == 0
  expect flicker.steer().effort == 100
  expect fade.alarm() == 0 and fade.steer().effort < 20
}
