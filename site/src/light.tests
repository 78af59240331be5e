import shading { Vec2, vec2 }
import ./cell { Depth, Facing }

const here = vec2(50.5, 60.5)
const to_the_south = vec2(50.5, 62.5)

fn eastbound(at: Vec2, depth: Depth, facing: Facing = :up) -> Cell {
  Cell { id: 0, at, depth, heading: vec2(1, 0), facing }
}

test "each cell in a stack gets a sixth of what's left, and shades no other spot" {
  var beams = List.filled(spots.count, Light(6480))
  var cells = [
    eastbound(here, 10),
    eastbound(here, 20),
    eastbound(to_the_south, 30),
    eastbound(here, 40),
  ]
  shine(edit beams, edit cells)
  expect cells.map(cell => cell.absorbed) == [1080, 900, 1080, 750]
  expect beams[spots.under(here)] == 3750 and beams[spots.under(to_the_south)] == 5400
  expect beams.count(beam => beam == 6480) == spots.count - 2
}

test "an eyespot sees the shadow of a neighbor that's above it, and not of one below" {
  var beams = List.filled(spots.count, Light(6480))
  var cells = [
    eastbound(here, 10, facing: :right),
    eastbound(to_the_south, 20, facing: :down),
    eastbound(here, 30, facing: :right),
    eastbound(here, 40, facing: :left),
    eastbound(here, 50, facing: :up),
  ]
  shine(edit beams, edit cells)
  expect cells.map(cell => cell.on_eyespot) == [6480, 5400, 5400, 6480, 3750]
}
