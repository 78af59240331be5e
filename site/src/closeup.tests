import shading { vec2 }

fn swimmer(id: Int, x: F32) -> Cell { Cell { id, at: vec2(x, 50), depth: 0, heading: vec2(1, 0) } }

test "the microscope keeps to its cell until that has gone, and then takes the nearest" {
  var microscope = Microscope.aimed_at(vec2(21, 50))
  expect microscope.look([swimmer(1, 10), swimmer(2, 20)], 1)?.subject.id == 2
  expect microscope.look([swimmer(1, 21), swimmer(2, 80)], 1)?.subject.id == 2
  expect microscope.look([swimmer(1, 21), swimmer(3, 70)], 1)?.subject.id == 3
  expect microscope.look([], 1) is none
}

test "it shows the neighbors that are near, deepest first" {
  var microscope = Microscope.aimed_at(vec2(20, 50))
  swimmers = [swimmer(1, 18), swimmer(2, 20), swimmer(3, 30), swimmer(4, 23)]
  seen = microscope.look(swimmers, 1) else panic("there are swimmers")
  expect seen.neighbors.map(neighbor => neighbor.at.x) == [23, 18]
}

test "the slice has one row of cells, and moves when the subject comes to rest elsewhere" {
  var microscope = Microscope.aimed_at(vec2(20, 50))
  var swimmers = [swimmer(1, 20), swimmer(2, 30), swimmer(3, 90), swimmer(4, 22)]
  swimmers[3].at.y += 1
  expect microscope.look(swimmers, 1)?.slice.size == 2
  swimmers[0].at.x = 85
  expect microscope.look(swimmers, 1)?.slice_at == vec2(20, 50)
  swimmers[0].mind.energy = 50_000
  expect microscope.look(swimmers, 1)?.slice_at == vec2(85, 50)
}
