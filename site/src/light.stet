// How light falls through the dish. Each spot's beam meets the cells in that spot from the surface
// down, and each takes a sixth of what's left.
import ./cell { Cell }
import ./mind { Light }
import ./spots

pub const absorbed_divisor = 6

pub spec fn is_shallowest_first(cells: [Cell]) -> Bool {
  every later in 0..cells.size {
    every earlier in 0..later { cells[earlier].depth <= cells[later].depth }
  }
}

pub spec fn absorbed_in(spot: Int, cells: [Cell]) -> Int {
  cells.sum(cell => if cell.spot() == spot { cell.absorbed } else { 0 })
}

pub spec fn has_its_share(surface: [Light], in_front: [Cell], cell: Cell) -> Bool {
  require surface.size == spots.count

  cell.absorbed == (surface[cell.spot()] - absorbed_in(cell.spot(), in_front)) / 6
}

// An eyespot that faces down looks through its own cell too.
pub spec fn sees_what_is_left(surface: [Light], in_front: [Cell], cell: Cell) -> Bool {
  require surface.size == spots.count

  left = surface[cell.gaze()] - absorbed_in(cell.gaze(), in_front)
  cell.on_eyespot == if cell.facing == :down { left - left / 6 } else { left }
}

// A cell neither absorbs nor sees any light that a shallower one has absorbed. This goes by depth,
// whatever the order of the list.
pub spec fn is_shaded_from_above(surface: [Light], cells: [Cell], cell: Cell) -> Bool {
  require surface.size == spots.count

  cell.absorbed + absorbed_above(cell.depth, cell.spot(), cells) <= surface[cell.spot()]
    and cell.on_eyespot + absorbed_above(cell.depth, cell.gaze(), cells) <= surface[cell.gaze()]
}

spec fn absorbed_above(depth: Int, spot: Int, cells: [Cell]) -> Int {
  cells.sum(cell => if cell.spot() == spot and cell.depth < depth { cell.absorbed } else { 0 })
}

// `beams` begins as the light on the surface, and ends as the light that reaches the floor.
pub fn shine(edit beams: [Light], edit cells: [Cell]) {
  proved require beams.size == spots.count
  proved require is_shallowest_first(cells)

  // In every spot, all of the light is either absorbed or reaches the floor.
  claim every spot in 0..spots.count { beams[spot] + absorbed_in(spot, cells) == (old beams)[spot] }

  // A cell gets a sixth of what the cells in front of it have left.
  claim every k, cell in cells { has_its_share(old beams, cells[..k], cell) }

  // Its eyespot reads what they've left in the spot that it looks into.
  claim every k, cell in cells { sees_what_is_left(old beams, cells[..k], cell) }

  claim every cell in cells { is_shaded_from_above(old beams, cells, cell) }

  // Light does nothing else to a cell.
  claim every k, cell in cells {
    identical(cell, Cell { ..(old cells)[k], absorbed: cell.absorbed, on_eyespot: cell.on_eyespot })
  }

  for k in 0..cells.size {
    invariant every spot in 0..spots.count {
      beams[spot] + absorbed_in(spot, cells[..k]) == (old beams)[spot]
    }

    invariant every done in 0..k { has_its_share(old beams, cells[..done], cells[done]) }
    invariant every done in 0..k { sees_what_is_left(old beams, cells[..done], cells[done]) }

    edit cell = cells[k]
    cell.on_eyespot = on_eyespot(cell, beams[cell.gaze()])
    edit beam = beams[cell.spot()]
    cell.absorbed = beam / absorbed_divisor
    beam -= cell.absorbed
  }

  prove every k, cell in cells { is_shaded_from_above(old beams, cells, cell) } by {
    those_above_are_in_front(cells, k, cell.spot())
    those_above_are_in_front(cells, k, cell.gaze())
  }
}

proof fn those_above_are_in_front(cells: [Cell], k: Int, spot: Int) {
  require is_shallowest_first(cells), 0 <= k < cells.size
  claim absorbed_above(cells[k].depth, spot, cells) <= absorbed_in(spot, cells[..k])
}

// An eyespot that faces down is in its own cell's shadow.
fn on_eyespot(cell: Cell, beam: Light) -> Light {
  if cell.facing == :down { beam - beam / absorbed_divisor } else { beam }
}
