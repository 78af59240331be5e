// How light falls through the dish. Each spot's beam meets the cells in that spot from the surface
// down, and each takes a sixth of what's left.
import ./cell { Cell }
import ./mind { Light }
import ./spots

pub const absorbed_divisor = 6

pub spec fn is_shallowest_first(cells: [Cell]) -> Bool {
  every later in 0..cells.size {
    every earlier in 0..later { cells[earlier].depth <= cells[later].depth }
  }
}

pub spec fn absorbed_in(spot: Int, cells: [Cell]) -> Int {
  cells.sum(cell => if cell.spot() == spot { cell.absorbed } else { 0 })
}

pub spec fn has_its_share(surface: [Light], in_front: [Cell], cell: Cell) -> Bool {
  require surface.size == spots.count

  cell.absorbed == (surface[cell.spot()] - absorbed_in(cell.spot(), in_front)) / 6
}

// `beams` begins as the light on the surface, and ends as the light that reaches the floor.
pub fn shine(edit beams: [Light], edit cells: [Cell]) {
  proved require beams.size == spots.count
  proved require is_shallowest_first(cells)

  // In every spot, all of the light is either absorbed or reaches the floor.
  claim every spot in 0..spots.count { beams[spot] + absorbed_in(spot, cells) == (old beams)[spot] }

  // A cell gets a sixth of what the cells in front of it have left.
  claim every k, cell in cells { has_its_share(old beams, cells[..k], cell) }

  // Light does nothing else to a cell.
  claim every k, cell in cells {
    identical(cell, Cell { ..(old cells)[k], absorbed: cell.absorbed, on_eyespot: cell.on_eyespot })
  }

  for k in 0..cells.size {
    invariant every spot in 0..spots.count {
      beams[spot] + absorbed_in(spot, cells[..k]) == (old beams)[spot]
    }

    invariant every done in 0..k { has_its_share(old beams, cells[..done], cells[done]) }

    edit cell = cells[k]
    cell.on_eyespot = on_eyespot(cell, beams[cell.gaze()])
    edit beam = beams[cell.spot()]
    cell.absorbed = beam / absorbed_divisor
    beam -= cell.absorbed
  }
}

// An eyespot that faces down is in its own cell's shadow.
fn on_eyespot(cell: Cell, beam: Light) -> Light {
  if cell.facing == :down { beam - beam / absorbed_divisor } else { beam }
}
