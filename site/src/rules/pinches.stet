// Where a tunnel grazes a chamber, two of its cells may meet only at a corner. That's a pinch. It
// would be drawn as a way past the chamber and not listed as one, so one side has to give way.
import ./grid { Cell, beside, cell_count }
import ./regions { Cells, Ground }

// The chamber takes over the upper cell of each pinch, until there are none.
pub fn close(take ground: Cells<Ground>) -> Cells<Ground> {
  var next = first_from(ground, 0)
  while next is some(pinch) {
    ground[pinch.upper] = :chamber
    next = first_from(ground, pinch.upper + 1) else first_from(ground, 0)
  }

  ground
}

// The chambers' cells that the tunnels would have to take over instead.
pub fn cells_in_the_way(ground: Cells<Ground>) -> List<Cell> {
  var found = List<Cell>(), start = 0
  while first_from(ground, start) is some(pinch) {
    found.extend(pinch.in_the_way)
    start = pinch.upper + 1
  }

  found
}

// A cell of tunnel, and a chamber's cell for each of its lower corners that's pinched.
data Pinch { upper: Cell, in_the_way: List<Cell> }

// Searches in reading order.
fn first_from(ground: Cells<Ground>, start: Int) -> Pinch? {
  for upper in start..cell_count {
    if ground[upper] != :tunnel { continue }
    (west, east) = (in_corner(ground, upper, :west), in_corner(ground, upper, :east))
    if west is not none or east is not none {
      return Pinch { upper, in_the_way: [west, east].filter_map(cell => cell) }
    }
  }

  none
}

// The chamber's cell that parts this one from the tunnel at one of its lower corners, if any does.
fn in_corner(ground: Cells<Ground>, cell: Cell, side: grid.Side) -> Cell? {
  (below, next_door) = (beside(cell, :south), beside(cell, side))
  if ground[beside(below, side)] != :tunnel { return none }
  match (ground[below], ground[next_door]) {
    (:chamber, :rock | :chamber) => below
    (:rock, :chamber) => next_door
    else => none
  }
}
