// The sheet that a mine is drawn on, and the grid of cells that it's surveyed by. Walls, exits and
// pillars all come from the same cells, which is how the picture and the key stay in step.
import vectors { Vec2, vec2 }

// Lengths are in map units, of which there are four to a foot.
pub const units_per_foot = 4
pub const width = 1080
pub const height = 720
pub const cell_size = 5

// The outermost cells are centered on the sheet's edges.
pub const columns = width / cell_size + 1
pub const rows = height / cell_size + 1
pub const cell_count = columns * rows

pub type Point = Vec2<F64>

// Cells are counted in reading order.
pub type Cell = Int where 0 <= it < cell_count

pub type Side = north | east | south | west

pub fn column(cell: Cell) -> Int { cell % columns }
pub fn row(cell: Cell) -> Int { cell / columns }

pub fn cell_at(x: Int, y: Int) -> Cell {
  require 0 <= x < columns and 0 <= y < rows
  claim column(result) == x and row(result) == y

  y * columns + x
}

pub fn center(cell: Cell) -> Point {
  vec2(F64(column(cell) * cell_size), F64(row(cell) * cell_size))
}

pub fn nearest_cell(point: Point) -> Cell {
  x = (point.x / F64(cell_size)).round().to_int_clamped(0, columns - 1)
  y = (point.y / F64(cell_size)).round().to_int_clamped(0, rows - 1)
  cell_at(x, y)
}

// The next cell toward one side. At the sheet's edge, that's the cell itself.
pub fn beside(cell: Cell, side: Side) -> Cell {
  match side {
    :north => if cell >= columns { cell - columns } else { cell }
    :east => if column(cell) < columns - 1 { cell + 1 } else { cell }
    :south => if cell < cell_count - columns { cell + columns } else { cell }
    :west => if column(cell) > 0 { cell - 1 } else { cell }
  }
}

// A step goes to a cell that shares a side, and never round the sheet's edge or across a corner.
pub proof fn steps_join_neighbors(a: Cell, b: Cell) {
  spec apart = (column(a) - column(b)).abs() + (row(a) - row(b)).abs()
  claim if a != b {
    (any side: Side { beside(a, side) == b }) == (apart == 1)
  }
}

// How many moves a chess king would take from one cell to the other.
pub fn gap(a: Cell, b: Cell) -> Int { max((column(a) - column(b)).abs(), (row(a) - row(b)).abs()) }

// How many cells lie between this one and the nearest edge, counting the one on the edge.
pub fn gap_to_edge(cell: Cell) -> Int {
  min(min(column(cell), columns - 1 - column(cell)), min(row(cell), rows - 1 - row(cell)))
}

// The point that's this far past a cell, toward one side.
pub fn beyond(cell: Cell, side: Side, distance: F64) -> Point {
  center(cell) + match side {
    :north => vec2(0.0, -distance)
    :east => vec2(distance, 0.0)
    :south => vec2(0.0, distance)
    :west => vec2(-distance, 0.0)
  }
}

expect center(nearest_cell(vec2(13.0, 21.0))) == vec2(15.0, 20.0)
expect center(nearest_cell(vec2(-40.0, 9000.0))) == vec2(0.0, 720.0)
expect gap(cell_at(3, 9), cell_at(5, 4)) == 5
expect gap_to_edge(cell_at(100, rows - 3)) == 2
