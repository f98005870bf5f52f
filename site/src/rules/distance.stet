// How far each cell is from something, such as a wall.
import ./grid { Cell, cell_count, cell_size, columns, rows }
import ./regions { Cells }

const diagonal = 7
const far = 10_000

// The distance in map units from each cell to the nearest one that `is_goal`, to within a tenth.
// One pass down the sheet and one back up are enough to carry it everywhere.
pub fn to_nearest(is_goal: fn(Cell) -> Bool) -> Cells<Int> {
  var distances = List.filled_by(cell_count, cell => if is_goal(cell) { 0 } else { far })
  sweep(edit distances)
  distances.reverse()
  sweep(edit distances)
  distances.reverse()
  distances
}

fn sweep(edit distances: List<Int>) {
  for y in 0..rows {
    for x in 0..columns {
      cell = y * columns + x
      var least = distances[cell]
      if x > 0 { least = min(least, distances[cell - 1] + cell_size) }
      if y > 0 {
        above = cell - columns
        least = min(least, distances[above] + cell_size)
        if x > 0 { least = min(least, distances[above - 1] + diagonal) }
        if x < columns - 1 { least = min(least, distances[above + 1] + diagonal) }
      }

      distances[cell] = least
    }
  }
}

test "distances spread every way" {
  distances = to_nearest(cell => cell == grid.cell_at(20, 20))
  around = [(20, 20), (24, 20), (20, 17), (18, 22), (23, 19)]
  expect around.map(((x, y)) => distances[grid.cell_at(x, y)]) == [0, 20, 15, 14, 17]
}
