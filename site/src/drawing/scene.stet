import ../rules/carving { landing_radius }
import ../rules/doors { Opening }
import ../rules/floor { Floor }
import ../rules/grid { Cell, Point, beside }
import ../rules/plan { Level, Shaft }
import ../rules/rooms { Entrance }

// What a picture is drawn from: the whole mine, or the players' chart of it.
pub data Scene {
  floors: List<read Floor>,
  shafts: [Shaft],
  entrances: [Entrance],
  pillars: [List<Cell>],
  openings: [Opening],
  // The doorways that are drawn as wall.
  walled: [Opening],
  // The levels that are being shown.
  levels: [Level],
  // Whether shafts and entrances have their letters.
  is_lettered: Bool,
}

pub fn Scene.has_floor(self, cell: Cell) -> Bool { @levels.any(level => @floors[level].has(cell)) }

// Whether a wall here passes beneath a higher floor. The two landings of a shaft are one above the
// other, but they aren't a crossing.
pub fn Scene.hides_wall(self, level: Level, point: Point) -> Bool {
  cell = grid.nearest_cell(point)
  @levels.any(
    above => above < level and spans(@floors[above], cell) and not @is_landing(above, level, point)
  )
}

// A wall of one cell, with floor on both sides, is too thin for anything to show through.
fn spans(floor: Floor, cell: Cell) -> Bool {
  floor.has(cell)
    or (floor.has(beside(cell, :west)) and floor.has(beside(cell, :east)))
    or (floor.has(beside(cell, :north)) and floor.has(beside(cell, :south)))
}

fn Scene.is_landing(self, upper: Level, lower: Level, point: Point) -> Bool {
  @shafts.any(
    shaft => shaft.upper == upper
      and shaft.lower == lower
      and (grid.center(shaft.cell) - point).length() < landing_radius + 3.0
  )
}

// Whether a higher floor lies over this cell.
pub fn Scene.is_covered(self, level: Level, cell: Cell) -> Bool {
  @levels.any(above => above < level and @floors[above].has(cell))
}
