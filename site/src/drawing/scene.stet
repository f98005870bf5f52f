import ../rules/carving { landing_radius }
import ../rules/grid { Cell, Point }
import ../rules/mine { Mine }
import ../rules/plan { Level }

// The levels of a mine that are being shown.
pub data Scene { mine: read Mine, levels: [Level] }

pub fn Scene.has_floor(self, cell: Cell) -> Bool {
  @levels.any(level => @mine.layer(level).is_floor(cell))
}

// Whether a wall here passes beneath a higher floor. The two landings of a shaft are one above the
// other, but they aren't a crossing.
pub fn Scene.hides_wall(self, level: Level, point: Point) -> Bool {
  cell = grid.nearest_cell(point)
  @levels.any(
    above => above < level
      and @mine.layer(above).is_floor(cell)
      and not @is_landing(above, level, point)
  )
}

fn Scene.is_landing(self, upper: Level, lower: Level, point: Point) -> Bool {
  @mine.workings.shafts.any(
    shaft => shaft.upper == upper
      and shaft.lower == lower
      and (grid.center(shaft.cell) - point).length() < landing_radius + 3.0
  )
}

// Whether a higher floor lies over this cell.
pub fn Scene.is_covered(self, level: Level, cell: Cell) -> Bool {
  @levels.any(above => above < level and @mine.layer(above).is_floor(cell))
}
