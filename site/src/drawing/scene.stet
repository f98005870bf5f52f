import ../rules/carving { landing_radius }
import ../rules/doors { Opening }
import ../rules/grid { Cell, Point, beside }
import ../rules/layer { Layer }
import ../rules/mine { Mine }
import ../rules/plan { Level }

// The levels of a mine that are being shown.
pub data Scene { mine: read Mine, openings: [Opening], levels: [Level] }

pub fn Scene.has_floor(self, cell: Cell) -> Bool {
  @levels.any(level => @mine.layer(level).is_floor(cell))
}

// Whether a wall here passes beneath a higher floor. The two landings of a shaft are one above the
// other, but they aren't a crossing.
pub fn Scene.hides_wall(self, level: Level, point: Point) -> Bool {
  cell = grid.nearest_cell(point)
  @levels.any(
    above => above < level
      and spans(@mine.layer(above), cell)
      and not @is_landing(above, level, point)
  )
}

// A wall of one cell, with floor on both sides, is too thin for anything to show through.
fn spans(layer: Layer, cell: Cell) -> Bool {
  layer.is_floor(cell)
    or (layer.is_floor(beside(cell, :west)) and layer.is_floor(beside(cell, :east)))
    or (layer.is_floor(beside(cell, :north)) and layer.is_floor(beside(cell, :south)))
}

fn Scene.is_landing(self, upper: Level, lower: Level, point: Point) -> Bool {
  @mine.workings.shafts.any(
    shaft => shaft.upper == upper
      and shaft.lower == lower
      and (grid.center(shaft.cell) - point).length() < landing_radius + 3.0
  )
}

// Whether a higher floor lies over this cell.
pub fn Scene.is_covered(self, level: Level, cell: Cell) -> Bool {
  @levels.any(above => above < level and @mine.layer(above).is_floor(cell))
}
