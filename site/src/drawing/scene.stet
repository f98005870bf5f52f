import ../rules/grid { Cell }
import ../rules/mine { Mine }
import ../rules/plan { Level }

// The levels of a mine that are being shown.
pub data Scene { mine: read Mine, levels: [Level] }

pub fn Scene.has_floor(self, cell: Cell) -> Bool {
  @levels.any(level => @mine.layer(level).is_floor(cell))
}

// Whether a higher floor lies over this cell.
pub fn Scene.is_covered(self, level: Level, cell: Cell) -> Bool {
  @levels.any(above => above < level and @mine.layer(above).is_floor(cell))
}
