// The paper that the map is printed on. There's more of it at the foot, for the title and legend.
import ../rules/grid

pub const margin = 40
pub const width = grid.width + 2 * margin
pub const height = grid.height + margin + 116
