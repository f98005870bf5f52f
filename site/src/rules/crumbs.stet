// Clears away the regions that are too small to have been meant.
import ./grid { cell_count }
import ./regions { Cells, Ground, Regions }

// A region with fewer cells than this is a crumb.
pub const least_cells = 8
pub const least_chamber_cells = 30

// A crumb of rock is dug away, and what's left of a backfilled chamber becomes tunnel.
pub fn clear(take ground: Cells<Ground>) -> Cells<Ground> {
  level = Regions(ground)
  var sizes = List.filled(cell_count, 0)
  for seed in level.seed { sizes[seed] += 1 }

  List.filled_by(cell_count, cell => {
    size = sizes[level.seed[cell]]
    match level.ground[cell] {
      :rock if size < least_cells and grid.gap_to_edge(cell) > 0 => Ground.tunnel
      :chamber if size < least_chamber_cells => Ground.tunnel
      else => level.ground[cell]
    }
  })
}
