// The shape of one level's floor, with no trace of how it was dug. Walls are drawn from this alone.
import ./carving
import ./grid { Cell }
import ./regions { Cells, Ground, Regions }

pub data Floor {
  regions: Regions,
  // How far inside a wall each cell is. It's negative in rock, and puts the walls between cells.
  openness: Cells<F64>,
}

// A floor whose walls go by its cells alone, and not by the strokes that dug them.
pub fn Floor.traced(take ground: Cells<Ground>) -> Floor {
  claim result.regions.ground == ground

  openness = carving.openness_of(ground)
  Floor { regions: Regions(ground), openness }
}

pub fn Floor.ground(self, cell: Cell) -> Ground { @regions.ground[cell] }
pub fn Floor.has(self, cell: Cell) -> Bool { @ground(cell) != :rock }

// The seed of the region that a cell is in.
pub fn Floor.region(self, cell: Cell) -> Cell { @regions.seed[cell] }
