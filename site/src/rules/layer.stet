// One level of the mine, as it's been dug.
import ./carving { Carving, Cut }
import ./doorways { Doorway }
import ./grid { Cell }
import ./plan { Level, Shaft }
import ./regions { Ground, Regions }
import ./tidying

pub type Layer {
  pub readonly carving: Carving,
  pub readonly regions: Regions,
  pub readonly doorways: List<Doorway>,
  pub readonly landings: List<Cell>,
}
  claim doorways.are_exact(@regions, @doorways)

// Only this level's strokes are cut, so nothing on another level can join them.
pub fn Layer.new(level: Level, cuts: [Cut], shafts: [Shaft]) -> Layer {
  claim result.has_landings_of(level, shafts)

  landings = shafts.filter(shaft => shaft.opens_on(level)).map(shaft => shaft.cell)
  carved = carving.carve(cuts.filter(cut => cut.stroke.level == level), landings)
  level_regions = tidying.tidy(carved.ground())
  Layer {
    doorways: doorways.find(level_regions),
    carving: carved,
    regions: level_regions,
    landings,
  }
}

pub fn Layer.ground(self, cell: Cell) -> Ground { @regions.ground[cell] }
pub fn Layer.is_floor(self, cell: Cell) -> Bool { @ground(cell) != :rock }

// The seed of the region that a cell is in.
pub fn Layer.region(self, cell: Cell) -> Cell { @regions.seed[cell] }

// It has a landing for every shaft that opens on this level, and no other.
pub spec fn Layer.has_landings_of(self, level: Level, shafts: [Shaft]) -> Bool {
  every cell: Cell {
    @landings.has(cell) == any shaft in shafts {
      shaft.cell == cell and (shaft.upper == level or shaft.lower == level)
    }
  }
}
