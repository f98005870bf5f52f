// One level of the mine, as it's been dug.
import ./carving { Carving, Cut }
import ./doorways { Doorway }
import ./grid { Cell }
import ./parting { Cores }
import ./plan { Edition, Level, Shaft }
import ./regions { Cells, Ground, Regions }
import ./tidying

pub type Layer {
  pub readonly carving: Carving,
  pub readonly cores: Cores,
  pub readonly regions: Regions,
  pub readonly doorways: List<Doorway>,
  pub readonly landings: List<Cell>,
}
  claim doorways.are_exact(@regions, @doorways) and doorways.are_separate(@doorways)

// Only this level's strokes are cut, so nothing on another level can join them.
pub fn Layer.new(level: Level, cuts: [Cut], shafts: [Shaft], edition: Edition = :second) -> Layer {
  claim result.has_landings_of(level, shafts)

  dig_out(cuts_on(level, cuts), landings_on(level, shafts), edition)
}

// A level that has just this floor, and no trace of how it was dug.
pub fn Layer.traced(level: Level, take ground: Cells<Ground>, shafts: [Shaft]) -> Layer {
  claim result.regions.ground == ground

  carved = carving.from_ground(ground)
  level_regions = Regions(ground)
  Layer {
    doorways: doorways.find(level_regions),
    cores: List.filled(grid.cell_count, none),
    carving: carved,
    regions: level_regions,
    landings: landings_on(level, shafts),
  }
}

pub fn cuts_on(level: Level, cuts: [Cut]) -> List<Cut> {
  cuts.filter(cut => cut.stroke.level == level)
}

fn landings_on(level: Level, shafts: [Shaft]) -> List<Cell> {
  shafts.filter(shaft => shaft.opens_on(level)).map(shaft => shaft.cell)
}

fn dig_out(own_cuts: [Cut], landings: [Cell], edition: Edition) -> Layer {
  claim result.landings == landings

  carved = carving.carve(own_cuts, landings, edition: edition)
  ground = carved.ground()
  cores = parting.find_cores(ground, carved.is_looped)
  level_regions = tidying.tidy(ground, cores, edition: edition)
  Layer {
    doorways: doorways.find(level_regions),
    carving: carved,
    cores,
    regions: level_regions,
    landings,
  }
}

pub fn Layer.ground(self, cell: Cell) -> Ground { @regions.ground[cell] }
pub fn Layer.is_floor(self, cell: Cell) -> Bool { @ground(cell) != :rock }

// The seed of the region that a cell is in.
pub fn Layer.region(self, cell: Cell) -> Cell { @regions.seed[cell] }

// It has a landing for every shaft that opens on this level, and no other.
pub spec fn Layer.has_landings_of(self, level: Level, shafts: [Shaft]) -> Bool {
  every cell: Cell {
    @landings.has(cell) == any shaft in shafts {
      shaft.cell == cell and (shaft.upper == level or shaft.lower == level)
    }
  }
}
