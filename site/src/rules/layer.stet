// One level of the mine, as it's been dug.
import ./carving { Carving, Cut }
import ./doorways { Doorway }
import ./floor { Floor }
import ./footprints { Footprints }
import ./grid { Cell }
import ./parting { Cores }
import ./plan { Level, Shaft }
import ./regions { Ground, Regions }
import ./tidying

pub type Layer {
  pub readonly floor: Floor,
  pub readonly footprints: Footprints,
  pub readonly cores: Cores,
  pub readonly doorways: List<Doorway>,
  pub readonly landings: List<Cell>,
}
  claim doorways.are_exact(@floor.regions, @doorways) and doorways.are_separate(@doorways)

// Only this level's strokes are cut, so nothing on another level can join them.
pub fn Layer.new(level: Level, cuts: [Cut], shafts: [Shaft]) -> Layer {
  claim result.has_landings_of(level, shafts)

  dig_out(cuts_on(level, cuts), landings_on(level, shafts))
}

pub fn cuts_on(level: Level, cuts: [Cut]) -> List<Cut> {
  cuts.filter(cut => cut.stroke.level == level)
}

pub fn landings_on(level: Level, shafts: [Shaft]) -> List<Cell> {
  shafts.filter(shaft => shaft.opens_on(level)).map(shaft => shaft.cell)
}

fn dig_out(own_cuts: [Cut], landings: [Cell]) -> Layer {
  claim result.landings == landings

  carved = carving.carve(own_cuts, landings)
  ground = carved.ground()
  cores = parting.find_cores(ground, cell => carved.footprints.is_core(cell))
  tidied = tidying.tidy(ground, cores)
  Layer.of(carved, cores, tidied, landings)
}

// `tidied` is the carving's ground once it has been tidied.
pub fn Layer.of(
  take carved: Carving,
  take cores: Cores,
  take tidied: Regions,
  landings: [Cell],
) -> Layer {
  claim result.landings == landings

  Carving { openness, footprints } = take carved
  Layer {
    doorways: doorways.find(tidied),
    floor: Floor { regions: tidied, openness },
    footprints,
    cores,
    landings,
  }
}

pub fn Layer.ground(self, cell: Cell) -> Ground { @floor.ground(cell) }
pub fn Layer.is_floor(self, cell: Cell) -> Bool { @floor.has(cell) }
pub fn Layer.region(self, cell: Cell) -> Cell { @floor.region(cell) }

// It has a landing for every shaft that opens on this level, and no other.
pub spec fn Layer.has_landings_of(self, level: Level, shafts: [Shaft]) -> Bool {
  every cell: Cell {
    @landings.has(cell) == any shaft in shafts {
      shaft.cell == cell and (shaft.upper == level or shaft.lower == level)
    }
  }
}
