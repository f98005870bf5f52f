// Measures the chambers and entrances of a level.
import json { Json }
import vectors { vec2 }
import ./distance
import ./footprints { no_loop }
import ./grid { Cell, Point, Side, center, column, row }
import ./layer { Layer }
import ./pillars
import ./plan { Level }
import ./regions { Cells }

// Tells a chamber from all others. A chamber has a tag for each loop that opened it. If backfill
// has split a loop, its pieces are counted in reading order, so a later stroke may change their
// tags.
pub data Tag { loop_number: Int, piece: Int }

pub Tag is Json

// The tag for words whose chamber has gone.
pub const no_chamber = Tag { loop_number: no_loop, piece: 0 }

pub data Chamber {
  level: Level,
  seed: Cell,
  cells: List<Cell>,
  // The floor that its own loops opened. The rest may be an alcove that was once another chamber.
  core: List<Cell>,
  // The middle of its open floor, which is inside it even if it's shaped like a horseshoe.
  heart: Cell,
  // The earliest comes first.
  tags: List<Tag>,
  // Where it would have pillars, if nothing were in their way.
  pillar_rows: List<Cell>,
}

// `middle` is halfway through its cells in reading order. If it goes round a corner of the sheet,
// that can be at one end of the opening.
pub data Entrance { level: Level, seed: Cell, middle: Cell, side: Side }

// Pillars stand in rows this many cells apart, and at least this many map units from a wall.
const pillar_pitch = 10
const pillar_inset = 27

// A roof needs pillars once some of it is this many map units from any wall.
const longest_span = 66

// It has just the cells of one region of chamber floor.
pub spec fn Chamber.is_dug_in(self, layer: Layer) -> Bool {
  layer.ground(@seed) == :chamber
    and layer.region(@heart) == @seed
    and not @core.is_empty()
    and (every cell in @core { @cells.has(cell) })
    and every cell: Cell { @cells.has(cell) == (layer.region(cell) == @seed) }
}

pub spec fn Entrance.is_dug_in(self, layer: Layer) -> Bool {
  layer.ground(@seed) == :entrance and layer.region(@middle) == @seed
}

pub fn chambers(layer: Layer, level: Level) -> List<Chamber> {
  claim every chamber in result { chamber.level == level and chamber.is_dug_in(layer) }
  claim every chamber in result { not chamber.tags.has(no_chamber) }
  claim result.all_distinct(chamber => chamber.seed)
  claim every cell: Cell {
    if layer.ground(cell) == :chamber {
      any chamber in result { chamber.seed == layer.region(cell) }
    }
  }

  clearance = distance.to_nearest(cell => layer.ground(cell) != :chamber)
  var found = List<Chamber>(), pieces = Map<Int, Int>()
  floors = layer.floor.regions.floors()
  for seed, cells in floors {
    invariant every done, _ in floors {
      _rest.has(done) or layer.ground(done) != :chamber or any it in found { it.seed == done }
    }

    invariant found.all_distinct(it => it.seed) and every it in found { not _rest.has(it.seed) }

    if layer.ground(seed) != :chamber { continue }

    var tags = List<Tag>()
    for loop_number in loops_in(layer, cells) {
      tags.push(Tag { loop_number, piece: pieces.get(loop_number) else 0 })
      pieces.get_or_insert(loop_number, 0) += 1
    }

    heart = heart_of(cells, clearance)
    pillar_rows = lay_out_pillars(layer, cells, heart, clearance)
    found.push(Chamber {
      level,
      seed,
      cells,
      core: core_of(layer, cells),
      heart,
      tags,
      pillar_rows,
    })
  }

  found
}

fn loops_in(layer: Layer, cells: [Cell]) -> List<Int> {
  claim not result.has(no_loop)

  var numbers = List<Int>()
  for cell in cells {
    number = layer.footprints.loop_at[cell]
    if number != no_loop and not numbers.has(number) { numbers.push(number) }
  }

  numbers.sorted()
}

// The largest core among these cells, or all of them if backfill has left none.
fn core_of(layer: Layer, cells: [Cell]) -> List<Cell> {
  claim cells.is_empty() or not result.is_empty()
  claim every cell in result { cells.has(cell) }

  var sizes = Map<Size, Int>()
  for cell in cells {
    if layer.cores[cell] is some(core) { sizes.get_or_insert(core, 0) += 1 }
  }

  largest = sizes.keys().max_by(core => sizes[core])
  own = cells.filter(cell => layer.cores[cell] == largest)
  if own.is_empty() { cells.list() } else { own }
}

// Of the cells that are well away from the walls, the one nearest to the center of the floor.
fn heart_of(cells: [Cell], clearance: Cells<Int>) -> Cell {
  claim cells.has(result)

  widest = cells.map(cell => clearance[cell]).max() else panic("a region has a cell")
  open = cells.filter(cell => clearance[cell] * 4 >= widest * 3)
  middle = average(cells)
  open.min_by(cell => (center(cell) - middle).length()) else panic("the widest cell is open")
}

// The rows straddle the heart, which leaves that free for the chamber's number. If no pillar could
// stand in those, they go through the nearest cell where one can.
fn lay_out_pillars(layer: Layer, cells: [Cell], heart: Cell, clearance: Cells<Int>) -> List<Cell> {
  if cells.all(cell => clearance[cell] < longest_span) { return [] }

  open = cells.filter(cell => clearance[cell] >= pillar_inset)
  straddling = open.filter(cell => is_in_rows(cell, heart, pillar_pitch / 2))
  if straddling.any(cell => pillars.obstacle(layer, [], cell) is none) { return straddling }

  free = cells.filter(cell => pillars.obstacle(layer, [], cell) is none)
  nearest = free.min_by(cell => (center(cell) - center(heart)).length()) else return []
  free.filter(cell => is_in_rows(cell, nearest, 0))
}

fn is_in_rows(cell: Cell, origin: Cell, offset: Int) -> Bool {
  (column(cell) - column(origin)).floor_mod(pillar_pitch) == offset
    and (row(cell) - row(origin)).floor_mod(pillar_pitch) == offset
}

pub fn average(cells: [Cell]) -> Point {
  var total = vec2(0.0, 0.0)
  for cell in cells { total = total + center(cell) }
  total.scale(1.0 / F64(cells.size))
}

// How far it reaches from west to east, and from north to south, to the nearest five feet.
pub fn Chamber.feet(self) -> (Int, Int) { (span(@cells.map(column)), span(@cells.map(row))) }

fn span(positions: [Int]) -> Int {
  cells = (positions.max() else 0) - (positions.min() else 0) + 1
  five_feet = 5 * grid.units_per_foot
  max(1, (cells * grid.cell_size + five_feet / 2) / five_feet) * 5
}

pub fn entrances(layer: Layer, level: Level) -> List<Entrance> {
  claim every entrance in result { entrance.level == level and entrance.is_dug_in(layer) }
  claim result.all_distinct(entrance => entrance.seed)
  claim every cell: Cell {
    if layer.ground(cell) == :entrance {
      any entrance in result { entrance.seed == layer.region(cell) }
    }
  }

  var found = List<Entrance>()
  floors = layer.floor.regions.floors()
  for seed, cells in floors {
    invariant every done, _ in floors {
      _rest.has(done) or layer.ground(done) != :entrance or any it in found { it.seed == done }
    }

    if layer.ground(seed) != :entrance { continue }

    middle = cells[cells.size / 2]
    side = Side.all.first_where(side => grid.beside(middle, side) == middle)
      else panic("an entrance is on the edge")
    found.push(Entrance { level, seed, middle, side })
  }

  found
}
