// Clears up the crumbs that a hand-drawn line leaves, before anything is drawn or listed. Without
// this, a loop that overshot its start would have an exit that nobody meant.
import ./doorways { Doorway }
import ./grid { Cell, Side, beside, cell_count, center }
import ./parting { Cores }
import ./plan { Edition }
import ./regions { Cells, Ground, Regions }

// A region with fewer cells than this is a crumb.
const least_cells = 8
const least_chamber_cells = 30

// A dead end that goes no further than this from its doorway, in map units, is part of the chamber.
const alcove_depth = 24.0

pub fn tidy(take ground: Cells<Ground>, cores: Cores, edition: Edition = :second) -> Regions {
  cleared = close_pinches(clear_crumbs(Regions(ground)))
  parted = if edition == :first { cleared } else { part_chambers(cleared, cores) }
  Regions(settle_dead_ends(Regions(parted)))
}

// A crumb of rock is dug away, and what's left of a backfilled chamber becomes tunnel.
fn clear_crumbs(level: Regions) -> Cells<Ground> {
  var sizes = List.filled(cell_count, 0)
  for seed in level.seed { sizes[seed] += 1 }

  List.filled_by(cell_count, cell => {
    size = sizes[level.seed[cell]]
    match level.ground[cell] {
      :rock if size < least_cells and grid.gap_to_edge(cell) > 0 => Ground.tunnel
      :chamber if size < least_chamber_cells => Ground.tunnel
      else => level.ground[cell]
    }
  })
}

// Where a tunnel grazes a chamber, two of its cells may meet only at a corner. That would be drawn
// as a way past the chamber and not listed as one, so the chamber takes over one of the cells.
fn close_pinches(take ground: Cells<Ground>) -> Cells<Ground> {
  var has_changed = true
  while has_changed {
    has_changed = false
    for cell in 0..cell_count {
      if ground[cell] == :tunnel
          and (is_pinched(ground, cell, :west) or is_pinched(ground, cell, :east)) {
        ground[cell] = :chamber
        has_changed = true
      }
    }
  }

  ground
}

fn is_pinched(ground: Cells<Ground>, cell: Cell, side: Side) -> Bool {
  below = beside(cell, :south)
  between = (ground[below], ground[beside(cell, side)])
  ground[beside(below, side)] == :tunnel
    and between is (:chamber, :rock) | (:rock, :chamber) | (:chamber, :chamber)
}

// Whatever joins two chambers, and wasn't opened by a loop, is a tunnel between them.
fn part_chambers(take ground: Cells<Ground>, cores: Cores) -> Cells<Ground> {
  var given_up = parting.bridges(ground, cores, least_chamber_cells)
  while not given_up.is_empty() {
    for cell in given_up { ground[cell] = :tunnel }
    ground = clear_crumbs(Regions(ground))
    given_up = pinching_cells(ground)
  }

  ground
}

// To close a pinch between two chambers would join them again, so the tunnel takes over one of the
// chambers' cells instead.
fn pinching_cells(ground: Cells<Ground>) -> List<Cell> {
  var found = List<Cell>()
  for cell in 0..cell_count {
    for side in [Side.west, Side.east] {
      if ground[cell] == :tunnel and is_pinched(ground, cell, side) {
        below = beside(cell, :south)
        found.push(if ground[below] == :chamber { below } else { beside(cell, side) })
      }
    }
  }

  found
}

// An alcove joins its chamber, and a sealed crumb of floor is filled in.
fn settle_dead_ends(level: Regions) -> Cells<Ground> {
  openings = doorways.find(level)
  var kind_by_seed = List.filled(cell_count, Ground.rock)
  for seed, cells in level.floors() {
    ways_out = openings.filter(doorway => doorway.from == seed)
    neighbors = Set.of(ways_out.map(doorway => doorway.to))
    kind = level.ground[seed]
    is_sealed_crumb = neighbors.size == 0 and (cells.size < least_cells or kind == :entrance)
    is_alcove = kind == :tunnel
      and neighbors.size == 1
      and neighbors.all(other => level.ground[other] == :chamber)
      and cells.all(cell => ways_out.any(doorway => is_just_inside(doorway, cell)))

    if not is_sealed_crumb {
      kind_by_seed[seed] = if is_alcove { :chamber } else { kind }
    }
  }

  level.seed.map(seed => kind_by_seed[seed])
}

fn is_just_inside(doorway: Doorway, cell: Cell) -> Bool {
  doorway.sills.any(sill => (center(sill.outside()) - center(cell)).length() <= alcove_depth)
}
