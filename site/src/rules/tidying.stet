// Clears up the crumbs that a hand-drawn line leaves, before anything is drawn or listed. Without
// this, a loop that overshot its start would have an exit that nobody meant.
import ./crumbs
import ./doorways { Doorway }
import ./grid { Cell, cell_count, center }
import ./parting { Cores }
import ./pinches
import ./regions { Cells, Ground, Regions }

// A dead end that goes no further than this from its doorway, in map units, is part of the chamber.
const alcove_depth = 24.0

pub fn tidy(take ground: Cells<Ground>, cores: Cores) -> Regions {
  settle(parting.part_chambers(clear_up(ground), cores))
}

pub fn clear_up(take ground: Cells<Ground>) -> Cells<Ground> { pinches.close(crumbs.clear(ground)) }

// An alcove joins its chamber, and a sealed crumb of floor is filled in.
pub fn settle(take ground: Cells<Ground>) -> Regions {
  level = Regions(ground)
  openings = doorways.find(level)
  var kind_by_seed = List.filled(cell_count, Ground.rock)
  for seed, cells in level.floors() {
    ways_out = openings.filter(doorway => doorway.from == seed)
    neighbors = Set.of(ways_out.map(doorway => doorway.to))
    kind = level.ground[seed]
    is_sealed_crumb = neighbors.size == 0 and (cells.size < crumbs.least_cells or kind == :entrance)
    is_alcove = kind == :tunnel
      and neighbors.size == 1
      and neighbors.all(other => level.ground[other] == :chamber)
      and cells.all(cell => ways_out.any(doorway => is_just_inside(doorway, cell)))

    if not is_sealed_crumb {
      kind_by_seed[seed] = if is_alcove { :chamber } else { kind }
    }
  }

  Regions(level.seed.map(seed => kind_by_seed[seed]))
}

fn is_just_inside(doorway: Doorway, cell: Cell) -> Bool {
  doorway.sills.any(sill => (center(sill.outside()) - center(cell)).length() <= alcove_depth)
}
