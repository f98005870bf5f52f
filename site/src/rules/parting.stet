// Keeps chambers apart unless their loops meet. A chamber's core is the floor that its loops opened
// themselves. The rest is its fringe: a cell or so of each tunnel that leaves it, and what tidying
// gives it. Where a wall is thin, two chambers' fringes would otherwise run together.
import graph
import ./crumbs { least_chamber_cells }
import ./grid { Cell, Side, beside, cell_count }
import ./pinches
import ./regions { Cells, Ground }

// For each cell that's in a core, a number that it shares with the rest of that core.
pub type Cores = Cells<Size?>

pub fn find_cores(ground: Cells<Ground>, is_core: fn(Cell) -> Bool) -> Cores {
  pieces(cell => is_core(cell) and ground[cell] == :chamber)
}

// Numbers the pieces that some cells make, by the first cell of each.
fn pieces(is_in: fn(Cell) -> Bool) -> Cells<Size?> {
  var joined = graph.UnionFind.new()
  for cell in 0..cell_count {
    if not is_in(cell) { continue }
    for side in [Side.north, Side.west] {
      if is_in(beside(cell, side)) { _ = joined.union(cell, beside(cell, side)) }
    }
  }

  List.filled_by(cell_count, cell => if is_in(cell) { some(joined.find(cell)) } else { none })
}

// Whatever joins two chambers, and wasn't opened by a loop, is a tunnel between them. To close a
// pinch in that would join them again, so the tunnel takes over one of the chambers' cells instead.
pub fn part_chambers(take ground: Cells<Ground>, cores: Cores) -> Cells<Ground> {
  var given_up = bridges(ground, cores)
  while not given_up.is_empty() {
    for cell in given_up { ground[cell] = :tunnel }
    ground = crumbs.clear(ground)
    given_up = pinches.cells_in_the_way(ground)
  }

  ground
}

// The cells of each stretch of fringe that touches two cores. A core that would be a crumb, even
// with the fringe beside it, is no chamber's, and counts as fringe itself.
fn bridges(ground: Cells<Ground>, cores: Cores) -> List<Cell> {
  var sizes = List.filled(cell_count, 0)
  for cell in 0..cell_count {
    if ground[cell] != :chamber { continue }
    if cores[cell] is some(core) {
      sizes[core] += 1
    } else {
      for core in cores_beside(cores, cell) { sizes[core] += 1 }
    }
  }

  stretches = pieces(cell => {
    ground[cell] == :chamber
      and not (cores[cell] is some(core) and sizes[core] >= least_chamber_cells)
  })

  var touched = Map<Size, Set<Size>>()
  for cell in 0..cell_count {
    stretch = stretches[cell] else continue
    for core in cores_beside(cores, cell) {
      if sizes[core] >= least_chamber_cells { touched.get_or_insert(stretch, Set()).add(core) }
    }
  }

  var found = List<Cell>()
  for cell in 0..cell_count {
    stretch = stretches[cell] else continue
    if touched.get(stretch) is some(all) and all.size > 1 { found.push(cell) }
  }

  found
}

fn cores_beside(cores: Cores, cell: Cell) -> Set<Size> {
  Set.of(Side.all.filter_map(side => cores[beside(cell, side)]))
}
