// Divides a level into regions. A region is all the ground of one kind that hangs together, such as
// one chamber, one network of tunnels or one mass of rock.
import ./grid { Cell, Side, beside, cell_count }

// An entrance is where a digging meets the sheet's edge.
pub type Ground = rock | tunnel | chamber | entrance

// One value for each cell of a level.
pub type Cells<T> = List<T> where it.size == cell_count

// A region goes by its first cell, which is called its seed.
pub type Regions {
  pub readonly ground: Cells<Ground>,
  pub readonly seed: Cells<Cell>,
  pub readonly steps_to_seed: Cells<Int>,
}
  // Neighbors of the same kind are never put in different regions.
  claim every cell: Cell {
    every side: Side {
      if @ground[beside(cell, side)] == @ground[cell] { @seed[beside(cell, side)] == @seed[cell] }
    }
  }
  // A region is of one kind, and each of its cells has a walk to the seed that stays inside it.
  claim every cell: Cell { leads_to_seed(@ground, @seed, @steps_to_seed, cell) }

const unreached = -1

pub fn Regions.new(take ground: Cells<Ground>) -> Regions {
  claim result.ground == ground

  var flood = Flood {
    seed: List.filled(cell_count, Cell(0)),
    steps: List.filled(cell_count, unreached),
  }

  for start in 0..cell_count {
    invariant flood.is_settled(ground, []) and every cell in 0..start { flood.has(cell) }

    if not flood.has(start) { flood.fill_from(ground, start) }
  }

  Flood { seed, steps } = take flood
  Regions { ground, seed, steps_to_seed: steps }
}

// The regions that have been found so far.
type Flood { seed: Cells<Cell>, steps: Cells<Int> }

fn Flood.has(self, cell: Cell) -> Bool { @steps[cell] != unreached }

// Adds the whole of the region that has `start` in it.
fn Flood.fill_from(edit self, ground: Cells<Ground>, start: Cell) {
  proved require @is_settled(ground, []) and not @has(start)
  claim @is_settled(ground, []) and @has(start) and @covers(old self)

  @seed[start] = start
  @steps[start] = 0
  var waiting: List<Cell> = [start]
  while waiting.pop() is some(cell) {
    invariant @is_settled(ground, waiting) and @has(start) and @covers(old self)
    invariant every other in waiting { @has(other) and @seed[other] == start }

    for done, side in Side.all {
      invariant @is_settled(ground, waiting + [cell]) and @has(start) and @covers(old self)
      invariant every other in waiting + [cell] { @has(other) and @seed[other] == start }
      invariant every i in 0..done { @has_spread(ground, cell, Side.all[i]) }

      next = beside(cell, side)
      prove next == cell or any back: Side { beside(next, back) == cell }
      if not @has(next) and ground[next] == ground[start] {
        @seed[next] = start
        @steps[next] = @steps[cell] + 1
        waiting.push(next)
      }
    }
  }
}

// The cell is its region's seed, or is beside a cell of the region that's fewer steps from that.
spec fn leads_to_seed(ground: [Ground], seed: [Cell], steps: [Int], cell: Cell) -> Bool {
  has_way_on = any side: Side {
    seed[beside(cell, side)] == seed[cell] and 0 <= steps[beside(cell, side)] < steps[cell]
  }

  steps[cell] >= 0 and ground[seed[cell]] == ground[cell] and (seed[cell] == cell or has_way_on)
}

spec fn Flood.has_spread(self, ground: [Ground], cell: Cell, side: Side) -> Bool {
  next = beside(cell, side)
  ground[next] != ground[cell] or (@has(next) and @seed[next] == @seed[cell])
}

// The flood has spread as far as it can from every cell that it has, but for those that are
// waiting.
spec fn Flood.is_settled(self, ground: [Ground], waiting: [Cell]) -> Bool {
  every cell: Cell {
    if @has(cell) {
      leads_to_seed(ground, @seed, @steps, cell)
        and (waiting.has(cell) or every side: Side { @has_spread(ground, cell, side) })
    }
  }
}

spec fn Flood.covers(self, earlier: Flood) -> Bool {
  every cell: Cell {
    if earlier.has(cell) { @has(cell) }
  }
}

// The cells of each region that isn't rock, by its seed. Both are in reading order.
pub fn Regions.floors(self) -> Map<Cell, List<Cell>> {
  claim every cell: Cell { @ground[cell] == :rock or result.has(@seed[cell]) }
  claim every seed, cells in result {
    cells.size > 0 and every cell: Cell { cells.has(cell) == (@seed[cell] == seed) }
  }

  var found = Map<Cell, List<Cell>>()
  for cell in 0..cell_count {
    invariant every done in 0..cell { @ground[done] == :rock or found.has(@seed[done]) }
    invariant every seed, cells in found {
      cells.size > 0
        and @ground[seed] != :rock
        and every other: Cell { cells.has(other) == (other < cell and @seed[other] == seed) }
    }

    if @ground[cell] != :rock { found.get_or_insert(@seed[cell], []).push(cell) }
  }

  found
}
