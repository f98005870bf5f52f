// Finds where one region's floor meets another's.
import graph
import ./grid { Cell, Point, Side, beside, cell_count, gap }
import ./regions { Regions }

// One step from the floor of a region onto the floor of another.
pub data Sill { inside: Cell, side: Side }

pub fn Sill.outside(self) -> Cell { beside(@inside, @side) }

// Halfway through the step.
pub fn Sill.point(self) -> Point { grid.beyond(@inside, @side, F64(grid.cell_size) / 2.0) }

// An unbroken run of sills from one region into another, each of which is named by its seed.
// `run` tells apart two doorways between the same regions.
pub data Doorway { from: Cell, to: Cell, run: Size, sills: List<Sill> }

pub spec fn is_sill(regions: Regions, sill: Sill) -> Bool {
  regions.ground[sill.inside] != :rock
    and regions.ground[sill.outside()] != :rock
    and regions.seed[sill.inside] != regions.seed[sill.outside()]
}

pub spec fn is_real(regions: Regions, doorway: Doorway) -> Bool {
  doorway.sills.size > 0 and every sill in doorway.sills {
    is_sill(regions, sill)
      and regions.seed[sill.inside] == doorway.from
      and regions.seed[sill.outside()] == doorway.to
  }
}

// No doorway is made up, and no way out of a region is missed.
pub spec fn are_exact(regions: Regions, doorways: [Doorway]) -> Bool {
  (every doorway in doorways { is_real(regions, doorway) }) and every sill: Sill {
    if is_sill(regions, sill) {
      any doorway in doorways { doorway.sills.has(sill) }
    }
  }
}

// No step is part of two doorways.
pub spec fn are_separate(doorways: [Doorway]) -> Bool {
  every i in 0..doorways.size {
    every j in 0..doorways.size {
      i == j or every sill in doorways[i].sills { not doorways[j].sills.has(sill) }
    }
  }
}

// Each opening is found twice, once from each side.
pub fn find(regions: Regions) -> List<Doorway> {
  claim are_exact(regions, result) and are_separate(result)

  sills = find_sills(regions)
  runs = runs_of(regions, sills)
  var doorways = List<Doorway>()
  for i, sill in sills {
    invariant are_separate(doorways)
    invariant every doorway in doorways {
      every later in i..sills.size { not doorway.sills.has(sills[later]) }
    }

    invariant every done in 0..i {
      any doorway in doorways { doorway.sills.has(sills[done]) }
    }

    (from, to) = (regions.seed[sill.inside], regions.seed[sill.outside()])
    begun = doorways.find_where(it => it.from == from and it.to == to and it.run == runs[i])
    if begun is some(at) {
      doorways[at].sills.push(sill)
    } else {
      doorways.push(Doorway { from, to, run: runs[i], sills: [sill] })
    }
  }

  doorways
}

// They're in the reading order of their inside cells.
fn find_sills(regions: Regions) -> List<Sill> {
  claim every sill: Sill { result.has(sill) == is_sill(regions, sill) }
  claim result.all_distinct(sill => sill)

  var sills = List<Sill>()
  for inside in 0..cell_count {
    if regions.ground[inside] == :rock { continue }
    for done, side in Side.all {
      invariant every sill: Sill {
        is_done = sill.inside < inside or (sill.inside == inside and Int(sill.side) < done)
        sills.has(sill) == (is_done and is_sill(regions, sill))
      }

      kind = regions.ground[beside(inside, side)]
      if kind != :rock and kind != regions.ground[inside] { sills.push(Sill { inside, side }) }
    }
  }

  sills
}

// Gives each sill a number, which it shares with those that it touches between the same two
// regions.
fn runs_of(regions: Regions, sills: [Sill]) -> List<Size> {
  var runs = graph.UnionFind.new()
  for i, sill in sills {
    for j in reverse 0..i {
      other = sills[j]
      if sill.inside - other.inside > grid.columns + 1 { break }
      if are_near(regions, sill.inside, other.inside)
          and are_near(regions, sill.outside(), other.outside()) {
        _ = runs.union(i, j)
      }
    }
  }

  runs.labels(sills.size)
}

fn are_near(regions: Regions, a: Cell, b: Cell) -> Bool {
  gap(a, b) <= 1 and regions.seed[a] == regions.seed[b]
}
