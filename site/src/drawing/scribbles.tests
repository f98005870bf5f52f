// Scribbles mines at random.
import math { tau }
import random { Rng }
import vectors { vec2 }
import ../rules/doors { Door, Kind, Opening }
import ../rules/grid { Point }
import ../rules/mine { Mine }
import ../rules/moves
import ../rules/plan { Bore, Plan, Spot, Stroke }

// Each mine is dug in a patch of this size, which is small enough for its strokes to meet.
const patch_size = vec2(640.0, 440.0)
const patch_margin = vec2(35.0, 35.0)

data Site { corner: Point, levels: Int, strokes: Int, shafts: Int }

// The last two found bugs: a tunnel that grazed a chamber, and a wall beneath a very thin one.
const inland_seeds: List<Int> = List.filled_by(60, seed => seed) + [74, 3924]

// Seeds 9, 13 and 18 found doorways that were listed as one, and a way back through a chamber.
const edge_seeds: List<Int> = List.filled_by(40, seed => seed)

// The inland mines come first.
pub const inland_count = inland_seeds.size
pub const mine_count = inland_count + edge_seeds.size

pub fn random_mine(index: Int) -> Mine {
  if index < inland_count {
    inland_mine(inland_seeds[index])
  } else {
    edge_mine(edge_seeds[index - inland_count])
  }
}

// Doors of every kind, in most of a mine's doorways.
pub fn random_doors(mine: Mine, seed: Int) -> List<Opening> {
  var rng = random.new(seed), hung = List<Door>()
  for it in doors.openings(mine, []) {
    sill = it.doorway.sills[rng.below(it.doorway.sills.size)]
    if rng.chance(0.7) {
      hung.push(Door { level: it.level, sill, kind: Kind.all[min(2, rng.below(4))] })
    }
  }

  doors.openings(mine, hung)
}

// It has three levels, and keeps off the sheet's edges.
fn inland_mine(seed: Int) -> Mine {
  dig(seed, Site { corner: vec2(0.0, 0.0), levels: 3, strokes: 30, shafts: 4 })
}

// It has all four levels, and hangs over one of the sheet's corners.
pub fn edge_mine(seed: Int) -> Mine {
  corner = vec2([-60.0, 500.0][seed % 2], [-60.0, 340.0][seed / 2 % 2])
  dig(seed, Site { corner, levels: 4, strokes: 36, shafts: 7 })
}

fn dig(seed: Int, site: Site) -> Mine {
  var rng = random.new(seed), drawn = Plan {}
  for _ in 0..site.strokes { moves.make(edit drawn, :draw(scribble(edit rng, site))) }

  for _ in 0..site.shafts {
    move = moves.with_shaft_tool(Mine(drawn), rng.below(site.levels), anywhere(edit rng, site))
    moves.make(edit drawn, move)
  }

  // These are wished for with no care at all, as in a file that was edited by hand.
  for _ in 0..400 {
    drawn.raised.push(plan.Footing {
      level: rng.below(site.levels),
      cell: grid.nearest_cell(anywhere(edit rng, site)),
    })
  }

  Mine(drawn)
}

fn anywhere(edit rng: Rng, site: Site) -> Point {
  keep_in(site, site.corner + vec2(rng.float(), rng.float()).times(patch_size))
}

fn keep_in(site: Site, point: Point) -> Point {
  point.max(site.corner + patch_margin).min(site.corner + patch_size - patch_margin)
}

// Some of these curl into loops, and some wander.
fn scribble(edit rng: Rng, site: Site) -> Stroke {
  curl = if rng.chance(0.45) { 0.22 + 0.25 * rng.float() } else { 0.0 }
  var at = anywhere(edit rng, site), heading = rng.float() * tau, spots = List<Spot>()
  for _ in 0..rng.between(15, 45) {
    spots.push(Spot.near(at))
    heading += curl + 0.5 * (rng.float() - 0.5)
    at = keep_in(site, at + vec2(heading.cos(), heading.sin()) * 12.0)
  }

  work = if rng.chance(0.15) { plan.Work.backfill } else { plan.Work.dig }
  Stroke { level: rng.below(site.levels), work, bore: Bore.all[rng.below(3)], spots }
}
