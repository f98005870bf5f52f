// What a person has drawn. The floor and the pillars are worked out from this alone.
import json { Json }
import vectors { vec2 }
import ./grid { Cell, Point }
import ./route

pub const level_count = 4

// Level 0 is the nearest to the surface.
pub type Level = Int where 0 <= it < level_count

// A stroke may run this far off the sheet, so that a tunnel can pass cleanly through its edge.
const overrun = 100

pub data Spot { x: Int, y: Int }
  where -overrun <= x <= grid.width + overrun and -overrun <= y <= grid.height + overrun

pub fn Spot.near(point: Point) -> Spot {
  Spot {
    x: point.x.round().to_int_clamped(-overrun, grid.width + overrun),
    y: point.y.round().to_int_clamped(-overrun, grid.height + overrun),
  }
}

pub fn Spot.point(self) -> Point { vec2(F64(@x), F64(@y)) }

pub table Bore | label: Str | radius: F64 {
  crawl        | "Crawl"    | 8.0
  tunnel       | "Tunnel"   | 12.0
  gallery      | "Gallery"  | 20.0
}

pub type Work = dig | backfill

pub data Stroke { level: Level, work: Work, bore: Bore, spots: List<Spot> }

pub fn Stroke.route(self) -> List<Point> { route.smooth(@spots.map(Spot.point)) }

// A shaft opens on its two levels alone, even if it passes others on the way.
pub data Shaft { cell: Cell, upper: Level, lower: Level } where upper < lower

pub fn Shaft.opens_on(self, level: Level) -> Bool { level == @upper or level == @lower }

pub fn Shaft.other_end(self, level: Level) -> Level {
  if level == @upper { @lower } else { @upper }
}

// Where a pillar stands.
pub data Footing { level: Level, cell: Cell }

// `raised` has the pillars that were added by hand, and `felled` has those of the page's own that
// were taken away.
pub data Plan {
  strokes: List<Stroke> = [],
  shafts: List<Shaft> = [],
  raised: List<Footing> = [],
  felled: List<Footing> = [],
}

pub Plan is Json
