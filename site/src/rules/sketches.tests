// Strokes for tests to draw with, and plans that several of them start from.
import math { tau }
import vectors { vec2 }
import ./doors { Kind, Opening }
import ./grid { Cell }
import ./mine { Mine }
import ./moves
import ./plan { Bore, Level, Plan, Shaft, Spot, Stroke }

pub fn cell(x: Int, y: Int) -> Cell { grid.nearest_cell(vec2(F64(x), F64(y))) }

pub fn line(level: Level, corners: [(Int, Int)], bore: Bore = :tunnel) -> Stroke {
  Stroke {
    level,
    work: :dig,
    bore,
    spots: corners.map(((x, y)) => Spot.near(vec2(F64(x), F64(y)))),
  }
}

pub fn backfill(level: Level, corners: [(Int, Int)], bore: Bore = :tunnel) -> Stroke {
  Stroke { ..line(level, corners, bore: bore), work: :backfill }
}

pub fn ring(level: Level, x: Int, y: Int, radius: Int) -> Stroke {
  spots = List.filled_by(25, i => {
    angle = tau * F64(i) / 24.0
    Spot.near(vec2(F64(x), F64(y)) + vec2(angle.cos(), angle.sin()) * F64(radius))
  })

  Stroke { level, work: :dig, bore: :tunnel, spots }
}

pub fn shaft(x: Int, y: Int, upper: Level, lower: Level) -> Shaft {
  Shaft { cell: cell(x, y), upper, lower }
}

// The mine's openings, with the doors that are left by clicking with the Door tool at each of these
// places in turn.
pub fn hung(mine: Mine, clicks: [(Level, Int, Int, Kind)]) -> List<Opening> {
  var openings = doors.openings(mine, [])
  for (level, x, y, kind) in clicks {
    :hang(changed) = moves.with_door_tool(openings, level, kind, vec2(F64(x), F64(y)))
      else panic("there's no doorway at {x}, {y}")
    openings = doors.openings(mine, doors.rehang(openings, changed))
  }

  openings
}

// Two chambers on levels I and III, whose tunnels cross at (500, 300).
pub fn crossed_tunnels() -> Plan {
  Plan {
    strokes: [
      ring(0, 200, 300, 45),
      line(0, [(200, 300), (700, 300)]),
      ring(2, 500, 100, 45),
      line(2, [(500, 100), (500, 500)]),
    ],
  }
}

// Three chambers in a row on level I, with no tunnels.
pub fn three_chambers() -> Plan {
  Plan { strokes: [ring(0, 200, 300, 45), ring(0, 400, 300, 45), ring(0, 800, 300, 45)] }
}
