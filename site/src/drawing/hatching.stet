// Hatches the rock round the workings, in the way of a pen-drawn dungeon map. The sheet is tiled
// with uneven patches, and each patch near a wall gets a few parallel strokes at its own angle.
import math { pi }
import vectors { vec2 }
import ../rules/distance
import ../rules/grid { Cell, Point }
import ./paths

const pitch = 16.0
const line_gap = 3.7

// How far into the rock the hatching goes, and then the grit that it fades into.
const hatched_depth = 17.0
const grit_depth = 36.0

// Both are paths. The grit is dots, which need round caps.
pub data Hatching { lines: Text, grit: Text }

pub fn around(is_floor: fn(Cell) -> Bool) -> Hatching {
  from_floor = distance.to_nearest(cell => is_floor(cell))
  from_rock = distance.to_nearest(cell => from_floor[cell] > 0)
  var lines = "", grit = ""
  for y in 0..=(F64(grid.height) / pitch).to_int_clamped(0, 1000) {
    for x in 0..=(F64(grid.width) / pitch).to_int_clamped(0, 1000) {
      cell = grid.nearest_cell(site(x, y))
      if F64(from_rock[cell]) > pitch * 0.75 { continue }

      depth = F64(from_floor[cell]) - 6.0 * chance(x, y, 3)
      if depth <= hatched_depth {
        lines.add(paths.all_open(strokes(x, y)))
      } else if depth <= grit_depth {
        grit.add(specks(x, y, if depth < (hatched_depth + grit_depth) / 2.0 { 4 } else { 1 }))
      }
    }
  }

  Hatching { lines, grit }
}

// A number from 0 to 1 that looks random but never changes, so the hatching doesn't flicker.
fn chance(x: Int, y: Int, purpose: Int) -> F64 {
  ((F64(x) * 12.9898 + F64(y) * 78.233 + F64(purpose) * 37.719).sin() * 43758.5453).floor_mod(1.0)
}

// The middle of a patch. A patch is all that's nearer to its own middle than to any other.
fn site(x: Int, y: Int) -> Point {
  stagger = if y % 2 == 0 { 0.0 } else { 0.5 }
  vec2(F64(x) + stagger + 0.5 * (chance(x, y, 0) - 0.5), F64(y) + 0.5 * (chance(x, y, 1) - 0.5))
    * pitch
}

fn strokes(x: Int, y: Int) -> List<List<Point>> {
  middle = site(x, y)
  around = [(-1, -1), (0, -1), (1, -1), (-1, 0), (1, 0), (-1, 1), (0, 1), (1, 1)]
  neighbors = around.map(((dx, dy)) => site(x + dx, y + dy) - middle)

  // Neighbors start a third of a turn apart, so that they're seldom parallel.
  angle = pi * (F64((x + 2 * (y % 2)) % 3) + 0.7 * chance(x, y, 2)) / 3.0
  along = vec2(angle.cos(), angle.sin())
  [-2.0, -1.0, 0.0, 1.0, 2.0].filter_map(lane => {
    offset = along.perpendicular() * (lane * line_gap)
    (from, to) = try within_patch(offset, along, neighbors)
    ends: List<Point> = [middle + offset + along * from, middle + offset + along * to]
    some(ends)
  })
}

// How far a line may go back and forward from `start` before it leaves a patch whose middle is
// at 0.
fn within_patch(start: Point, along: Point, neighbors: [Point]) -> (F64, F64)? {
  var from = -pitch, to = pitch
  for neighbor in neighbors {
    room = neighbor.length_squared() / 2.0 - start.dot(neighbor)
    approach = along.dot(neighbor)
    if approach > 0.0 { to = min(to, room / approach) }
    if approach < 0.0 { from = max(from, room / approach) }
  }

  if to - from > 3.0 { (from, to) } else { none }
}

fn specks(x: Int, y: Int, count: Size) -> Text {
  List
    .filled_by(count, i => {
      offset = vec2(chance(x, y, 4 + 2 * i) - 0.5, chance(x, y, 5 + 2 * i) - 0.5) * pitch
      "M{paths.coordinates(site(x, y) + offset)}h0"
    })
    .join("")
}

test "only the rock near a floor is hatched" {
  hatching = around(cell => grid.gap(cell, grid.cell_at(100, 60)) <= 10)
  for stroke in hatching.lines[1..].split('M') {
    [x, y] = stroke.cut(' ').0.split(',').list().map(it => it.to_float() else 0.0)
      else panic("not a point")
    expect 20.0 < max((x - 500.0).abs(), (y - 300.0).abs()) < 95.0
  }

  expect around(_ => false) == Hatching { lines: "", grit: "" }
}
