// Finds the slivers of floor that the bumps in two walls leave, where backfill has gone along a
// tunnel's own line.
import ./grid { Cell, Point, cell_count, center }
import ./plan { Spot, Stroke }
import ./regions { Cells }
import ./route { nearest_on }

// Two lines are the same to within this, which allows for the rounding of their spots.
const leeway = 2.0

// Lines that only stay together for less than this are just crossing.
const least_run = 20.0

// How far apart the walls of two strokes on the same line can be. Smoothing cuts a corner by up to
// one pace.
const drift = route.pace + leeway

// Where a level's tunnels have their walls. A stroke goes by its place among the level's, and
// `inside` is how far inside its wall a cell is.
pub type Trails {
  // The stroke whose line has opened each cell furthest, and how far that was. It's none inside a
  // loop or a landing.
  dug_by: Cells<Size?> = List.filled(cell_count, none),
  dug_to: Cells<F64> = List.filled(cell_count, 0.0),
  // The cells where backfill's wall has run close to one that was dug.
  grazed: Set<Cell> = Set(),
}

pub fn Trails.new() -> Trails { Trails {} }

// This cell has been opened further than it was.
pub fn Trails.note_widened(edit self, cell: Cell, inside: F64, stroke: Size?) {
  @dug_by[cell] = stroke
  @dug_to[cell] = inside
}

// Backfill has passed this cell, which may still be floor.
pub fn Trails.note_spared(edit self, cell: Cell, inside: F64) {
  if @dug_to[cell] <= inside + drift { @grazed.add(cell) }
}

// The slivers that this backfill has just left. `strokes` has all of the level's.
pub fn Trails.take_slivers(
  edit self,
  backfill: Stroke,
  strokes: [read Stroke],
  is_floor: fn(Cell) -> Bool,
) -> List<Cell> {
  replace(edit @grazed, Set()).keys().filter(cell => {
    tunnel = strokes[@dug_by[cell] else return false]
    is_floor(cell) and is_retraced(tunnel, backfill, center(cell))
  })
}

// Whether the backfill, at the tunnel's width or wider, goes along the stretch that's nearest to
// this point. That's judged by the lines as they were drawn, since a route is smoothed differently
// from its other end.
fn is_retraced(tunnel: Stroke, backfill: Stroke, point: Point) -> Bool {
  if backfill.bore.radius < tunnel.bore.radius { return false }

  (dug, filled) = (tunnel.spots.map(Spot.point), backfill.spots.map(Spot.point))
  foot = nearest_on(dug, point)
  if not is_on(filled, foot) { return false }

  // It stays on the line for a run one way or the other, or is short and never leaves it.
  run = (point - foot).perpendicular().normalize_or_zero() * least_run
  [foot + run, foot - run].any(end => is_on(filled, nearest_on(dug, end)))
    or filled.all(spot => is_on(dug, spot))
}

fn is_on(line: [Point], point: Point) -> Bool {
  (nearest_on(line, point) - point).length() <= leeway
}
