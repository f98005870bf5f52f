// Tells where backfill has gone along a tunnel's own line. That's judged by the lines as they were
// drawn, since a route is smoothed differently from its other end.
import ./grid { Point }
import ./plan { Spot, Stroke }
import ./route { nearest_on }

// Two lines are the same to within this, which allows for the rounding of their spots.
const leeway = 2.0

// Lines that only stay together for less than this are just crossing.
const least_run = 20.0

// How far apart the walls of two strokes on the same line can be. Smoothing cuts a corner by up to
// one pace.
pub const drift = route.pace + leeway

// Whether the backfill, at the tunnel's width or wider, goes along the stretch that's nearest to
// this point.
pub fn is_retraced(tunnel: Stroke, backfill: Stroke, point: Point) -> Bool {
  if backfill.bore.radius < tunnel.bore.radius { return false }

  (dug, filled) = (tunnel.spots.map(Spot.point), backfill.spots.map(Spot.point))
  foot = nearest_on(dug, point)
  if not is_on(filled, foot) { return false }

  // It stays on the line for a run one way or the other, or is short and never leaves it.
  run = (point - foot).perpendicular().normalize_or_zero() * least_run
  [foot + run, foot - run].any(end => is_on(filled, nearest_on(dug, end)))
    or filled.all(spot => is_on(dug, spot))
}

fn is_on(line: [Point], point: Point) -> Bool {
  (nearest_on(line, point) - point).length() <= leeway
}
