// A stroke that's still being drawn.
import ./grid { Point }
import ./plan { Spot, Stroke }

// Moves that are shorter than this aren't kept.
const least_move = 3.0

// The spots up to `settled` stay, and any after that are the end of a straight line.
pub type Draft { pub readonly stroke: Stroke, settled: Size }

pub fn Draft.new(level: plan.Level, work: plan.Work, bore: plan.Bore, start: Point) -> Draft {
  Draft { stroke: Stroke { level, work, bore, spots: [Spot.near(start)] }, settled: 1 }
}

pub fn Draft.wander_to(edit self, point: Point) {
  spot = Spot.near(point)
  is_too_close =
    @stroke.spots.last() is some(last) and (last.point() - spot.point()).length() < least_move
  if not is_too_close { @stroke.spots.push(spot) }
  @settled = @stroke.spots.size
}

// Swings a straight line from where the stroke last wandered to.
pub fn Draft.rule_to(edit self, point: Point) {
  @stroke.spots.truncate(@settled)
  @stroke.spots.push(Spot.near(point))
}
