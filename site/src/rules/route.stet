// Turns a scribble into a smooth route, and finds the loops in it.
import ./grid { Point }

// How far apart a route's points are.
pub const pace = 6.0

// A route that comes back this close to itself has closed a loop. Hands seldom close one exactly.
const closing_gap = 30.0

// A loop has to hold a circle of about this radius, so that going over a line twice isn't one.
const least_radius = 15.0

// Spaces the points evenly, and takes the shake out of them. The ends stay where they were.
pub fn smooth(scribble: [Point]) -> List<Point> { soften(soften(space_evenly(scribble))) }

fn space_evenly(scribble: [Point]) -> List<Point> {
  var last = scribble.first() else return []
  var spaced: List<Point> = [last]
  for point in scribble {
    while (point - last).length() >= pace {
      last = last + (point - last).normalize_or_zero() * pace
      spaced.push(last)
    }
  }

  end = scribble[scribble.size - 1]
  if end != last { spaced.push(end) }
  spaced
}

fn soften(points: [Point]) -> List<Point> {
  List.filled_by(points.size, i => {
    if i == 0 or i == points.size - 1 { return points[i] }
    points[i].mix(points[i - 1].mix(points[i + 1], 0.5), 0.5)
  })
}

// The outline of each loop, in the order that they were closed. A loop is cut out of the trail as
// soon as it's found, so a figure of eight gives two.
pub fn loops(route: [Point]) -> List<List<Point>> {
  var found = List<List<Point>>(), trail = List<Point>()
  for i, point in route {
    trail.push(point)
    start = loop_start(trail) else continue
    is_still_closing = route.get(i + 1) is some(next)
      and (next - trail[start]).length() < (point - trail[start]).length()
    if is_still_closing { continue }

    found.push(trail[start..].list())
    trail.truncate(start + 1)
  }

  found
}

// Whether it ends where it began.
pub fn is_closed(route: [Point]) -> Bool {
  route.first() is some(start) and (route[route.size - 1] - start).length() < closing_gap
}

// Of the earlier points with which the trail's end would close a loop, the one that's nearest.
fn loop_start(trail: [Point]) -> Size? {
  end = try trail.last()
  var best: Size? = none, best_gap = closing_gap, twice_area = 0.0
  for i in reverse 0..trail.size - 1 {
    twice_area += (trail[i] - end).cross(trail[i + 1] - end)
    gap = (trail[i] - end).length()
    perimeter = F64(trail.size - 1 - i) * pace + gap

    // For a circle, twice the area over the perimeter is the radius.
    if gap < best_gap and twice_area.abs() >= least_radius * perimeter {
      best = i
      best_gap = gap
    }
  }

  best
}

pub fn distance_to_segment(point: Point, from: Point, to: Point) -> F64 {
  (along_x, along_y) = (to.x - from.x, to.y - from.y)
  (x, y) = (point.x - from.x, point.y - from.y)
  length_squared = along_x * along_x + along_y * along_y
  share = if length_squared == 0.0 { 0.0 } else { (x * along_x + y * along_y) / length_squared }
  (off_x, off_y) = (x - along_x * share.clamp(0.0, 1.0), y - along_y * share.clamp(0.0, 1.0))
  (off_x * off_x + off_y * off_y).sqrt()
}

// The point of a line that's nearest to this one.
pub fn nearest_on(line: [Point], point: Point) -> Point {
  require not line.is_empty()

  var (from, to) = (line[0], line[0]), least = (point - from).length()
  for i in 1..line.size {
    distance = distance_to_segment(point, line[i - 1], line[i])
    if distance < least { (from, to, least) = (line[i - 1], line[i], distance) }
  }

  if from == to { return from }
  from.mix(to, ((point - from).dot(to - from) / (to - from).length_squared()).clamp(0.0, 1.0))
}
