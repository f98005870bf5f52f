import math { tau }
import vectors { vec2 }

fn arc(x: F64, y: F64, radius: F64, turns: F64) -> List<Point> {
  List.filled_by(41, i => {
    angle = tau * turns * F64(i) / 40.0
    vec2(x + radius * angle.cos(), y + radius * angle.sin())
  })
}

fn loop_count(scribble: [Point]) -> Int { loops(smooth(scribble)).size }

test "a route keeps its ends, and has no long jumps" {
  route = smooth([vec2(0.0, 0.0), vec2(100.0, 0.0), vec2(100.0, 50.0)])
  expect route.first() == vec2(0.0, 0.0) and route.last() == vec2(100.0, 50.0)
  for i in 1..route.size { expect (route[i] - route[i - 1]).length() <= 6.01 }
}

test "nothing, a dot and a line have no loops" {
  expect loop_count([]) == 0
  expect loop_count([vec2(5.0, 5.0)]) == 0
  expect loop_count([vec2(0.0, 0.0), vec2(400.0, 90.0)]) == 0
}

test "a circle is one loop, whether it falls short, closes or overshoots" {
  expect loop_count(arc(0.0, 0.0, 60.0, each(0.94, 1.0, 1.3, -1.0))) == 1
}

test "a horseshoe isn't a loop" { expect loop_count(arc(0.0, 0.0, 60.0, 0.8)) == 0 }

test "going back over a line isn't a loop" {
  expect loop_count([vec2(0.0, 0.0), vec2(400.0, 0.0), vec2(400.0, 12.0), vec2(0.0, 12.0)]) == 0
}

test "a figure of eight is two loops" {
  eight = List.filled_by(81, i => {
    angle = tau * F64(i) / 80.0
    vec2(150.0 * angle.cos(), 60.0 * (2.0 * angle).sin())
  })

  expect loop_count(eight) == 2
}

test "a loop leaves out the tunnels that lead to it and from it" {
  scribble = [vec2(60.0, -200.0)] + arc(0.0, 0.0, 60.0, 1.0) + [vec2(300.0, 0.0)]
  [outline] = loops(smooth(scribble)) else panic("there should be one loop")
  expect outline.all(point => point.length() < 75.0)
}

test "the distance to a segment is to its side, or else to its nearer end" {
  (from, to) = (vec2(0.0, 0.0), vec2(10.0, 0.0))
  expect distance_to_segment(vec2(4.0, 3.0), from, to) == 3.0
  expect distance_to_segment(vec2(13.0, 4.0), from, to) == 5.0
  expect distance_to_segment(vec2(3.0, 4.0), from, from) == 5.0
}
