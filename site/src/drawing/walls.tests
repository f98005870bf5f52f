import vectors { vec2 }
import ../rules/carving
import ../rules/layer { Layer }
import ../rules/plan { Stroke }
import ../rules/sketches { line, ring }

fn floor_of(strokes: [Stroke]) -> Floor { Layer(0, carving.cuts(strokes), []).floor }

test "a chamber's wall is as far out as its loop and its bore" {
  [outline] = of_floor(floor_of([ring(0, 300, 300, 80)])) else panic("there should be one wall")
  expect outline.all(point => 87.0 < (point - vec2(300.0, 300.0)).length() < 95.0)
}

test "tunnels that cross have one wall, and none across the junction" {
  floor = floor_of([line(0, [(100, 300), (500, 300)]), line(0, [(300, 100), (300, 500)])])
  [outline] = of_floor(floor) else panic("there should be one wall")
  expect outline.all(point => (point - vec2(300.0, 300.0)).length() > 14.0)
}

test "an island of rock has a wall of its own" {
  floor = floor_of([
    line(0, [(100, 100), (300, 100), (300, 300)]),
    line(0, [(100, 100), (100, 300), (300, 300)]),
  ])
  expect of_floor(floor).size == 2
}

test "a hidden stretch is in one piece, even where the outline starts" {
  outline = List.filled_by(6, i => vec2(F64(i), 0.0))
  stretches = hidden_stretches(outline, point => point.x == 0.0 or point.x == 5.0)
  expect stretches.map(it => it.map(point => point.x)) == [[4.0, 5.0, 0.0, 1.0]]
  expect hidden_stretches(outline, _ => false).is_empty()
  expect hidden_stretches(outline, _ => true) == [outline + [outline[0]]]
}
