import vectors { vec2 }
import ./key { Key }
import ./mine { Mine }
import ./plan { Plan, Spot, Stroke }
import ./sketches { line, ring }

fn exits_of(mine: Mine) -> List<List<Text>> {
  Key(mine).chambers.map(chamber => chamber.lines.map(it => it.words))
}

// The spot that's so far from (400, 300), at so many degrees south of east.
fn spot_at(degrees: Int, distance: Int) -> Spot {
  angle = F64(degrees).to_radians()
  Spot.near(vec2(400.0, 300.0) + vec2(angle.cos(), angle.sin()) * F64(distance))
}

test "at any angle, a tunnel through a thin wall leaves two chambers, and a loop makes them one" {
  far = spot_at(10 * each(0..=8), 130)
  var strokes: List<Stroke> = [ring(0, 400, 300, 50), ring(0, far.x, far.y, 50)]
  strokes.push(line(0, [(400, 300), (far.x, far.y)]))
  expect exits_of(Mine(Plan { strokes })) == [["Tunnel to 2"], ["Tunnel to 1"]]
  strokes.push(ring(0, (400 + far.x) / 2, (300 + far.y) / 2, 35))
  expect Mine(Plan { strokes }).chambers.size == 1
}
