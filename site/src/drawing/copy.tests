// The players' picture of small mines.
import vectors { vec2 }
import ../rules/chart { Chart }
import ../rules/doors { Kind }
import ../rules/mine { Mine }
import ../rules/plan { Level, Plan, Stroke }
import ../rules/players { Sight }
import ../rules/sketches { backfill, hung, line, ring, shaft }
import ./picture { Picture }
import ./reader { Patches, lines_in }

fn copy_of(drawn: Plan, clicks: [(Level, Int, Int, Kind)]) -> Picture {
  mine = Mine(drawn)
  openings = hung(mine, clicks)
  Picture.for_players(Chart(mine, openings, Sight(mine, openings, none)), [0, 1, 2, 3])
}

test "nothing that's dug behind a secret door changes their picture, even through a thin wall" {
  known = [
    ring(0, 300, 300, 60),
    line(0, [(300, 300), (500, 300)]),
    line(0, [(300, 300), (-30, 300)]),
  ]
  secrets: List<Stroke> = [
    ring(0, 300, 152, 60),
    ring(1, 300, 300, 90),
    line(0, [(500, 300), (500, 500), (-30, 500)]),
    line(1, [(500, 300), (-30, 310)]),
    backfill(0, [(460, 250), (460, 350)]),
  ]
  more = Plan { strokes: known + secrets, shafts: [shaft(500, 300, 0, 1)] }
  clicks = [(Level(0), 372, 300, Kind.secret)]
  expect copy_of(more, clicks) == copy_of(Plan { strokes: known }, clicks)
}

test "a locked door is drawn just as a plain one is" {
  drawn = Plan { strokes: [ring(0, 300, 300, 60), line(0, [(300, 300), (500, 300)])] }
  locked = copy_of(drawn, [(0, 372, 300, :locked)])
  expect locked == copy_of(drawn, [(0, 372, 300, :plain)]) and locked.storeys[0].doors.size == 1
}

test "a secret door with floor on both sides is a wall in the floor's own outline" {
  strokes = [
    ring(0, 300, 300, 60),
    line(0, [(300, 300), (500, 300), (500, 500)]),
    line(0, [(300, 300), (300, 500), (500, 500)]),
  ]
  [storey] = copy_of(Plan { strokes }, [(0, 372, 300, :secret)]).storeys else panic("one level")
  floor = Patches(storey)
  expect storey.doors.is_empty() and lines_in(storey.floor).size == 1
  for y in [290.0, 295.0, 300.0, 305.0, 310.0] {
    expect floor.at(vec2(370.0, y)) is not none and floor.at(vec2(375.0, y)) is not none
    expect floor.at(vec2(372.5, y)) is none
  }
}

test "a secret door on the sheet's edge is a wall too, though floor goes round both its ends" {
  strokes = [
    ring(0, 40, 300, 60),
    line(0, [(0, 200), (0, 400)], bore: :crawl),
    line(0, [(40, 300), (60, 200), (0, 200)]),
  ]
  floor = Patches(copy_of(Plan { strokes }, [(0, 2, 300, :secret)]).storeys[0])
  expect [0.0, 2.5, 5.0].map(x => floor.at(vec2(x, 300.0)) is none) == [false, true, false]
}

test "a mine with no chambers is shown whole, without letters" {
  strokes = [(0, 100), (0, 400), (1, 400)].map(((level, y)) => line(level, [(-30, y), (100, y)]))
  picture = copy_of(Plan { strokes, shafts: [shaft(600, 300, 2, 3)] }, [])
  expect picture.storeys.map(it => it.level) == [3, 2, 1, 0]
  expect picture.signs.map(it => it.words) == ["West entrance", "Entrance", "Entrance"]
  expect picture.wheels.map(it => (it.letter, it.levels)) == [("", "III–IV")]
}
