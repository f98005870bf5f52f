import ./doors { Kind }
import ./example
import ./plan { Level, Plan }
import ./sketches { hung, line, ring, shaft }

// The numbers of the chambers that are hidden from players who start in this one.
fn out_of_sight(drawn: Plan, clicks: [(Level, Int, Int, Kind)], start: Int = 1) -> List<Int> {
  mine = Mine(drawn)
  sight = Sight(mine, hung(mine, clicks), mine.chambers[start - 1].tags[0])
  List
    .filled_by(mine.chambers.size, i => i + 1)
    .filter(n => not sight.has(area_of(mine.chambers[n - 1])))
}

test "only a secret door stops them, and it stops them from either side" {
  works = example.document().plan
  expect out_of_sight(works, [(0, 598, 137, each(Kind.plain, Kind.locked))]).is_empty()
  expect out_of_sight(works, [(0, 598, 137, :secret)]) == [4, 5, 6, 7]
  expect out_of_sight(works, [(0, 598, 137, :secret)], start: 5) == [1, 2, 3]
}

test "they go round a secret door if there's another way" {
  works = example.document().plan
  expect out_of_sight(works, [(0, 225, 130, :secret)]).is_empty()
  expect out_of_sight(works, [(0, 225, 130, :secret), (0, 165, 200, :secret)]) == [2, 3, 4, 5, 6, 7]
}

test "they don't walk outside from one entrance to another" {
  strokes = [200, 400].flat_map(y => [ring(0, 200, y, 45), line(0, [(200, y), (-30, y)])])
  expect out_of_sight(Plan { strokes }, []) == [2]
}

test "a shaft takes them into a chamber whose doorways are all secret, but not to a level it passes" {
  strokes = [
    ring(0, 200, 300, 45),
    line(0, [(200, 300), (500, 300)]),
    ring(0, 500, 300, 45),
    ring(1, 200, 300, 45),
    line(2, [(200, 300), (500, 300)]),
  ]
  drawn = Plan { strokes, shafts: [shaft(200, 300, 0, 2), shaft(500, 300, 0, 2)] }
  expect out_of_sight(drawn, [(0, 443, 300, :secret)]) == [3]
}

test "they start in chamber 1 unless another has the chosen tag" {
  chambers = Mine(example.document().plan).chambers
  choices: List<Tag?> = [none, chambers[4].tags[0], Tag { loop_number: 99, piece: 0 }]
  expect choices.map(it => start_in(chambers, it)) == [0, 4, 0]
  expect Sight(Mine(Plan { strokes: [line(0, [(100, 100), (300, 100)])] }), [], none) == :everything
}
