import random
import vectors { vec2 }
import ../rules/key { Key }
import ../rules/plan { Plan }
import ../rules/players { Sight }
import ../rules/sketches { hung, line, ring, shaft }
import ./reader { lines_in }
import ./scribbles { random_doors }

fn picture_of(drawn: Plan, levels: [Level] = [0, 1, 2, 3]) -> Picture {
  Picture(Mine(drawn), levels)
}

test "the lower of two tunnels is dashed, whichever was dug first" {
  (upper, lower) = (line(1, [(100, 300), (500, 300)]), line(3, [(300, 100), (300, 500)]))
  strokes: List<plan.Stroke> = if each(true, false) { [upper, lower] } else { [lower, upper] }
  storeys = picture_of(Plan { strokes }).storeys
  expect storeys.map(it => (it.level, it.hidden_walls.count("M"))) == [(3, 2), (1, 0)]
}

test "a level that's shown alone has nothing over it" {
  picture =
    picture_of(Plan { strokes: [ring(0, 300, 300, 90), ring(1, 300, 300, 65)] }, levels: [1])
  expect picture.storeys.map(it => (it.level, it.hidden_walls, it.hidden_pillars.size))
    == [(1, "", 0)]
  expect picture.numbers.map(it => (it.number, it.is_hidden)) == [(2, false)]
}

test "stacked chambers and their shaft don't print on top of each other" {
  strokes: List<plan.Stroke> = [ring(0, 300, 300, 55), ring(1, 300, 300, 50)]
  picture = picture_of(Plan { strokes, shafts: [shaft(300, 300, 0, 1)] })
  [first, second] = picture.numbers else panic("there are two chambers")
  expect second.is_hidden and not first.is_hidden and (first.at - second.at).length() >= 32.0
  expect picture.numbers.all(it => 32.0 <= (it.at - vec2(300.0, 300.0)).length() <= 50.0)
  expect picture.wheels.map(it => (it.letter, it.levels, it.at))
    == [("A", "I–II", vec2(300.0, 300.0))]
}

test "entrances that are close together are signed by their letters, side by side" {
  strokes = [(0, 100), (0, 400), (1, 400)].map(((level, y)) => line(level, [(-30, y), (100, y)]))
  signs = picture_of(Plan { strokes }).signs
  expect signs.map(it => (it.words, it.at.y, it.shift))
    == [("West entrance a", 100.0, 0.0), ("b", 400.0, 0.0), ("c", 400.0, 18.0)]
}

test "a crowded entrance's arrow points at its own opening, and not past its neighbor's" {
  strokes = [(0, 300), (0, 330), (1, 300), (2, 300)].map(
    ((level, y)) => line(level, [(-30, y), (100, y)], bore: :crawl)
  )
  signs = picture_of(Plan { strokes }).signs
  expect signs.map(it => (it.words, it.at.y))
    == [("a", 300.0), ("b", 330.0), ("c", 300.0), ("d", 300.0)]
}

test "a lower chamber's number doesn't hide a pillar of the room above" {
  picture = picture_of(Plan { strokes: [ring(0, 300, 300, 65), ring(1, 280, 280, 25)] })
  pillars = picture.storeys[1].pillars
  expect pillars.size == 4 and pillars.all(it => (it - picture.numbers[1].at).length() >= 21.5)
}

// A chamber on level II with a locked door at (372, 300), and these strokes on level I.
fn door_beneath(above: [plan.Stroke], levels: [Level] = [0, 1]) -> Leaf {
  below = [ring(1, 300, 300, 60), line(1, [(300, 300), (500, 300)], bore: :gallery)]
  mine = Mine(Plan { strokes: below + above })
  openings = hung(mine, [(1, 372, 300, :locked)])
  [door] = Picture(mine, levels, openings: openings).storeys.flat_map(it => it.doors)
    else panic("there's one door")
  door
}

fn heights(path: Str) -> List<F64> {
  lines_in(path).flat_map(line => line.map(it => it.y)).sorted()
}

test "a door runs from wall to wall, with its badge in the middle" {
  door = door_beneath([])
  ys = heights(door.outline)
  expect 273.0 < ys[0] <= 280.0 and 320.0 <= ys[ys.size - 1] < 327.0
  expect door.kind == :locked and (door.middle - vec2(372.0, 300.0)).length() < 4.0
  expect door.hidden_outline == "" and not door.is_hidden
}

test "as much of a door is dashed as lies beneath a higher floor that's shown" {
  whole = door_beneath([ring(0, 380, 300, 40)])
  expect whole.is_hidden and heights(whole.outline).all(y => heights(whole.hidden_outline).has(y))
  expect door_beneath([ring(0, 380, 300, 40)], levels: [1]) == door_beneath([])

  part = door_beneath([line(0, [(300, 320), (500, 320)])])
  ys = heights(part.hidden_outline)
  expect not part.is_hidden and 300.0 < ys[0] < 310.0 and ys[ys.size - 1] >= 320.0
}

test "a lower chamber's number keeps off a door of the room above" {
  strokes = [ring(0, 300, 300, 60), line(0, [(300, 300), (500, 300)]), ring(1, 372, 300, 22)]
  mine = Mine(Plan { strokes })
  openings = hung(mine, [(0, 372, 300, :plain)])
  picture = Picture(mine, [0, 1], openings: openings)
  leaf = lines_in(picture.storeys[1].doors[0].outline)[0]
  expect leaf.all(it => (it - picture.numbers[1].at).length() >= 15.0)
}

// Up to 25 jagged strokes over one corner, of which some have no spots and many are backfill.
fn wild_plan(seed: Int) -> Plan {
  var rng = random.new(seed), drawn = Plan {}
  (left, top) = ([-100, 900][seed % 2], [-100, 540][seed / 2 % 2])
  for _ in 0..rng.between(1, 25) {
    corners = List.filled_by(rng.below(8), _ => (left + rng.below(280), top + rng.below(280)))
    stroke = line(rng.below(2), corners, bore: plan.Bore.all[rng.below(3)])
    drawn.strokes.push(plan.Stroke {
      ..stroke,
      work: if rng.chance(0.45) { :backfill } else { :dig },
    })
  }

  // A file that was edited by hand can have shafts on the edge, or on top of each other.
  for _ in 0..rng.below(4) {
    drawn.shafts.push(shaft(left + rng.below(280), top + rng.below(280), 0, 1))
  }

  drawn
}

test "any plan can be surveyed, drawn and listed, and no two chambers share a tag" {
  set_time_limit(5m)
  mine = Mine(wild_plan(each(0..80)))
  expect Picture(mine, [0, 1, 2, 3]).numbers.size == Key(mine).chambers.size
  tags = mine.chambers.flat_map(it => it.tags)
  expect Set.of(tags).size == tags.size
}

test "any plan can have doors, and a players' copy" {
  set_time_limit(5m)
  seed = each(0..80)
  mine = Mine(wild_plan(seed))
  openings = random_doors(mine, seed)
  sight = Sight(mine, openings, none)
  expect Picture(mine, [0, 1, 2, 3], openings: openings).storeys.sum(it => it.doors.size)
    == Key(mine, openings: openings, sight: sight).chambers
      .sum(it => it.lines.count(exit => exit.door is not none))
  expect Picture.for_players(Chart(mine, openings, sight), [0, 1, 2, 3]).numbers.is_empty()
}
