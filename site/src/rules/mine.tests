import random
import ./rooms { Tag }
import ./sketches { backfill, cell, line, ring, shaft }

test "an empty plan has nothing in it" {
  mine = Mine(Plan {})
  expect mine.chambers.is_empty() and mine.entrances.is_empty()
}

test "chambers are numbered in the order that they were dug, on whatever level" {
  mine =
    Mine(Plan { strokes: [ring(2, 700, 500, 50), ring(0, 400, 400, 50), ring(0, 100, 100, 50)] })
  expect mine.chambers.map(it => (it.level, it.heart))
    == [(2, cell(700, 500)), (0, cell(400, 400)), (0, cell(100, 100))]
}

test "loops that overlap are one chamber on one level, and two on two" {
  merged = Mine(Plan { strokes: [ring(0, 300, 300, 50), ring(0, 380, 300, 50)] })
  expect merged.chambers.map(it => it.tags.map(tag => tag.loop_number)) == [[0, 1]]
  expect merged.chambers[0].feet() == (50, 30)
  expect Mine(Plan { strokes: [ring(0, 300, 300, 50), ring(1, 380, 300, 50)] }).chambers.size == 2
}

test "backfill can split a chamber in two" {
  mine = Mine(Plan { strokes: [ring(0, 300, 300, 80), backfill(0, [(300, 180), (300, 420)])] })
  expect mine.chambers.map(it => it.tags)
    == [[Tag { loop_number: 0, piece: 0 }], [Tag { loop_number: 0, piece: 1 }]]
}

test "a wide room has pillars, and a small one has none" {
  mine = Mine(Plan { strokes: [ring(0, 300, 300, 65), ring(1, 300, 300, 40)] })
  expect mine.pillars[0] == [cell(275, 275), cell(325, 275), cell(275, 325), cell(325, 325)]
  expect mine.pillars[1].is_empty()
}

test "a wide room with a shaft in its middle still has pillars" {
  drawn = Plan { strokes: [ring(0, 300, 300, 88)], shafts: [shaft(300, 300, 0, 1)] }
  expect Mine(drawn).pillars[0].size > 0
}

test "a pillar gives way to a doorway that's dug later" {
  var drawn = Plan {
    strokes: [ring(0, 300, 300, 40)],
    raised: [plan.Footing { level: 0, cell: cell(320, 300) }],
  }

  expect Mine(drawn).pillars[0] == [cell(320, 300)]
  drawn.strokes.push(line(0, [(340, 300), (500, 300)]))
  expect Mine(drawn).pillars[0].is_empty()
}

test "entrances know their sides" {
  mine = Mine(Plan { strokes: [line(0, [(-30, 300), (500, 300), (500, 760)])] })
  expect mine.entrances.map(it => (it.side, it.middle))
    == [(:west, cell(0, 300)), (:south, cell(500, 720))]
}

test "a tunnel through a chamber that was filled in doesn't open a chamber" {
  passes = [225, 263, 301, 339, 377].map(y => backfill(0, [(150, y), (450, y)], bore: :gallery))
  filled: List<plan.Stroke> = [ring(0, 300, 300, 80)] + passes
  expect Mine(Plan { strokes: filled }).layer(0).floor.regions.floors().is_empty()
  tunnel = line(0, [(100, 320), (500, 320)])
  expect Mine(Plan { strokes: filled + [tunnel] }).chambers.size == 0
}

test "a wide room has a pillar if there's anywhere that one may stand, whatever else is in it" {
  set_time_limit(2m)
  var rng = random.new(each(0..60))
  var drawn = Plan { strokes: [ring(0, 300, 300, rng.between(60, 100))] }
  for _ in 0..rng.below(8) {
    far_end = (300 + rng.between(-200, 200), 300 + rng.between(-200, 200))
    drawn.strokes.push(line(0, [(300, 300), far_end], bore: plan.Bore.all[rng.below(3)]))
  }

  for _ in 0..rng.below(3) {
    drawn.shafts.push(shaft(rng.between(270, 330), rng.between(270, 330), 0, 1))
  }

  mine = Mine(drawn)
  has_room = mine.chambers[0].cells.any(it => pillars.obstacle(mine.layer(0), [], it) is none)
  expect mine.pillars[0].is_empty() == not has_room

  // Taking them all away doesn't bring others.
  drawn.felled = mine.pillars[0].map(it => plan.Footing { level: 0, cell: it })
  expect Mine(drawn).pillars[0].is_empty()
}
