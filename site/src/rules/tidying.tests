import ./carving { carve, cuts }
import ./grid { cell_at }
import ./plan { Stroke }
import ./sketches { backfill, cell, line, ring }

fn tidied(strokes: [Stroke]) -> Cells<Ground> { tidy(carve(cuts(strokes), []).ground()).ground }

test "a stub is part of its chamber, but a longer dead end is a tunnel" {
  room = ring(0, 300, 300, 80)
  expect tidied([room, line(0, [(300, 300), (398, 300)])])[cell(405, 300)] == :chamber
  expect tidied([room, line(0, [(300, 300), (420, 300)])])[cell(405, 300)] == :tunnel
}

test "a short tunnel between two chambers doesn't merge them" {
  strokes = [ring(0, 200, 300, 60), ring(0, 360, 300, 60), line(0, [(200, 300), (360, 300)])]
  expect tidied(strokes)[cell(280, 300)] == :tunnel
}

test "a crumb of rock is dug away, and a sealed crumb of floor is filled in" {
  var ground = carve(cuts([ring(0, 300, 300, 80)]), []).ground()
  ground[cell(300, 300)] = :rock
  ground[cell(600, 300)] = :tunnel
  ground[cell_at(0, 30)] = :entrance
  expect tidy(ground).ground == tidied([ring(0, 300, 300, 80)])
}

test "two tunnels that meet at a corner on a chamber's rim are parted by the chamber" {
  var ground = List.filled(cell_count, Ground.rock)
  for x in 10..20 {
    for y in 10..20 { ground[cell_at(x, y)] = :chamber }
  }

  for along in 0..10 {
    ground[cell_at(19, 9 - along / 2)] = :tunnel
    ground[cell_at(20 + along, 10)] = :tunnel
  }

  expect tidy(ground).ground[cell_at(19, 9)] == :chamber
}

test "a long dead end inside a chamber's wall is a tunnel, though the chamber is close by" {
  wall = backfill(0, [(400, 360), (400, 560)], bore: :gallery)
  passage = line(0, [(400, 590), (400, 440)], bore: :crawl)
  expect tidied([ring(0, 400, 500, 100), wall, passage])[cell(400, 440)] == :tunnel
}
