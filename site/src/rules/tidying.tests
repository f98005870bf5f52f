import random
import ./carving { carve, cuts }
import ./grid { Side, beside, cell_at }
import ./layer { Layer }
import ./plan { Stroke }
import ./sketches { backfill, cell, line, ring }

fn tidied(strokes: [Stroke]) -> Cells<Ground> { Layer(0, cuts(strokes), []).floor.regions.ground }

fn tidied_ground(ground: Cells<Ground>) -> Cells<Ground> {
  tidy(ground, parting.find_cores(ground, _ => true)).ground
}

test "a stub is part of its chamber, but a longer dead end is a tunnel" {
  room = ring(0, 300, 300, 80)
  expect tidied([room, line(0, [(300, 300), (398, 300)])])[cell(405, 300)] == :chamber
  expect tidied([room, line(0, [(300, 300), (420, 300)])])[cell(405, 300)] == :tunnel
}

test "a short tunnel between two chambers doesn't merge them" {
  strokes = [ring(0, 200, 300, 60), ring(0, 360, 300, 60), line(0, [(200, 300), (360, 300)])]
  expect tidied(strokes)[cell(280, 300)] == :tunnel
}

test "a crumb of rock is dug away, and a sealed crumb of floor is filled in" {
  var ground = carve(cuts([ring(0, 300, 300, 80)]), []).ground()
  ground[cell(300, 300)] = :rock
  ground[cell(600, 300)] = :tunnel
  ground[cell_at(0, 30)] = :entrance
  expect tidied_ground(ground) == tidied([ring(0, 300, 300, 80)])
}

test "two tunnels that meet at a corner on a chamber's rim are parted by the chamber" {
  var ground = List.filled(cell_count, Ground.rock)
  for x in 10..20 {
    for y in 10..20 { ground[cell_at(x, y)] = :chamber }
  }

  for along in 0..10 {
    ground[cell_at(19, 9 - along / 2)] = :tunnel
    ground[cell_at(20 + along, 10)] = :tunnel
  }

  expect tidied_ground(ground)[cell_at(19, 9)] == :chamber
}

test "a long dead end inside a chamber's wall is a tunnel, though the chamber is close by" {
  wall = backfill(0, [(400, 360), (400, 560)], bore: :gallery)
  passage = line(0, [(400, 590), (400, 440)], bore: :crawl)
  expect tidied([ring(0, 400, 500, 100), wall, passage])[cell(400, 440)] == :tunnel
}

// The floor that's within so many steps of a chamber, for someone who can't walk through rock.
fn near_chambers(before: Cells<Ground>, after: Cells<Ground>, steps: Int) -> List<Bool> {
  var reached = before.map(kind => kind == :chamber)
  for _ in 0..steps {
    reached = List.filled_by(cell_count, it => {
      reached[it] or (after[it] != :rock and Side.all.any(side => reached[beside(it, side)]))
    })
  }

  reached
}

test "a chamber only takes over floor that's a few steps' walk from it" {
  set_time_limit(2m)
  var rng = random.new(each(0..40)), strokes: List<Stroke> = [ring(0, 300, 300, 120)]
  for _ in 0..3 {
    (x, y) = (rng.between(230, 370), rng.between(230, 370))
    (east, south) = (rng.between(-15, 15), rng.between(-15, 15))
    length = rng.between(0, 8)
    strokes.push(backfill(0, [(x, y), (x + 10 * east, y + 10 * south)], bore: :gallery))
    strokes.push(
      line(
        0,
        [(x - 2 * east, y - 2 * south), (x + length * east, y + length * south)],
        bore: :crawl,
      )
    )
  }

  // Six feet on the slant is seven steps along the rows and columns.
  (before, after) = (carve(cuts(strokes), []).ground(), tidied(strokes))
  is_near = near_chambers(before, after, 7)
  for it, kind in after { expect kind != :chamber or is_near[it] }
}
