import ./carving { carve, cuts }
import ./grid { cell_at }
import ./plan { Stroke }
import ./regions { Ground }
import ./sketches { cell, line, ring }

// The doorways out of a chamber at (300, 300), with these tunnels dug.
fn doorways_with(tunnels: List<Stroke>) -> List<Doorway> {
  level = Regions(carve(cuts([ring(0, 300, 300, 80)] + tunnels), []).ground())
  find(level).filter(doorway => doorway.from == level.seed[cell(300, 300)])
}

test "a tunnel makes one doorway, at whatever angle it comes in" {
  far_end = each((300, 50), (520, 80), (560, 330), (120, 500))
  expect doorways_with([line(0, [(300, 300), far_end])]).size == 1
}

test "a tunnel that stops short makes none" {
  expect doorways_with([line(0, [(420, 300), (560, 300)])]).is_empty()
}

test "a tunnel that comes back has two doorways onto the one region" {
  doorways = doorways_with([
    line(0, [(300, 275), (500, 275)]),
    line(0, [(500, 275), (500, 325), (300, 325)]),
  ])
  expect doorways.size == 2 and doorways[0].to == doorways[1].to
}

test "two doorways onto one tunnel stay two, even if an entrance runs from one to the other" {
  var ground = List.filled(cell_count, Ground.rock)
  for y in 9..=21 {
    ground[cell_at(0, y)] = :entrance
    ground[cell_at(12, y)] = :tunnel
    for x in 1..=11 {
      if y is 9 | 21 {
        ground[cell_at(x, y)] = :tunnel
      } else if x < 11 {
        ground[cell_at(x, y)] = :chamber
      }
    }
  }

  level = Regions(ground)
  doorways = find(level).filter(it => it.from == level.seed[cell_at(5, 15)])
  expect doorways.map(it => (level.ground[it.to], it.sills.size))
    == [(:tunnel, 10), (:entrance, 11), (:tunnel, 10)]
}
