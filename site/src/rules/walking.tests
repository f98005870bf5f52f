import ./plan { Plan }
import ./sketches { line, ring, shaft }

test "a chamber on another level is reached only once there's a shaft" {
  strokes = [ring(0, 200, 300, 50), ring(1, 600, 300, 50), line(1, [(600, 300), (200, 300)])]
  is_joined = each(false, true)
  shafts: List<plan.Shaft> = if is_joined { [shaft(200, 300, 0, 1)] } else { [] }
  mine = Mine(Plan { strokes, shafts })
  expect explore(mine, [], area_of(mine.chambers[0])).has(area_of(mine.chambers[1])) == is_joined
}
