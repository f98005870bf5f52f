import random { Rng }
import vectors { vec2 }
import ./carving
import ./heirs
import ./key { Key }
import ./mine { Mine }
import ./moves { Move }
import ./plan { Bore, Plan, Spot, Stroke }
import ./rooms { Tag }
import ./sketches { backfill, line, ring, shaft }

fn exits_of(mine: Mine) -> List<List<Text>> {
  Key(mine).chambers.map(chamber => chamber.lines.map(it => it.words))
}

// The spot that's so far from (400, 300), at so many degrees south of east.
fn spot_at(degrees: Int, distance: Int) -> Spot {
  angle = F64(degrees).to_radians()
  Spot.near(vec2(400.0, 300.0) + vec2(angle.cos(), angle.sin()) * F64(distance))
}

test "at any angle, a tunnel through a thin wall leaves two chambers, and a loop makes them one" {
  far = spot_at(10 * each(0..=8), 130)
  var strokes: List<Stroke> = [ring(0, 400, 300, 50), ring(0, far.x, far.y, 50)]
  strokes.push(line(0, [(400, 300), (far.x, far.y)]))
  expect exits_of(Mine(Plan { strokes })) == [["Tunnel to 2"], ["Tunnel to 1"]]
  strokes.push(ring(0, (400 + far.x) / 2, (300 + far.y) / 2, 35))
  expect Mine(Plan { strokes }).chambers.size == 1
}

test "a loop's tail is a tunnel, even through a thin wall" {
  far = spot_at(10 * each(0..=8), 130)
  vault = ring(0, far.x, far.y, 50)
  lasso = Stroke { ..vault, spots: vault.spots + [far, Spot { x: 400, y: 300 }] }
  expect exits_of(Mine(Plan { strokes: [ring(0, 400, 300, 50), lasso] }))
    == [["Tunnel to 2"], ["Tunnel to 1"]]
}

test "whatever the wall and whatever is dug through it, each chamber gets one doorway" {
  set_time_limit(5m)
  var rng = random.new(each(0..300))
  (near_radius, far_radius, degrees) = (rng.between(30, 70), rng.between(30, 70), rng.below(360))
  thickness = rng.between(0, 12)
  far = spot_at(degrees, near_radius + far_radius + 22 + thickness)
  var drawn = Plan { strokes: [ring(0, 400, 300, near_radius), ring(0, far.x, far.y, far_radius)] }
  if Mine(drawn).chambers.size == 1 { return }

  // A tunnel may also have been there before one of the loops, or both.
  if rng.chance(0.75) {
    tunnel = line(0, [(400, 300), (far.x, far.y)], bore: Bore.all[rng.below(3)])
    drawn.strokes.insert(rng.between(0, 2), tunnel)
  } else {
    wall = spot_at(degrees, near_radius + 11 + thickness / 2)
    drawn.shafts.push(shaft(wall.x, wall.y, 0, 1))
  }

  mine = Mine(drawn)
  expect mine.chambers.map(it => it.tags)
    == [[Tag { loop_number: 0, piece: 0 }], [Tag { loop_number: 1, piece: 0 }]]
  for chamber in mine.chambers {
    ways_out = mine.layer(0).doorways.filter(it => it.from == chamber.seed)
    expect ways_out.map(it => mine.layer(0).ground(it.to)) == [:tunnel]
  }
}

// Four rooms with thin walls between them.
fn crowded_plan(edit rng: Rng) -> Plan {
  corners = [(300, 300), (400, 300), (300, 400), (400, 400)]
  Plan { strokes: corners.map(((x, y)) => ring(0, x, y, rng.between(33, 38))) }
}

fn any_move_but_a_loop(edit rng: Rng, drawn: Plan) -> Move {
  (x, y) = (rng.between(250, 450), rng.between(250, 450))
  if rng.chance(0.1) { return :sink(shaft(x, y, 0, 1)) }
  if rng.chance(0.05) and drawn.shafts.first() is some(first) { return :cap(first) }

  ends = [(x, y), (x + rng.between(-90, 90), y + rng.between(-90, 90))]
  bore = Bore.all[rng.below(3)]
  :draw(if rng.chance(0.5) { line(0, ends, bore: bore) } else { backfill(0, ends, bore: bore) })
}

test "without a loop, no two chambers ever become one, and nor do their words" {
  set_time_limit(5m)

  // In the last three, backfill leaves a scrap of one chamber at another's doorway.
  seed = each(each(0..30), 33, 70, 104)
  var rng = random.new(seed), drawn = crowded_plan(edit rng), before = Mine(drawn).chambers
  for _ in 0..30 {
    move = any_move_but_a_loop(edit rng, drawn)
    moves.make(edit drawn, move)
    mine = Mine(drawn)
    untidied = carving.carve(carving.cuts(drawn.strokes), mine.layer(0).landings).ground()
    followed = before.filter_map(it => heirs.follow(it.tags[0], before, mine))
    for chamber in mine.chambers {
      expect followed.count(tag => chamber.tags.has(tag)) <= 1

      // Fewer than 30 cells are only a scrap, and may be left as an alcove.
      shares = before.map(it => it.cells.count(cell => {
        untidied[cell] == :chamber and mine.layer(0).region(cell) == chamber.seed
      }))

      expect shares.count(cells => cells >= 30) <= 1
    }

    before = copy mine.chambers
  }
}
