import random { Rng }
import ./plan { Bore, Spot }
import ./sketches { backfill, cell, line, ring }

fn ground_of(strokes: [plan.Stroke]) -> Cells<Ground> { carve(cuts(strokes), []).ground() }

test "a stroke widens into a tunnel of its bore" {
  (bore, half_width) = each((plan.Bore.crawl, 5), (plan.Bore.tunnel, 10), (plan.Bore.gallery, 15))
  ground = ground_of([line(0, [(100, 100), (300, 100)], bore: bore)])
  for x in 100..=300 by 5 {
    expect ground[cell(x, 100 - half_width)] == :tunnel
      and ground[cell(x, 100 + half_width)] == :tunnel
    expect ground[cell(x, 90 - half_width)] == :rock and ground[cell(x, 110 + half_width)] == :rock
  }
}

test "a loop opens into a chamber, from its middle to its outer wall" {
  ground = ground_of([ring(0, 300, 300, 80)])
  for x in 215..=385 by 5 { expect ground[cell(x, 300)] == :chamber }
  expect ground[cell(400, 300)] == :rock and not ground.has(:tunnel)
}

test "two strokes that meet at both ends leave the rock between them" {
  ground = ground_of([
    line(0, [(100, 100), (300, 100), (300, 300)]),
    line(0, [(100, 100), (100, 300), (300, 300)]),
  ])
  expect ground[cell(200, 200)] == :rock and not ground.has(:chamber)
}

test "backfill puts rock back, and what's dug there later is tunnel" {
  strokes = [ring(0, 300, 300, 80), backfill(0, [(300, 200), (300, 400)], bore: :gallery)]
  expect ground_of(strokes)[cell(300, 300)] == :rock
  expect ground_of(strokes + [line(0, [(250, 300), (350, 300)])])[cell(300, 300)] == :tunnel
}

test "a tunnel that runs off the sheet has an entrance on the edge" {
  ground = ground_of([line(0, [(-30, 100), (100, 100)])])
  expect ground[cell(0, 100)] == :entrance and ground[cell(5, 100)] == :tunnel
}

test "a landing is open, even under backfill" {
  carving = carve(cuts([backfill(0, [(200, 200)], bore: :gallery)]), [cell(200, 200)])
  expect carving.ground()[cell(210, 210)] == :tunnel
}

test "whatever floor backfill has turned to rock is tunnel when it's dug again" {
  var rng = random.new(each(0..30))
  room = ring(0, 300, 300, 120)
  filled = [room] + List.filled_by(8, _ => {
    ends = List.filled_by(3, _ => (rng.between(150, 450), rng.between(150, 450)))
    backfill(0, ends, bore: plan.Bore.all[rng.below(3)])
  })

  everywhere =
    List.filled_by(12, i => line(0, [(100, 140 + 30 * i), (500, 140 + 30 * i)], bore: :gallery))
  (before, between, after) = (ground_of([room]), ground_of(filled), ground_of(filled + everywhere))
  for it, kind in before {
    if kind == :chamber {
      expect after[it] == if between[it] == :rock { :tunnel } else { :chamber }
    }
  }
}

// It goes east, so it has no loop. It may be straight or bent, with its spots near or far apart.
fn any_tunnel(edit rng: Rng) -> Stroke {
  var corners: List<(Int, Int)> = [(rng.between(100, 200), rng.between(300, 400))]
  stride = [6, 20, 150][rng.below(3)]
  for _ in 0..rng.between(1, 600 / stride) {
    (x, y) = corners[corners.size - 1]
    south = if rng.chance(0.4) { 0 } else { rng.between(-stride, stride) }
    corners.push((x + rng.between(0, stride), y + south))
  }

  line(0, corners, bore: Bore.all[rng.below(3)])
}

// Backfill along the whole of it, in one or two strokes that each go either way.
fn retraced(edit rng: Rng, tunnel: Stroke) -> List<Stroke> {
  spots = tunnel.spots
  pause = rng.below(spots.size)
  parts: List<List<Spot>> = if rng.chance(0.7) {
    [spots]
  } else {
    [spots[..=pause].list(), spots[pause..].list()]
  }

  parts.map(part => Stroke {
    ..tunnel,
    work: :backfill,
    spots: if rng.chance(0.5) { part } else { part.reversed() },
  })
}

test "once any tunnel is backfilled along its line, there's no floor but what was there before" {
  set_time_limit(5m)
  var rng = random.new(each(0..300))
  others = List.filled_by(rng.below(4), _ => {
    if rng.chance(0.5) { return any_tunnel(edit rng) }
    ring(0, rng.between(150, 500), rng.between(250, 450), rng.between(25, 70))
  })

  tunnel = any_tunnel(edit rng)
  var strokes = copy others
  strokes.insert(rng.between(0, others.size), tunnel)
  (before, after) = (ground_of(others), ground_of(strokes + retraced(edit rng, tunnel)))
  for it, kind in after { expect kind == :rock or before[it] != :rock }
}

test "backfill along any part of a straight tunnel leaves none of that part, and all the rest" {
  set_time_limit(5m)
  var rng = random.new(each(0..100))
  (bore, y, slope) = (Bore.all[rng.below(3)], rng.between(300, 400), rng.between(-2, 2))
  along = List.filled_by(101, i => (200 + 4 * i, y + slope * i))
  from = rng.between(40, 60)
  to = from + [-20, -3, -1, 1, 3, 20][rng.below(6)]
  tunnel = line(0, [along[0], along[100]], bore: bore)
  filled = backfill(0, [along[from], along[to]], bore: bore)
  (before, after) = (ground_of([tunnel]), ground_of([tunnel, filled]))
  for it, kind in after {
    steps = (center(it) - vec2(200.0, F64(y))).dot(vec2(4.0, F64(slope))) / F64(16 + slope * slope)
    beyond = max(F64(min(from, to)) - steps, steps - F64(max(from, to)))
    if beyond <= 0.0 { expect kind == :rock }
    if beyond > 6.0 { expect kind == before[it] }
  }
}
