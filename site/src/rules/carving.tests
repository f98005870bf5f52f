import random
import ./sketches { backfill, cell, line, ring }

fn ground_of(strokes: [plan.Stroke]) -> Cells<Ground> { carve(cuts(strokes), []).ground() }

test "a stroke widens into a tunnel of its bore" {
  (bore, half_width) = each((plan.Bore.crawl, 5), (plan.Bore.tunnel, 10), (plan.Bore.gallery, 15))
  ground = ground_of([line(0, [(100, 100), (300, 100)], bore: bore)])
  for x in 100..=300 by 5 {
    expect ground[cell(x, 100 - half_width)] == :tunnel
      and ground[cell(x, 100 + half_width)] == :tunnel
    expect ground[cell(x, 90 - half_width)] == :rock and ground[cell(x, 110 + half_width)] == :rock
  }
}

test "a loop opens into a chamber, from its middle to its outer wall" {
  ground = ground_of([ring(0, 300, 300, 80)])
  for x in 215..=385 by 5 { expect ground[cell(x, 300)] == :chamber }
  expect ground[cell(400, 300)] == :rock and not ground.has(:tunnel)
}

test "two strokes that meet at both ends leave the rock between them" {
  ground = ground_of([
    line(0, [(100, 100), (300, 100), (300, 300)]),
    line(0, [(100, 100), (100, 300), (300, 300)]),
  ])
  expect ground[cell(200, 200)] == :rock and not ground.has(:chamber)
}

test "backfill puts rock back, and what's dug there later is tunnel" {
  strokes = [ring(0, 300, 300, 80), backfill(0, [(300, 200), (300, 400)], bore: :gallery)]
  expect ground_of(strokes)[cell(300, 300)] == :rock
  expect ground_of(strokes + [line(0, [(250, 300), (350, 300)])])[cell(300, 300)] == :tunnel
}

test "a tunnel that runs off the sheet has an entrance on the edge" {
  ground = ground_of([line(0, [(-30, 100), (100, 100)])])
  expect ground[cell(0, 100)] == :entrance and ground[cell(5, 100)] == :tunnel
}

test "a landing is open, even under backfill" {
  carving = carve(cuts([backfill(0, [(200, 200)], bore: :gallery)]), [cell(200, 200)])
  expect carving.ground()[cell(210, 210)] == :tunnel
}

test "whatever floor backfill has turned to rock is tunnel when it's dug again" {
  var rng = random.new(each(0..30))
  room = ring(0, 300, 300, 120)
  filled = [room] + List.filled_by(8, _ => {
    ends = List.filled_by(3, _ => (rng.between(150, 450), rng.between(150, 450)))
    backfill(0, ends, bore: plan.Bore.all[rng.below(3)])
  })

  everywhere =
    List.filled_by(12, i => line(0, [(100, 140 + 30 * i), (500, 140 + 30 * i)], bore: :gallery))
  (before, between, after) = (ground_of([room]), ground_of(filled), ground_of(filled + everywhere))
  for it, kind in before {
    if kind == :chamber {
      expect after[it] == if between[it] == :rock { :tunnel } else { :chamber }
    }
  }
}
