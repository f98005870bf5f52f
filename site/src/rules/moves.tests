import vectors { vec2 }
import ./sketches { backfill, cell, line, ring, shaft }

fn shaft_move(drawn: Plan, level: Level, x: F64, y: F64) -> Move {
  with_shaft_tool(Mine(drawn), level, vec2(x, y))
}

test "a shaft goes to the nearest level that's dug there, or else down one" {
  drawn = Plan { strokes: [line(0, [(100, 300), (500, 300)]), line(2, [(300, 100), (300, 500)])] }
  expect shaft_move(drawn, 0, 300.0, 300.0) == :sink(shaft(300, 300, 0, 2))
  expect shaft_move(drawn, 2, 300.0, 300.0) == :sink(shaft(300, 300, 0, 2))
  expect shaft_move(drawn, 1, 300.0, 300.0) == :sink(shaft(300, 300, 1, 2))
  expect shaft_move(drawn, 0, 100.0, 300.0) == :sink(shaft(100, 300, 0, 1))
  expect shaft_move(drawn, 3, 700.0, 300.0) == :sink(shaft(700, 300, 2, 3))
}

test "if no other level has floor at the spot, a shaft goes to one that passes close by" {
  drawn = Plan { strokes: [line(0, [(300, 100), (300, 500)]), line(3, [(100, 275), (500, 275)])] }
  expect shaft_move(drawn, 0, 300.0, 300.0) == :sink(shaft(300, 300, 0, 3))
  expect shaft_move(drawn, 0, 300.0, 310.0) == :sink(shaft(300, 310, 0, 1))
}

test "a wheel is capped from its own levels, and nothing is sunk on top of it" {
  drawn = Plan { shafts: [shaft(300, 300, 0, 1)] }
  refusal = Move.refuse("That's too close to shaft A, which joins levels I and II.")
  expect shaft_move(drawn, 1, 310.0, 300.0) == :cap(shaft(300, 300, 0, 1))
  expect shaft_move(drawn, 2, 300.0, 300.0) == refusal
    and shaft_move(drawn, 0, 335.0, 300.0) == refusal
  expect shaft_move(drawn, 0, 10.0, 300.0) is :refuse(_)
}

test "backfill buries a shaft only from one of its own levels" {
  (level, left) = each((Level(1), 0), (Level(2), 1))
  var drawn = Plan { shafts: [shaft(300, 300, 0, 1)] }
  make(edit drawn, :draw(backfill(level, [(200, 305), (400, 305)])))
  expect drawn.shafts.size == left
}

test "a stroke that misses the sheet isn't kept" {
  var drawn = Plan {}
  make(edit drawn, :draw(line(0, [(100, 780), (300, 790)])))
  expect drawn == Plan {}
}

test "a pillar can be taken away and put back, any number of times" {
  var drawn = Plan { strokes: [ring(0, 300, 300, 65)] }
  for count in [3, 4, 3, 4] {
    move = with_pillar_tool(Mine(drawn), 0, vec2(275.0, 275.0))
    make(edit drawn, move)
    expect Mine(drawn).pillars[0].size == count
  }
}

test "burying a shaft takes away its other landing, and nothing else of that level" {
  below = line(1, [(100, 500), (500, 500)])
  var drawn = Plan { strokes: [below], shafts: [shaft(300, 300, 0, 1), shaft(300, 400, 0, 1)] }
  make(edit drawn, :draw(backfill(0, [(200, 300), (400, 300)])))
  never_sunk = Plan { strokes: [below], shafts: [shaft(300, 400, 0, 1)] }
  expect Mine(drawn).layer(1) == Mine(never_sunk).layer(1)
}
