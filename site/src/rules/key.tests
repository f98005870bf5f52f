import ./plan { Plan, Shaft, Stroke }
import ./sketches { backfill, hung, line, ring, shaft }

fn key_of(strokes: List<Stroke>, shafts: List<Shaft> = []) -> Key {
  Key(Mine(Plan { strokes, shafts }))
}

fn spoken(lines: [Line]) -> List<Text> { lines.map(it => "{it.label}: {it.words}") }

test "a chamber's exits go clockwise, and each says where it leads" {
  key = key_of([
    ring(0, 300, 300, 60),
    ring(0, 700, 300, 50),
    ring(0, 500, 550, 50),
    line(0, [(300, 300), (-30, 300)]),
    line(0, [(300, 300), (700, 300)]),
    line(0, [(500, 300), (500, 550)]),
    line(0, [(300, 300), (290, 100)]),
  ])
  expect spoken(key.chambers[0].lines)
    == ["N: Dead end", "E: Tunnel to 2 and 3", "W: Tunnel to the west entrance"]
  expect spoken(key.chambers[2].lines) == ["N: Tunnel to 1 and 2"]
  expect key.entrances.map(it => it.title) == ["West entrance, level I"]
  expect spoken(key.entrances[0].lines) == ["E: Tunnel to 1"]
}

test "a tunnel that comes back isn't a dead end" {
  key = key_of([
    ring(0, 300, 300, 60),
    line(0, [(300, 300), (500, 300), (500, 500)]),
    line(0, [(300, 300), (300, 500), (500, 500)]),
  ])
  expect spoken(key.chambers[0].lines)
    == ["E: Tunnel to this room's S exit", "S: Tunnel to this room's E exit"]
}

test "a shaft is described from both of its ends" {
  strokes = [ring(0, 200, 300, 60), line(0, [(200, 300), (500, 300)]), ring(2, 500, 300, 60)]
  key = key_of(strokes, shafts: [shaft(500, 300, 0, 2), shaft(200, 300, 0, 1)])
  expect spoken(key.chambers[0].lines)
    == ["E: Tunnel to shaft A (down to 2)", "Shaft B: Down to level II: dead end"]
  expect spoken(key.chambers[1].lines) == ["Shaft A: Up to level I: tunnel to 1"]
  expect spoken(key.shafts[0].lines) == ["Level I: Tunnel to 1", "Level III: Straight into 2"]
  expect not key.chambers[1].is_cut_off
}

test "a chamber that's only passed over is cut off" {
  key = key_of([ring(0, 200, 300, 60), line(0, [(200, 300), (700, 300)]), ring(1, 500, 300, 60)])
  expect key.chambers.map(it => it.is_cut_off) == [false, true]
  expect spoken(key.chambers[0].lines) == ["E: Dead end"] and key.chambers[1].lines.is_empty()
}

test "chambers on the edge open straight onto entrances, which are told apart" {
  key = key_of([ring(0, 20, 200, 60), ring(1, 20, 200, 60)])
  expect spoken(key.chambers[0].lines) == ["W: Straight into the west entrance a"]
  expect spoken(key.chambers[1].lines) == ["W: Straight into the west entrance b"]
}

test "an exit doesn't list a way back that goes through another room" {
  key = key_of([ring(0, 20, 200, 80), backfill(0, [(15, 200)])])
  expect spoken(key.entrances[0].lines) == ["NE: Straight into 1", "SE: Straight into 1"]
}

fn key_with(drawn: Plan, clicks: [(Level, Int, Int, Kind)]) -> Key {
  mine = Mine(drawn)
  Key(mine, openings: hung(mine, clicks))
}

test "a door begins its own line, and follows its chamber's number in every other" {
  (kind, first, later) = each(
    (Kind.plain, "Door", "[door]"),
    (Kind.locked, "Locked door", "[locked door]"),
    (Kind.secret, "Secret door", "[secret door]"),
  )
  strokes = [
    ring(0, 200, 300, 60),
    line(0, [(200, 300), (1120, 300)]),
    line(0, [(200, 300), (200, 500)]),
    ring(1, 500, 300, 60),
    line(1, [(500, 300), (700, 300)]),
  ]
  drawn = Plan { strokes, shafts: [shaft(500, 300, 0, 1), shaft(700, 300, 0, 1)] }
  key = key_with(drawn, [(0, 272, 300, kind), (0, 200, 372, kind)])
  expect spoken(key.chambers[0].lines) == [
    "E: {first}, tunnel to the east entrance, shaft A (down to 2) and shaft B (down to 2)",
    "S: {first}, dead end",
  ]
  expect spoken(key.chambers[1].lines) == [
    "E: Tunnel to shaft B (up to 1 {later}, the east entrance and shaft A)",
    "Shaft A: Up to level I: tunnel to 1 {later}, the east entrance and shaft B",
  ]
  expect spoken(key.shafts[0].lines)
    == ["Level I: Tunnel to 1 {later}, the east entrance and shaft B", "Level II: Straight into 2"]
  expect spoken(key.entrances[0].lines)
    == ["W: Tunnel to 1 {later}, shaft A (down to 2) and shaft B (down to 2)"]
  expect not key.chambers[1].is_cut_off
}

test "of two doorways that open on one tunnel, the easier counts" {
  strokes = [
    ring(0, 200, 300, 60),
    ring(0, 700, 300, 80),
    line(0, [(200, 300), (500, 300), (700, 240)]),
    line(0, [(500, 300), (700, 360)]),
  ]
  first = each(267, 333)
  (clicks, words) = each(
    ([Kind.secret].list(), "2"),
    ([Kind.secret, Kind.locked].list(), "2 [locked door]"),
    ([Kind.plain, Kind.locked].list(), "2 [door]"),
    ([Kind.secret, Kind.secret].list(), "2 [secret door]"),
  )
  places = List.filled_by(clicks.size, i => (Level(0), 612, [first, 600 - first][i], clicks[i]))
  expect spoken(key_with(Plan { strokes }, places).chambers[0].lines) == ["E: Tunnel to {words}"]
}

test "a line that goes straight into a chamber has only its own doorway's door" {
  drawn = Plan { strokes: [ring(0, 20, 200, 80), backfill(0, [(15, 200)])] }
  key = key_with(drawn, [(0, 2, 150, :locked)])
  expect spoken(key.entrances[0].lines)
    == ["NE: Straight into 1 [locked door]", "SE: Straight into 1"]
  expect spoken(key.chambers[0].lines).map(it => Text(it.cut(':').1 else ""))
    == [" Straight into the west entrance", " Locked door, straight into the west entrance"]
}
