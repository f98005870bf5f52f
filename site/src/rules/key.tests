import ./plan { Plan, Shaft, Stroke }
import ./sketches { backfill, line, ring, shaft }

fn key_of(strokes: List<Stroke>, shafts: List<Shaft> = []) -> Key {
  Key(Mine(Plan { strokes, shafts }))
}

fn spoken(lines: [Line]) -> List<Text> { lines.map(it => "{it.label}: {it.words}") }

test "a chamber's exits go clockwise, and each says where it leads" {
  key = key_of([
    ring(0, 300, 300, 60),
    ring(0, 700, 300, 50),
    ring(0, 500, 550, 50),
    line(0, [(300, 300), (-30, 300)]),
    line(0, [(300, 300), (700, 300)]),
    line(0, [(500, 300), (500, 550)]),
    line(0, [(300, 300), (290, 100)]),
  ])
  expect spoken(key.chambers[0].lines)
    == ["N: Dead end", "E: Tunnel to 2 and 3", "W: Tunnel to the west entrance"]
  expect spoken(key.chambers[2].lines) == ["N: Tunnel to 1 and 2"]
  expect key.entrances.map(it => it.title) == ["West entrance, level I"]
  expect spoken(key.entrances[0].lines) == ["E: Tunnel to 1"]
}

test "a tunnel that comes back isn't a dead end" {
  key = key_of([
    ring(0, 300, 300, 60),
    line(0, [(300, 300), (500, 300), (500, 500)]),
    line(0, [(300, 300), (300, 500), (500, 500)]),
  ])
  expect spoken(key.chambers[0].lines)
    == ["E: Tunnel to this room's S exit", "S: Tunnel to this room's E exit"]
}

test "a shaft is described from both of its ends" {
  strokes = [ring(0, 200, 300, 60), line(0, [(200, 300), (500, 300)]), ring(2, 500, 300, 60)]
  key = key_of(strokes, shafts: [shaft(500, 300, 0, 2), shaft(200, 300, 0, 1)])
  expect spoken(key.chambers[0].lines)
    == ["E: Tunnel to shaft A (down to 2)", "Shaft B: Down to level II: dead end"]
  expect spoken(key.chambers[1].lines) == ["Shaft A: Up to level I: tunnel to 1"]
  expect spoken(key.shafts[0].lines) == ["Level I: Tunnel to 1", "Level III: Straight into 2"]
  expect not key.chambers[1].is_cut_off
}

test "a chamber that's only passed over is cut off" {
  key = key_of([ring(0, 200, 300, 60), line(0, [(200, 300), (700, 300)]), ring(1, 500, 300, 60)])
  expect key.chambers.map(it => it.is_cut_off) == [false, true]
  expect spoken(key.chambers[0].lines) == ["E: Dead end"] and key.chambers[1].lines.is_empty()
}

test "chambers on the edge open straight onto entrances, which are told apart" {
  key = key_of([ring(0, 20, 200, 60), ring(1, 20, 200, 60)])
  expect spoken(key.chambers[0].lines) == ["W: Straight into the west entrance a"]
  expect spoken(key.chambers[1].lines) == ["W: Straight into the west entrance b"]
}

test "an exit doesn't list a way back that goes through another room" {
  key = key_of([ring(0, 20, 200, 80), backfill(0, [(15, 200)])])
  expect spoken(key.entrances[0].lines) == ["NE: Straight into 1", "SE: Straight into 1"]
}
