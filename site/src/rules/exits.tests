import ./plan { Stroke }
import ./sketches { backfill, cell, line, ring, shaft }

// Two chambers, each with a tunnel. The tunnels cross at (400, 300).
fn crossing(level_of_second: Level) -> List<Stroke> {
  [
    ring(0, 150, 300, 60),
    line(0, [(150, 300), (600, 300)]),
    ring(level_of_second, 400, 100, 60),
    line(level_of_second, [(400, 100), (400, 500)]),
  ]
}

fn Workings.room_at(self, level: Level, x: Int, y: Int) -> Cell {
  @layers[level].region(cell(x, y))
}

fn Workings.beyond_first_chamber(self) -> List<Reach> {
  @exits(0, @room_at(0, 150, 300)).map(exit => exit.beyond)
}

test "tunnels that cross on one level are joined" {
  mine = Workings(crossing(0), [])
  rooms = [mine.room_at(0, 400, 100), mine.room_at(0, 150, 300)]
  expect mine.beyond_first_chamber() == [Reach { level: 0, rooms, shafts: [] }]
}

test "tunnels that cross on different levels aren't" {
  mine = Workings(crossing(1), [])
  expect mine.beyond_first_chamber()
    == [Reach { level: 0, rooms: [mine.room_at(0, 150, 300)], shafts: [] }]
}

test "a shaft at the crossing joins them" {
  mine = Workings(crossing(1), [shaft(400, 300, 0, 1)])
  expect mine.beyond_first_chamber()[0].shafts == [0]
  expect mine.by_shaft(0, 0).beyond
    == Reach { level: 1, rooms: [mine.room_at(1, 400, 100)], shafts: [0] }
}

test "a shaft doesn't open on a level that it only passes" {
  mine = Workings(crossing(1), [shaft(400, 300, 0, 2)])
  expect mine.exits(1, mine.room_at(1, 400, 100)).all(exit => exit.beyond.shafts.is_empty())
}

test "a shaft inside a chamber is an exit of its own" {
  mine = Workings([ring(0, 150, 300, 60), ring(1, 170, 300, 60)], [shaft(160, 300, 0, 1)])
  beyond = Reach { level: 0, rooms: [mine.room_at(0, 150, 300)], shafts: [] }
  expect mine.exits(1, mine.room_at(1, 170, 300)) == [Exit { way: :shaft(0), beyond }]
}

test "backfill across a tunnel cuts it" {
  mine = Workings(crossing(0) + [backfill(0, [(320, 260), (320, 340)], bore: :crawl)], [])
  expect mine.beyond_first_chamber()[0].rooms == [mine.room_at(0, 150, 300)]
}
