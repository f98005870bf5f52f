import random { Rng }
import ./doors { Kind }
import ./moves
import ./plan { Bore, Plan, Stroke }
import ./sketches { backfill, cell, hung, line, ring }

fn add_stroke(edit written: Document, stroke: Stroke) {
  before = Mine(written.plan)
  moves.make(edit written.plan, :draw(stroke))
  _ = carry_over(edit written, before, Mine(written.plan))
}

fn names_in(written: Document) -> List<Text> {
  Mine(written.plan).chambers.map(it => written.note(it.tags).name)
}

fn named(strokes: List<Stroke>, names: [Text]) -> Document {
  var written = Document(Plan { strokes })
  chambers = Mine(written.plan).chambers
  for i, name in names {
    written.set_note(chambers[i].tags, Note { tag: chambers[i].tags[0], name })
  }

  written
}

test "a divided chamber's words go to its larger part" {
  (y, north, south) = each((260, "", "Chapel"), (340, "Chapel", ""))
  var written = named([ring(0, 300, 300, 80)], ["Chapel"])
  add_stroke(edit written, backfill(0, [(180, y), (420, y)]))
  expect names_in(written) == [north, south]
}

test "chambers that merge and are parted again get their own words back" {
  var written = named([ring(0, 200, 300, 80), ring(0, 400, 300, 40)], ["Kitchen", "Larder"])
  add_stroke(edit written, ring(0, 320, 300, 40))
  expect names_in(written) == ["Kitchen / Larder"]
  add_stroke(edit written, backfill(0, [(375, 200), (375, 400)], bore: :crawl))
  expect names_in(written) == ["Kitchen", "Larder"]
}

test "a merged chamber keeps its words when its first loop is filled in" {
  var written = named([ring(0, 300, 300, 25), ring(0, 380, 300, 60)], ["Kitchen"])
  for x in 260..=340 by 20 {
    add_stroke(edit written, backfill(0, [(x, 200), (x, 400)], bore: :gallery))
  }

  expect Mine(written.plan).chambers.map(it => it.tags.map(tag => tag.loop_number)) == [[1]]
  expect names_in(written) == ["Kitchen"]
}

test "a note that no chamber was showing is set aside for good" {
  stray = Note { tag: Tag { loop_number: 7, piece: 0 }, text: "Bats." }
  expect hand_down([stray], [], Mine(Plan {})) == [Note { ..stray, tag: no_chamber }]
}

// Loops and cuts in one small place, so that chambers often merge, divide and vanish.
fn any_stroke(edit rng: Rng) -> Stroke {
  (level, x, y) = (rng.below(2), rng.between(200, 400), rng.between(200, 400))
  if rng.chance(0.35) { return ring(level, x, y, rng.between(25, 80)) }

  (east, south) = (rng.between(-150, 150), rng.between(-150, 150))
  backfill(level, [(x - east, y - south), (x + east, y + south)], bore: Bore.all[rng.below(3)])
}

fn note_lines(written: Document, chamber: Chamber) -> List<Text> {
  written.note(chamber.tags).text.lines().map(line => Text(line))
}

test "each line of a note stays in one chamber, on some of the floor that it was written for" {
  set_time_limit(5m)
  var rng = random.new(each(0..12)), written = Document(Plan {}), mine = Mine(written.plan)
  for step in 0..24 {
    (earlier, before) = (copy written, copy mine.chambers)
    moves.make(edit written.plan, :draw(any_stroke(edit rng)))
    mine = Mine(written.plan)
    written.notes = hand_down(written.notes, before, mine)

    for home in before {
      is_left = home.cells.any(it => mine.layer(home.level).ground(it) == :chamber)
      for line in note_lines(earlier, home) {
        showing = mine.chambers.filter(it => note_lines(written, it).has(line))
        expect showing.size == if is_left { 1 } else { 0 }
        aside = set_aside(written.notes, mine.chambers)
        expect aside.count(it => it.text.lines().has(line)) == if is_left { 0 } else { 1 }
        expect showing.all(it => it.level == home.level and it.cells.any(c => home.cells.has(c)))
      }
    }

    // A line is added to one chamber's note, which changes no other.
    if mine.chambers.is_empty() { continue }
    chosen = rng.below(mine.chambers.size)
    var expected = mine.chambers.map(it => note_lines(written, it))
    expected[chosen].push("Line {step}")
    tags = mine.chambers[chosen].tags
    written.set_note(tags, Note { ..written.note(tags), text: expected[chosen].join("\n") })
    expect mine.chambers.map(it => note_lines(written, it)) == expected
  }
}

// The doors that a chamber at (300, 300) has after one more stroke, and how many were lost. Before
// it, doors were hung in the east wall at these heights.
fn doors_after(tunnels: [Stroke], clicks: [(Int, Kind)], stroke: Stroke) -> (List<Kind?>, Int) {
  strokes: List<Stroke> = [ring(0, 300, 300, 100)] + tunnels
  mine = Mine(Plan { strokes })
  before = hung(mine, clicks.map(((y, kind)) => (plan.Level(0), 410, y, kind)))
  next = Mine(Plan { strokes: strokes + [stroke] })
  after = hand_down_doors(before, doors.openings(next, []))
  (doors.openings(next, doors.to_save(after)).map(it => it.door), lost_doors(before, after))
}

fn eastward(y: Int, bore: Bore) -> Stroke { line(0, [(300, y), (600, y)], bore: bore) }

test "a door stays in a doorway that's widened, or narrowed from either side" {
  stroke = each(
    eastward(325, :gallery),
    backfill(0, [(380, 290), (450, 290)], bore: :tunnel),
    backfill(0, [(380, 310), (450, 310)], bore: :tunnel),
  )
  expect doors_after([eastward(300, :gallery)], [(300, :locked)], stroke) == ([:locked], 0)
}

test "when doorways merge, the harder door wins, whichever side it was on" {
  (north, south, winner) = each(
    (Kind.plain, Kind.locked, Kind.locked),
    (Kind.locked, Kind.plain, Kind.locked),
    (Kind.secret, Kind.locked, Kind.secret),
    (Kind.plain, Kind.secret, Kind.secret),
  )
  tunnels = [eastward(278, :crawl), eastward(322, :crawl)]
  expect doors_after(tunnels, [(278, north), (322, south)], eastward(300, :gallery))
    == ([winner], 0)
  expect doors_after(tunnels, [(322, south)], eastward(300, :gallery)) == ([south], 0)
}

test "each part of a divided doorway keeps the door" {
  tunnels = [eastward(285, :gallery), eastward(315, :gallery)]
  cut = backfill(0, [(each(150, 380), 300), (480, 300)], bore: :crawl)
  expect doors_after(tunnels, [(300, :secret)], cut) == ([:secret, :secret], 0)
}

test "a door goes when its doorway is filled in or swallowed, and doesn't move to the next" {
  tunnels = [eastward(300, :crawl), eastward(350, :crawl)]
  filled = backfill(0, [(400, 300), (430, 300)], bore: :gallery)
  expect doors_after(tunnels, [(300, :secret)], filled) == ([none], 1)
  expect doors_after(tunnels, [(300, :secret)], ring(0, 420, 280, 28)) == ([none, none], 1)
}

test "a doorway on another level doesn't get the door" {
  below = [eastward(300, :crawl), ring(1, 300, 300, 100)]
  stroke = Stroke { ..eastward(300, :crawl), level: 1 }
  expect doors_after(below, [(300, :plain)], stroke) == ([:plain, none], 0)
}

fn one_step_east(x: Int, door: Kind?) -> Opening {
  sills: List<Sill> = [Sill { inside: cell(x, 300), side: :east }]
  Opening { level: 0, doorway: doorways.Doorway { from: 0, to: 1, run: 0, sills }, door }
}

test "a doorway that moves by one cell keeps its door, and one that moves by two doesn't" {
  after = [390, 395, 405, 410].map(x => one_step_east(x, none))
  expect hand_down_doors([one_step_east(400, :secret)], after).map(it => it.door)
    == [none, :secret, :secret, none]
}

// Whether the two have a step within a foot or so of each other.
fn is_close(a: Opening, b: Opening) -> Bool {
  a.doorway.sills.any(sill => b.distance_to(sill.point()) <= 5.0)
}

test "however its doorway is nibbled, a door is never lost while a doorway is left in its place" {
  set_time_limit(5m)
  var rng = random.new(each(0..40)), drawn = Plan { strokes: [ring(0, 300, 300, 60)] }
  drawn.strokes.push(line(0, [(300, 300), (500, 480 - rng.below(60))], bore: :gallery))
  var before = doors.openings(Mine(drawn), []).map(it => Opening { ..it, door: :secret })
  for _ in 0..8 {
    (x, y) = (rng.between(325, 385), rng.between(315, 375))
    ends = [(x, y), (x + rng.between(-20, 20), y + rng.between(-20, 20))]
    drawn.strokes.push(
      if rng.chance(0.6) { backfill(0, ends, bore: :crawl) } else { line(0, ends, bore: :crawl) }
    )

    shut = before.filter(it => it.door == :secret)
    after = hand_down_doors(before, doors.openings(Mine(drawn), []))
    expect lost_doors(before, after) == shut.count(it => not after.any(next => is_close(it, next)))
    expect after.all(next => next.door is none or shut.any(it => is_close(it, next)))
    before = after
  }
}
