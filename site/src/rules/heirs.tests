import random { Rng }
import ./document { Document }
import ./moves
import ./plan { Bore, Plan, Stroke }
import ./sketches { backfill, ring }

fn draw(edit written: Document, stroke: Stroke) {
  before = Mine(written.plan)
  moves.make(edit written.plan, :draw(stroke))
  written.notes = hand_down(written.notes, before.chambers, Mine(written.plan))
}

fn names_in(written: Document) -> List<Text> {
  Mine(written.plan).chambers.map(it => written.note(it.tags).name)
}

fn named(strokes: List<Stroke>, names: [Text]) -> Document {
  var written = Document { plan: Plan { strokes } }
  chambers = Mine(written.plan).chambers
  for i, name in names {
    written.set_note(chambers[i].tags, Note { tag: chambers[i].tags[0], name })
  }

  written
}

test "a divided chamber's words go to its larger part" {
  (y, north, south) = each((260, "", "Chapel"), (340, "Chapel", ""))
  var written = named([ring(0, 300, 300, 80)], ["Chapel"])
  draw(edit written, backfill(0, [(180, y), (420, y)]))
  expect names_in(written) == [north, south]
}

test "chambers that merge and are parted again get their own words back" {
  var written = named([ring(0, 200, 300, 80), ring(0, 400, 300, 40)], ["Kitchen", "Larder"])
  draw(edit written, ring(0, 320, 300, 40))
  expect names_in(written) == ["Kitchen / Larder"]
  draw(edit written, backfill(0, [(375, 200), (375, 400)], bore: :crawl))
  expect names_in(written) == ["Kitchen", "Larder"]
}

test "a merged chamber keeps its words when its first loop is filled in" {
  var written = named([ring(0, 300, 300, 25), ring(0, 380, 300, 60)], ["Kitchen"])
  for x in 260..=340 by 20 {
    draw(edit written, backfill(0, [(x, 200), (x, 400)], bore: :gallery))
  }

  expect Mine(written.plan).chambers.map(it => it.tags.map(tag => tag.loop_number)) == [[1]]
  expect names_in(written) == ["Kitchen"]
}

test "a note that no chamber was showing is set aside for good" {
  stray = Note { tag: Tag { loop_number: 7, piece: 0 }, text: "Bats." }
  expect hand_down([stray], [], Mine(Plan {})) == [Note { ..stray, tag: no_chamber }]
}

// Loops and cuts in one small place, so that chambers often merge, divide and vanish.
fn any_stroke(edit rng: Rng) -> Stroke {
  (level, x, y) = (rng.below(2), rng.between(200, 400), rng.between(200, 400))
  if rng.chance(0.35) { return ring(level, x, y, rng.between(25, 80)) }

  (east, south) = (rng.between(-150, 150), rng.between(-150, 150))
  backfill(level, [(x - east, y - south), (x + east, y + south)], bore: Bore.all[rng.below(3)])
}

fn lines_of(written: Document, chamber: Chamber) -> List<Text> {
  written.note(chamber.tags).text.lines().map(line => Text(line))
}

test "each line of a note stays in one chamber, on some of the floor that it was written for" {
  set_time_limit(5m)
  var rng = random.new(each(0..12)), written = Document { plan: Plan {} }, mine = Mine(written.plan)
  for step in 0..24 {
    (earlier, before) = (copy written, copy mine.chambers)
    moves.make(edit written.plan, :draw(any_stroke(edit rng)))
    mine = Mine(written.plan)
    written.notes = hand_down(written.notes, before, mine)

    for home in before {
      is_left = home.cells.any(it => mine.layer(home.level).ground(it) == :chamber)
      for line in lines_of(earlier, home) {
        showing = mine.chambers.filter(it => lines_of(written, it).has(line))
        expect showing.size == if is_left { 1 } else { 0 }
        aside = set_aside(written.notes, mine.chambers)
        expect aside.count(it => it.text.lines().has(line)) == if is_left { 0 } else { 1 }
        expect showing.all(it => it.level == home.level and it.cells.any(c => home.cells.has(c)))
      }
    }

    // A line is added to one chamber's note, which changes no other.
    if mine.chambers.is_empty() { continue }
    chosen = rng.below(mine.chambers.size)
    var expected = mine.chambers.map(it => lines_of(written, it))
    expected[chosen].push("Line {step}")
    tags = mine.chambers[chosen].tags
    written.set_note(tags, Note { ..written.note(tags), text: expected[chosen].join("\n") })
    expect mine.chambers.map(it => lines_of(written, it)) == expected
  }
}
