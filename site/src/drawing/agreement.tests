// Checks the brief's rules on the finished pictures of random mines, and on their keys' words.
import vectors { vec2 }
import ../rules/chart { Chart }
import ../rules/depths
import ../rules/document { Document }
import ../rules/doors { Opening }
import ../rules/grid { Point }
import ../rules/handout
import ../rules/key { Key, Line }
import ../rules/mine { Mine }
import ../rules/plan { Level }
import ../rules/players { Sight }
import ./picture { Picture, Storey }
import ./reader { Reading, Walk, lines_in }
import ./scribbles { inland_count, mine_count, random_doors, random_mine }
import ./visitor { Told, Visit }

// The chambers and shafts that the lines name on their own level, such as "3" and "A".
fn named_in(lines: [Line]) -> List<Text> {
  var named = Set<Text>()
  for line in lines {
    if line.label.strip_prefix("Shaft ") is some(letter) {
      named.add(letter)
      continue
    }

    var previous = "", is_aside = false
    for word in line.words.replace(",", "").split(' ') {
      is_aside = is_aside or word.starts_with("(")
      is_number = word.to_int() is not none and previous is "to" | "into" | "and" | "number"
      if not is_aside and (is_number or previous == "shaft") { named.add(word) }
      is_aside = is_aside and not word.ends_with(")")
      previous = if is_number { "number" } else { word }
    }
  }

  named.keys().sorted()
}

// What someone comes to on the picture. A shaft that's inside another chamber doesn't count.
fn found_by(walk: Walk, level: Level, reading: Reading, picture: Picture) -> List<Text> {
  numeral = ["I", "II", "III", "IV"][level]
  numbers = picture.numbers.filter(
    it => it.level == level and walk.reaches(it.at) and not walk.starts_with(it.at)
  )
  wheels = picture.wheels.filter(
    it => it.levels.split_text("–").list().has(numeral)
      and walk.reaches(it.at)
      and (walk.starts_with(it.at) or not reading.is_chamber(it.at))
  )
  (numbers.map(it => "{it.number}") + wheels.map(it => it.letter)).sorted()
}

test "the key names just the places that one can walk to on the picture, pillars and all" {
  set_time_limit(5m)
  mine = random_mine(each(0..inland_count))
  (picture, listing) = (Picture(mine, [0, 1, 2, 3]), Key(mine))
  for storey in picture.storeys {
    reading = Reading(storey)
    for number in picture.numbers.filter(it => it.level == storey.level) {
      found = found_by(reading.walk_from(number.at), storey.level, reading, picture)
      expect named_in(listing.chambers[number.number - 1].lines) == found
    }

    for i, wheel in picture.wheels {
      line = listing.shafts[i].lines.first_where(it => it.lead.level == storey.level) else continue
      walk = reading.walk_from(wheel.at)
      found = if reading.is_chamber(wheel.at) {
        picture.numbers
          .filter(it => it.level == storey.level and walk.starts_with(it.at))
          .map(it => "{it.number}")
      } else {
        found_by(walk, storey.level, reading, picture).filter(name => name != wheel.letter)
      }

      expect named_in([line]) == found
    }
  }
}

fn told_by(lines: [Line], visit: Visit) -> List<Told> {
  lines.map(it => Told {
    words: "{it.label}: {it.words}",
    beyond: visit.area_at(it.lead.level, grid.center(it.lead.cell)),
  })
}

fn expect_key_to_match_picture(mine: Mine, openings: [Opening]) {
  (picture, listing) =
    (Picture(mine, [0, 1, 2, 3], openings: openings), Key(mine, openings: openings))
  visit = Visit(picture, mine.chambers.map(it => grid.center(it.heart)))
  expect visit.doors_found() == picture.storeys.sum(it => it.doors.size)
  expect visit.doors_found() == openings.count(it => it.door is not none)
  expect visit.labels_per_room().all(count => count == 1) and visit.labels_in_tunnels() == 0
  expect listing.chambers.map(it => it.number) == picture.numbers.map(it => it.number)
  expect listing.entrances.size == picture.signs.size and listing.shafts.size == picture.wheels.size

  for i, entry in listing.chambers {
    expect told_by(entry.lines, visit) == visit.exits(i)
    expect (entry.caution() else "") == (visit.caution(i) else "")
  }

  for i, entry in listing.entrances {
    expect entry.title == visit.entrance_title(listing.chambers.size + i)
    expect told_by(entry.lines, visit) == visit.exits(listing.chambers.size + i)
  }

  for i, entry in listing.shafts {
    expect entry.title == visit.shaft_title(i)
    expect told_by(entry.lines, visit) == visit.shaft_ends(i)
  }
}

test "the key is word for word what a visitor would write from the picture" {
  set_time_limit(5m)
  expect_key_to_match_picture(random_mine(each(0..mine_count)), [])
}

test "so it is with doors, each of which the visitor finds across the whole of one doorway" {
  set_time_limit(5m)
  index = each(0..mine_count)
  mine = random_mine(index)
  expect_key_to_match_picture(mine, random_doors(mine, index))
}

test "the players' copy has just what a visitor can reach on the whole map, and the key agrees" {
  set_time_limit(5m)
  index = each(0..mine_count)
  mine = random_mine(index)
  (openings, start) = (random_doors(mine, index), index % mine.chambers.size)
  sight = Sight(mine, openings, mine.chambers[start].tags[0])
  whole = Picture(mine, [0, 1, 2, 3], openings: openings)
  theirs = Picture.for_players(Chart(mine, openings, sight), [0, 1, 2, 3])
  visit = Visit(whole, mine.chambers.map(it => grid.center(it.heart)))
  reached = visit.explore(start)
  for i, entry in Key(mine, openings: openings, sight: sight).chambers {
    expect entry.is_hidden == not visit.is_among(i, reached)
  }

  expect theirs.storeys.map(it => it.level)
    == whole.storeys.map(it => it.level).filter(level => reached.any(it => it.level == level))
  for storey in theirs.storeys {
    floor = Reading(storey)
    for cell in 0..grid.cell_count {
      point = grid.center(cell)
      expect floor.is_floor(point)
        == (visit.area_at(storey.level, point) is some(area) and reached.has(area))
    }

    for (level, point, door) in visit.thresholds(reached) {
      if level == storey.level { expect floor.is_floor(point) == (door != "secret door") }
    }

    expect storey.doors.all(it => it.kind == :plain)
  }

  expect theirs.storeys.sum(it => it.doors.size) == visit.doors_passed(reached)
  signs = List
    .filled_by(whole.signs.size, i => i)
    .filter(i => visit.is_among(mine.chambers.size + i, reached))
  expect theirs.signs.map(it => it.at) == signs.map(i => whole.signs[i].at)
  wheels = List
    .filled_by(whole.wheels.size, i => i)
    .filter(i => visit.shaft_ends(i).all(it => it.beyond is some(area) and reached.has(area)))
  expect theirs.wheels.map(it => (it.at, it.levels))
    == wheels.map(i => (whole.wheels[i].at, whole.wheels[i].levels))

  visited = List.filled_by(mine.chambers.size, i => i).filter(i => visit.is_among(i, reached))
  for level in 0..plan.level_count {
    chambers = visited.count(i => mine.chambers[i].level == level)
    expect depths.dug_on(mine, level, sight).words() == summed_up(theirs, level, chambers)
  }
}

// What a level's button should say, going by a picture that has this many chambers on it.
fn summed_up(picture: Picture, level: Level, chambers: Int) -> Text {
  match chambers {
    0 => if picture.storeys.any(it => it.level == level) { "Tunnels only" } else { "Solid rock" }
    1 => "1 chamber"
    else => "{chambers} chambers"
  }
}

test "each depth button says what's in the picture of its level" {
  set_time_limit(5m)
  mine = random_mine(each(0..mine_count))
  for level in 0..plan.level_count {
    alone = Picture(mine, [level])
    expect depths.dug_on(mine, level, :everything).words()
      == summed_up(alone, level, alone.numbers.size)
  }
}

// A wall within this distance of the edge of a higher floor may be drawn either way.
const doubt = 8.0

fn is_deep_under(floor: Reading, point: Point) -> Bool {
  surroundings(point).all(it => floor.is_floor(it))
}

fn is_near(floor: Reading, point: Point) -> Bool {
  surroundings(point).any(it => floor.is_floor(it))
}

fn surroundings(point: Point) -> List<Point> {
  List.filled_by(49, i => point + vec2(F64(i % 7 - 3), F64(i / 7 - 3)) * (doubt / 3.0))
}

test "a wall is dashed where a higher floor covers it, and nowhere else" {
  set_time_limit(5m)
  picture = Picture(random_mine(each(0..mine_count)), [0, 1, 2, 3])
  for i, storey in picture.storeys {
    above = picture.storeys[i + 1..].map(it => Reading(Storey { ..it, pillars: [] }))
    dashed = lines_in(storey.hidden_walls).flat_map(line => line)
    for point in dashed { expect above.any(floor => is_near(floor, point)) }
    for point in lines_in(storey.floor).flat_map(line => line) {
      is_landing = picture.wheels.any(wheel => (wheel.at - point).length() < 24.1)
      if not is_landing and above.any(floor => is_deep_under(floor, point)) {
        expect dashed.has(point)
      }
    }
  }
}

// How far a point is from a wheel's tag, which is 70 by 22.
fn gap_to_tag(tag: Point, point: Point) -> F64 {
  ((point - tag).map(length => length.abs()) - vec2(35.0, 11.0)).max(vec2(0.0, 0.0)).length()
}

test "every tag is on the sheet, and clear of the numbers, wheels, pillars and other tags" {
  set_time_limit(5m)
  picture = Picture(random_mine(each(0..mine_count)), [0, 1, 2, 3])
  discs = picture.numbers.map(it => (it.at, 15.0))
    + picture.wheels.map(it => (it.at, 15.0))
    + picture.storeys.flat_map(it => it.pillars.map(at => (at, 6.5)))
  for i, wheel in picture.wheels {
    tag = wheel.tag_at
    expect 35.0 <= tag.x <= F64(grid.width - 35) and 11.0 <= tag.y <= F64(grid.height - 11)
    for (at, radius) in discs { expect gap_to_tag(tag, at) >= radius }
    for other in picture.wheels[..i] {
      expect (other.tag_at.x - tag.x).abs() >= 70.0 or (other.tag_at.y - tag.y).abs() >= 22.0
    }
  }
}

test "the random mines have plenty to check" {
  set_time_limit(5m)
  sample = List.filled_by(10, seed => random_mine(seed))
  expect sample.sum(mine => Key(mine).chambers.sum(it => named_in(it.lines).size)) > 30
  expect sample.sum(mine => mine.pillars.sum(level => level.size)) > 30
}

test "the mines at the edges have entrances on every side, and chambers on every level" {
  set_time_limit(5m)
  sample = List.filled_by(4, i => random_mine(inland_count + i))
  expect Set.of(sample.flat_map(mine => mine.entrances.map(it => it.side))).size == 4
  expect Set.of(sample.flat_map(mine => mine.chambers.map(it => it.level))).size == 4
}

test "the random mines' keys say every kind of thing" {
  set_time_limit(5m)
  mines = List.filled_by(mine_count - inland_count, i => random_mine(inland_count + i))
  keys = mines.map(mine => Key(mine)) + List.filled_by(mines.size, i => {
    openings = random_doors(mines[i], inland_count + i)
    Key(mines[i], openings: openings, sight: Sight(mines[i], openings, none))
  })

  text = keys.map(it => handout.text(Document(plan.Plan {}), it)).join("")
  phrases: List<Text> = [
    "Dead end",
    "Straight into",
    "(up to",
    "(down to",
    "to a dead end)",
    "this room's",
    "Up to level",
    "Down to level IV",
    "entrance b",
    "NNE:",
    " 2: ",
    "No exits.",
    "Not connected to chamber 1.",
    "Door, dead end",
    "Locked door, straight into",
    "Secret door, tunnel",
    "[door]",
    "[locked door])",
    "[secret door]",
    "Hidden from the players.",
  ]
  expect phrases.filter(phrase => not text.contains(phrase)) == []
}
