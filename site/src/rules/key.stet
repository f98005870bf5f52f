// Puts the mine's exits into words.
import ./doorways { Doorway }
import ./exits { Reach }
import ./grid { Cell, Point, center }
import ./mine { Mine }
import ./names { capitalized, listed, numeral, shaft_letter }
import ./plan { Level }
import ./rooms { Chamber, Tag }

// Where a line of the key leads: the first step beyond the exit.
pub data Lead { level: Level, cell: Cell }

// One line of the key, such as "NE" and "Tunnel to 2 and 3".
pub data Line { key label: Text, words: Text, lead: Lead }

pub data ChamberEntry {
  number: Int,
  inside: Lead,
  tags: List<Tag>,
  size: Text,
  // Nobody can get here from chamber 1.
  is_cut_off: Bool,
  lines: List<Line>,
}

pub fn ChamberEntry.measurements(self) -> Text { "Level {numeral(@inside.level)} · {@size}" }

pub fn ChamberEntry.caution(self) -> Str? {
  if @lines.is_empty() { return "No exits." }
  if @is_cut_off { "Not connected to chamber 1." } else { none }
}

pub data Entry { key title: Text, lines: List<Line> }

pub data Key { chambers: List<ChamberEntry>, shafts: List<Entry>, entrances: List<Entry> }

pub fn Key.new(mine: Mine) -> Key {
  joined = if mine.chambers.is_empty() { Set() } else { mine.reachable_from(mine.chambers[0]) }
  chambers = List.filled_by(mine.chambers.size, i => {
    chamber = mine.chambers[i]
    (across, down) = chamber.feet()
    ChamberEntry {
      number: i + 1,
      inside: Lead { level: chamber.level, cell: chamber.seed },
      tags: chamber.tags,
      size: "{across} × {down} ft",
      is_cut_off: not joined.has(:room(chamber.level, chamber.seed)),
      lines: exit_lines(mine, chamber.level, chamber.seed, center(chamber.heart)),
    }
  })

  Key {
    chambers,
    shafts: List.filled_by(mine.workings.shafts.size, i => shaft_entry(mine, i)),
    entrances: List.filled_by(mine.entrances.size, i => entrance_entry(mine, i)),
  }
}

// Such as "7 chambers · 2 shafts · 1 entrance".
pub fn Key.tally(self) -> Text {
  [
    @chambers.size.with_noun("chamber", "chambers"),
    @shafts.size.with_noun("shaft", "shafts"),
    @entrances.size.with_noun("entrance", "entrances"),
  ].join(" · ")
}

data Door { doorway: Doorway, beyond: Reach, bearing: F64 }

// The doorways go clockwise from north, and the shafts come after them.
fn exit_lines(mine: Mine, level: Level, room: Cell, heart: Point) -> List<Line> {
  var doors = List<Door>(), shaft_lines = List<Line>()
  for exit in mine.workings.exits(level, room) {
    match exit.way {
      :doorway(doorway) => {
        middle = rooms.average(doorway.sills.map(sill => sill.inside))
        doors.push(Door { doorway, beyond: exit.beyond, bearing: names.bearing(heart, middle) })
      }
      :shaft(index) => shaft_lines.push(shaft_line(mine, level, index, exit.beyond))
    }
  }

  doors.sort_by(door => (door.bearing + 22.5).floor_mod(360.0).to_int_clamped(0, 360))
  door_lines(mine, room, doors) + shaft_lines
}

fn door_lines(mine: Mine, room: Cell, doors: [Door]) -> List<Line> {
  labels = names.compass_points(doors.map(door => door.bearing))
  List.filled_by(doors.size, i => {
    Door { doorway, beyond, .. } = doors[i]
    var onward = room_names(mine, beyond.level, beyond.rooms.filter(other => other != room))
    for index in beyond.shafts { onward.push(shaft_and_beyond(mine, beyond.level, index)) }

    // A tunnel may come back to this room. A way back through another room isn't listed.
    lead = Lead { level: beyond.level, cell: doorway.sills[0].outside() }
    for j, other in doors {
      if j != i and other.doorway.to == doorway.to and is_tunnel(mine, lead) {
        onward.push("this room's {labels[j]} exit")
      }
    }

    Line { label: labels[i], words: capitalized(passage(mine, lead, onward)), lead }
  })
}

fn shaft_line(mine: Mine, level: Level, index: Size, beyond: Reach) -> Line {
  lead = Lead { level: beyond.level, cell: mine.workings.shafts[index].cell }
  climb = "{capitalized(direction(level, beyond.level))} to level {numeral(beyond.level)}"
  words = "{climb}: {passage(mine, lead, from_landing(mine, index, beyond))}"
  Line { label: "Shaft {shaft_letter(index)}", words, lead }
}

fn shaft_entry(mine: Mine, index: Size) -> Entry {
  shaft = mine.workings.shafts[index]
  lines = [shaft.upper, shaft.lower].map(level => {
    lead = Lead { level, cell: shaft.cell }
    onward = from_landing(mine, index, mine.workings.reach(level, shaft.cell))
    Line { label: "Level {numeral(level)}", words: capitalized(passage(mine, lead, onward)), lead }
  })

  Entry { title: "Shaft {shaft_letter(index)}", lines }
}

fn entrance_entry(mine: Mine, index: Size) -> Entry {
  entrance = mine.entrances[index]

  // Its bearings are taken from outside, where someone would stand to go in.
  outside = grid.beyond(entrance.middle, entrance.side, 100.0)
  Entry {
    title: "{capitalized(names.entrance_name(mine.entrances, index))}, level {numeral(entrance.level)}",
    lines: exit_lines(mine, entrance.level, entrance.seed, outside),
  }
}

fn passage(mine: Mine, lead: Lead, onward: [Text]) -> Text {
  if onward.is_empty() { return "dead end" }
  if is_tunnel(mine, lead) {
    "tunnel to {listed(onward)}"
  } else {
    "straight into {listed(onward)}"
  }
}

fn is_tunnel(mine: Mine, lead: Lead) -> Bool { mine.layer(lead.level).ground(lead.cell) == :tunnel }

// Such as "shaft A (down to 5 and 6)".
fn shaft_and_beyond(mine: Mine, level: Level, index: Size) -> Text {
  beyond = mine.workings.by_shaft(level, index).beyond
  onward = from_landing(mine, index, beyond)
  ends = if onward.is_empty() { "a dead end" } else { listed(onward) }
  "shaft {shaft_letter(index)} ({direction(level, beyond.level)} to {ends})"
}

// The places that someone can walk to after stepping out of a shaft.
fn from_landing(mine: Mine, index: Size, reach: Reach) -> List<Text> {
  other_shafts = reach.shafts.filter(other => other != index)
  room_names(mine, reach.level, reach.rooms) + other_shafts.map(i => "shaft {shaft_letter(i)}")
}

// The chambers' numbers in order, and then the entrances.
fn room_names(mine: Mine, level: Level, seeds: [Cell]) -> List<Text> {
  var found = List<Text>()
  for i, chamber in mine.chambers {
    if chamber.level == level and seeds.has(chamber.seed) { found.push("{i + 1}") }
  }

  for i, entrance in mine.entrances {
    if entrance.level == level and seeds.has(entrance.seed) {
      found.push("the {names.entrance_name(mine.entrances, i)}")
    }
  }

  found
}

fn direction(from: Level, to: Level) -> Str {
  if to > from { "down" } else { "up" }
}
