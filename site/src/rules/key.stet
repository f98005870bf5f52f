// Puts the mine's exits into words.
import ./doors { Kind, Opening }
import ./doorways { Doorway }
import ./exits { Exit, Reach }
import ./grid { Cell, Point, center }
import ./mine { Mine }
import ./names { capitalized, listed, numeral, shaft_letter }
import ./places { Place, Stop }
import ./plan { Level }
import ./players { Sight }
import ./rooms { Chamber, Tag }
import ./walking { Area, area_of }

// Where a line of the key leads: the first step beyond the exit.
pub data Lead { level: Level, cell: Cell }

// One line of the key, such as "NE" and "Tunnel to 2 and 3". `onward` has the places that it names,
// and `door` is the one that it begins with.
pub data Line { key label: Text, words: Text, lead: Lead, onward: List<Place>, door: Kind? = none }

pub data ChamberEntry {
  number: Int,
  inside: Lead,
  tags: List<Tag>,
  size: Text,
  // Nobody can get here from chamber 1.
  is_cut_off: Bool,
  // It's left off the players' copy.
  is_hidden: Bool,
  lines: List<Line>,
}

pub fn ChamberEntry.measurements(self) -> Text { "Level {numeral(@inside.level)} · {@size}" }

pub fn ChamberEntry.caution(self) -> Str? {
  if @lines.is_empty() { return "No exits." }
  if @is_cut_off { "Not connected to chamber 1." } else { none }
}

pub const hidden_words = "Hidden from the players."

pub data Entry { key title: Text, lines: List<Line> }

pub data Key { chambers: List<ChamberEntry>, shafts: List<Entry>, entrances: List<Entry> }

pub fn Key.new(mine: Mine, openings: [Opening] = [], sight: Sight = :everything) -> Key {
  // Each chamber has one entry, numbered from 1, with a line for each of its exits.
  claim result.chambers.size == mine.chambers.size
  claim every i, chamber in mine.chambers {
    entry = result.chambers[i]
    entry.number == i + 1
      and entry.inside == Lead { level: chamber.level, cell: chamber.seed }
      and entry.tags == chamber.tags
      and entry.is_hidden == not sight.has(area_of(chamber))
      and are_lines_for(mine, openings, chamber.level, chamber.seed, entry.lines)
  }

  // So has each entrance.
  claim result.entrances.size == mine.entrances.size
  claim every i, entrance in mine.entrances {
    are_lines_for(mine, openings, entrance.level, entrance.seed, result.entrances[i].lines)
  }

  // Each shaft has one entry, with a line for each of its ends.
  claim result.shafts.size == mine.workings.shafts.size
  claim every i, shaft in mine.workings.shafts {
    lines = result.shafts[i].lines
    lines.size == 2
      and is_landing_line(mine, i, mine.workings.reach(shaft.upper, shaft.cell), lines[0])
      and is_landing_line(mine, i, mine.workings.reach(shaft.lower, shaft.cell), lines[1])
  }

  // A door doesn't cut a chamber off, even if it's secret.
  joined = if mine.chambers.first() is some(first) {
    walking.explore(mine, [], area_of(first))
  } else {
    Set()
  }

  guide = Guide { mine, openings }
  chambers = List.filled_by(mine.chambers.size, i => {
    chamber = mine.chambers[i]
    (across, down) = chamber.feet()
    ChamberEntry {
      number: i + 1,
      inside: Lead { level: chamber.level, cell: chamber.seed },
      tags: chamber.tags,
      size: "{across} × {down} ft",
      is_cut_off: not joined.has(area_of(chamber)),
      is_hidden: not sight.has(area_of(chamber)),
      lines: guide.exit_lines(area_of(chamber), center(chamber.heart)),
    }
  })

  Key {
    chambers,
    shafts: List.filled_by(mine.workings.shafts.size, i => guide.shaft_entry(i)),
    entrances: List.filled_by(mine.entrances.size, i => guide.entrance_entry(i)),
  }
}

// Such as "7 chambers · 2 shafts · 1 entrance".
pub fn Key.tally(self) -> Text {
  [
    @chambers.size.with_noun("chamber", "chambers"),
    @shafts.size.with_noun("shaft", "shafts"),
    @entrances.size.with_noun("entrance", "entrances"),
  ].join(" · ")
}

// Gives directions round one mine, with its doors.
data Guide { mine: read Mine, openings: [Opening] }

fn Guide.shaft_entry(self, index: Size) -> Entry {
  shaft = @mine.workings.shafts[index]
  lines = [shaft.upper, shaft.lower].map(level => {
    line = @landing_line(@mine.workings.by_shaft(shaft.other_end(level), index))
    Line { ..line, words: capitalized(line.words) }
  })

  Entry { title: "Shaft {shaft_letter(index)}", lines }
}

fn Guide.entrance_entry(self, index: Size) -> Entry {
  entrance = @mine.entrances[index]

  // Its bearings are taken from outside, where someone would stand to go in.
  outside = grid.beyond(entrance.middle, entrance.side, 100.0)
  Entry {
    title: "{capitalized(names.entrance_name(@mine.entrances, index))}, level {numeral(entrance.level)}",
    lines: @exit_lines(Area { level: entrance.level, seed: entrance.seed }, outside),
  }
}

// The doorways go clockwise from north, and the shafts come after them.
fn Guide.exit_lines(self, room: Area, heart: Point) -> List<Line> {
  claim are_lines_for(@mine, @openings, room.level, room.seed, result)

  ordered = @mine.workings.exits(room.level, room.seed).sorted_by(exit => rank(exit, heart))
  labels = names.compass_points(ordered.filter_map(exit => bearing_of(exit, heart)))
  List.filled_by(ordered.size, i => match ordered[i].way {
    :doorway(doorway) => @door_line(ordered[i], doorway, labels[i], @ways_back(ordered, labels, i))
    :shaft(index) => @shaft_line(ordered[i], index, room.level)
  })
}

fn bearing_of(exit: Exit, heart: Point) -> F64? {
  :doorway(doorway) = exit.way else return none
  names.bearing(heart, rooms.average(doorway.sills.map(sill => sill.inside)))
}

fn rank(exit: Exit, heart: Point) -> Int {
  bearing = bearing_of(exit, heart) else return 361
  (bearing + 22.5).floor_mod(360.0).to_int_clamped(0, 360)
}

// The room's other exits that open on the same tunnel. A way back through another room isn't one.
fn Guide.ways_back(self, ordered: [Exit], labels: [Text], index: Size) -> List<Text> {
  :doorway(doorway) = ordered[index].way else return []
  if not @is_tunnel(Lead { level: ordered[index].beyond.level, cell: doorway.to }) { return [] }

  var found = List<Text>()
  for i, exit in ordered {
    if i != index and exit.way is :doorway(other) and other.to == doorway.to {
      found.push("this room's {labels[i]} exit")
    }
  }

  found
}

fn Guide.door_line(self, exit: Exit, doorway: Doorway, label: Str, back: [Text]) -> Line {
  proved require exit.way == :doorway(doorway)
  claim is_line_for(@mine, @openings, doorway.from, exit, result)

  Outlook { lead, onward, named } = @look_through(exit)
  in_full = List.filled_by(onward.size, i => match onward[i] {
    :shaft(index) => "{named[i]} ({@along_shaft(lead.level, index)})"
    else => named[i]
  })

  door = doors.door_in(@openings, lead.level, doorway)
  way = @passage(lead, in_full + back)
  words = if door is some(kind) { "{kind.noun}, {way}" } else { way }
  Line { label, words: capitalized(words), lead, onward, door }
}

// Such as "down to 5 and 6".
fn Guide.along_shaft(self, from: Level, index: Size) -> Text {
  far_end = @look_through(@mine.workings.by_shaft(from, index))
  ends = if far_end.named.is_empty() { "a dead end" } else { listed(far_end.named) }
  "{direction(from, far_end.lead.level)} to {ends}"
}

fn Guide.shaft_line(self, exit: Exit, index: Size, from: Level) -> Line {
  proved require exit.way == :shaft(index)
  claim is_landing_line(@mine, index, exit.beyond, result)

  line = @landing_line(exit)
  climb = "{capitalized(direction(from, line.lead.level))} to level {numeral(line.lead.level)}"
  Line { ..line, label: "Shaft {shaft_letter(index)}", words: "{climb}: {line.words}" }
}

// Where someone can walk to after stepping out of a shaft.
fn Guide.landing_line(self, exit: Exit) -> Line {
  Outlook { lead, onward, named } = @look_through(exit)
  Line { label: "Level {numeral(lead.level)}", words: @passage(lead, named), lead, onward }
}

fn Guide.passage(self, lead: Lead, onward: [Text]) -> Text {
  if onward.is_empty() { return "dead end" }
  if @is_tunnel(lead) { "tunnel to {listed(onward)}" } else { "straight into {listed(onward)}" }
}

fn Guide.is_tunnel(self, lead: Lead) -> Bool {
  @mine.layer(lead.level).ground(lead.cell) == :tunnel
}

// The first step beyond an exit, the places that it leads to, and what each of them is called.
data Outlook { lead: Lead, onward: List<Place>, named: List<Text> }

fn Guide.look_through(self, exit: Exit) -> Outlook {
  level = exit.beyond.level
  (cell, start) = match exit.way {
    :doorway(it) => (it.sills[0].outside(), Stop.room(Area { level, seed: it.from }))
    :shaft(index) => (@mine.workings.shafts[index].cell, Stop.shaft(index))
  }

  lead = Lead { level, cell }
  onward = places.in_reach(@mine, exit.beyond, start)
  ways_in = @ways_in(exit, lead)
  Outlook { lead, named: onward.map(place => @name_of(place, ways_in)), onward }
}

// The chambers' doorways that someone may go in by, after taking this exit. There are none for a
// shaft that lands inside a chamber.
fn Guide.ways_in(self, exit: Exit, lead: Lead) -> List<Opening> {
  // An entrance's line may go straight into a chamber, and then only by its own doorway.
  if exit.way is :doorway(doorway) and not @is_tunnel(lead) {
    return @openings.filter(it => it.is_across(lead.level, doorway.sills[0].inside, lead.cell))
  }

  tunnel = @mine.layer(lead.level).region(lead.cell)
  @openings.filter(it => it.level == lead.level and it.doorway.to == tunnel)
}

// Such as "2" or "2 [locked door]".
fn Guide.name_of(self, place: Place, ways_in: [Opening]) -> Text {
  match place {
    :chamber(i) => {
      door = doors.easiest(ways_in.filter(it => it.doorway.from == @mine.chambers[i].seed))
      if door is some(kind) { "{i + 1} [{kind.noun}]" } else { "{i + 1}" }
    }
    :entrance(i) => "the {names.entrance_name(@mine.entrances, i)}"
    :shaft(i) => "shaft {shaft_letter(i)}"
  }
}

fn direction(from: Level, to: Level) -> Str {
  if to > from { "down" } else { "up" }
}

// There are as many lines as exits. Each exit has a line, and each line is about an exit.
pub spec fn are_lines_for(
  mine: Mine,
  openings: [Opening],
  level: Level,
  room: Cell,
  lines: [Line],
) -> Bool {
  ways_out = mine.workings.exits(level, room)
  lines.size == ways_out.size
    and (every exit in ways_out {
      any line in lines { is_line_for(mine, openings, room, exit, line) }
    })
    and every line in lines {
      any exit in ways_out { is_line_for(mine, openings, room, exit, line) }
    }
}

// The line points just beyond the exit, and has its door and just the places that it leads to.
spec fn is_line_for(mine: Mine, openings: [Opening], room: Cell, exit: Exit, line: Line) -> Bool {
  match exit.way {
    :doorway(doorway) => doorway.sills.size > 0
      and line.lead == Lead { level: exit.beyond.level, cell: doorway.sills[0].outside() }
      and line.door == doors.door_in(openings, exit.beyond.level, doorway)
      and places.are_in_reach(
        mine,
        exit.beyond,
        :room(Area { level: exit.beyond.level, seed: room }),
        line.onward,
      )
    :shaft(index) => is_landing_line(mine, index, exit.beyond, line)
  }
}

spec fn is_landing_line(mine: Mine, index: Size, reach: Reach, line: Line) -> Bool {
  index < mine.workings.shafts.size
    and line.door is none
    and line.lead == Lead { level: reach.level, cell: mine.workings.shafts[index].cell }
    and places.are_in_reach(mine, reach, :shaft(index), line.onward)
}
