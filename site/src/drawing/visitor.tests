// Writes a mine's key a second time, as someone would who had only the picture. It shares no code
// with the survey or the key. All that it's told is each chamber's heart, to take bearings from.
import vectors { vec2 }
import ../rules/grid { Point, Side }
import ../rules/plan { Level }
import ./labels { Sign }
import ./picture { Picture }
import ./reader { Paint, Patches, lines_in }

const numerals: List<Text> = ["I", "II", "III", "IV"]

// The floor is paced out this far at a time, which passes over slivers of paint along a wall.
const pace = 5

// One chamber, entrance or network of tunnels.
pub data Area { level: Level, patch: Int, paint: Paint }

// One pace from an area into another.
data Step { from: Area, to: Area, start: Point, end: Point }

// A chamber or an entrance, and where its bearings are taken from.
data Room { area: Area, name: Text, viewpoint: Point }

data Winch { letter: Text, upper: Area, lower: Area }

// A door, by its name and the points down the middle of its leaf.
data Door { level: Level, name: Text, spine: List<Point> }

// From the easiest way in to the hardest.
const door_names: List<Text> = ["", "door", "locked door", "secret door"]

// A line of the key, and the area that's just beyond its exit.
pub data Told { words: Text, beyond: Area? }

pub type Visit {
  floors: Map<Int, Patches> = Map(),
  spots: Map<Area, List<Point>> = Map(),
  steps: List<Step> = [],
  // The chambers come first, by their numbers.
  rooms: List<Room> = [],
  winches: List<Winch> = [],
  doors: List<Door> = [],
  // The name of the door that each step goes through, if it goes through one.
  shut: Map<(Level, Int, Int), Text> = Map(),
}

pub fn Visit.new(picture: Picture, hearts: [Point]) -> Visit {
  var visit = Visit {}
  for storey in picture.storeys {
    visit.floors[storey.level] = Patches(storey)
    visit.pace_out(storey.level)
    for leaf in storey.doors {
      name = if leaf.kind == :plain { "door" } else { "{leaf.kind.name} door" }
      visit.doors.push(Door {
        level: storey.level,
        name,
        spine: lines_in(leaf.outline).flat_map(it => spine(it)),
      })
    }
  }

  for it in picture.numbers {
    area = visit.area_at(it.level, it.at) else panic("a number is on rock")
    visit.rooms.push(Room { area, name: "{it.number}", viewpoint: hearts[it.number - 1] })
  }

  for room in copy visit.rooms { visit.try_doors(room.area) }

  for i in 0..picture.signs.size { visit.rooms.push(visit.entrance_at(picture.signs, i)) }

  for wheel in picture.wheels {
    ends = wheel.levels.split_text("–").list().map(numeral => {
      level = numerals.find(numeral) else panic("there's no such level")
      visit.area_at(level, wheel.at) else panic("a wheel is on rock")
    })

    visit.winches.push(Winch { letter: wheel.letter, upper: ends[0], lower: ends[1] })
  }

  visit
}

// A leaf's two ends are in the wall, unless it goes all the way round an island of tunnel.
fn spine(outline: [Point]) -> List<Point> {
  line = List.filled_by(outline.size / 2, i => outline[i].mix(outline[outline.size - 1 - i], 0.5))
  if (line[0] - line[line.size - 1]).length() < 0.2 { line } else { line[1..line.size - 1].list() }
}

// A door has to cross every step of its doorway, and a doorway can't have two.
fn Visit.try_doors(edit self, chamber: Area) {
  for doorway in @doorways(chamber) {
    across =
      @doors.filter(it => it.level == chamber.level and doorway.any(step => it.crosses(step)))
    door = across.first() else continue
    expect across.size == 1 and doorway.all(step => door.crosses(step))
    for step in doorway { @shut[step.place()] = door.name }
  }
}

fn Door.crosses(self, step: Step) -> Bool {
  @spine.any(
    point => (point - step.start).length() + (point - step.end).length() < F64(pace) + 0.02
  )
}

// It's the same from either direction.
fn Step.place(self) -> (Level, Int, Int) {
  (@from.level, (@start.x + @end.x).to_int_clamped(), (@start.y + @end.y).to_int_clamped())
}

fn Visit.door_at(self, step: Step) -> Text { @shut.get(step.place()) else "" }

// The doors that stand in a chamber's doorway.
pub fn Visit.doors_found(self) -> Int {
  @rooms
    .filter(room => room.area.paint == :chamber)
    .sum(room => @doorways(room.area).count(doorway => @door_at(doorway[0]) != ""))
}

// The plain and locked doors of the chambers in these areas.
pub fn Visit.doors_passed(self, areas: Set<Area>) -> Int {
  areas.keys()
    .filter(area => area.paint == :chamber)
    .sum(area => @doorways(area).count(doorway => @door_at(doorway[0]) is "door" | "locked door"))
}

// Everywhere that the players get to from the chamber at this position.
pub fn Visit.explore(self, start: Int) -> Set<Area> {
  @walk(@rooms[start].area, @steps.filter(it => @door_at(it) != "secret door"))
}

pub fn Visit.is_among(self, index: Int, areas: Set<Area>) -> Bool { areas.has(@rooms[index].area) }

// The middle of each step out of a chamber in these areas, with the name of its door.
pub fn Visit.thresholds(self, areas: Set<Area>) -> List<(Level, Point, Text)> {
  @steps
    .filter(it => it.from.paint == :chamber and areas.has(it.from) and areas.has(it.to))
    .map(it => (it.from.level, it.start.mix(it.end, 0.5), @door_at(it)))
}

pub fn Visit.area_at(self, level: Level, point: Point) -> Area? {
  if not (0.0 <= point.x <= F64(grid.width) and 0.0 <= point.y <= F64(grid.height)) { return none }
  floor = try @floors.get(level)
  patch = try floor.at(point)
  Area { level, patch, paint: floor.paint_of(patch) }
}

fn Visit.pace_out(edit self, level: Level) {
  for y in 0..=grid.height by pace {
    for x in 0..=grid.width by pace {
      start = vec2(F64(x), F64(y))
      from = @area_at(level, start) else continue
      @spots.get_or_insert(from, []).push(start)
      for (east, south) in [(0, -pace), (pace, 0), (0, pace), (-pace, 0)] {
        end = start + vec2(F64(east), F64(south))
        to = @area_at(level, end) else continue
        if to != from { @steps.push(Step { from, to, start, end }) }
      }
    }
  }
}

// A level's entrances are signed in reading order, and each is looked at from 25 feet outside.
fn Visit.entrance_at(self, signs: [Sign], index: Int) -> Room {
  sign = signs[index]
  entrances = @spots.keys().filter(it => it.level == sign.level and it.paint == :entrance)
  area = entrances[signs[..index].count(it => it.level == sign.level)]
  middle = @spots[area][@spots[area].size / 2]
  viewpoint = middle + outward(sign.side) * 100.0
  expect @area_at(sign.level, middle + outward(sign.side)) is none
  expect sign.at == middle

  is_letter = not sign.words.contains("entrance")
  name = if is_letter { "{sign.side.name} entrance {sign.words}" } else { sign.words.lower_ascii() }
  Room { area, name: "the {name}", viewpoint }
}

table outward(side: Side) -> Point {
  :north => vec2(0.0, -1.0)
  :east  => vec2(1.0, 0.0)
  :south => vec2(0.0, 1.0)
  :west  => vec2(-1.0, 0.0)
}

// How many numbers or signs each chamber and entrance has.
pub fn Visit.labels_per_room(self) -> List<Int> {
  @spots.keys().filter(it => it.paint != :tunnel).map(area => @rooms.count(it => it.area == area))
}

pub fn Visit.labels_in_tunnels(self) -> Int { @rooms.count(it => it.area.paint == :tunnel) }

// The lines for the chamber or entrance at this position among the rooms.
pub fn Visit.exits(self, index: Int) -> List<Told> {
  Room { area, viewpoint, .. } = @rooms[index]
  doors = @doorways(area).sorted_by(door => whole_degrees_from_nnw(toward(viewpoint, door)))
  labels = compass_labels(doors.map(door => toward(viewpoint, door)))
  var lines = List<Told>()
  for i, door in doors {
    beyond = door[0].to
    var onward = @rooms_from(beyond, except: area, entry: door)
    for winch in @winches_from(beyond) {
      far_end = winch.other_end(beyond)
      there = @from_landing(winch, far_end)
      ends = if there.is_empty() { "a dead end" } else { in_words(there) }
      onward.push(
        "shaft {winch.letter} ({if far_end == winch.lower { "down" } else { "up" }} to {ends})"
      )
    }

    for j, other in doors {
      if j != i and other[0].to == beyond and beyond.paint == :tunnel {
        onward.push("this room's {labels[j]} exit")
      }
    }

    own = if area.paint == :chamber and @door_at(door[0]) != "" {
      "{@door_at(door[0])}, "
    } else {
      ""
    }

    lines.push(Told { words: "{labels[i]}: {sentence(own + way(beyond, onward))}", beyond })
  }

  for winch in @winches.filter(it => it.upper == area or it.lower == area) {
    beyond = winch.other_end(area)
    climb = "{if area == winch.upper { "Down" } else { "Up" }} to level {numerals[beyond.level]}"
    words = "Shaft {winch.letter}: {climb}: {way(beyond, @from_landing(winch, beyond))}"
    lines.push(Told { words, beyond })
  }

  lines
}

pub fn Visit.shaft_title(self, index: Int) -> Text { "Shaft {@winches[index].letter}" }

pub fn Visit.shaft_ends(self, index: Int) -> List<Told> {
  winch = @winches[index]
  [winch.upper, winch.lower].map(end => Told {
    words: "Level {numerals[end.level]}: {sentence(way(end, @from_landing(winch, end)))}",
    beyond: end,
  })
}

pub fn Visit.entrance_title(self, index: Int) -> Text {
  "{sentence(@rooms[index].name["the ".size..])}, level {numerals[@rooms[index].area.level]}"
}

pub fn Visit.caution(self, index: Int) -> Text? {
  if @exits(index).is_empty() { return "No exits." }

  if @is_among(index, @walk(@rooms[0].area, @steps)) { none } else { "Not connected to chamber 1." }
}

fn Visit.walk(self, start: Area, steps: [Step]) -> Set<Area> {
  links = steps.map(it => (it.from, it.to))
    + @winches.flat_map(it => [(it.upper, it.lower), (it.lower, it.upper)])
  var reached = Set.of([start])
  while links.first_where(((from, to)) => reached.has(from) and not reached.has(to)) is some(link) {
    reached.add(link.1)
  }

  reached
}

// Each step crosses a short stretch of threshold, and a doorway is the stretches that meet end to
// end. They're in the reading order of their first steps.
fn Visit.doorways(self, room: Area) -> List<List<Step>> {
  var left = @steps.filter(it => it.from == room), found = List<List<Step>>()
  while not left.is_empty() {
    var door: List<Step> = [left.remove(0)]
    while left.find_where(step => door.any(it => it.to == step.to and it.meets(step))) is some(at) {
      door.push(left.remove(at))
    }

    found.push(door)
  }

  found
}

fn Step.meets(self, other: Step) -> Bool { @posts().any(post => other.posts().has(post)) }

fn Step.posts(self) -> List<Point> {
  half = (@end - @start) * 0.5
  [@start + half + vec2(half.y, half.x), @start + half - vec2(half.y, half.x)]
}

// A walk stops in the first room that it comes to. It got to `start` by the steps in `entry`.
fn Visit.rooms_from(self, start: Area, except: Area? = none, entry: [Step] = []) -> List<Text> {
  @rooms
    .filter(
      room => room.area != except
        and if start.paint == :tunnel {
          @steps.any(step => step.from == start and step.to == room.area)
        } else {
          room.area == start
        }
    )
    .map(room => {
      ways_in = if start.paint == :tunnel {
        @steps.filter(it => it.from == start and it.to == room.area)
      } else {
        entry.list()
      }

      easiest = door_names.first_where(name => ways_in.any(step => @door_at(step) == name)) else ""
      if room.area.paint == :chamber and easiest != "" {
        "{room.name} [{easiest}]"
      } else {
        room.name
      }
    })
}

fn Visit.winches_from(self, start: Area) -> List<Winch> {
  @winches.filter(it => start.paint == :tunnel and (it.upper == start or it.lower == start))
}

fn Visit.from_landing(self, winch: Winch, landing: Area) -> List<Text> {
  @rooms_from(landing)
    + @winches_from(landing).filter(it => it != winch).map(it => "shaft {it.letter}")
}

fn Winch.other_end(self, end: Area) -> Area {
  if end == @upper { @lower } else { @upper }
}

fn way(beyond: Area, places: [Text]) -> Text {
  if places.is_empty() { return "dead end" }
  "{if beyond.paint == :tunnel { "tunnel to" } else { "straight into" }} {in_words(places)}"
}

fn in_words(items: [Text]) -> Text {
  var words = ""
  for i, item in items {
    if i > 0 {
      words.add(if i == items.size - 1 { " and " } else { ", " })
    }

    words.add(item)
  }

  words
}

fn sentence(words: Str) -> Text { words[..1].upper_ascii() + words[1..] }

fn toward(viewpoint: Point, door: [Step]) -> Point {
  vec2(door.sum(it => it.start.x), door.sum(it => it.start.y)) * (1.0 / F64(door.size)) - viewpoint
}

// The list goes clockwise, and starts where "N" does.
fn whole_degrees_from_nnw(heading: Point) -> Int {
  (heading.y.atan2(heading.x).to_degrees() + 112.5).floor_mod(360.0).to_int_clamped()
}

// Each point of the compass, and a step that way. North is up the sheet.
const eight_points: List<(Text, Point)> = [
  ("N", vec2(0.0, -1.0)), ("E", vec2(1.0, 0.0)), ("S", vec2(0.0, 1.0)), ("W", vec2(-1.0, 0.0)),
  ("NE", vec2(1.0, -1.0)), ("SE", vec2(1.0, 1.0)), ("SW", vec2(-1.0, 1.0)),
  ("NW", vec2(-1.0, -1.0)),
]

const long = 1.0 + (2.0).sqrt()

const finer_points: List<(Text, Point)> = [
  ("NNE", vec2(1.0, -long)), ("ENE", vec2(long, -1.0)), ("ESE", vec2(long, 1.0)),
  ("SSE", vec2(1.0, long)), ("SSW", vec2(-1.0, long)), ("WSW", vec2(-long, 1.0)),
  ("WNW", vec2(-long, -1.0)), ("NNW", vec2(-1.0, -long)),
]

fn nearest_point(points: [(Text, Point)], heading: Point) -> Text {
  (points.max_by(it => it.1.normalize_or_zero().dot(heading)) else panic("there are points")).0
}

fn compass_labels(headings: [Point]) -> List<Text> {
  points = headings.map(heading => {
    rough = nearest_point(eight_points, heading)
    is_shared = headings.count(other => nearest_point(eight_points, other) == rough) > 1
    if is_shared { nearest_point(eight_points + finer_points, heading) } else { rough }
  })

  var so_far = Map<Text, Int>(), labels = List<Text>()
  for point in points {
    so_far.get_or_insert(point, 0) += 1
    labels.push(if points.count(it => it == point) > 1 { "{point} {so_far[point]}" } else { point })
  }

  labels
}
