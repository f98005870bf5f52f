// Finds room on the map for chambers' numbers, winding wheels and the names of entrances.
import vectors { vec2 }
import ../rules/grid { Cell, Point, center }
import ../rules/mine { Mine }
import ../rules/names
import ../rules/plan { Level, Shaft }
import ../rules/rooms { Entrance }
import ./scene { Scene }

pub data Number { key number: Int, level: Level, at: Point, is_hidden: Bool }

pub data Wheel { letter: Text, levels: Text, at: Point, tag_at: Point, is_hidden: Bool }

// It's written in the margin, along the sheet's edge. Its arrow points to `at`, and its words have
// moved clockwise from there by `shift`.
pub data Sign { words: Text, level: Level, at: Point, side: grid.Side, shift: F64 = 0.0 }

// About how much of the edge its words take up, with a little room on each side.
pub fn Sign.width(self) -> F64 { 11.0 + 7.0 * F64(@words.size) }

// How much a label at this point would crowd the others, each of which wants this much room.
fn crowding(point: Point, others: [Point], room: F64) -> F64 {
  others.sum(other => max(0.0, room - (point - other).length()))
}

fn shaft_points(scene: Scene) -> List<Point> {
  scene.shafts
    .filter(shaft => scene.levels.any(level => shaft.opens_on(level)))
    .map(shaft => center(shaft.cell))
}

fn pillar_points(scene: Scene, levels: [Level]) -> List<Point> {
  levels.flat_map(level => scene.pillars[level].map(center))
}

// Labels keep off every step of a doorway that has a door.
fn door_points(scene: Scene) -> List<Point> {
  scene.openings
    .filter(it => it.door is not none and scene.levels.has(it.level))
    .flat_map(it => it.doorway.sills.map(sill => sill.point()))
}

// A number goes as near to its chamber's heart as it can, in sight and clear of other things.
pub fn place_numbers(scene: Scene, mine: Mine) -> List<Number> {
  claim are_numbers_of(mine, scene.levels, result)

  var numbers = List<Number>(), taken = shaft_points(scene)
  all_doors = door_points(scene)
  for i, chamber in mine.chambers {
    invariant numbers.all_distinct(it => it.number)
    invariant every it in numbers {
      it.number <= i and scene.levels.has(it.level) and is_in_its_chamber(mine, it)
    }

    if not scene.levels.has(chamber.level) { continue }

    pillars = pillar_points(scene, scene.levels.filter(level => level <= chamber.level))
    doors = all_doors.filter(it => grid.gap(grid.nearest_cell(it), chamber.heart) <= 25)
    candidates = chamber.cells.filter(cell => grid.gap(cell, chamber.heart) <= 20)
    best = candidates.min_by(cell => {
      point = center(cell)
      (point - center(chamber.heart)).length()
        + 10.0 * (crowding(point, taken, 38.0) + crowding(point, pillars, 26.0))
        + 10.0 * crowding(point, doors, 22.0)
        + 30.0 * F64(blocked_corners(scene, chamber.level, cell))
    }) else chamber.heart

    taken.push(center(best))
    numbers.push(Number {
      number: i + 1,
      level: chamber.level,
      at: center(best),
      is_hidden: scene.is_covered(chamber.level, best),
    })
  }

  numbers
}

// How many of the points round a number here wouldn't be on chamber floor that's in sight.
fn blocked_corners(scene: Scene, level: Level, cell: Cell) -> Int {
  compass_rose.count(toward => {
    corner = grid.nearest_cell(center(cell) + toward * 18.0)
    scene.floors[level].ground(corner) != :chamber or scene.is_covered(level, corner)
  })
}

const compass_rose: List<Point> = [
  vec2(0.0, -1.0), vec2(0.0, 1.0), vec2(1.0, 0.0), vec2(-1.0, 0.0),
  vec2(0.7, -0.7), vec2(-0.7, -0.7), vec2(0.7, 0.7), vec2(-0.7, 0.7),
]

pub fn place_wheels(scene: Scene, numbers: [Point]) -> List<Wheel> {
  claim are_wheels_of(scene.shafts, scene.levels, result)
  claim scene.is_lettered or every wheel in result { wheel.letter == "" }

  var wheels = List<Wheel>(), marks = round_marks(scene, numbers)
  for i, shaft in scene.shafts {
    invariant are_wheels_of(scene.shafts[..i], scene.levels, wheels)

    top = scene.levels.filter(level => shaft.opens_on(level)).min() else continue
    tag_at = tag_point(scene, center(shaft.cell), marks)
    marks.push(Mark { at: tag_at, half_size: tag_half_size })
    wheels.push(Wheel {
      letter: if scene.is_lettered { names.shaft_letter(i) } else { "" },
      levels: "{names.numeral(shaft.upper)}–{names.numeral(shaft.lower)}",
      at: center(shaft.cell),
      tag_at,
      is_hidden: scene.is_covered(top, shaft.cell),
    })
  }

  wheels
}

// Something that's drawn on the map: a box, widened all round by `radius`.
data Mark { at: Point, half_size: Point = vec2(0.0, 0.0), radius: F64 = 1.0 }

const tag_half_size = vec2(35.0, 11.0)

fn round_marks(scene: Scene, numbers: [Point]) -> List<Mark> {
  pillars = pillar_points(scene, scene.levels)
  (shaft_points(scene) + numbers).map(at => Mark { at, radius: 15.5 })
    + pillars.map(at => Mark { at, radius: 7.0 })
    + door_points(scene).map(at => Mark { at, radius: 10.0 })
}

fn Mark.is_touched_by(self, tag: Point) -> Bool {
  apart = (tag - @at).map(length => length.abs()) - @half_size - tag_half_size
  apart.max(vec2(0.0, 0.0)).length() < @radius
}

// A wheel's tag goes as near to it as it can without touching another mark or leaving the sheet.
// Among such places, it prefers rock.
fn tag_point(scene: Scene, wheel: Point, marks: [Mark]) -> Point {
  last_on_sheet = vec2(F64(grid.width), F64(grid.height)) - tag_half_size
  for step in 0..12 {
    reach = vec2(58.0, 37.0) + vec2(1.0, 1.0) * (10.0 * F64(step))
    clear = compass_rose
      .map(toward => wheel + toward.times(reach))
      .filter(
        point => point == point.max(tag_half_size).min(last_on_sheet)
          and not marks.any(mark => mark.is_touched_by(point))
      )
    if clear.min_by(point => floor_under_tag(scene, point)) is some(best) { return best }
  }

  // It has to cover something, so it stays close.
  wheel + vec2(0.0, if wheel.y < F64(grid.height / 2) { 37.0 } else { -37.0 })
}

fn floor_under_tag(scene: Scene, tag: Point) -> Int {
  [-28.0, -14.0, 0.0, 14.0, 28.0].count(x => scene.has_floor(grid.nearest_cell(tag + vec2(x, 0.0))))
}

// A sign with no room for its whole name has just its letter, or with no letters, one word.
pub fn place_signs(scene: Scene) -> List<Sign> {
  claim are_signs_of(scene.entrances, scene.levels, result)

  entrances = scene.entrances
  var signs = List<Sign>()
  for i, entrance in entrances {
    invariant are_signs_of(entrances[..i], scene.levels, signs)

    if not scene.levels.has(entrance.level) { continue }

    (side, at) = (entrance.side, center(entrance.middle))
    is_crowded =
      entrances.count(it => it.side == side and (center(it.middle) - at).length() < 130.0) > 1
    words = match (names.entrance_letter(entrances, i), scene.is_lettered) {
      (some(letter), true) if is_crowded => letter
      (_, true) => names.capitalized(names.entrance_name(entrances, i))
      (_, false) if is_crowded => "Entrance"
      (_, false) => names.capitalized("{side.name} entrance")
    }

    signs.push(Sign { words, level: entrance.level, at, side })
  }

  var shifts = List.filled(signs.size, 0.0)
  for side in grid.Side.all { spread_along(side, signs, edit shifts) }
  List.filled_by(signs.size, i => Sign { ..signs[i], shift: shifts[i] })
}

// Moves the words on one side clear of each other and of the corners. They keep the order of their
// entrances, so no arrows cross. If there are too many to fit, they overlap evenly.
fn spread_along(side: grid.Side, signs: [Sign], edit shifts: List<F64>) {
  row = List
    .filled_by(signs.size, i => i)
    .filter(i => signs[i].side == side)
    .sorted_by(i => along_edge(signs[i]).to_int_clamped())
  length = F64(if side is :north | :south { grid.width } else { grid.height })
  squeeze = length / max(length, row.sum(i => signs[i].width()))

  var used = 0.0, still_needed = squeeze * row.sum(i => signs[i].width())
  for i in row {
    (wanted, width) = (along_edge(signs[i]), squeeze * signs[i].width())
    start = min(max(wanted - width / 2.0, used), length - still_needed)
    shifts[i] = start + width / 2.0 - wanted
    used = start + width
    still_needed -= width
  }
}

// How far it is from the start of its side, going clockwise.
fn along_edge(sign: Sign) -> F64 {
  match sign.side {
    :north => sign.at.x
    :east => sign.at.y
    :south => F64(grid.width) - sign.at.x
    :west => F64(grid.height) - sign.at.y
  }
}

// Each chamber that's shown has its number once, on its own floor, and there are no other numbers.
pub spec fn are_numbers_of(mine: Mine, levels: [Level], numbers: [Number]) -> Bool {
  numbers.all_distinct(it => it.number)
    and (every it in numbers { levels.has(it.level) and is_in_its_chamber(mine, it) })
    and every i, chamber in mine.chambers {
      if levels.has(chamber.level) {
        any it in numbers { it.number == i + 1 }
      }
    }
}

spec fn is_in_its_chamber(mine: Mine, label: Number) -> Bool {
  mine.chambers.get(label.number - 1) is some(chamber)
    and label.level == chamber.level
    and any cell: Cell {
      mine.layer(chamber.level).region(cell) == chamber.seed and identical(label.at, center(cell))
    }
}

// There's a wheel on each shaft that opens on a level that's shown, and nowhere else.
pub spec fn are_wheels_of(shafts: [Shaft], levels: [Level], wheels: [Wheel]) -> Bool {
  shown = shafts.filter(shaft => levels.has(shaft.upper) or levels.has(shaft.lower))
  wheels.size == shown.size
    and every i, shaft in shown { identical(wheels[i].at, center(shaft.cell)) }
}

// Each entrance that's shown has a sign, whose arrow points at its `middle`, a cell of its own
// opening. There are no other signs.
pub spec fn are_signs_of(entrances: [Entrance], levels: [Level], signs: [Sign]) -> Bool {
  shown = entrances.filter(entrance => levels.has(entrance.level))
  signs.size == shown.size and every i, entrance in shown {
    identical(signs[i].at, center(entrance.middle))
      and signs[i].level == entrance.level
      and signs[i].side == entrance.side
  }
}
