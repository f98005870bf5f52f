// The changes that can be made to a plan, and which one a click asks for.
import ./carving { landing_radius }
import ./doors { Kind, Opening }
import ./grid { Point, center, gap }
import ./mine { Mine }
import ./names { numeral, shaft_letter }
import ./pillars
import ./plan { Footing, Level, Plan, Shaft, Stroke, level_count }

pub type Move =
  | draw(Stroke)
  | sink(Shaft)
  | cap(Shaft)
  | raise(Footing)
  | fell(Footing)
  // The opening has the door that it's to be left with, if any.
  | hang(Opening)
  | refuse(Text)

// In cells, how far a shaft has to be from another and from the sheet's edge, for its wheel to fit.
const shaft_spacing = 9
const shaft_inset = 6

pub fn make(edit drawn: Plan, move: Move) {
  // A stroke on the sheet is added after those that are there, and moves no pillar.
  claim if move is :draw(stroke) {
    is_on_sheet = stroke.route().any(point => is_near_sheet(point, stroke.bore.radius))
    identical(
      drawn.strokes,
      if is_on_sheet { old drawn.strokes + [stroke] } else { old drawn.strokes },
    )
      and drawn.raised == old drawn.raised
      and drawn.felled == old drawn.felled
  }

  // It sinks no shaft, and only takes one away by backfilling one of that shaft's own levels.
  claim if move is :draw(stroke) {
    (every shaft in drawn.shafts { (old drawn.shafts).has(shaft) })
      and every shaft in old drawn.shafts {
        drawn.shafts.has(shaft)
          or (stroke.work == :backfill
            and (shaft.upper == stroke.level or shaft.lower == stroke.level))
      }
  }

  // Nothing else digs or fills.
  claim move is :draw(_) or identical(drawn.strokes, old drawn.strokes)

  match move {
    :draw(stroke) => {
      line = stroke.route()
      if not line.any(point => is_near_sheet(point, stroke.bore.radius)) { return }
      if stroke.work == :backfill {
        drawn.shafts.retain(shaft => not buries(stroke, line, shaft))
      }

      drawn.strokes.push(stroke)
    }
    :sink(shaft) => drawn.shafts.push(shaft)
    :cap(shaft) => drawn.shafts.retain(other => other != shaft)
    :raise(footing) => drawn.raised.push(footing)
    :fell(footing) => {
      drawn.raised.retain(other => other != footing)
      drawn.felled.push(footing)
    }
    // Doors are kept beside the plan, so hanging one needs no new survey.
    :hang(_) | :refuse(_) => {}
  }
}

fn is_near_sheet(point: Point, reach: F64) -> Bool {
  -reach < point.x < F64(grid.width) + reach and -reach < point.y < F64(grid.height) + reach
}

fn buries(backfill: Stroke, line: [Point], shaft: Shaft) -> Bool {
  shaft.opens_on(backfill.level)
    and line.any(point => (point - center(shaft.cell)).length() <= backfill.bore.radius + 4.0)
}

// A click on a wheel caps its shaft, and a click anywhere else sinks one.
pub fn with_shaft_tool(mine: Mine, level: Level, point: Point) -> Move {
  // It's sunk from this level. If others have floor at the spot, it goes to the nearest of those.
  claim if result is :sink(shaft) {
    far = shaft.other_end(level)
    shaft.cell == grid.nearest_cell(point) and shaft.opens_on(level) and every other: Level {
      if other != level and mine.layer(other).is_floor(shaft.cell) {
        mine.layer(far).is_floor(shaft.cell) and (far - level).abs() <= (other - level).abs()
      }
    }
  }

  cell = grid.nearest_cell(point)
  shafts = mine.workings.shafts
  under = shafts.first_where(
    it => it.opens_on(level) and (center(it.cell) - point).length() <= landing_radius
  )
  if under is some(shaft) { return :cap(shaft) }

  if shafts.find_where(it => gap(it.cell, cell) < shaft_spacing) is some(i) {
    levels = "{numeral(shafts[i].upper)} and {numeral(shafts[i].lower)}"
    return :refuse("That's too close to shaft {shaft_letter(i)}, which joins levels {levels}.")
  }

  if grid.gap_to_edge(cell) < shaft_inset {
    return :refuse("That's too close to the edge for a shaft.")
  }

  other = far_level(mine, level, cell)
  :sink(Shaft { cell, upper: min(level, other), lower: max(level, other) })
}

// The nearest other level that has floor here, or else close by, or else just the nearest. A tie
// goes downward.
fn far_level(mine: Mine, level: Level, cell: grid.Cell) -> Level {
  others = List.filled_by(level_count, other => Level(other)).filter(other => other != level)
  others.min_by(other => {
    (is_rock, is_far_off) =
      (not mine.layer(other).is_floor(cell), not is_dug_near(mine, other, cell))
    (is_rock, is_far_off, (other - level).abs(), other < level)
  }) else panic("there's more than one level")
}

// Whether a landing here would break into something.
fn is_dug_near(mine: Mine, level: Level, cell: grid.Cell) -> Bool {
  mine.layer(level).is_floor(cell)
    or grid.Side.all.any(
      side => mine.layer(level).is_floor(grid.nearest_cell(grid.beyond(cell, side, 15.0)))
    )
}

// A click on a pillar takes it away, and a click anywhere else adds one if it may stand there.
pub fn with_pillar_tool(mine: Mine, level: Level, point: Point) -> Move {
  cell = grid.nearest_cell(point)
  standing = mine.pillars[level]
  if standing.first_where(pillar => gap(pillar, cell) <= pillars.girth + 1) is some(pillar) {
    return :fell(Footing { level, cell: pillar })
  }

  obstacle =
    pillars.obstacle(mine.layer(level), standing, cell) else return :raise(Footing { level, cell })
  :refuse(match obstacle {
    :no_chamber => "There's no chamber there on level {numeral(level)}."
    :doorway => "A pillar there would be in the way of a doorway."
    :shaft => "A pillar there would be in the way of a shaft."
    :wall => "There wouldn't be room to walk between that pillar and the wall."
    :pillar => "There wouldn't be room to walk between that pillar and the next."
  })
}

// In map units, how near to a doorway a click has to be. The arrow keys can always get this close.
const door_reach = 15.0

// A click on a doorway hangs a door of this kind there, or takes it away if it's there already.
pub fn with_door_tool(openings: [Opening], level: Level, kind: Kind, point: Point) -> Move {
  near = openings.filter(it => it.distance_to(point) <= door_reach)
  if near.filter(it => it.level == level).min_by(it => it.distance_to(point)) is some(opening) {
    return :hang(Opening { ..opening, door: if opening.door == kind { none } else { kind } })
  }

  :refuse(match near.first() {
    some(other) =>
      "That doorway is on level {numeral(other.level)}, and you're on level {numeral(level)}."
    none => "There's no chamber's doorway there on level {numeral(level)}."
  })
}
