// The doors that hang in chambers' doorways. They change no floor, so the survey knows nothing of
// them.
import json { Json }
import ./doorways { Doorway, Sill }
import ./grid { Cell, Point }
import ./mine { Mine }
import ./plan { Level, level_count }
import ./rooms

// Each is harder to pass than the one before it.
pub table Kind | label: Str | noun: Str {
  plain        | "Plain"    | "door"
  locked       | "Locked"   | "locked door"
  secret       | "Secret"   | "secret door"
}

// A door as it's saved. It fills whichever chamber's doorway has this sill.
pub data Door { level: Level, sill: Sill, kind: Kind }

pub Door is Json

// A doorway out of a chamber, with its door if it has one. The map, the key and the players' copy
// all get their doors from these, so a saved door that's in no doorway is in none of them.
pub data Opening { level: Level, doorway: Doorway, door: Kind? }

pub fn openings(mine: Mine, doors: [Door]) -> List<Opening> {
  // Each is a real doorway out of a chamber, and has the hardest door that was saved in it.
  claim every it in result { it.is_dug_in(mine) and it.has_door_of(doors) }

  // No such doorway is left out.
  claim every level: Level { has_all_on(mine, level, result) }

  var found = List<Opening>()
  for level in 0..level_count {
    invariant every done in 0..level { has_all_on(mine, done, found) }

    layer = mine.layer(level)
    out_of_chambers = layer.doorways.filter(it => layer.ground(it.from) == :chamber)
    found.append(out_of_chambers.map(doorway => Opening(level, doorway, doors)))
  }

  found
}

fn Opening.new(level: Level, doorway: Doorway, doors: [Door]) -> Opening {
  claim result.level == level and result.doorway == doorway and result.has_door_of(doors)

  inside = doors.filter(it => it.level == level and doorway.sills.has(it.sill))
  Opening { level, doorway, door: hardest(inside.map(it => it.kind)) }
}

pub fn hardest(kinds: [Kind]) -> Kind? {
  claim (result is none) == kinds.is_empty()
  claim if result is some(winner) {
    kinds.has(winner) and every kind in kinds { is_at_least(result, kind) }
  }

  kinds.max_by(kind => Int(kind))
}

// The door that someone would choose among these ways, or none if they needn't pass one.
pub fn easiest(ways: [Opening]) -> Kind? {
  if ways.any(it => it.door is none) { return none }
  ways.filter_map(it => it.door).min_by(kind => Int(kind))
}

// The door in a doorway out of a chamber. Any other doorway has none.
pub fn door_in(all: [Opening], level: Level, doorway: Doorway) -> Kind? {
  claim if all.any(it => it.level == level and it.doorway == doorway) {
    any it in all {
      it.level == level and it.doorway == doorway and it.door == result
    }
  } else {
    result is none
  }

  (try all.first_where(it => it.level == level and it.doorway == doorway)).door
}

// Whether a step between these two cells, in either direction, goes through it.
pub fn Opening.is_across(self, level: Level, a: Cell, b: Cell) -> Bool {
  @level == level
    and @doorway.sills.any(
      sill => (sill.inside == a and sill.outside() == b)
        or (sill.inside == b and sill.outside() == a)
    )
}

// The doors to save, so that they'll be found in these openings again.
pub fn to_save(all: [Opening]) -> List<Door> {
  all.filter_map(it => it.door.map(kind => Door { level: it.level, sill: it.middle(), kind }))
}

// The doors to save once one opening has been given another door, or none.
pub fn rehang(all: [Opening], changed: Opening) -> List<Door> {
  to_save(all.map(it => {
    if it.level == changed.level and it.doorway == changed.doorway { changed } else { it }
  }))
}

pub fn Opening.middle(self) -> Sill {
  center = rooms.average(@doorway.sills.map(sill => sill.inside))
  @doorway.sills.min_by(sill => (sill.point() - center).length()) else panic("a doorway has a sill")
}

pub fn Opening.distance_to(self, point: Point) -> F64 {
  @doorway.sills.map(sill => (sill.point() - point).length()).min()
    else panic("a doorway has a sill")
}

pub spec fn Opening.is_dug_in(self, mine: Mine) -> Bool {
  layer = mine.layer(@level)
  layer.doorways.has(@doorway) and layer.ground(@doorway.from) == :chamber
}

spec fn has_all_on(mine: Mine, level: Level, all: [Opening]) -> Bool {
  every doorway in mine.layer(level).doorways {
    if mine.layer(level).ground(doorway.from) == :chamber {
      any it in all { it.level == level and it.doorway == doorway }
    }
  }
}

spec fn Opening.has_door_of(self, saved: [Door]) -> Bool {
  is_hardest = every it in saved {
    if it.level == @level and @doorway.sills.has(it.sill) { is_at_least(@door, it.kind) }
  }

  is_hardest
    and (@door is none or any it in saved {
      it.level == @level and @doorway.sills.has(it.sill) and @door == it.kind
    })
}

// There's a door, and it's of this kind or a harder one.
pub spec fn is_at_least(door: Kind?, kind: Kind) -> Bool {
  match kind {
    :plain => door is not none
    :locked => door == :locked or door == :secret
    :secret => door == :secret
  }
}
