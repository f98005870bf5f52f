// Turns what's beyond an exit into the places that the key names.
import ./exits { Reach }
import ./grid { Cell }
import ./mine { Mine }
import ./plan { Level }
import ./walking { Area, area_of }

// Each goes by its position in the mine's list, from which it gets its number or letter.
pub type Place = chamber(Size) | entrance(Size) | shaft(Size)

// A chamber or an entrance, or a shaft by its position in the plan.
pub type Stop = room(Area) | shaft(Size)

// The chambers come first, then the entrances and then the shafts. Where one set out is left out.
pub fn in_reach(mine: Mine, reach: Reach, start: Stop) -> List<Place> {
  claim are_in_reach(mine, reach, start, result)

  var found = List<Place>()
  for i, it in mine.chambers {
    invariant found.all_distinct(place => place) and every place: Place {
      found.has(place) == (is_before(place, 0, i) and is_in_reach(mine, reach, start, place))
    }

    if is_arrival(reach, start, area_of(it)) { found.push(:chamber(i)) }
  }

  for i, it in mine.entrances {
    invariant found.all_distinct(place => place) and every place: Place {
      found.has(place) == (is_before(place, 1, i) and is_in_reach(mine, reach, start, place))
    }

    if is_arrival(reach, start, Area { level: it.level, seed: it.seed }) {
      found.push(:entrance(i))
    }
  }

  for i in 0..mine.workings.shafts.size {
    invariant found.all_distinct(place => place) and every place: Place {
      found.has(place) == (is_before(place, 2, i) and is_in_reach(mine, reach, start, place))
    }

    if reach.shafts.has(i) and start != :shaft(i) { found.push(:shaft(i)) }
  }

  found
}

fn is_arrival(reach: Reach, start: Stop, room: Area) -> Bool {
  room.level == reach.level and reach.rooms.has(room.seed) and start != :room(room)
}

// The list has each place that's in reach once, but for the start, and has no other.
pub spec fn are_in_reach(mine: Mine, reach: Reach, start: Stop, found: [Place]) -> Bool {
  found.all_distinct(place => place)
    and every place: Place { found.has(place) == is_in_reach(mine, reach, start, place) }
}

spec fn is_in_reach(mine: Mine, reach: Reach, start: Stop, place: Place) -> Bool {
  stop_at(mine, place) is some(stop) and stop != start and has_stop(reach, stop)
}

// Whether the search has passed this place, when it's at this position in this one of its lists.
spec fn is_before(place: Place, list: Int, position: Int) -> Bool {
  match place {
    :chamber(i) => list > 0 or i < position
    :entrance(i) => list > 1 or (list == 1 and i < position)
    :shaft(i) => list == 2 and i < position
  }
}

spec fn stop_at(mine: Mine, place: Place) -> Stop? {
  match place {
    :chamber(i) => if i < mine.chambers.size {
      Stop.room(Area { level: mine.chambers[i].level, seed: mine.chambers[i].seed })
    } else {
      none
    }
    :entrance(i) => if i < mine.entrances.size {
      Stop.room(Area { level: mine.entrances[i].level, seed: mine.entrances[i].seed })
    } else {
      none
    }
    :shaft(i) => if i < mine.workings.shafts.size { Stop.shaft(i) } else { none }
  }
}

spec fn has_stop(reach: Reach, stop: Stop) -> Bool {
  match stop {
    :room(area) => area.level == reach.level and reach.rooms.has(area.seed)
    :shaft(i) => reach.shafts.has(i)
  }
}

// No exit leads to a room that the key has no number or name for, and so would leave out.
pub proof fn rooms_have_names(mine: Mine, level: Level, start: Cell, reach: Reach, room: Cell) {
  require mine.workings.is_reach(level, start, reach) and reach.rooms.has(room)
  claim (any it in mine.chambers { it.level == level and it.seed == room })
    or any it in mine.entrances { it.level == level and it.seed == room }
}
