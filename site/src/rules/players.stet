// Where the players start, and what they may see from there.
import ./doors { Opening }
import ./mine { Mine }
import ./rooms { Chamber, Tag }
import ./walking { Area, area_of, explore, is_reach_of }

// The position of the chamber that they start in, if there are any.
pub fn start_in(chambers: [Chamber], chosen: Tag?) -> Size? {
  claim (result is none) == chambers.is_empty()
  claim if result is some(i) {
    if chosen is some(tag) and chambers.any(it => it.tags.has(tag)) {
      chambers[i].tags.has(tag)
    } else {
      i == 0
    }
  }

  if chambers.is_empty() { return none }
  tag = chosen else return 0
  chambers.find_where(it => it.tags.has(tag)) else 0
}

// What the players may see. The key and their copy both go by this.
pub type Sight = everything | only(Set<Area>)

pub fn Sight.new(mine: Mine, openings: [Opening], chosen: Tag?) -> Sight {
  claim match (start_in(mine.chambers, chosen), result) {
    (none, :everything) => true
    (some(i), :only(areas)) => is_reach_of(mine, openings, area_of(mine.chambers[i]), areas)
    else => false
  }

  start = start_in(mine.chambers, chosen) else return :everything
  :only(explore(mine, openings, area_of(mine.chambers[start])))
}

pub fn Sight.has(self, area: Area) -> Bool {
  match self {
    :everything => true
    :only(areas) => areas.has(area)
  }
}
