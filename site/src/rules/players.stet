// Works out where the players can get to without finding a secret door.
import graph
import ./doors { Opening }
import ./grid { Cell }
import ./mine { Mine }
import ./plan { Level }
import ./rooms { Chamber, Tag }

// One chamber, entrance or network of tunnels, which goes by its region's seed.
pub data Area { level: Level, seed: Cell }

pub fn area_at(mine: Mine, level: Level, cell: Cell) -> Area {
  Area { level, seed: mine.layer(level).region(cell) }
}

pub fn area_of(chamber: Chamber) -> Area { Area { level: chamber.level, seed: chamber.seed } }

// The position of the chamber that they start in, if there are any.
pub fn start_in(chambers: [Chamber], chosen: Tag?) -> Size? {
  if chambers.is_empty() { return none }
  tag = chosen else return 0
  chambers.find_where(it => it.tags.has(tag)) else 0
}

pub fn explore(mine: Mine, openings: [Opening], start: Area) -> Set<Area> {
  graph.reachable([start], area => next_to(mine, openings, area))
}

fn next_to(mine: Mine, openings: [Opening], from: Area) -> List<Area> {
  var found = List<Area>()
  secret = openings.filter(it => it.door == :secret)
  for doorway in mine.layer(from.level).doorways {
    if doorway.from != from.seed { continue }
    if doorway.sills.any(
      sill => not secret.any(it => it.is_across(from.level, sill.inside, sill.outside()))
    ) {
      found.push(Area { level: from.level, seed: doorway.to })
    }
  }

  for shaft in mine.workings.shafts {
    if shaft.opens_on(from.level) and area_at(mine, from.level, shaft.cell) == from {
      found.push(area_at(mine, shaft.other_end(from.level), shaft.cell))
    }
  }

  found
}

// What the players may see. The key and their copy both go by this.
pub type Sight = everything | only(Set<Area>)

pub fn Sight.new(mine: Mine, openings: [Opening], chosen: Tag?) -> Sight {
  start = start_in(mine.chambers, chosen) else return :everything
  :only(explore(mine, openings, area_of(mine.chambers[start])))
}

pub fn Sight.has(self, area: Area) -> Bool {
  match self {
    :everything => true
    :only(areas) => areas.has(area)
  }
}
