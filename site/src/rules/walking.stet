// Works out where someone can get to, by tunnels and shafts and any door that isn't secret. The
// players' reach and the key's "Not connected" both come from this one walk.
import graph
import ./doors { Opening }
import ./doorways { Doorway, Sill, is_sill }
import ./grid { Cell }
import ./mine { Mine }
import ./plan { Level, level_count }
import ./rooms { Chamber }

// One chamber, entrance or network of tunnels, which goes by its region's seed.
pub data Area { level: Level, seed: Cell }

pub fn area_at(mine: Mine, level: Level, cell: Cell) -> Area {
  Area { level, seed: mine.layer(level).region(cell) }
}

pub fn area_of(chamber: Chamber) -> Area { Area { level: chamber.level, seed: chamber.seed } }

// With no `openings`, no door is in the way.
pub fn explore(mine: Mine, openings: [Opening], start: Area) -> Set<Area> {
  claim is_reach_of(mine, openings, start, result)

  links = find_links(mine, openings)
  graph.reachable([start], area => links.filter(it => it.from == area).map(it => it.to))
}

// A way that someone can take from one area into another.
data Link { from: Area, to: Area }

fn find_links(mine: Mine, openings: [Opening]) -> List<Link> {
  claim every it: Link { result.has(it) == is_step(mine, openings, it.from, it.to) }

  var found = shaft_links(mine)
  for level in 0..level_count {
    invariant every it: Link {
      found.has(it)
        == (is_ride(mine, it.from, it.to)
          or (it.from.level < level and is_walk(mine, openings, it.from, it.to)))
    }

    found.append(doorway_links(mine, openings, level))
  }

  found
}

fn doorway_links(mine: Mine, openings: [Opening], level: Level) -> List<Link> {
  claim every it: Link {
    result.has(it) == (it.from.level == level and is_walk(mine, openings, it.from, it.to))
  }

  layer = mine.layer(level)
  var found = List<Link>()
  for done, doorway in layer.doorways {
    invariant every it in found {
      it.from.level == level and is_walk(mine, openings, it.from, it.to)
    }

    invariant every earlier in layer.doorways[..done] {
      every sill in earlier.sills {
        is_secret(openings, level, sill) or found.has(link_through(level, earlier))
      }
    }

    if doorway.sills.first_where(it => not is_barred(openings, level, it)) is some(sill) {
      found.push(link_through(level, doorway))
    }
  }

  found
}

fn link_through(level: Level, doorway: Doorway) -> Link {
  Link { from: Area { level, seed: doorway.from }, to: Area { level, seed: doorway.to } }
}

fn is_barred(openings: [Opening], level: Level, step: Sill) -> Bool {
  claim result == is_secret(openings, level, step)

  openings.any(it => it.door == :secret and it.is_across(level, step.inside, step.outside()))
}

fn shaft_links(mine: Mine) -> List<Link> {
  claim every it: Link { result.has(it) == is_ride(mine, it.from, it.to) }

  down = mine.workings.shafts.map(it => Link {
    from: area_at(mine, it.upper, it.cell),
    to: area_at(mine, it.lower, it.cell),
  })

  down + down.map(it => Link { from: it.to, to: it.from })
}

// What follows says where someone can go, in terms of the cells that the map is drawn from.

// The areas have the start, and all that's a step from any of them. They have nothing else, since
// each of the others is a step from an earlier one.
pub spec fn is_reach_of(mine: Mine, openings: [Opening], start: Area, areas: Set<Area>) -> Bool {
  order = areas.keys()
  misses_nothing = every from in order {
    every to: Area {
      if is_step(mine, openings, from, to) { areas.has(to) }
    }
  }

  adds_nothing = every i, to in order {
    to == start or any earlier in 0..i { is_step(mine, openings, order[earlier], to) }
  }

  areas.has(start) and misses_nothing and adds_nothing
}

spec fn is_step(mine: Mine, openings: [Opening], from: Area, to: Area) -> Bool {
  is_walk(mine, openings, from, to) or is_ride(mine, from, to)
}

// Their floors touch, somewhere that has no secret door.
spec fn is_walk(mine: Mine, openings: [Opening], from: Area, to: Area) -> Bool {
  layer = mine.layer(from.level)
  to.level == from.level and any sill: Sill {
    is_sill(layer.floor.regions, sill)
      and layer.region(sill.inside) == from.seed
      and layer.region(sill.outside()) == to.seed
      and not is_secret(openings, from.level, sill)
  }
}

// They have the two ends of a shaft.
spec fn is_ride(mine: Mine, from: Area, to: Area) -> Bool {
  any shaft in mine.workings.shafts {
    ((shaft.upper == from.level and shaft.lower == to.level)
        or (shaft.lower == from.level and shaft.upper == to.level))
      and mine.layer(from.level).region(shaft.cell) == from.seed
      and mine.layer(to.level).region(shaft.cell) == to.seed
  }
}

// The step goes through a secret door, from either side.
spec fn is_secret(openings: [Opening], level: Level, step: Sill) -> Bool {
  any it in openings {
    it.door == :secret and it.level == level and any sill in it.doorway.sills {
      (sill.inside == step.inside and sill.outside() == step.outside())
        or (sill.inside == step.outside() and sill.outside() == step.inside)
    }
  }
}

// However the rest of the mine is dug, nobody gets into a place that has no shaft, and a secret
// door on every way in, unless they start there.
pub proof fn secret_doors_keep_a_secret(
  mine: Mine,
  openings: [Opening],
  start: Area,
  areas: Set<Area>,
  vault: Area,
) {
  require is_reach_of(mine, openings, start, areas) and vault != start
  require every shaft in mine.workings.shafts {
    not shaft.opens_on(vault.level) or area_at(mine, vault.level, shaft.cell) != vault
  }

  require every sill: Sill {
    if is_sill(mine.layer(vault.level).floor.regions, sill)
        and area_at(mine, vault.level, sill.outside()) == vault {
      is_secret(openings, vault.level, sill)
    }
  }

  claim not areas.has(vault)
}
