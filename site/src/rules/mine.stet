// The whole mine, surveyed from a plan. The map and its key are both made from this.
import ./exits { Workings }
import ./grid { Cell, gap }
import ./layer { Layer }
import ./pillars
import ./plan { Level, Plan, Shaft, level_count }
import ./rooms { Chamber, Entrance }

pub type Mine {
  pub readonly workings: Workings,
  // They're numbered from 1 in this order, which is the order that they were dug in.
  pub readonly chambers: List<Chamber>,
  pub readonly entrances: List<Entrance>,
  // Each level's pillars.
  pub readonly pillars: List<List<Cell>>,
}
  claim lists_chambers(@workings, @chambers, level_count)
  claim lists_entrances(@workings, @entrances, level_count)
  claim @pillars.size == level_count
  claim every level: Level {
    pillars.block_nothing(@workings.layers[level], @pillars[level])
  }

// No pillar stands within five feet of the middle of a shaft, at either of its ends.
pub proof fn pillars_spare_shafts(mine: Mine, shaft: Shaft, level: Level) {
  require mine.workings.shafts.has(shaft) and (level == shaft.upper or level == shaft.lower)
  claim every pillar in mine.pillars[level] { pillars.are_feet_apart(pillar, shaft.cell, 5) }

  // Pillars are clear of the landings, and the shaft is among those.
  prove mine.layer(level).landings.has(shaft.cell)
}

// A pillar that was taken away stays away, even if its row has since shifted by this many cells.
const felling_reach = 4

pub fn Mine.new(drawn: Plan) -> Mine {
  claim result.workings.shafts == drawn.shafts
  claim identical(result.workings, Workings(drawn.strokes, drawn.shafts))
  claim result.hears_wishes_of(drawn)

  Mine.of(drawn, Workings(drawn.strokes, drawn.shafts))
}

// Finds the rooms and stands the pillars in workings that have been dug from this plan.
pub fn Mine.of(drawn: Plan, take workings: Workings) -> Mine {
  claim identical(result.workings, old workings) and result.hears_wishes_of(drawn)

  chambers = find_chambers(workings)
  standing = List.filled_by(level_count, level => {
    pillars.raise(workings.layers[level], pillar_wishes(drawn, level, chambers))
  })

  Mine { entrances: find_entrances(workings), workings, chambers, pillars: standing }
}

// A pillar that was added by hand stands, unless something is in its way.
spec fn Mine.hears_wishes_of(self, drawn: Plan) -> Bool {
  every wish in drawn.raised {
    pillars.is_heard(@layer(wish.level), @pillars[wish.level], wish.cell)
  }
}

fn find_chambers(workings: Workings) -> List<Chamber> {
  claim lists_chambers(workings, result, level_count)

  var found = List<Chamber>()
  for level, layer in workings.layers {
    invariant lists_chambers(workings, found, level)

    found.append(rooms.chambers(layer, level))
  }

  found.sort_by(chamber => (chamber.tags[0].loop_number, chamber.tags[0].piece))
  found
}

fn find_entrances(workings: Workings) -> List<Entrance> {
  claim lists_entrances(workings, result, level_count)

  var found = List<Entrance>()
  for level, layer in workings.layers {
    invariant lists_entrances(workings, found, level)

    found.append(rooms.entrances(layer, level))
  }

  found
}

// Each chamber of the top so many levels is in the list once, and nothing else is.
pub spec fn lists_chambers(workings: Workings, chambers: [Chamber], depth: Int) -> Bool {
  are_real = every it in chambers { it.level < depth and it.is_dug_in(workings.layers[it.level]) }
  has_all = every level: Level {
    every cell: Cell {
      if level < depth and workings.layers[level].ground(cell) == :chamber {
        any it in chambers {
          it.level == level and it.seed == workings.layers[level].region(cell)
        }
      }
    }
  }

  are_real and has_all and chambers.all_distinct(it => (it.level, it.seed))
}

// And likewise each entrance.
pub spec fn lists_entrances(workings: Workings, entrances: [Entrance], depth: Int) -> Bool {
  are_real = every it in entrances { it.level < depth and it.is_dug_in(workings.layers[it.level]) }
  has_all = every level: Level {
    every cell: Cell {
      if level < depth and workings.layers[level].ground(cell) == :entrance {
        any it in entrances {
          it.level == level and it.seed == workings.layers[level].region(cell)
        }
      }
    }
  }

  are_real and has_all and entrances.all_distinct(it => (it.level, it.seed))
}

fn pillar_wishes(drawn: Plan, level: Level, chambers: [Chamber]) -> List<Cell> {
  claim every wish in drawn.raised { wish.level != level or result.has(wish.cell) }

  by_hand = drawn.raised.filter(it => it.level == level).map(it => it.cell)
  felled = drawn.felled.filter(it => it.level == level)
  in_rows = chambers.flat_map(it => if it.level == level { it.pillar_rows } else { [] })
  by_hand + in_rows.filter(cell => felled.all(it => gap(it.cell, cell) > felling_reach))
}

pub fn Mine.layer(self, level: Level) -> read Layer { @workings.layers[level] }
