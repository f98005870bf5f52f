// The mine as the players may know it. Their picture is drawn from this and nothing else, so what
// isn't here can't show in it.
import ./doors { Opening }
import ./floor { Floor }
import ./grid { Cell, cell_count }
import ./mine { Mine }
import ./plan { Level, Shaft, level_count }
import ./players { Sight }
import ./regions { Cells, Ground }
import ./rooms { Entrance }
import ./walking { Area, area_at }

pub data Chart {
  floors: List<Floor>,
  shafts: List<Shaft>,
  entrances: List<Entrance>,
  pillars: List<List<Cell>>,
  // The doorways that they can use. Any door in them is plain.
  openings: List<Opening>,
  // The secret doorways that have floor on both sides, and so need a wall across them.
  walled: List<Opening>,
}

pub fn Chart.new(mine: Mine, openings: [Opening], sight: Sight) -> Chart {
  // What's in sight is as it was dug, and everything else is rock.
  claim result.floors.size == level_count
  claim every level: Level {
    every cell: Cell {
      result.floors[level].ground(cell)
        == if sight.has(area_at(mine, level, cell)) {
          mine.layer(level).ground(cell)
        } else {
          :rock
        }
    }
  }

  // It has just the pillars, shafts and entrances that are in sight.
  claim result.pillars.size == level_count
  claim every level: Level {
    every cell: Cell {
      result.pillars[level].has(cell)
        == (mine.pillars[level].has(cell) and sight.has(area_at(mine, level, cell)))
    }
  }

  claim every it: Shaft {
    result.shafts.has(it)
      == (mine.workings.shafts.has(it) and sight.has(area_at(mine, it.upper, it.cell)))
  }

  claim every it: Entrance {
    result.entrances.has(it)
      == (mine.entrances.has(it) and sight.has(area_at(mine, it.level, it.middle)))
  }

  // Every door that they're shown is plain, and is really a plain or a locked one.
  claim every shown in result.openings {
    shown.door is none
      or (shown.door == :plain and any it in openings {
        it.level == shown.level
          and it.doorway == shown.doorway
          and (it.door == :plain or it.door == :locked)
      })
  }

  in_sight = openings.filter(it => is_in_sight(it, sight))
  Chart {
    floors: List.filled_by(level_count, level => Floor.traced(ground_in(sight, mine, level))),
    shafts: mine.workings.shafts.filter(it => sight.has(area_at(mine, it.upper, it.cell))),
    entrances: mine.entrances.filter(it => sight.has(Area { level: it.level, seed: it.seed })),
    pillars: List.filled_by(level_count, level => {
      mine.pillars[level].filter(cell => sight.has(area_at(mine, level, cell)))
    }),
    openings: in_sight.filter(it => it.door != :secret).map(unlocked),
    walled: in_sight.filter(it => it.door == :secret),
  }
}

fn ground_in(sight: Sight, mine: Mine, level: Level) -> Cells<Ground> {
  List.filled_by(cell_count, cell => {
    ground = mine.layer(level).ground(cell)
    if ground != :rock and sight.has(area_at(mine, level, cell)) { ground } else { Ground.rock }
  })
}

fn is_in_sight(opening: Opening, sight: Sight) -> Bool {
  sight.has(Area { level: opening.level, seed: opening.doorway.from })
    and sight.has(Area { level: opening.level, seed: opening.doorway.to })
}

fn unlocked(opening: Opening) -> Opening {
  Opening { ..opening, door: if opening.door is none { none } else { :plain } }
}
