// Sums up what's dug on a level, for its depth button.
import ./chart { Chart }
import ./doors { Opening }
import ./grid { Cell, cell_count }
import ./key { Key }
import ./mine { Mine }
import ./plan { Level }
import ./players { Sight }
import ./walking { area_at, area_of }

pub type Dug = solid_rock | tunnels_only | chambers(Int)

// Whatever is out of sight is taken for rock, as it is on the players' copy.
pub fn dug_on(mine: Mine, level: Level, sight: Sight) -> Dug {
  claim result is not :chambers(0)
  claim (result == :solid_rock) == every cell: Cell {
    mine.layer(level).ground(cell) == :rock or not sight.has(area_at(mine, level, cell))
  }

  claim (result is :chambers(_)) == any cell: Cell {
    mine.layer(level).ground(cell) == :chamber and sight.has(area_at(mine, level, cell))
  }

  count = mine.chambers.count(it => it.level == level and sight.has(area_of(it)))
  if count > 0 { return :chambers(count) }
  if has_floor(mine, level, sight) { :tunnels_only } else { :solid_rock }
}

fn has_floor(mine: Mine, level: Level, sight: Sight) -> Bool {
  for cell in 0..cell_count {
    if mine.layer(level).is_floor(cell) and sight.has(area_at(mine, level, cell)) { return true }
  }

  false
}

pub fn Dug.words(self) -> Text {
  match self {
    :solid_rock => "Solid rock"
    :tunnels_only => "Tunnels only"
    :chambers(count) => count.with_noun("chamber")
  }
}

spec fn Dug.chamber_count(self) -> Int {
  if self is :chambers(count) { count } else { 0 }
}

// A button has as many chambers as the key lists on its level. Beside the players' copy, that's
// without those that the key says are hidden.
pub proof fn buttons_agree_with_key(mine: Mine, openings: [Opening], sight: Sight, level: Level) {
  claim if Key.new(mine, openings: openings, sight: sight) returns listing {
    listed = listing.chambers.count(it => it.inside.level == level)
    known = listing.chambers.count(it => it.inside.level == level and not it.is_hidden)
    dug_on(mine, level, :everything).chamber_count() == listed
      and dug_on(mine, level, sight).chamber_count() == known
  }
}

// The players can't tell a level that's left off their chart from one that was never dug.
pub proof fn buttons_keep_secrets(mine: Mine, openings: [Opening], sight: Sight, level: Level) {
  claim if Chart.new(mine, openings, sight) returns theirs {
    is_left_off = every cell: Cell { theirs.floors[level].ground(cell) == :rock }
    (dug_on(mine, level, sight) == :solid_rock) == is_left_off
  }
}
