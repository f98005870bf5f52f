// Sums up what's dug on a level, for its depth button.
import ./grid { Cell, cell_count }
import ./mine { Mine }
import ./plan { Level }
import ./players { Sight, area_at, area_of }

pub type Dug = solid_rock | tunnels_only | chambers(Int)

// Whatever is out of sight is taken for rock, as it is on the players' copy.
pub fn dug_on(mine: Mine, level: Level, sight: Sight) -> Dug {
  count = mine.chambers.count(it => it.level == level and sight.has(area_of(it)))
  if count > 0 { return :chambers(count) }
  if has_floor(mine, level, sight) { :tunnels_only } else { :solid_rock }
}

fn has_floor(mine: Mine, level: Level, sight: Sight) -> Bool {
  for cell in 0..cell_count {
    if mine.layer(level).is_floor(cell) and sight.has(area_at(mine, level, cell)) { return true }
  }

  false
}

pub fn Dug.words(self) -> Text {
  match self {
    :solid_rock => "Solid rock"
    :tunnels_only => "Tunnels only"
    :chambers(count) => count.with_noun("chamber")
  }
}
