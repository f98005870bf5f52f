// The map's colors and lettering. They're attributes and not styles, so that a downloaded map
// looks the same as the one on the page.
import ../rules/plan { Level }

pub const parchment: Literal = "#f3ecdc"
pub const ink: Literal = "#2a2320"
pub const serif: Literal = "'Iowan Old Style', 'Palatino Linotype', Palatino, Georgia, serif"

// Each level is cut through a different bed of salt.
pub table Bed | tunnel: Literal | chamber: Literal | dark: Literal {
  white       | "#fbf7ec"       | "#ffffff"        | "#4a403a"
  rose        | "#f2c4bb"       | "#fadfd8"        | "#9c3b32"
  blue        | "#b5d2de"       | "#d8e9ef"        | "#215b76"
  amber       | "#e6c880"       | "#f4e2b0"        | "#7a5510"
}

pub fn bed(level: Level) -> Bed { Bed.all[level] }

// Short enough that a pillar stays on the cells that the rules give it.
pub const pillar_radius = 6.5
