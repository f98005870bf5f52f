// The map's frame, with its title, legend, scale and north arrow along the foot.
import ../rules/grid
import ../rules/names
import ../rules/plan { Level }
import ./ink { bed, ink, parchment, pillar_radius }
import ./symbols { Spokes }

const scale_feet = 40

// A long title is set smaller, so that it stops short of the scale.
fn title_size(title: Str) -> F64 {
  var ems = 0.0
  for letter in title.chars { ems += widest_ems(letter) }
  min(34.0, (820.0 / max(1.0, ems)).floor())
}

// The font is whichever serif the device has, so these are on the wide side.
fn widest_ems(letter: Char) -> F64 {
  match letter {
    ' ' | 'i' | 'l' => 0.4
    'm' | 'w' | 'M' | 'W' => 1.15
    'a'..='z' | '0'..='9' => 0.65
    'A'..='Z' => 0.85
    else => 1.15
  }
}

pub view Border(title: Str, levels: List<Level>) {
  <g fill="none" stroke={ink}>
    <rect width={grid.width} height={grid.height} stroke-width="1.6"/>
    <rect x="-6" y="-6" width={grid.width + 12} height={grid.height + 12} stroke-width="3"/>
  </g>
  <g transform="translate(0 {grid.height + 64})" fill={ink} font-size="15" text-anchor="start">
    <text class="map-title" x="-4" font-size={title_size(title)} font-weight="bold">{title}</text>
    <g transform="translate(-4 30)"><Legend levels={levels}/></g>
    <g transform="translate({grid.width - 250} 4)"><Scale/></g>
    <g transform="translate({grid.width - 22} 12)"><NorthArrow/></g>
  </g>
}

view Legend(levels: List<Level>) {
  for i, level in levels key level {
    <g transform="translate({i * 104} 0)">
      <rect
        y="-13"
        width="24"
        height="16"
        fill={bed(level).tunnel}
        stroke={ink}
        stroke-width="1.6"
      />
      <text x="31">"Level {names.numeral(level)}"</text>
    </g>
  }
  <g transform="translate({levels.size * 104} 0)">
    <path d="M0,-11H26M0,1H26" stroke={ink} stroke-width="2" stroke-dasharray="6 4"/>
    <text x="33">"Passes beneath"</text>
    <g transform="translate(168 -5) scale(0.62)"><Spokes/></g>
    <text x="185">"Shaft"</text>
    <circle cx="252" cy="-5" r={pillar_radius}/>
    <text x="266">"Pillar"</text>
  </g>
}

view Scale() {
  length = scale_feet * grid.units_per_foot

  <g class="scale" text-anchor="middle">
    <rect width={length} height="7" fill={parchment} stroke={ink} stroke-width="1.4"/>
    <rect width={length / 4} height="7"/>
    <rect x={length / 2} width={length / 4} height="7"/>
    <text y="-7">"0"</text>
    <text x={length} y="-7">"{scale_feet} ft"</text>
    <text x={length / 2} y="26" font-style="italic">"One square is 5 ft"</text>
  </g>
}

view NorthArrow() {
  <path d="M0,-20L11,20L0,11Z"/>
  <path d="M0,-20L-11,20L0,11Z" fill={parchment} stroke={ink} stroke-width="1.4"/>
  <text y="-25" text-anchor="middle" font-weight="bold">"N"</text>
}
