// The map's frame, with its title, legend, scale and north arrow along the foot.
import ../drawing/legend { Symbol }
import ../rules/grid
import ./ink { bed, ink, parchment, pillar_radius }
import ./symbols { DoorBadge, DoorLeaf, Spokes }

const scale_feet = 40
const room_before_scale = 820.0

// A long title is set smaller, so that it stops short of the scale.
fn title_size(title: Str) -> F64 {
  var ems = 0.0
  for letter in title.chars { ems += widest_ems(letter) }
  min(34.0, (room_before_scale / max(1.0, ems)).floor())
}

// The font is whichever serif the device has, so these are on the wide side.
fn widest_ems(letter: Char) -> F64 {
  match letter {
    ' ' | 'i' | 'l' => 0.4
    'm' | 'w' | 'M' | 'W' => 1.15
    'a'..='z' | '0'..='9' => 0.65
    'A'..='Z' => 0.85
    else => 1.15
  }
}

pub view Border(title: Str, symbols: List<Symbol>) {
  <g fill="none" stroke={ink}>
    <rect width={grid.width} height={grid.height} stroke-width="1.6"/>
    <rect x="-6" y="-6" width={grid.width + 12} height={grid.height + 12} stroke-width="3"/>
  </g>
  <g transform="translate(0 {grid.height + 64})" fill={ink} font-size="15" text-anchor="start">
    <text class="map-title" x="-4" font-size={title_size(title)} font-weight="bold">{title}</text>
    <g transform="translate(-4 30)"><Legend symbols={symbols}/></g>
    <g transform="translate({grid.width - 250} 4)"><Scale/></g>
    <g transform="translate({grid.width - 22} 12)"><NorthArrow/></g>
  </g>
}

// A long legend is set smaller too.
view Legend(symbols: List<Symbol>) {
  size = min(1.0, room_before_scale / max(1.0, symbols.sum(it => it.width())))

  <g class="legend" transform="scale({size})">
    for i, symbol in symbols key i {
      <g transform="translate({symbols[..i].sum(it => it.width())} 0)">
        <Sample symbol={symbol}/>
        <text class="meaning" x="33">{symbol.words()}</text>
      </g>
    }
  </g>
}

view Sample(symbol: Symbol) {
  match symbol {
    :level(level) => <rect
      y="-13"
      width="26"
      height="16"
      fill={bed(level).tunnel}
      stroke={ink}
      stroke-width="1.6"
    />
    :beneath => <path d="M0,-11H26M0,1H26" stroke={ink} stroke-width="2" stroke-dasharray="6 4"/>
    :shaft => <g transform="translate(16 -5) scale(0.62)"><Spokes/></g>
    :pillar => <circle cx="19" cy="-5" r={pillar_radius}/>
    :door(kind) => <g transform="translate(13 -5)">
      <DoorLeaf kind={kind} outline="M-14,-3.5h28v7h-28Z"/>
      <DoorBadge kind={kind}/>
    </g>
  }
}

view Scale() {
  length = scale_feet * grid.units_per_foot

  <g class="scale" text-anchor="middle">
    <rect width={length} height="7" fill={parchment} stroke={ink} stroke-width="1.4"/>
    <rect width={length / 4} height="7"/>
    <rect x={length / 2} width={length / 4} height="7"/>
    <text y="-7">"0"</text>
    <text x={length} y="-7">"{scale_feet} ft"</text>
    <text x={length / 2} y="26" font-style="italic">"One square is 5 ft"</text>
  </g>
}

view NorthArrow() {
  <path d="M0,-20L11,20L0,11Z"/>
  <path d="M0,-20L-11,20L0,11Z" fill={parchment} stroke={ink} stroke-width="1.4"/>
  <text y="-25" text-anchor="middle" font-weight="bold">"N"</text>
}
