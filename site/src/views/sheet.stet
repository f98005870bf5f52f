// The finished map, as it's shown, printed and downloaded.
import ../drawing/legend
import ../drawing/paper
import ../drawing/picture { Picture, Storey }
import ../rules/grid { Point }
import ./border { Border }
import ./ink { bed, ink, parchment, pillar_radius }
import ./symbols { ChamberNumber, DoorBadge, DoorLeaf, EntranceSign, WindingWheel }

pub view Sheet(picture: Picture, title: Str) {
  <svg
    id="sheet"
    width={paper.width}
    height={paper.height}
    viewBox="{-paper.margin} {-paper.margin} {paper.width} {paper.height}"
    font-family={ink.serif}
    text-anchor="middle"
    stroke-linejoin="round"
  >
    <defs>
      <clipPath id="inside-border"><rect width={grid.width} height={grid.height}/></clipPath>
      <pattern id="squares" width="20" height="20" patternUnits="userSpaceOnUse">
        <path d="M0,10H20M10,0V20" stroke={ink} stroke-width="0.6" opacity="0.22"/>
      </pattern>
    </defs>
    <rect
      class="parchment"
      x={-paper.margin}
      y={-paper.margin}
      width={paper.width}
      height={paper.height}
      fill={parchment}
    />
    <Border title={title} symbols={legend.symbols_in(picture)}/>
    <g clip-path="url(#inside-border)" fill="none" stroke-linecap="round">
      <path class="hatching" d={picture.hatching.lines} stroke={ink} stroke-width="0.95"/>
      <path d={picture.hatching.grit} stroke={ink} stroke-width="1.5" opacity="0.6"/>
      for storey in picture.storeys { <Floor storey={storey}/> }
      for storey in picture.storeys { <Dashes storey={storey}/> }
    </g>
    for i, sign in picture.signs key i { <EntranceSign sign={sign}/> }
    for i, wheel in picture.wheels key i { <WindingWheel wheel={wheel}/> }
    for storey in picture.storeys { <Badges storey={storey}/> }
    for number in picture.numbers { <ChamberNumber number={number}/> }
  </svg>
}

// The thick wall goes under the floor, so it only shows on the rock's side and can't close a gap.
view Floor(storey: Storey) {
  <g class="level-{storey.level}">
    <path d={storey.floor} stroke={ink} stroke-width="13" opacity="0.14"/>
    <path d={storey.floor} stroke={ink} stroke-width="5.5"/>
    <path class="floor" d={storey.floor} fill={bed(storey.level).tunnel}/>
    <path
      d={storey.chambers}
      fill={bed(storey.level).chamber}
      stroke={ink}
      stroke-width="1.3"
      stroke-dasharray="0.1 3.5"
    />
    <path d={storey.floor} fill="url(#squares)" stroke={ink} stroke-width="1.3"/>
    for i, at in storey.pillars key i { <Pillar at={at}/> }
    for i, door in storey.doors key i {
      <g class="door {door.kind.name}-door"><DoorLeaf kind={door.kind} outline={door.outline}/></g>
    }
  </g>
}

view Pillar(at: Point) {
  <circle class="pillar" cx={at.x} cy={at.y} r={pillar_radius} fill={ink}/>
  <circle cx={at.x} cy={at.y} r="3.6" fill="none" stroke={parchment} stroke-width="0.9"/>
}

view Dashes(storey: Storey) {
  <g class="hidden-{storey.level}" stroke={bed(storey.level).dark} stroke-linecap="butt">
    <path d={storey.hidden_walls} stroke-width="2.2" stroke-dasharray="6 4"/>
    for i, at in storey.hidden_pillars key i {
      <circle cx={at.x} cy={at.y} r={pillar_radius} stroke-width="1.4" stroke-dasharray="3 2.1"/>
    }
    for i, door in storey.doors key i {
      if door.hidden_outline.is_empty() { continue }
      <path
        class="hidden-door"
        d={door.hidden_outline}
        stroke-width="1.6"
        stroke-dasharray="3 2.1"
      />
    }
  </g>
}

view Badges(storey: Storey) {
  for i, door in storey.doors key i {
    if door.kind == :plain { continue }
    <g class="door-badge" transform="translate({door.middle.x} {door.middle.y})">
      <DoorBadge kind={door.kind} is_hidden={door.is_hidden}/>
    </g>
  }
}
