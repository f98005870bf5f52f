// Shows what the tool in hand is about to do, and what's being pointed at in the key.
import ../drawing/paths
import ../rules/doors { Opening }
import ../rules/grid { Point, center }
import ../rules/names { numeral }
import ../rules/plan { Shaft, Stroke }
import ../rules/route
import ../drawing/walls
import ../rules/key { Lead }
import ../state/brush
import ../state/spotlight
import ../state/store
import ./ink { bed, ink, pillar_radius }
import ./symbols { DoorBadge, Spokes }

pub view Preview() {
  if spotlight.lit is some(lead) { <Glow lead={lead}/> }
  if brush.tool == :door { <Doorways/> }
  match brush.next_move {
    some(:draw(stroke)) => <Scribble stroke={stroke}/>
    some(:sink(shaft)) => <ShaftToBe shaft={shaft}/>
    some(:raise(footing)) => <circle
      class="to-be"
      cx={center(footing.cell).x}
      cy={center(footing.cell).y}
      r={pillar_radius}
    />
    some(:cap(shaft)) => <Cross at={center(shaft.cell)}/>
    some(:fell(footing)) => <Cross at={center(footing.cell)}/>
    some(:hang(opening)) => <DoorToBe opening={opening}/>
    else => {}
  }
  if brush.cursor is some(at) { <Cursor at={at}/> }
}

view Cursor(at: Point) {
  <g transform="translate({at.x} {at.y})">
    if brush.next_move is some(:refuse(_)) {
      <path class="no-entry" d="M-7,-7A9.9,9.9 0 0 0 7,7A9.9,9.9 0 0 0 -7,-7L7,7"/>
    } else if brush.tool.is_brush() {
      <circle class="cursor" r={brush.bore.radius} stroke={bed(brush.level).dark}/>
    }
  </g>
}

view ShaftToBe(shaft: Shaft) {
  at = center(shaft.cell)

  <g class="to-be" transform="translate({at.x} {at.y})">
    <Spokes/>
    <text y="-24">"{numeral(shaft.upper)}–{numeral(shaft.lower)}"</text>
  </g>
}

// They're on the pane, so they show even beneath another level.
view Doorways() {
  doorways = store.openings.filter(it => it.level == brush.level).map(it => it.doorway)

  for i, threshold in walls.thresholds(store.surveyed.layer(brush.level).floor, doorways) key i {
    <path class="doorway" d={paths.all_open(threshold)}/>
  }
}

view DoorToBe(opening: Opening) {
  at = opening.middle().point()

  if opening.door is some(kind) {
    <g class="door-to-be" transform="translate({at.x} {at.y})">
      <circle r="13"/>
      <DoorBadge kind={kind}/>
    </g>
  } else {
    <Cross at={at}/>
  }
}

view Cross(at: Point) {
  <path class="no-entry" transform="translate({at.x} {at.y})" d="M-13,-13L13,13M-13,13L13,-13"/>
}

// A loop fills in as soon as it's closed, so there's no guessing whether it will be a chamber.
view Scribble(stroke: Stroke) {
  line = stroke.route()
  band = "{paths.open(line)}h0"
  colors = bed(stroke.level)

  <g class="scribble" fill="none" stroke-linecap="round" stroke-linejoin="round">
    match stroke.work {
      :dig => {
        <path d={band} stroke={colors.dark} stroke-width={2.0 * stroke.bore.radius + 4.0}/>
        <path d={band} stroke={colors.tunnel} stroke-width={2.0 * stroke.bore.radius}/>
        for i, outline in route.loops(line) key i {
          <path
            class="loop"
            d="{paths.open(outline)}Z"
            fill={colors.chamber}
            stroke={colors.chamber}
            stroke-width={2.0 * stroke.bore.radius}
          />
        }
      }
      :backfill => <path
        d={band}
        stroke={ink}
        stroke-width={2.0 * stroke.bore.radius}
        opacity="0.7"
      />
    }
  </g>
}

// The whole of the region is lit, even where it runs beneath another level.
view Glow(lead: Lead) {
  floor = store.surveyed.layer(lead.level).floor

  if floor.has(lead.cell) {
    <path class="glow" d={paths.all_closed(walls.of_region(floor, floor.region(lead.cell)))}/>
  }
}
