// Shows what the tool in hand is about to do, and what's being pointed at in the key.
import ../drawing/paths
import ../rules/plan { Stroke }
import ../rules/route
import ../drawing/walls
import ../rules/key { Lead }
import ../state/brush
import ../state/spotlight
import ../state/store
import ./ink { bed, ink }

pub view Preview() {
  if spotlight.lit is some(lead) { <Glow lead={lead}/> }
  if brush.draft is some(draft) {
    <Scribble stroke={draft.stroke}/>
  }
  if brush.cursor is some(at) {
    <circle
      class="cursor"
      cx={at.x}
      cy={at.y}
      r={brush.bore.radius}
      stroke={bed(brush.level).dark}
    />
  }
}

// A loop fills in as soon as it's closed, so there's no guessing whether it will be a chamber.
view Scribble(stroke: Stroke) {
  line = stroke.route()
  band = "{paths.open(line)}h0"
  colors = bed(stroke.level)

  <g class="scribble" fill="none" stroke-linecap="round" stroke-linejoin="round">
    match stroke.work {
      :dig => {
        <path d={band} stroke={colors.dark} stroke-width={2.0 * stroke.bore.radius + 4.0}/>
        <path d={band} stroke={colors.tunnel} stroke-width={2.0 * stroke.bore.radius}/>
        for i, outline in route.loops(line) key i {
          <path
            class="loop"
            d="{paths.open(outline)}Z"
            fill={colors.chamber}
            stroke={colors.chamber}
            stroke-width={2.0 * stroke.bore.radius}
          />
        }
      }
      :backfill => <path
        d={band}
        stroke={ink}
        stroke-width={2.0 * stroke.bore.radius}
        opacity="0.7"
      />
    }
  </g>
}

// The whole of the region is lit, even where it runs beneath another level.
view Glow(lead: Lead) {
  layer = store.surveyed.layer(lead.level)

  if layer.is_floor(lead.cell) {
    <path class="glow" d={paths.all_closed(walls.of_region(layer, layer.region(lead.cell)))}/>
  }
}
