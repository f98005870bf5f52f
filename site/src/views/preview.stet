// Shows what the tool in hand is about to do.
import ../drawing/paths
import ../rules/plan { Stroke }
import ../rules/route
import ../state/brush
import ./ink { bed, ink }

pub view Preview() {
  if brush.draft is some(draft) {
    <Scribble stroke={draft.stroke}/>
  }
  if brush.cursor is some(at) {
    <circle
      class="cursor"
      cx={at.x}
      cy={at.y}
      r={brush.bore.radius}
      stroke={bed(brush.level).dark}
    />
  }
}

// A loop fills in as soon as it's closed, so there's no guessing whether it will be a chamber.
view Scribble(stroke: Stroke) {
  line = stroke.route()
  band = "{paths.open(line)}h0"
  colors = bed(stroke.level)

  <g class="scribble" fill="none" stroke-linecap="round" stroke-linejoin="round">
    match stroke.work {
      :dig => {
        <path d={band} stroke={colors.dark} stroke-width={2.0 * stroke.bore.radius + 4.0}/>
        <path d={band} stroke={colors.tunnel} stroke-width={2.0 * stroke.bore.radius}/>
        for i, outline in route.loops(line) key i {
          <path
            class="loop"
            d="{paths.open(outline)}Z"
            fill={colors.chamber}
            stroke={colors.chamber}
            stroke-width={2.0 * stroke.bore.radius}
          />
        }
      }
      :backfill => <path
        d={band}
        stroke={ink}
        stroke-width={2.0 * stroke.bore.radius}
        opacity="0.7"
      />
    }
  </g>
}
