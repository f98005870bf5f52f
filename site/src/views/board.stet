// The drawing board: the sheet, with a clear pane over it that takes the pointer. The stroke in
// progress is drawn on the pane, so the sheet's thousands of lines aren't painted again at each
// move.
import vectors { vec2 }
import extra/gestures
import ../drawing/picture { Picture }
import ../rules/grid { Point }
import ../rules/plan { Level }
import ../state/brush
import ../state/store
import ./preview { Preview }
import ./sheet { Sheet, margin, paper_height, paper_width }

live shown_levels: List<Level> = if brush.is_alone { [brush.level] } else { [0, 1, 2, 3] }
live picture = Picture(store.surveyed, @shown_levels)

fn point_under(event: PointerEvent) -> Point {
  scale = min(event.width / F64(paper_width), event.height / F64(paper_height))
  from_middle = vec2(event.x - event.width / 2.0, event.y - event.height / 2.0) * (1.0 / scale)
  from_middle + vec2(F64(paper_width / 2 - margin), F64(paper_height / 2 - margin))
}

var taps = gestures.Taps.new()

// A double click counts once. Otherwise it would sink a shaft and then cap it.
fn lift(event: PointerEvent) {
  if brush.tool.is_stamp() and @taps.is_double(event) { brush.cancel() } else { brush.lift() }
}

pub view Board() {
  <div class="board">
    <svg
      class="paper"
      viewBox="0 0 {paper_width} {paper_height}"
      role="img"
      aria-label="Map of {store.current.heading()}"
    >
      <Sheet picture={@picture} title={store.current.heading()}/>
    </svg>
    <svg
      id="pane"
      class="tool-{brush.tool.name}"
      viewBox="{-margin} {-margin} {paper_width} {paper_height}"
      on.pointerdown={if event.button == 0 { brush.press(point_under(event)) }}
      on.pointermove={brush.move_to(point_under(event), is_straight: event.shift)}
      on.pointerup={lift(event)}
      on.pointercancel={brush.cancel()}
      on.pointerleave={brush.put_away()}
    >
      <Preview/>
    </svg>
  </div>
}
