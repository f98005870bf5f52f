// The drawing board: the sheet, with a clear pane over it that takes the pointer. The stroke in
// progress is drawn on the pane, so the sheet's thousands of lines aren't painted at each move.
import page
import vectors { vec2 }
import extra/zoomable/buttons
import ../drawing/paper
import ../drawing/picture { Picture }
import ../rules/chart { Chart }
import ../rules/grid { Point }
import ../rules/plan { Level }
import ../state/brush
import ../state/camera
import ../state/keyboard
import ../state/pointer
import ../state/store
import ./preview { Preview }
import ./sheet { Sheet }

live shown_levels: List<Level> = if brush.is_alone { [brush.level] } else { [0, 1, 2, 3] }

live charted: Chart? = if store.is_for_players {
  Chart(store.surveyed, store.openings, store.sight)
} else {
  none
}

live picture = match @charted {
  some(known) => Picture.for_players(known, @shown_levels)
  none => Picture(store.surveyed, @shown_levels, openings: store.openings)
}

fn frame() -> Point {
  box = page.rect("#pane") else panic("the board is always drawn")
  vec2(box.width, box.height)
}

pub view Board() {
  <div class="board">
    <svg
      class="paper"
      viewBox="0 0 {paper.width} {paper.height}"
      role="img"
      aria-label="Map of {store.current.heading()}"
    >
      // This is a transform and not a viewBox, so that the print styles can undo it.
      <g
        class="zoomed"
        transform="scale({camera.scale}) translate({-camera.corner.x - F64(paper.margin)} {-camera.corner.y - F64(paper.margin)})"
      >
        <Sheet picture={@picture} title={store.current.heading()}/>
      </g>
    </svg>
    <svg
      id="pane"
      role="application"
      aria-label="Drawing board. The arrows move the tool, and Space presses it and lifts it."
      tabindex="0"
      class="tool-{brush.tool.name}"
      class.panning={pointer.is_panning}
      viewBox="{camera.corner.x} {camera.corner.y} {camera.size.x} {camera.size.y}"
      on.pointerdown={pointer.press(event)}
      on.pointermove={pointer.move(event)}
      on.pointerup={pointer.lift(event)}
      on.pointercancel={pointer.cancel(event)}
      on.pointerleave={brush.put_away()}
      on.keydown={keyboard.steer(event, frame())}
      on.blur={brush.cancel()}
      on.wheel={pointer.wheel(event)}
    >
      <Preview/>
    </svg>
  </div>
}

pub view ZoomButtons() {
  <div class="zoom">
    <buttons.Buttons
      can_zoom_in={camera.can_zoom_in}
      can_zoom_out={camera.can_zoom_out}
      on.zoom={camera.zoom_by(value, frame())}
    />
  </div>
}
