// Decides whether a pointer on the board works the tool or moves the paper.
import vectors { vec2 }
import extra/gestures
import ../rules/grid { Point }
import ./brush
import ./camera

const main_button = 0
const middle_button = 1

type Gesture = idle | working(id: Int, is_finger: Bool) | panning

var gesture = Gesture.idle
var pointers = gestures.Pointers.new()
var taps = gestures.Taps.new()

pub live is_panning = @gesture == :panning

fn frame(event: PointerEvent) -> Point { vec2(event.width, event.height) }
fn point(event: PointerEvent) -> Point { camera.point_under(vec2(event.x, event.y), frame(event)) }

pub fn press(event: PointerEvent) {
  // A hand that rests on the screen doesn't interrupt a pen.
  if @gesture is :working(_, false) or event.button > middle_button { return }

  @pointers.press(event)
  if @pointers.count() == 1 and event.button == main_button and brush.tool != :move {
    @gesture = :working(event.id, event.touch)
    brush.press(point(event))
  } else {
    // The first finger of a pinch has begun a stroke, which nobody meant.
    @gesture = :panning
    brush.cancel()
    brush.put_away()
  }
}

pub fn move(event: PointerEvent) {
  motion = @pointers.move(event)
  match @gesture {
    :working(id, _) => if id == event.id { brush.move_to(point(event), is_straight: event.shift) }
    :panning => if motion is some(step) { camera.follow(step, frame(event)) }
    :idle => if not brush.is_down { brush.move_to(point(event)) }
  }
}

pub fn lift(event: PointerEvent) {
  @pointers.lift(event)
  if @gesture is :working(id, _) and id == event.id {
    // A double click counts once. Otherwise it would sink a shaft and then cap it.
    if brush.tool.is_stamp() and @taps.is_double(event) { brush.cancel() } else { brush.lift() }
  }

  if @pointers.count() == 0 { @gesture = :idle }
}

pub fn cancel(event: PointerEvent) {
  @pointers.cancel(event)
  if @pointers.count() > 0 { return }
  @gesture = :idle
  brush.cancel()
}

// While the whole map is in view, a plain turn of the wheel is left to scroll the page.
pub fn wheel(event: PointerEvent) {
  motion = gestures.wheel(event)
  if motion.scale == 1.0 and not camera.can_zoom_out { return }
  event.prevent_default()
  camera.follow(motion, frame(event))
}
