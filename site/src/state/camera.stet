// Which part of the paper is on the board.
import vectors { vec2 }
import extra/gestures { Motion }
import extra/zoomable/zoom { Extent, Zoom }
import ../drawing/paper
import ../rules/grid { Point }

const most_zoom = 4.0
const paper_size = vec2(F64(paper.width), F64(paper.height))
const paper_corner = vec2(F64(-paper.margin), F64(-paper.margin))

var current = Zoom.new()

pub live scale = @current.scale
pub live can_zoom_in = @scale < most_zoom
pub live can_zoom_out = @scale > 1.0

// The part that's in view, in map units.
pub live size = paper_size * (1.0 / @scale)
pub live corner = paper_corner + paper_size.times(vec2(@current.x, @current.y)) - @size * 0.5

// A frame is the board's width and height in pixels. Unzoomed, the paper just fits inside it.
fn extents(frame: Point) -> (Extent, Extent) {
  fitted = paper_size * min(frame.x / paper_size.x, frame.y / paper_size.y)
  (Extent(frame.x, fitted.x), Extent(frame.y, fitted.y))
}

pub fn point_under(pixel: Point, frame: Point) -> Point {
  (across, down) = extents(frame)
  x = zoom.point_at(pixel.x, @current.x, @scale, across)
  y = zoom.point_at(pixel.y, @current.y, @scale, down)
  paper_corner + paper_size.times(vec2(x, y))
}

pub fn follow(motion: Motion, frame: Point) {
  (across, down) = extents(frame)
  @current.follow(motion, across, down, most_zoom)
}

pub fn zoom_by(factor: F64, frame: Point) {
  follow(Motion { x: frame.x / 2.0, y: frame.y / 2.0, scale: factor }, frame)
}

pub fn keep_in_view(point: Point) {
  nearest = point.max(@corner + @size * 0.02).min(@corner + @size * 0.98)
  shift = (point - nearest).over(paper_size)
  @current = Zoom(scale: @scale, x: @current.x + shift.x, y: @current.y + shift.y)
}

pub fn reset() { @current = Zoom.new() }
