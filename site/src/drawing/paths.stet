// Writes lines as the `d` of an SVG path.
import ../rules/grid { Point }

pub fn coordinates(point: Point) -> Text { "{tenths(point.x)},{tenths(point.y)}" }

fn tenths(length: F64) -> F64 { (length * 10.0).round() / 10.0 }

pub fn open(line: [Point]) -> Text {
  if line.is_empty() { "" } else { "M{line.map(coordinates).join(" ")}" }
}

pub fn all_open(lines: [List<Point>]) -> Text { lines.map(line => open(line)).join("") }

pub fn all_closed(outlines: [List<Point>]) -> Text {
  outlines.map(line => "{open(line)}Z").join("")
}
