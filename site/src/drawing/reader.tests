// Reads a finished picture as a person would, knowing nothing of cells, regions or doorways. It
// paints the SVG paths onto pixels much finer than the survey's cells, and walks on those.
import vectors { vec2 }
import ../rules/grid { Point }
import ./picture { Storey }

const pixel = 1.25
const across = grid.width * 4 / 5 + 1
const down = grid.height * 4 / 5 + 1

// A pillar's radius, and a foot more, so that a gap nobody could squeeze through counts as shut.
const pillar_reach = 10.5

pub type Paint = rock | tunnel | chamber | entrance

pub type Reading { paint: List<Paint> }

pub fn lines_in(path: Str) -> List<List<Point>> {
  lines = path.replace("Z", "").split('M').list().filter(line => not line.is_empty())
  lines.map(line => line.split(' ').list().map(pair => {
    (x, y) = pair.cut(',')
    vec2(x.to_float() else panic("no x"), y?.to_float() else panic("no y"))
  }))
}

pub fn Reading.new(storey: Storey) -> Reading {
  var paint = List.filled(across * down, Paint.rock)
  fill(edit paint, lines_in(storey.floor), :tunnel)
  fill(edit paint, lines_in(storey.chambers), :chamber)
  paint_entrances(edit paint)
  for at in storey.pillars {
    disc = List.filled_by(
      16,
      i => at + vec2((F64(i) * 0.3927).cos(), (F64(i) * 0.3927).sin()) * pillar_reach,
    )
    fill(edit paint, [disc], :rock)
  }

  Reading { paint }
}

// Where floor meets the sheet's edge, its first foot is an entrance.
fn paint_entrances(edit paint: List<Paint>) {
  edges = List.filled_by(across, x => (x, across))
    + List.filled_by(across, x => ((down - 1) * across + x, -across))
    + List.filled_by(down, y => (y * across, 1))
    + List.filled_by(down, y => (y * across + across - 1, -1))
  for (start, inward) in edges {
    for depth in 0..4 {
      here = start + depth * inward
      (x, y) = (here % across, here / across)

      // Two entrances on either side of a corner mustn't run together across its diagonal.
      is_diagonal = depth > 0 and min(x, across - 1 - x) == min(y, down - 1 - y)
      if paint[here] is :rock | :chamber or is_diagonal { break }
      paint[here] = :entrance
    }
  }
}

fn fill(edit paint: List<Paint>, outlines: [List<Point>], color: Paint) {
  var crossings = List.filled(down, List<F64>())
  for outline in outlines {
    for i, from in outline {
      to = outline[(i + 1) % outline.size]
      for y in first_pixel(min(from.y, to.y), down)..first_pixel(max(from.y, to.y), down) {
        crossings[y].push(from.mix(to, (position(y) - from.y) / (to.y - from.y)).x)
      }
    }
  }

  for y, row in crossings {
    edges = row.map(x => first_pixel(x, across)).sorted()
    for pair in edges.chunks(2) {
      paint[y * across + pair[0]..y * across + pair[1]].fill(color)
    }
  }
}

// Pixels are a hair off the cells' centers, so that none lies exactly on a line.
fn position(index: Int) -> F64 { F64(index) * pixel + 0.013 }

fn first_pixel(length: F64, count: Int) -> Int {
  ((length - 0.013) / pixel).ceil().to_int_clamped(0, count)
}

fn pixel_at(point: Point) -> Int {
  (point.y / pixel).round().to_int_clamped(0, down - 1) * across
    + (point.x / pixel).round().to_int_clamped(0, across - 1)
}

pub fn Reading.is_floor(self, point: Point) -> Bool { @paint[pixel_at(point)] != :rock }

pub fn Reading.is_chamber(self, point: Point) -> Bool { @paint[pixel_at(point)] == :chamber }

// Where someone gets to by walking every way from one spot, and stopping in the first new chamber.
pub type Walk { own_chamber: List<Bool>, reached: List<Bool> }

pub fn Reading.walk_from(self, start: Point) -> Walk {
  own_chamber =
    flood(pixel_at(start), (from, to) => @paint[from] == :chamber and @paint[to] == :chamber)
  reached = flood(pixel_at(start), (from, to) => match @paint[to] {
    :rock => false
    :chamber => true
    :tunnel | :entrance => @paint[from] == :tunnel or own_chamber[from]
  })

  Walk { own_chamber, reached }
}

pub fn Walk.reaches(self, point: Point) -> Bool { @reached[pixel_at(point)] }
pub fn Walk.starts_with(self, point: Point) -> Bool { @own_chamber[pixel_at(point)] }

// Walks are only taken in mines that keep off the edges, so every pixel that's reached has four
// neighbors.
fn flood(start: Int, can_step: fn(Int, Int) -> Bool) -> List<Bool> {
  var seen = List.filled(across * down, false), waiting: List<Int> = [start]
  seen[start] = true
  while waiting.pop() is some(here) {
    for next in [here - 1, here + 1, here - across, here + across] {
      if not seen[next] and can_step(here, next) {
        seen[next] = true
        waiting.push(next)
      }
    }
  }

  seen
}

// A patch is all the floor of one paint that hangs together. It goes by its first pixel.
pub type Patches { paint: List<Paint>, first: List<Int?> }

pub fn Patches.new(storey: Storey) -> Patches {
  Reading { paint } = take Reading(storey)
  var first = List<Int?>.filled(across * down, none)
  for start in 0..across * down {
    if paint[start] == :rock or first[start] is not none { continue }
    first[start] = start
    var waiting: List<Int> = [start]
    while waiting.pop() is some(here) {
      (x, y) = (here % across, here / across)
      for (next_x, next_y) in [(x - 1, y), (x + 1, y), (x, y - 1), (x, y + 1)] {
        if not (0 <= next_x < across and 0 <= next_y < down) { continue }
        next = next_y * across + next_x
        if paint[next] == paint[start] and first[next] is none {
          first[next] = start
          waiting.push(next)
        }
      }
    }
  }

  Patches { paint, first }
}

pub fn Patches.at(self, point: Point) -> Int? { @first[pixel_at(point)] }
pub fn Patches.paint_of(self, patch: Int) -> Paint { @paint[patch] }
