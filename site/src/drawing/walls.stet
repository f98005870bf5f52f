// Traces the outline of a floor. Outlines pass between cells and never over one, and cells that
// only share a corner are kept apart, so the drawing is joined up just where the survey is.
import ../rules/doorways { Doorway, Sill }
import ../rules/floor { Floor }
import ../rules/grid { Cell, Point, Side, beside, cell_count, cell_size }

// The side of a floor cell that faces something else.
data Face { cell: Cell, side: Side }

// A wall runs across each of the `walled` sills, with an outline on both sides of it.
pub fn of_floor(floor: Floor, walled: [Sill] = []) -> List<List<Point>> {
  outlines(floor, walled, cell => floor.has(cell))
}

pub fn of_chambers(floor: Floor, walled: [Sill] = []) -> List<List<Point>> {
  outlines(floor, walled, cell => floor.ground(cell) == :chamber)
}

pub fn of_region(floor: Floor, seed: Cell) -> List<List<Point>> {
  outlines(floor, [], cell => floor.region(cell) == seed)
}

// For each doorway out of a chamber, the stretches of that chamber's outline that cross it.
pub fn thresholds(floor: Floor, doorways: [Doorway]) -> List<List<List<Point>>> {
  if doorways.is_empty() { return [] }
  chambers = Shape([], cell => floor.ground(cell) == :chamber)
  rims = chambers.circuits()
  doorways.map(doorway => {
    rims.filter(faces => floor.region(faces[0].cell) == doorway.from).flat_map(faces => {
      is_open = faces.map(face => doorway.sills.has(Sill { inside: face.cell, side: face.side }))
      stretches(round_off_doorways(floor, chambers, faces), is_open)
    })
  })
}

fn outlines(floor: Floor, walled: [Sill], is_inside: fn(Cell) -> Bool) -> List<List<Point>> {
  shape = Shape(walled, cell => is_inside(cell))
  shape.circuits().map(faces => with_tips(faces, round_off_doorways(floor, shape, faces)))
}

// Where a partition ends in open floor, it runs on for half a cell, to its doorway's very edge.
fn with_tips(faces: [Face], points: [Point]) -> List<Point> {
  var found = List<Point>()
  for i, face in faces {
    found.push(points[i])
    if faces[(i + 1) % faces.size].side == turned(face.side, 2) {
      onward = Face { cell: face.cell, side: turned(face.side, 1) }
      found.push(face.point(0.5) + onward.point(0.5) - face.point(0.0))
    }
  }

  found
}

// The cells to trace round, and both faces of each wall that has no rock in it.
data Shape { inside: List<Bool>, partitions: Set<Face> }

fn Shape.new(walled: [Sill], is_inside: fn(Cell) -> Bool) -> Shape {
  fronts = walled.map(it => Face { cell: it.inside, side: it.side })
  backs = walled.map(it => Face { cell: it.outside(), side: turned(it.side, 2) })
  Shape {
    inside: List.filled_by(cell_count, cell => is_inside(cell)),
    partitions: Set.of(fronts + backs),
  }
}

// They go clockwise round floor, and the other way round an island of rock.
fn Shape.circuits(self) -> List<List<Face>> {
  // Every outline has a face to the north somewhere, unless it's all partition.
  var starts = List<Face>()
  for cell in 0..cell_count {
    if @inside[cell] and @step(cell, :north) is none { starts.push(Face { cell, side: :north }) }
  }

  starts.append(@partitions.keys().filter(face => @inside[face.cell]))

  var traced = Set<Face>(), found = List<List<Face>>()
  for start in starts {
    if traced.has(start) { continue }
    faces = @follow(start)
    for face in faces { traced.add(face) }
    found.push(faces)
  }

  found
}

fn Shape.follow(self, start: Face) -> List<Face> {
  var faces: List<Face> = [start]
  loop {
    next = @next_face(faces[faces.size - 1])
    if next == start { return faces }
    faces.push(next)
  }
}

fn Shape.next_face(self, face: Face) -> Face {
  (onward, back) = (turned(face.side, 1), turned(face.side, 3))
  ahead = @step(face.cell, onward) else return Face { cell: face.cell, side: onward }
  corner = @step(ahead, face.side) else return Face { cell: ahead, side: face.side }
  behind = @step(corner, back) else return Face { cell: corner, side: back }

  // A partition ends here in open floor, so the outline comes back along its other side.
  Face { cell: behind, side: turned(face.side, 2) }
}

fn Shape.step(self, cell: Cell, side: Side) -> Cell? {
  next = beside(cell, side)
  if next != cell and @inside[next] and not @partitions.has(Face { cell, side }) {
    next
  } else {
    none
  }
}

fn turned(side: Side, quarters: Int) -> Side { Side.all[(Int(side) + quarters) % 4] }

// An outline keeps this share of a cell away from the centers on both sides of it.
const leeway = 0.15

// The two sides of a partition each keep to this much of the way, which leaves room for its ink.
const partition_reach = 0.25

fn Face.point(self, share: F64) -> Point { grid.beyond(@cell, @side, F64(cell_size) * share) }

// Across a doorway there's no wall to follow, so the cells' staircase is smoothed instead. Each
// point only slides between its two cells, so the line can't stray into a neighbor.
fn round_off_doorways(floor: Floor, shape: Shape, faces: [Face]) -> List<Point> {
  var points = faces.map(face => face.point(reach(floor, face)))
  for _ in 0..6 {
    for i, face in faces {
      next = beside(face.cell, face.side)
      if next == face.cell or not floor.has(next) { continue }
      between = points[(i + points.size - 1) % points.size].mix(points[(i + 1) % points.size], 0.5)
      outward = face.point(1.0) - face.point(0.0)
      share = (between - face.point(0.0)).dot(outward) / outward.length_squared()
      points[i] = face.point(
        if shape.partitions.has(face) {
          share.clamp(leeway / 3.0, partition_reach)
        } else {
          share.clamp(leeway, 1.0 - leeway)
        }
      )
    }
  }

  points
}

// How far the wall stands from the floor cell, as a share of the way to the next cell.
fn reach(floor: Floor, face: Face) -> F64 {
  next = beside(face.cell, face.side)
  if next == face.cell { return 1.0 }

  // A gap of one cell counts as a way through, so it's drawn wide enough to see.
  is_narrow = not floor.has(beside(face.cell, turned(face.side, 2)))
  (here, there) = (floor.openness[face.cell], floor.openness[next])
  share = if here > 0.0 and there <= 0.0 { here / (here - there) } else { 0.5 }
  share.clamp(if is_narrow { 0.6 } else { leeway }, 1.0 - leeway)
}

pub fn hidden_stretches(outline: [Point], is_covered: fn(Point) -> Bool) -> List<List<Point>> {
  stretches(outline, outline.map(point => is_covered(point)))
}

// The runs of an outline's chosen points. Each goes one point further at both ends, so that no gap
// shows between the solid wall and a dashed one, or a door.
fn stretches(outline: [Point], is_chosen: [Bool]) -> List<List<Point>> {
  start = is_chosen.find(false) else 0
  var found = List<List<Point>>(), is_going = false
  for offset in 0..outline.size {
    (from, to) = ((start + offset) % outline.size, (start + offset + 1) % outline.size)
    is_wanted = is_chosen[from] or is_chosen[to]
    if is_wanted and not is_going { found.push([outline[from]]) }
    if is_wanted { found[found.size - 1].push(outline[to]) }
    is_going = is_wanted
  }

  found
}
