// Cuts one level's strokes into the rock.
import vectors { vec2 }
import ./footprints { Footprints }
import ./grid { Cell, Point, Side, beside, cell_at, cell_count, cell_size, center, columns, rows }
import ./plan { Stroke }
import ./regions { Cells, Ground }
import ./route
import ./slivers { Trails }

// A shaft has a round landing on each of its levels, so it never ends in solid rock.
pub const landing_radius = 21.0

// How far a hewn wall strays from a smooth one, at most.
const roughness = 1.8

// Openness only matters this close to a wall.
const reach = 8.0

// A stroke's route, with the outline of each loop in it and the number of the first.
pub data Cut { stroke: Stroke, route: List<Point>, loops: List<List<Point>>, first_loop: Int }

fn Cut.new(stroke: Stroke, first_loop: Int) -> Cut {
  line = stroke.route()
  loops = if stroke.work == :dig { route.loops(line) } else { [] }
  Cut { stroke, route: line, loops, first_loop }
}

pub fn cuts(strokes: [Stroke]) -> List<Cut> {
  claim result.size == strokes.size
  claim every i in 0..strokes.size { is_cut_of(result, i, strokes[i]) }

  var found = List<Cut>(), first_loop = 0
  for done, stroke in strokes {
    invariant found.size == done and first_loop == loops_before(found, done)

    found.push(Cut(stroke, first_loop))
    first_loop += found[done].loops.size
  }

  found
}

// A cut comes from its own stroke alone, but for the numbers of its loops.
pub spec fn is_cut_of(found: [Cut], index: Int, stroke: Stroke) -> Bool {
  0 <= index < found.size
    and identical(found[index].stroke, stroke)
    and found[index].first_loop == loops_before(found, index)
    and identical(found[index], Cut(stroke, found[index].first_loop))
}

spec fn loops_before(found: [Cut], index: Int) -> Int {
  if index <= 0 or index > found.size { return 0 }
  found[index - 1].first_loop + found[index - 1].loops.size
}

// Two plans that begin with the same strokes begin with the same cuts.
pub proof fn earlier_cuts_stay(strokes: [Stroke], before: [Cut], after: [Cut]) {
  require every i in 0..strokes.size {
    is_cut_of(before, i, strokes[i]) and is_cut_of(after, i, strokes[i])
  }

  claim every i in 0..strokes.size { identical(after[i], before[i]) }

  if strokes.size > 0 {
    earlier_cuts_stay(strokes[..strokes.size - 1], before, after)
  }
}

// A level once all its strokes and landings have been cut.
pub data Carving {
  // How far inside a wall each cell is. It's negative in rock.
  openness: Cells<F64>,
  footprints: Footprints,
}

pub fn Carving.ground(self) -> Cells<Ground> {
  List.filled_by(cell_count, cell => {
    if @openness[cell] <= 0.0 { return Ground.rock }
    if grid.gap_to_edge(cell) == 0 { return Ground.entrance }
    if @footprints.is_chamber(cell) { Ground.chamber } else { Ground.tunnel }
  })
}

pub fn carve(level_cuts: [Cut], landings: [Cell]) -> Carving {
  strokes: List<read Stroke> = level_cuts.map(cut => cut.stroke)
  var face = Workface()
  for index, cut in level_cuts {
    face.make_cut(cut, index)
    if cut.stroke.work == :backfill { face.fill_slivers(cut.stroke, strokes) }
  }

  face.finish(landings)
}

// A level that's still being cut. Its walls are smooth until it's finished.
pub type Workface { openness: Cells<F64>, footprints: Footprints, trails: Trails }

pub fn Workface.new() -> Workface {
  Workface { openness: List.filled(cell_count, -reach), footprints: Footprints(), trails: Trails() }
}

// `index` is the cut's place among the level's.
pub fn Workface.make_cut(edit self, cut: Cut, index: Size) {
  radius = cut.stroke.bore.radius
  match cut.stroke.work {
    :dig => @dig(cut, index)
    :backfill => @backfill(cut.route, radius)
  }

  for i, outline in cut.loops { @open_chamber(outline, radius, cut.first_loop + i) }
}

pub fn Workface.finish(take self, landings: [Cell]) -> Carving {
  for landing in landings {
    each_cell_along([center(landing)], landing_radius, (cell, inside) => @widen(cell, inside, none))
  }

  for cell in 0..cell_count {
    if @openness[cell].abs() < reach { @openness[cell] += bump(cell) }
  }

  Workface { openness, footprints, .. } = take self
  Carving { openness, footprints }
}

fn Workface.dig(edit self, cut: Cut, index: Size) {
  has_neck = not cut.loops.is_empty() and route.is_closed(cut.route)
  each_cell_along(cut.route, cut.stroke.bore.radius, (cell, inside) => {
    @widen(cell, inside, index)
    if has_neck and @footprints.imprints[cell] is :bare | :fringe and is_open(cell, inside) {
      @footprints.add_neck(cell)
    }
  })
}

fn Workface.open_chamber(edit self, outline: [Point], radius: F64, loop_number: Int) {
  each_cell_along(outline + [outline[0]], radius, (cell, inside) => {
    @open(cell, inside, loop_number)
  })

  each_cell_inside(outline, cell => @open(cell, radius, loop_number))
}

fn Workface.open(edit self, cell: Cell, inside: F64, loop_number: Int) {
  @widen(cell, inside, none)
  if inside > -roughness and not @footprints.is_core(cell) {
    @footprints.add_loop(cell, loop_number, is_open(cell, inside))
  }
}

fn Workface.widen(edit self, cell: Cell, inside: F64, stroke: Size?) {
  if inside <= @openness[cell] { return }
  @openness[cell] = inside
  @trails.note_widened(cell, inside, stroke)
}

fn Workface.backfill(edit self, line: [Point], radius: F64) {
  each_cell_along(line, radius, (cell, inside) => {
    left = min(@openness[cell], -inside)
    @openness[cell] = left
    if inside > roughness {
      @footprints.erase(cell)
    } else if inside > -reach and @footprints.imprints[cell] != :bare and not is_open(cell, left) {
      @footprints.bury(cell)
    }

    if left > -roughness { @trails.note_spared(cell, inside) }
  })
}

fn Workface.fill_slivers(edit self, backfill: Stroke, strokes: [read Stroke]) {
  for sliver in @trails.take_slivers(backfill, strokes, cell => is_open(cell, @openness[cell])) {
    @openness[sliver] = -roughness
    @footprints.bury(sliver)
  }
}

// Openness for a floor whose strokes aren't to be told. The real one would give them away, since a
// wall leans toward whatever is dug behind it. So this blurs the cells, and roughens that.
pub fn openness_of(ground: Cells<Ground>) -> Cells<F64> {
  var blurred = ground.map(kind => if kind == :rock { -reach } else { reach })
  for _ in 0..3 {
    blurred = List.filled_by(cell_count, cell => {
      (blurred[cell] + Side.all.sum(side => blurred[beside(cell, side)])) / 5.0
    })
  }

  List.filled_by(cell_count, cell => {
    rough = if blurred[cell].abs() < reach {
      blurred[cell] + bump(cell) / 2.0
    } else {
      blurred[cell]
    }

    if ground[cell] == :rock { min(rough, -0.5) } else { max(rough, 0.5) }
  })
}

// Whether a cell that's this far inside a smooth wall is floor, once the wall has been roughened.
fn is_open(cell: Cell, inside: F64) -> Bool {
  if inside.abs() > roughness { inside > 0.0 } else { inside + bump(cell) > 0.0 }
}

// The bumps depend only on where they are, so a wall stays put while the rest of the map changes.
fn bump(cell: Cell) -> F64 {
  Point { x, y } = center(cell)
  swell = (x * 0.093 + 2.0 * (y * 0.061).sin()).sin() * (y * 0.107 + 2.0 * (x * 0.053).sin()).cos()
  chip = (x * 0.41 + y * 0.23).sin() * (y * 0.37 - x * 0.19).sin()
  roughness * (0.6 * swell + 0.4 * chip)
}

// Visits each cell in or near a band along the line, with how far inside the band it is. A cell may
// be visited more than once.
fn each_cell_along(line: [Point], radius: F64, visit: fn(Cell, F64)) {
  margin = vec2(radius + reach, radius + reach)
  for i, from in line {
    to = line[min(i + 1, line.size - 1)]
    first = grid.nearest_cell(from.min(to) - margin)
    last = grid.nearest_cell(from.max(to) + margin)
    for y in grid.row(first)..=grid.row(last) {
      for x in grid.column(first)..=grid.column(last) {
        cell = cell_at(x, y)
        visit(cell, radius - route.distance_to_segment(center(cell), from, to))
      }
    }
  }
}

// Visits each cell that the outline winds round.
fn each_cell_inside(outline: [Point], visit: fn(Cell)) {
  for y in 0..rows {
    crossings = crossings_of(outline, F64(y * cell_size))
    var winding = 0
    for i in 1..crossings.size {
      winding += crossings[i - 1].turn
      if winding == 0 { continue }
      for x in crossings[i - 1].column..crossings[i].column { visit(cell_at(x, y)) }
    }
  }
}

// Where an outline crosses a row: just before `column`, going down if `turn` is 1, and up if
// it's -1.
data Crossing { column: Int, turn: Int }

fn crossings_of(outline: [Point], y: F64) -> List<Crossing> {
  var found = List<Crossing>()
  for i, from in outline {
    to = outline[(i + 1) % outline.size]
    if (from.y <= y) == (to.y <= y) { continue }
    x = from.x + (to.x - from.x) * (y - from.y) / (to.y - from.y)
    column = (x / F64(cell_size)).ceil().to_int_clamped(0, columns)
    found.push(Crossing { column, turn: if from.y < to.y { 1 } else { -1 } })
  }

  found.sorted_by(crossing => crossing.column)
}
