// Cuts one level's strokes into the rock.
import vectors { vec2 }
import ./grid { Cell, Point, Side, beside, cell_at, cell_count, cell_size, center, columns, rows }
import ./plan { Edition, Level, Plan }
import ./regions { Cells, Ground }
import ./retracing
import ./route

// A shaft has a round landing on each of its levels, so it never ends in solid rock.
pub const landing_radius = 21.0

// How far a hewn wall strays from a smooth one, at most.
const roughness = 1.8

// Openness only matters this close to a wall.
const reach = 8.0

pub const no_loop = -1

pub data Carving {
  // How far inside a wall each cell is. It's negative in rock, and puts the walls between cells.
  openness: Cells<F64>,
  // The first of the plan's loops that opened each cell, counting in the order they were drawn.
  loop_at: Cells<Int>,
  // Backfill has left it rock since a loop opened it, so it's tunnel if it's dug again. At a
  // stroke's rim it keeps its loop all the same, since saved notes are tagged by those.
  is_buried: Cells<Bool>,
  // It would be floor even if only the loops had been dug. A stroke that ends where it began is all
  // loop, including any neck that's too narrow to open as a chamber.
  is_looped: Cells<Bool>,
  // The stroke whose line has opened each cell furthest, by its place among the level's, and how
  // far that was. It's none inside a loop or a landing.
  dug_by: Cells<Size?>,
  dug_to: Cells<F64>,
}

// A stroke's route, with the outline of each loop in it and the number of the first.
pub data Cut { stroke: plan.Stroke, route: List<Point>, loops: List<List<Point>>, first_loop: Int }

fn Cut.new(stroke: plan.Stroke, first_loop: Int) -> Cut {
  line = stroke.route()
  loops = if stroke.work == :dig { route.loops(line) } else { [] }
  Cut { stroke, route: line, loops, first_loop }
}

pub fn cuts(strokes: [plan.Stroke]) -> List<Cut> {
  claim result.size == strokes.size
  claim every i in 0..strokes.size { is_cut_of(result, i, strokes[i]) }

  var found = List<Cut>(), first_loop = 0
  for done, stroke in strokes {
    invariant found.size == done and first_loop == loops_before(found, done)

    found.push(Cut(stroke, first_loop))
    first_loop += found[done].loops.size
  }

  found
}

// A cut comes from its own stroke alone, but for the numbers of its loops.
pub spec fn is_cut_of(found: [Cut], index: Int, stroke: plan.Stroke) -> Bool {
  0 <= index < found.size
    and identical(found[index].stroke, stroke)
    and found[index].first_loop == loops_before(found, index)
    and identical(found[index], Cut(stroke, found[index].first_loop))
}

spec fn loops_before(found: [Cut], index: Int) -> Int {
  if index <= 0 or index > found.size { return 0 }
  found[index - 1].first_loop + found[index - 1].loops.size
}

// Two plans that begin with the same strokes begin with the same cuts.
pub proof fn earlier_cuts_stay(strokes: [plan.Stroke], before: [Cut], after: [Cut]) {
  require every i in 0..strokes.size {
    is_cut_of(before, i, strokes[i]) and is_cut_of(after, i, strokes[i])
  }

  claim every i in 0..strokes.size { identical(after[i], before[i]) }

  if strokes.size > 0 {
    earlier_cuts_stay(strokes[..strokes.size - 1], before, after)
  }
}

pub fn carve(level_cuts: [Cut], landings: [Cell], edition: Edition = :second) -> Carving {
  var carving = Carving {
    openness: List.filled(cell_count, -reach),
    loop_at: List.filled(cell_count, no_loop),
    is_buried: List.filled(cell_count, false),
    is_looped: List.filled(cell_count, false),
    dug_by: List.filled(cell_count, none),
    dug_to: List.filled(cell_count, -reach),
  }

  for index, cut in level_cuts {
    radius = cut.stroke.bore.radius
    match cut.stroke.work {
      :dig => {
        is_loop = not cut.loops.is_empty() and route.is_closed(cut.route)
        carving.dig(cut.route, radius, index, is_loop: is_loop)
      }
      :backfill => {
        grazed = carving.backfill(cut.route, radius)
        if edition != :first { carving.fill_slivers(grazed, cut.stroke, level_cuts) }
      }
    }

    for i, outline in cut.loops { carving.open_chamber(outline, radius, cut.first_loop + i) }
  }

  for cell in landings { carving.dig([center(cell)], landing_radius, none) }
  carving.roughen()
  carving
}

// Openness for a floor whose strokes aren't to be told. The real one would give them away, since a
// wall leans toward whatever is dug behind it. So this blurs the cells, and roughens that.
pub fn openness_of(ground: Cells<Ground>) -> Cells<F64> {
  var blurred = ground.map(kind => if kind == :rock { -reach } else { reach })
  for _ in 0..3 {
    blurred = List.filled_by(cell_count, cell => {
      (blurred[cell] + Side.all.sum(side => blurred[beside(cell, side)])) / 5.0
    })
  }

  List.filled_by(cell_count, cell => {
    rough = if blurred[cell].abs() < reach {
      blurred[cell] + bump(cell) / 2.0
    } else {
      blurred[cell]
    }

    if ground[cell] == :rock { min(rough, -0.5) } else { max(rough, 0.5) }
  })
}

pub fn Carving.ground(self) -> Cells<Ground> {
  List.filled_by(cell_count, cell => {
    if @openness[cell] <= 0.0 { return Ground.rock }
    if grid.gap_to_edge(cell) == 0 { return Ground.entrance }
    if @loop_at[cell] == no_loop or @is_buried[cell] { Ground.tunnel } else { Ground.chamber }
  })
}

fn Carving.dig(edit self, line: [Point], radius: F64, stroke: Size?, is_loop: Bool = false) {
  each_cell_along(line, radius, (cell, inside) => {
    @widen(cell, inside, stroke)
    if is_loop and not @is_looped[cell] { @is_looped[cell] = is_open(cell, inside) }
  })
}

fn Carving.widen(edit self, cell: Cell, inside: F64, stroke: Size?) {
  if inside <= @openness[cell] { return }
  @openness[cell] = inside
  @dug_by[cell] = stroke
  @dug_to[cell] = inside
}

// Returns the cells where its wall ran close to one that was dug.
fn Carving.backfill(edit self, line: [Point], radius: F64) -> Set<Cell> {
  var grazed = Set<Cell>()
  each_cell_along(line, radius, (cell, inside) => {
    @openness[cell] = min(@openness[cell], -inside)
    if inside > roughness { @loop_at[cell] = no_loop }
    if @is_looped[cell] and not is_open(cell, -inside) { @is_looped[cell] = false }
    if inside > -reach and @loop_at[cell] != no_loop and @openness[cell] + bump(cell) <= 0.0 {
      @is_buried[cell] = true
    }

    if @openness[cell] > -roughness and @dug_to[cell] <= inside + retracing.drift {
      grazed.add(cell)
    }
  })

  grazed
}

// Where backfill's wall runs along a tunnel's own, the bumps in them would leave slivers of floor.
fn Carving.fill_slivers(edit self, grazed: Set<Cell>, backfill: plan.Stroke, level_cuts: [Cut]) {
  for cell in grazed {
    tunnel = level_cuts[@dug_by[cell] else continue].stroke
    if is_open(cell, @openness[cell]) and retracing.is_retraced(tunnel, backfill, center(cell)) {
      @openness[cell] = -roughness
      @is_looped[cell] = false
      @is_buried[cell] = true
    }
  }
}

fn Carving.open_chamber(edit self, outline: [Point], radius: F64, loop_number: Int) {
  each_cell_along(outline + [outline[0]], radius, (cell, inside) => {
    @open(cell, inside, loop_number)
  })

  each_cell_inside(outline, cell => @open(cell, radius, loop_number))
}

fn Carving.open(edit self, cell: Cell, inside: F64, loop_number: Int) {
  @widen(cell, inside, none)
  if inside <= -roughness { return }
  @is_buried[cell] = false
  if not @is_looped[cell] { @is_looped[cell] = is_open(cell, inside) }
  if @loop_at[cell] == no_loop { @loop_at[cell] = loop_number }
}

fn Carving.roughen(edit self) {
  for cell in 0..cell_count {
    if @openness[cell].abs() < reach { @openness[cell] += bump(cell) }
  }
}

// Whether a cell that's this far inside a smooth wall is floor, once the wall has been roughened.
fn is_open(cell: Cell, inside: F64) -> Bool {
  if inside.abs() > roughness { inside > 0.0 } else { inside + bump(cell) > 0.0 }
}

// The bumps depend only on where they are, so a wall stays put while the rest of the map changes.
fn bump(cell: Cell) -> F64 {
  Point { x, y } = center(cell)
  swell = (x * 0.093 + 2.0 * (y * 0.061).sin()).sin() * (y * 0.107 + 2.0 * (x * 0.053).sin()).cos()
  chip = (x * 0.41 + y * 0.23).sin() * (y * 0.37 - x * 0.19).sin()
  roughness * (0.6 * swell + 0.4 * chip)
}

// Visits each cell in or near a band along the line, with how far inside the band it is. A cell may
// be visited more than once.
fn each_cell_along(line: [Point], radius: F64, visit: fn(Cell, F64)) {
  margin = vec2(radius + reach, radius + reach)
  for i, from in line {
    to = line[min(i + 1, line.size - 1)]
    first = grid.nearest_cell(from.min(to) - margin)
    last = grid.nearest_cell(from.max(to) + margin)
    for y in grid.row(first)..=grid.row(last) {
      for x in grid.column(first)..=grid.column(last) {
        cell = cell_at(x, y)
        visit(cell, radius - route.distance_to_segment(center(cell), from, to))
      }
    }
  }
}

// Visits each cell that the outline winds round.
fn each_cell_inside(outline: [Point], visit: fn(Cell)) {
  for y in 0..rows {
    crossings = crossings_of(outline, F64(y * cell_size))
    var winding = 0
    for i in 1..crossings.size {
      winding += crossings[i - 1].turn
      if winding == 0 { continue }
      for x in crossings[i - 1].column..crossings[i].column { visit(cell_at(x, y)) }
    }
  }
}

// Where an outline crosses a row: just before `column`, going down if `turn` is 1, and up if
// it's -1.
data Crossing { column: Int, turn: Int }

fn crossings_of(outline: [Point], y: F64) -> List<Crossing> {
  var found = List<Crossing>()
  for i, from in outline {
    to = outline[(i + 1) % outline.size]
    if (from.y <= y) == (to.y <= y) { continue }
    x = from.x + (to.x - from.x) * (y - from.y) / (to.y - from.y)
    column = (x / F64(cell_size)).ceil().to_int_clamped(0, columns)
    found.push(Crossing { column, turn: if from.y < to.y { 1 } else { -1 } })
  }

  found.sorted_by(crossing => crossing.column)
}
