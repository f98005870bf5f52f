import vectors { vec2 }
import ./moves
import ./plan { Plan }
import ./sketches { cell, hung, line, ring }

// On each of two levels, a chamber with doorways at (372, 300) and (300, 372). The upper chamber's
// east tunnel runs on to an entrance.
fn stacked() -> Mine {
  Mine(Plan {
    strokes: [
      ring(0, 300, 300, 60),
      line(0, [(300, 300), (1120, 300)]),
      line(0, [(300, 300), (300, 500)]),
      ring(1, 300, 300, 60),
      line(1, [(300, 300), (500, 300)]),
      line(1, [(300, 300), (300, 500)]),
    ],
  })
}

fn kinds_in(all: [Opening]) -> List<Kind?> { all.map(it => it.door) }

test "a door is hung in one doorway of the level in hand, even beneath another" {
  mine = stacked()
  expect kinds_in(hung(mine, [(0, 372, 300, :plain)])) == [:plain, none, none, none]
  expect kinds_in(hung(mine, [(1, 305, 380, :secret)])) == [none, none, none, :secret]
}

test "a door replaces one of another kind, and removes one of its own" {
  (mine, first, second) = (stacked(), Kind.all[each(0..3)], Kind.all[each(0..3)])
  all = hung(mine, [(0, 300, 372, :locked), (0, 372, 292, first), (0, 372, 308, second)])
  left: Kind? = if first == second { none } else { second }
  expect kinds_in(all) == [left, :locked, none, none]
}

test "a click in a chamber, a tunnel, the rock or a tunnel's entrance is refused" {
  (x, y) = each((300.0, 300.0), (400.0, 300.0), (600.0, 600.0), (1077.0, 300.0))
  expect moves.with_door_tool(openings(stacked(), []), 0, :plain, vec2(x, y))
    == :refuse("There's no chamber's doorway there on level I.")
}

test "a click on another level's doorway says which level that is" {
  expect moves.with_door_tool(openings(stacked(), []), 2, :plain, vec2(372.0, 300.0))
    == :refuse("That doorway is on level I, and you're on level III.")
}

test "in a file that was edited by hand, a stray door is nowhere, and of two the harder counts" {
  mine = stacked()
  stray = Door { level: 0, sill: Sill { inside: cell(300, 300), side: :east }, kind: :secret }
  saved = [Kind.locked, Kind.plain].flat_map(kind => to_save(hung(mine, [(0, 372, 300, kind)])))
  expect kinds_in(openings(mine, saved + [stray])) == [:locked, none, none, none]
}
