// Shapes each door. Its leaf follows the threshold from jamb to jamb, however that bends.
import ../rules/doors { Kind, Opening }
import ../rules/grid { Point }
import ../rules/plan { Level }
import ./paths
import ./scene { Scene }
import ./walls

const half_thickness = 3.5

// `outline` is the whole leaf's path, and `hidden_outline` is what's beneath a higher floor. A
// locked or secret door has a badge at its middle, and `is_hidden` is about that.
pub data Leaf { kind: Kind, outline: Text, hidden_outline: Text, middle: Point, is_hidden: Bool }

pub fn on_level(scene: Scene, level: Level) -> List<Leaf> {
  claim are_leaves_of(scene.openings, level, result)

  shut = scene.openings.filter(it => it.level == level and it.door is not none)
  thresholds = walls.thresholds(scene.floors[level], shut.map(it => it.doorway))
  List.filled_by(shut.size, i => leaf(scene, shut[i], thresholds[i]))
}

fn leaf(scene: Scene, opening: Opening, threshold: [List<Point>]) -> Leaf {
  outlines = threshold.map(line => thickened(line))
  hidden = outlines.flat_map(
    outline => walls.hidden_stretches(outline, point => is_beneath(scene, opening.level, point))
  )
  longest = threshold.max_by(line => line.size) else panic("a doorway is on its chamber's rim")
  middle = longest[longest.size / 2].mix(longest[(longest.size - 1) / 2], 0.5)
  Leaf {
    kind: opening.door else panic("it has a door"),
    outline: paths.all_closed(outlines),
    hidden_outline: paths.all_open(hidden),
    middle,
    is_hidden: is_beneath(scene, opening.level, middle),
  }
}

fn is_beneath(scene: Scene, level: Level, point: Point) -> Bool {
  scene.is_covered(level, grid.nearest_cell(point))
}

// Goes up one side of the line and back down the other.
fn thickened(line: [Point]) -> List<Point> {
  sideways = List.filled_by(line.size, i => {
    along = line[min(i + 2, line.size - 1)] - line[max(i - 2, 0)]
    along.normalize_or_zero().perpendicular() * half_thickness
  })

  List.filled_by(line.size, i => line[i] + sideways[i])
    + List.filled_by(line.size, i => line[i] - sideways[i]).reversed()
}

// There's a leaf of the right kind for each door on the level, and no other.
pub spec fn are_leaves_of(openings: [Opening], level: Level, leaves: [Leaf]) -> Bool {
  shut = openings.filter(it => it.level == level and it.door is not none)
  leaves.size == shut.size and every i, opening in shut { opening.door == leaves[i].kind }
}
