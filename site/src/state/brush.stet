// The tool in hand, and what it does when it's pressed, moved and lifted. A mouse, a finger and the
// keyboard all work through these.
import ../rules/draft { Draft }
import ../rules/grid { Point }
import ../rules/plan { Bore, Level }
import ./store

pub table Tool | label: Str | hint: Str {
  dig          | "Dig"      | "Drag to dig a tunnel, and close a loop to open a chamber. Hold Shift for a straight line."
  backfill     | "Backfill" | "Drag to fill this level back in with rock."
}

pub var tool = Tool.dig
pub var level: Level = 0
pub var bore = Bore.tunnel

// Whether the other levels are left off the map.
pub var is_alone = false

pub var draft: Draft? = none

// Where the tool is being held over the map.
pub var cursor: Point? = none

pub fn pick_tool(next: Tool) {
  cancel()
  @tool = next
}

pub fn pick_level(next: Level) { @level = next }
pub fn pick_bore(next: Bore) { @bore = next }
pub fn show_alone(is_wanted: Bool) { @is_alone = is_wanted }

pub fn press(point: Point) {
  @cursor = point
  match @tool {
    :dig => @draft = Draft(@level, :dig, @bore, point)
    :backfill => @draft = Draft(@level, :backfill, @bore, point)
  }
}

pub fn move_to(point: Point, is_straight: Bool = false) {
  @cursor = point
  if edit @draft is some(line) {
    if is_straight { line.rule_to(point) } else { line.wander_to(point) }
  }
}

pub fn lift() {
  finished = @draft.take() else return
  store.change(it => it.plan.strokes.push(copy finished.stroke))
}

pub fn cancel() { @draft = none }
pub fn put_away() { @cursor = none }
