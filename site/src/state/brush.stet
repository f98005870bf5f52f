// The tool in hand, and what it does when it's pressed, moved and lifted. A mouse, a finger and the
// keyboard all work through these.
import widgets/toasts
import ../rules/doors { Kind }
import ../rules/draft { Draft }
import ../rules/grid { Point }
import ../rules/moves { Move }
import ../rules/plan { Bore, Level }
import ./spotlight
import ./store

pub table Tool | label: Str | keys: Str | hint: Str {
  dig          | "Dig"      | "d"       | "Drag to dig a tunnel, and close a loop to open a chamber. Hold Shift for a straight line."
  shaft        | "Shaft"    | "s"       | "Click to join this level to the one that crosses it, or to the next. Click a wheel to remove it."
  pillar       | "Pillar"   | "p"       | "Click in a chamber to add a pillar. Click a pillar to remove it."
  door         | "Door"     | "r"       | "Click a marked doorway to hang this kind of door. Click it again to remove it."
  backfill     | "Backfill" | "b"       | "Drag to fill this level back in with rock."
  move         | "Move"     | "m"       | "Zoom in, and drag to move the paper. Two fingers or the middle button do that with any tool."
}

pub fn Tool.is_brush(self) -> Bool { self is :dig | :backfill }
pub fn Tool.is_stamp(self) -> Bool { self is :shaft | :pillar | :door }

var picked = Tool.dig

// The players' copy can only be moved about.
pub live tool = if store.is_for_players { Tool.move } else { @picked }

pub var level: Level = 0
pub var bore = Bore.tunnel
pub var door_kind = Kind.plain

// Whether the other levels are left off the map.
pub var is_alone = false

// Where the tool is being held over the map.
pub var cursor: Point? = none
pub var is_down = false
var draft: Draft? = none

// What lifting the tool would do. The preview is drawn from this too, so it can't mislead.
pub live next_move: Move? = match (@tool, @cursor) {
  (:shaft, some(at)) => moves.with_shaft_tool(store.surveyed, @level, at)
  (:pillar, some(at)) => moves.with_pillar_tool(store.surveyed, @level, at)
  (:door, some(at)) => moves.with_door_tool(store.openings, @level, @door_kind, at)
  else => @draft.map(line => Move.draw(line.stroke))
}

pub fn pick_tool(next: Tool) {
  cancel()
  if not store.is_for_players { @picked = next }
}

// Whatever was in hand or lit up is dropped, since it could give something away.
pub fn show_players_copy(is_wanted: Bool) {
  cancel()
  spotlight.switch_off()
  store.show_to_players(is_wanted)
}

// A fresh map starts at the top, with the pick in hand.
pub fn start_over() {
  pick_tool(:dig)
  @level = 0
  @is_alone = false
}

pub fn pick_level(next: Level) { @level = next }
pub fn pick_bore(next: Bore) { @bore = next }
pub fn pick_door_kind(next: Kind) { @door_kind = next }
pub fn show_alone(is_wanted: Bool) { @is_alone = is_wanted }

pub fn press(point: Point) {
  @cursor = point
  @is_down = true
  if @tool == :dig { @draft = Draft(@level, :dig, @bore, point) }
  if @tool == :backfill { @draft = Draft(@level, :backfill, @bore, point) }
}

pub fn move_to(point: Point, is_straight: Bool = false) {
  @cursor = point
  if edit @draft is some(line) {
    if is_straight { line.rule_to(point) } else { line.wander_to(point) }
  }
}

pub fn lift() {
  if not @is_down { return }
  wanted = copy @next_move
  cancel()
  match wanted {
    some(:refuse(reason)) => toasts.show(reason, kind: :warning)
    some(move) => store.make(move)
    none => {}
  }
}

pub fn cancel() {
  @is_down = false
  @draft = none
}

// A stroke that's being drawn with the keys keeps its place when the mouse wanders off.
pub fn put_away() {
  if not @is_down { @cursor = none }
}
