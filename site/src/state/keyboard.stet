// Shortcuts, and drawing with the arrow keys.
import vectors { vec2 }
import extra/gestures
import widgets/shortcuts { Command }
import ../rules/doors { Kind }
import ../rules/grid { Point }
import ../rules/names
import ../rules/plan { Level, level_count }
import ./brush { Tool }
import ./camera
import ./store

pub type Action = tool(Tool) | level(Level) | next_door_kind | show_alone | cancel | undo | redo

pub const commands: List<Command<Action>> = tool_commands() + level_commands() + [
  Command { id: Action.next_door_kind, label: "Next kind of door", keys: "k" },
  Command { id: Action.show_alone, label: "Only this level", keys: "o" },
  Command { id: Action.cancel, label: "Drop the stroke in hand", keys: "escape" },
  Command { id: Action.undo, label: "Undo", keys: "mod+z" },
  Command { id: Action.redo, label: "Redo", keys: "mod+shift+z" },
]

fn tool_commands() -> List<Command<Action>> {
  Tool.all.map(tool => Command { id: Action.tool(tool), label: tool.label, keys: tool.keys })
}

fn level_commands() -> List<Command<Action>> {
  List.filled_by(level_count, level => Command {
    id: Action.level(level),
    label: "Level {names.numeral(level)}",
    keys: "{level + 1}",
  })
}

var listener = shortcuts.Listener()

pub fn run_shortcut(event: KeyEvent) {
  wanted = @listener.press(event, commands) else return
  match wanted {
    :tool(tool) => brush.pick_tool(tool)
    :level(level) => brush.pick_level(level)
    :next_door_kind => if brush.tool == :door {
      brush.pick_door_kind(Kind.all[(Int(brush.door_kind) + 1) % Kind.all.size])
    }
    :show_alone => brush.show_alone(not brush.is_alone)
    :cancel => brush.cancel()
    // In the middle of a stroke, that's the latest thing to undo.
    :undo => if brush.is_down { brush.cancel() } else { store.undo() }
    :redo => store.redo()
  }
}

const sheet_size = vec2(F64(grid.width), F64(grid.height))

// Handles a key on the board. The arrows move the tool a square at a time, and Space or Enter
// presses it and lifts it.
pub fn steer(event: KeyEvent, frame: Point) {
  if event.ctrl or event.meta or event.alt { return }
  at = brush.cursor
    else (camera.corner + camera.size * 0.5).map(length => (length / 20.0).round() * 20.0)

  if event.key is " " | "Enter" {
    if not event.repeat { press_or_lift(at) }
  } else if direction(event.key) is some(toward) and brush.tool != :move {
    next =
      (at + toward * (if event.shift { 5.0 } else { 20.0 })).max(vec2(0.0, 0.0)).min(sheet_size)
    brush.move_to(next)
    camera.keep_in_view(next)
  } else {
    camera.follow(gestures.key(event, frame.x, frame.y) else return, frame)
  }

  event.prevent_default()
}

fn press_or_lift(at: Point) {
  if brush.is_down { return brush.lift() }
  brush.press(at)
  if not brush.tool.is_brush() { brush.lift() }
}

fn direction(key: Str) -> Point? {
  match key {
    "ArrowUp" => vec2(0.0, -1.0)
    "ArrowRight" => vec2(1.0, 0.0)
    "ArrowDown" => vec2(0.0, 1.0)
    "ArrowLeft" => vec2(-1.0, 0.0)
    else => none
  }
}
