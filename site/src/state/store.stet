// The map that's open. It's saved in the browser at each change, and can be undone.
import storage
import extra/undo
import widgets/toasts
import ../rules/depths
import ../rules/document { Document, Note }
import ../rules/doors
import ../rules/example
import ../rules/heirs { Loss }
import ../rules/key { Key }
import ../rules/mine { Mine }
import ../rules/moves { Move }
import ../rules/plan { Plan, level_count }
import ../rules/players { Sight }
import ../rules/reading
import ../rules/rooms { Tag }

var history = undo.History<Document>.new(max_steps: 200)

// Another tab's changes end this one's history, or Undo would erase them.
live saved = storage.slot(
  "salt-mine-map",
  example.document(),
  from_text: reading.read,
  on.outside_change: @history.clear(),
)

task report_unreadable {
  run while @saved.is_unreadable

  toasts.show(
    "The map that was saved in this browser couldn't be read, so this is the example.",
    kind: :error,
    duration: 0s,
  )
}

// It's kept for this tab alone, so the map can still be worked on in another.
live players_switch = storage.slot("salt-mine-players-copy", false, area: :session)

// Whether the players' copy is on show. While it is, nothing here changes the map.
pub live is_for_players = @players_switch.value

pub live current = @saved.value
pub live can_undo = @history.can_undo() and not @is_for_players
pub live can_redo = @history.can_redo() and not @is_for_players

data Survey { plan: Plan, mine: Mine }

// A move has to survey its new plan before it can be saved. That's slow, so it isn't done again.
var latest_survey: Survey? = none

// The plan, doors and start are values of their own, so that typing a word doesn't redraw the mine.
live drawn = @current.plan

pub live surveyed = match @latest_survey {
  some(made) if made.plan == @drawn => made.mine
  else => Mine(@drawn)
}

live hung = @current.doors
pub live openings = doors.openings(@surveyed, @hung)
live saved_start = @current.start
pub live start = players.start_in(@surveyed.chambers, @saved_start)
pub live sight = Sight(@surveyed, @openings, @saved_start)
pub live listing = Key(@surveyed, openings: @openings, sight: @sight)
pub live set_aside = heirs.set_aside(@current.notes, @surveyed.chambers)

// What's on each level. The depth buttons stay beside the players' copy, so they keep its secrets.
live on_show = if @is_for_players { @sight } else { Sight.everything }
pub live dug = List.filled_by(level_count, level => depths.dug_on(@surveyed, level, @on_show))

// Something that can be typed in.
pub type Field = title | name(List<Tag>) | note(List<Tag>)

// The field that made the latest change. More typing there is part of the same step.
var typing_in: Field? = none

pub fn show_to_players(is_wanted: Bool) { @players_switch.set(is_wanted) }

pub fn change(make_change: pure fn(edit Document)) {
  if @is_for_players { return }
  before = copy @saved.value
  @saved.change(it => make_change(edit it))
  if @saved.value != before { @history.record(before) }
  @typing_in = none
}

pub fn make(move: Move) {
  @saved.read_again()
  if move is :hang(opening) {
    rehung = doors.rehang(@openings, opening)
    change(it => it.doors = copy rehung)
  } else {
    change_plan(move)
  }
}

// The notes, doors and start follow in the same save, so another tab never sees a secret doorway
// without its door.
fn change_plan(move: Move) {
  var next = copy @current
  moves.make(edit next.plan, move)
  if next.plan == @drawn { return }

  after = Mine(next.plan)
  losses = heirs.carry_over(edit next, @surveyed, after)
  @latest_survey = Survey { plan: next.plan, mine: after }
  change(it => it = copy next)
  for loss in losses { toasts.show(warning_of(loss), kind: :warning) }
}

fn warning_of(loss: Loss) -> Text {
  match loss {
    :start => match @surveyed.chambers.first() {
      some(first) => "The players now start in 1, {@current.note(first.tags).heading()}."
      none => "The players have no chamber left to start in, so their copy shows the whole mine."
    }
    :doors(1) => "A door has gone with its doorway."
    :doors(count) => "{count} doors have gone with their doorways."
  }
}

pub fn type_in(field: Field, text: Str) {
  if @typing_in == field and @can_undo {
    @saved.change(it => write(edit it, field, text))
  } else {
    before = copy @current
    change(it => write(edit it, field, text))
    if @current != before { @typing_in = field }
  }
}

fn write(edit written: Document, field: Field, text: Str) {
  match field {
    :title => written.title = text
    :name(tags) => written.set_note(tags, Note { ..written.note(tags), name: text })
    :note(tags) => written.set_note(tags, Note { ..written.note(tags), text })
  }
}

pub fn choose_start(index: Size) {
  tag = @surveyed.chambers[index].tags[0]
  change(it => it.start = tag)
}

pub fn delete_note(note: Note) {
  change(it => if it.notes.find(note) is some(at) { _ = it.notes.remove(at) })
}

pub fn undo() {
  if @is_for_players { return }
  var earlier = copy @saved.value
  if @history.undo(edit earlier) { @saved.set(earlier) }
  @typing_in = none
}

pub fn redo() {
  if @is_for_players { return }
  var later = copy @saved.value
  if @history.redo(edit later) { @saved.set(later) }
}
