// The map that's open. It's saved in the browser at each change, and can be undone.
import storage
import extra/undo
import ../rules/document { Document }
import ../rules/example
import ../rules/key { Key }
import ../rules/key { Key }
import ../rules/mine { Mine }

var history = undo.History<Document>.new(max_steps: 200)

// Another tab's changes end this one's history, or Undo would erase them.
live saved = storage.slot("salt-mine-map", example.document(), on.outside_change: @history.clear())

pub live current = @saved.value
pub live can_undo = @history.can_undo()
pub live can_redo = @history.can_redo()

// This is a value of its own so that typing a word doesn't survey the mine again.
pub live drawn = @current.plan
pub live surveyed = Mine(@drawn)
pub live listing = Key(@surveyed)

pub fn change(make_change: pure fn(edit Document)) {
  before = copy @saved.value
  @saved.change(it => make_change(edit it))
  if @saved.value != before { @history.record(before) }
}

pub fn undo() {
  var earlier = copy @saved.value
  if @history.undo(edit earlier) { @saved.set(earlier) }
}

pub fn redo() {
  var later = copy @saved.value
  if @history.redo(edit later) { @saved.set(later) }
}
