// The key as plain text, to paste into an adventure's notes.
import ./document { Document }
import ./key { Key, Line }

pub fn text(written: Document, listing: Key) -> Text {
  var parts: List<Text> = ["{written.heading()}\n{listing.tally()}"]
  for chamber in listing.chambers {
    note = written.note(chamber.tags)
    var lines: List<Text> = ["{chamber.number}. {note.heading()} ({chamber.measurements()})"]
    lines.append(bullets(chamber.lines))
    if chamber.caution() is some(caution) { lines.push(caution) }
    if chamber.is_hidden { lines.push(key.hidden_words) }
    if not note.text.is_blank() { lines.push(note.text.trim()) }
    parts.push(lines.join("\n"))
  }

  for entry in listing.shafts + listing.entrances {
    parts.push("{entry.title}\n{bullets(entry.lines).join("\n")}")
  }

  "{parts.join("\n\n")}\n"
}

fn bullets(lines: [Line]) -> List<Text> { lines.map(line => "- {line.label}: {line.words}") }
