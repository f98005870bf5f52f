// Reads a map that was saved, in the browser or in a file.
import json
import ./document { Document }
import ./doors
import ./heirs
import ./mine { Mine }

pub fn read(text: Str) -> Document? {
  saved = try json.try_decode<Document>(text)
  if saved.edition == :first { brought_up_to_date(saved) } else { saved }
}

// Its tags and sills are those of the survey that it was saved with. So its words, doors and start
// follow their chambers from that one to today's, as they do after a stroke.
fn brought_up_to_date(saved: Document) -> Document {
  claim identical(result.plan, saved.plan) and result.title == saved.title
  claim result.notes.size == saved.notes.size
  claim every i, note in saved.notes {
    result.notes[i].name == note.name and result.notes[i].text == note.text
  }

  (before, after) = (Mine(saved.plan, edition: :first), Mine(saved.plan))
  openings = heirs.hand_down_doors(doors.openings(before, saved.doors), doors.openings(after, []))
  Document {
    ..saved,
    edition: :second,
    notes: heirs.hand_down(saved.notes, before.chambers, after),
    doors: doors.to_save(openings),
    start: heirs.hand_down_start(saved.start, before.chambers, after),
  }
}
