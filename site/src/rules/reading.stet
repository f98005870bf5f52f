// Reads a map that was saved, in the browser or in a file.
import json
import ./document { Document }
import ./first_edition
import ./heirs
import ./mine { Mine }

pub fn read(text: Str) -> Document? {
  saved = try json.try_decode<Document>(text)
  if saved.is_first_edition() { brought_up_to_date(saved) } else { saved }
}

// Its tags and sills are those of the survey that it was saved with. So its words, doors and start
// follow their chambers from that one to today's, as they do after a stroke. Nothing is said of any
// that are lost.
fn brought_up_to_date(saved: Document) -> Document {
  claim identical(result.plan, saved.plan) and result.title == saved.title
  claim result.notes.size == saved.notes.size
  claim every i, note in saved.notes {
    result.notes[i].name == note.name and result.notes[i].text == note.text
  }

  var updated = copy saved
  _ = heirs.carry_over(edit updated, first_edition.survey(saved.plan), Mine(saved.plan))
  updated.mark_up_to_date()
  updated
}
