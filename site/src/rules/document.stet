// A map as it's saved: the plan, and the words and doors that go with it.
import json { Json }
import ./doors { Door }
import ./names
import ./plan { Plan }
import ./rooms { Tag }

// It's tied to a tag and not to a number, since numbers change when chambers merge or split.
pub data Note { tag: Tag, name: Text = "", text: Text = "" }

// Which survey a save's tags and doors go by. first_edition.stet has the first, and the second is
// today's.
type Edition = first | second

// Other files can only make one with `Document.new`, so these defaults are for what a save leaves
// out. The plan has none, so that some other JSON file isn't opened as an empty map.
pub type Document {
  pub title: Text = "",
  pub plan: Plan,
  pub notes: List<Note> = [],
  pub doors: List<Door> = [],
  // A tag of the chamber that the players start in, which each change of the plan saves even if
  // nobody chose it. While there's none, they start in chamber 1.
  pub start: Tag? = none,
  edition: Edition = :first,
}

pub Document is Json

pub fn Document.new(take drawn: Plan, title: Str = "", notes: [Note] = []) -> Document {
  claim not result.is_first_edition()

  Document { title, plan: drawn, notes, edition: :second }
}

pub fn Document.is_first_edition(self) -> Bool { @edition == :first }

// Call this once its tags and doors have been carried over to today's survey.
pub fn Document.mark_up_to_date(edit self) { @edition = :second }

pub const untitled = "Untitled Mine"

// A pasted title may have characters that an SVG file can't hold, and they become spaces.
pub fn Document.heading(self) -> Text {
  var plain = ""
  for letter in @title.chars {
    plain.push_char(if u32(letter) is 0..=0x1F | 0xFFFE | 0xFFFF { ' ' } else { letter })
  }

  if plain.is_blank() { untitled } else { plain.trim() }
}

// The note for the chamber that has these tags. If chambers have merged, it has all of their words.
pub fn Document.note(self, tags: [Tag]) -> Note {
  found = tags.flat_map(tag => @notes.filter(note => note.tag == tag))
  Note {
    tag: tags[0],
    name: found.map(note => note.name).filter(name => not name.is_empty()).join(" / "),
    text: found.map(note => note.text).filter(text => not text.is_empty()).join("\n"),
  }
}

pub fn Document.set_note(edit self, tags: [Tag], take note: Note) {
  require tags.has(note.tag)

  // The chamber is left with just this note, and no other chamber's words change.
  claim @notes.filter(it => tags.has(it.tag)) == [old note]
  claim @notes.filter(it => not tags.has(it.tag)) == (old @notes).filter(it => not tags.has(it.tag))

  @notes.retain(other => not tags.has(other.tag))
  @notes.push(note)
}

pub fn Note.is_blank(self) -> Bool { @name.is_blank() and @text.is_blank() }

pub fn Note.heading(self) -> Text {
  if @name.is_blank() { names.chamber_name(@tag) } else { @name.trim() }
}
