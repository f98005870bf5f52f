// A map as it's saved: the plan, and the words and doors that go with it.
import json { Json }
import ./doors { Door }
import ./names
import ./plan { Edition, Plan }
import ./rooms { Tag }

// It's tied to a tag and not to a number, since numbers change when chambers merge or split.
pub data Note { tag: Tag, name: Text = "", text: Text = "" }

// The plan has no default, so that some other JSON file isn't opened as an empty map. `start` is
// the chamber that the players start in, or none for chamber 1. `edition` is the survey that the
// tags and doors go by. Older saves don't give it, so a new map has to.
pub data Document {
  title: Text = "",
  plan: Plan,
  notes: List<Note> = [],
  doors: List<Door> = [],
  start: Tag? = none,
  edition: Edition = :first,
}

pub Document is Json

pub const untitled = "Untitled Mine"

// A pasted title may have characters that an SVG file can't hold, and they become spaces.
pub fn Document.heading(self) -> Text {
  var plain = ""
  for letter in @title.chars {
    plain.push_char(if u32(letter) is 0..=0x1F | 0xFFFE | 0xFFFF { ' ' } else { letter })
  }

  if plain.is_blank() { untitled } else { plain.trim() }
}

// The note for the chamber that has these tags. If chambers have merged, it has all of their words.
pub fn Document.note(self, tags: [Tag]) -> Note {
  found = tags.flat_map(tag => @notes.filter(note => note.tag == tag))
  Note {
    tag: tags[0],
    name: found.map(note => note.name).filter(name => not name.is_empty()).join(" / "),
    text: found.map(note => note.text).filter(text => not text.is_empty()).join("\n"),
  }
}

pub fn Document.set_note(edit self, tags: [Tag], take note: Note) {
  require tags.has(note.tag)

  // The chamber is left with just this note, and no other chamber's words change.
  claim @notes.filter(it => tags.has(it.tag)) == [old note]
  claim @notes.filter(it => not tags.has(it.tag)) == (old @notes).filter(it => not tags.has(it.tag))

  @notes.retain(other => not tags.has(other.tag))
  @notes.push(note)
}

pub fn Note.is_blank(self) -> Bool { @name.is_blank() and @text.is_blank() }

pub fn Note.heading(self) -> Text {
  if @name.is_blank() { names.chamber_name(@tag) } else { @name.trim() }
}
