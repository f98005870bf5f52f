// A map as it's saved: the plan, and the words that go with it.
import json { Json }
import ./plan { Plan }

pub data Document { title: Text = "", plan: Plan = Plan {} }

pub Document is Json

pub const untitled = "Untitled Mine"

pub fn Document.heading(self) -> Text {
  if @title.is_blank() { untitled } else { @title.trim() }
}
