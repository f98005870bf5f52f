import test_tabs { css }
import ../hands { draw, numbers, open_with, square }
import ../rules/plan { Plan }
import ../rules/sketches { ring }

with test_tabs

fn three_chambers() -> Plan {
  Plan { strokes: [ring(0, 200, 300, 45), ring(0, 400, 300, 45), ring(0, 800, 300, 45)] }
}

test "the title goes on the map, and typing it is one step to undo" {
  tab = open_with(three_chambers())
  expect tab.texts(css(".map-title")) == ["Untitled Mine"]
  tab.type("Title", "Deep 4 Pit")
  expect tab.texts(css(".map-title")) == ["Deep 4 Pit"]

  // None of those keys was taken for a shortcut.
  expect tab.attribute("Dig", "aria-pressed") == "true"
    and tab.attribute("Level I", "aria-pressed") == "true"
  tab.click("Undo")
  expect tab.value("Title") == "" and tab.is_disabled("Undo")
}

test "a note follows its chamber when the numbers change, and merged chambers keep all their words" {
  tab = open_with(three_chambers())
  tab.type("Name of chamber 1", "Kitchen")
  tab.type("Name of chamber 2", "Larder")
  tab.type("Note on chamber 2", "Rats.")
  tab.type("Note on chamber 3", "A troll.")
  draw(tab, square(300, 300, 60))
  expect numbers(tab) == ["1", "2"]
  expect tab.value("Name of chamber 1") == "Kitchen / Larder"
    and tab.value("Note on chamber 1") == "Rats."
  expect tab.value("Note on chamber 2") == "A troll."

  tab.type("Name of chamber 1", "Galley")
  tab.reload()
  expect tab.value("Name of chamber 1") == "Galley" and tab.value("Note on chamber 1") == "Rats."
}

test "undoing a stroke doesn't lose what was typed before it" {
  tab = open_with(three_chambers())
  tab.type("Note on chamber 1", "Bats.")
  draw(tab, square(600, 500, 50))
  tab.type("Note on chamber 1", "Big bats.")
  tab.click("Undo")
  expect tab.value("Note on chamber 1") == "Bats." and numbers(tab).size == 4
  tab.click("Undo")
  expect tab.value("Note on chamber 1") == "Bats." and numbers(tab).size == 3
}

test "drawing goes on when the browser has no room to save" {
  tab = open_with(Plan {})
  tab.set_storage_full(true)
  draw(tab, square(200, 300, 50))
  draw(tab, square(500, 300, 50))
  expect numbers(tab) == ["1", "2"] and tab.has_text(css("body"), "saved")
}
