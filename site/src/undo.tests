// What counts as one step to undo.
import random
import test_tabs { css, open_tab }
import ./hands { draw, lines_of, numbers, open_with, paste_over, square }
import ./rules/plan { Plan }
import ./rules/sketches { ring, three_chambers }

with test_tabs

test "strokes are undone and redone one at a time, and outlast a reload" {
  tab = open_with(Plan {})
  expect tab.is_disabled("Undo") and tab.is_disabled("Redo")
  draw(tab, square(200, 300, 50))
  draw(tab, square(500, 300, 50))
  tab.click("Undo")
  expect numbers(tab) == ["1"]
  tab.click("Redo")
  tab.reload()
  expect numbers(tab) == ["1", "2"]
}

test "the title goes on the map, and typing it is one step to undo" {
  tab = open_with(three_chambers())
  expect tab.texts(css(".map-title")) == ["Untitled Mine"]
  tab.type("Title", "Deep 4 Pit")
  expect tab.texts(css(".map-title")) == ["Deep 4 Pit"]

  // None of those keys was taken for a shortcut.
  expect tab.attribute("Dig", "aria-pressed") == "true"
    and tab.attribute("Level I", "aria-pressed") == "true"
  tab.click("Undo")
  expect tab.value("Title") == "" and tab.is_disabled("Undo")
}

test "undoing a stroke doesn't lose what was typed before it" {
  tab = open_with(three_chambers())
  tab.type("Note on chamber 1", "Bats.")
  draw(tab, square(600, 500, 50))
  tab.type("Note on chamber 1", "Big bats.")
  tab.click("Undo")
  expect tab.value("Note on chamber 1") == "Bats." and numbers(tab).size == 4
  tab.click("Undo")
  expect tab.value("Note on chamber 1") == "Bats." and numbers(tab).size == 3
}

test "typing that starts by changing nothing is still a step of its own" {
  tab = open_with(Plan {})
  tab.type("Title", "Pit")
  draw(tab, square(200, 300, 50))
  draw(tab, square(500, 300, 50))
  tab.click("Undo")
  paste_over(tab, "Title", "Pit")
  tab.press("s")
  expect tab.value("Title") == "Pits" and tab.is_disabled("Redo")
  tab.click("Undo")
  expect tab.value("Title") == "Pit" and numbers(tab) == ["1"]
}

test "whatever came before, new words end Redo, and undoing them leaves the map alone" {
  set_time_limit(2m)
  (seed, field) = each((0, "Title"), (1, "Name of chamber 1"), (2, "Note on chamber 1"))
  var rng = random.new(seed)
  tab = open_with(Plan { strokes: [ring(0, 200, 300, 45)] })
  for step in 0..14 {
    if rng.chance(0.3) { draw(tab, [(400 + 40 * step, 300)]) }
    if rng.chance(0.3) and tab.is_enabled("Undo") { tab.click("Undo") }

    (earlier, floor) = (tab.value(field), lines_of(tab, ".level-0 .floor"))
    paste_over(tab, field, if rng.chance(0.5) { "A" } else { "B" })
    if tab.value(field) == earlier { continue }

    expect tab.is_disabled("Redo")
    tab.click("Undo")
    expect lines_of(tab, ".level-0 .floor") == floor and tab.value(field) == earlier
    tab.click("Redo")
  }
}

test "two tabs keep each other's strokes, and Undo can't erase the other's" {
  first = open_with(Plan {})
  second = open_tab("/")
  draw(first, square(200, 300, 50))
  draw(second, square(500, 300, 50))
  expect numbers(first) == ["1", "2"] and first.is_disabled("Undo")
}
