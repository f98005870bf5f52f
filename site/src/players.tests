// The players' start, and their copy of the map.
import test_tabs { BrowserTab, css, open_tab }
import ./hands { draw, exits, hang, hidden, open_with, square }
import ./rules/plan { Plan }
import ./rules/sketches { line, ring }

with test_tabs

fn start_in(tab: BrowserTab, chamber: Str) { tab.type(css(".start select"), chamber) }
fn start_of(tab: BrowserTab) -> Text { tab.texts(css(".start option:checked"))[0] }

test "a chamber behind a secret door is hidden but still connected, and the copied key agrees" {
  tab = open_tab("/")
  expect hidden(tab).is_empty()
  hang(tab, "Secret", 165, 342)
  expect exits(tab, 3) == ["N Secret door, tunnel to 1 and 2"] and hidden(tab) == [3]
  expect exits(tab, 1)[1] == "S Tunnel to 2 and 3 [secret door]" and tab.count(css(".caution")) == 0

  tab.click("Save")
  tab.click("Copy the key as text")
  copied = tab.copied() else ""
  expect copied.contains("- N: Secret door, tunnel to 1 and 2\nHidden from the players.\n\n4.")
  expect copied.contains("- S: Tunnel to 2 and 3 [secret door]\n") and copied.count("Hidden") == 1
}

test "a chamber that a fork enters twice is hidden only once both doors are secret" {
  tab = open_with(Plan {
    strokes: [
      ring(0, 200, 300, 60),
      ring(0, 700, 300, 80),
      line(0, [(200, 300), (500, 300), (700, 240)]),
      line(0, [(500, 300), (700, 360)]),
    ],
  })

  hang(tab, "Secret", 612, 267)
  expect exits(tab, 1) == ["E Tunnel to 2"]
  hang(tab, "Locked", 612, 333)
  expect exits(tab, 1) == ["E Tunnel to 2 [locked door]"] and hidden(tab).is_empty()
  hang(tab, "Secret", 612, 333)
  expect exits(tab, 1) == ["E Tunnel to 2 [secret door]"] and hidden(tab) == [2]
}

test "the choice of a start can be undone, and outlasts a reload" {
  tab = open_tab("/")
  hang(tab, "Secret", 598, 137)
  expect exits(tab, 4)[0] == "N Tunnel to shaft A (up to 2 [secret door])"
  start_in(tab, "5. Chapel of Salt")
  expect hidden(tab) == [1, 2, 3]
  tab.click("Undo")
  expect hidden(tab) == [4, 5, 6, 7] and start_of(tab) == "1. Lamp Room"
  tab.click("Redo")
  tab.reload()
  expect hidden(tab) == [1, 2, 3] and start_of(tab) == "5. Chapel of Salt"
}

test "the start follows its chamber as a name does, and is chamber 1 again once that's gone" {
  tab = open_with(Plan {
    strokes: [ring(0, 200, 300, 45), ring(0, 400, 300, 45), ring(0, 800, 300, 45)],
  })

  tab.type("Name of chamber 3", "Porch")
  start_in(tab, "3. Porch")
  draw(tab, square(300, 300, 60))
  expect start_of(tab) == "2. Porch" and hidden(tab) == [1]

  tab.click("Backfill")
  draw(tab, [(700, 280), (900, 280)])
  expect start_of(tab) == "3. Porch" and hidden(tab) == [1, 2]

  tab.click("Gallery")
  draw(tab, [(720, 305), (880, 305), (880, 340), (720, 340)])
  expect start_of(tab).starts_with("1.") and hidden(tab) == [2]

  // A chamber that's dug in the same place doesn't become the start.
  tab.click("Dig")
  draw(tab, square(800, 350, 30))
  expect start_of(tab).starts_with("1.")
  for _ in 0..2 { tab.click("Undo") }
  expect start_of(tab) == "3. Porch"
}
