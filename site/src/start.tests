// The chamber that the players start in.
import test_tabs { open_tab }
import ./hands {
  choose_start, circle, draw, exits, hang, hidden, numbers, open_with, square, start_of, toasts_on,
}
import ./rules/plan { Plan }
import ./rules/sketches { line, ring }

with test_tabs

test "the choice of a start can be undone, and outlasts a reload" {
  tab = open_tab("/")
  hang(tab, "Secret", 598, 137)
  expect exits(tab, 4)[0] == "N Tunnel to shaft A (up to 2 [secret door])"
  choose_start(tab, "5. Chapel of Salt")
  expect hidden(tab) == [1, 2, 3]
  tab.click("Undo")
  expect hidden(tab) == [4, 5, 6, 7] and start_of(tab) == "1. Lamp Room"
  tab.click("Redo")
  tab.reload()
  expect hidden(tab) == [1, 2, 3] and start_of(tab) == "5. Chapel of Salt"
}

test "the start follows its chamber as a name does, and is chamber 1 again once that's gone" {
  tab = open_with(Plan {
    strokes: [ring(0, 200, 300, 45), ring(0, 400, 300, 45), ring(0, 800, 300, 45)],
  })

  tab.type("Name of chamber 3", "Porch")
  choose_start(tab, "3. Porch")
  draw(tab, square(300, 300, 60))
  expect start_of(tab) == "2. Porch" and hidden(tab) == [1]

  tab.click("Backfill")
  draw(tab, [(700, 280), (900, 280)])
  expect start_of(tab) == "3. Porch" and hidden(tab) == [1, 2]

  tab.click("Gallery")
  draw(tab, [(720, 305), (880, 305), (880, 340), (720, 340)])
  expect start_of(tab).starts_with("1.") and hidden(tab) == [2]

  // A chamber that's dug in the same place doesn't become the start.
  tab.click("Dig")
  draw(tab, square(800, 350, 30))
  expect start_of(tab).starts_with("1.")
  for _ in 0..2 { tab.click("Undo") }
  expect start_of(tab) == "3. Porch"
}

fn two_chambers(west_radius: Int) -> Plan {
  Plan {
    strokes: [
      ring(0, 200, 300, west_radius),
      ring(0, 600, 300, 50),
      line(0, [(200, 300), (600, 300)]),
    ],
  }
}

test "a start that nobody chose stays with the larger part of its chamber, without a word" {
  tab = open_with(two_chambers(70))
  tab.click("Backfill")
  draw(tab, [(100, 255), (300, 255)])
  expect toasts_on(tab).is_empty()
  if each(false, true) { tab.reload() }
  expect numbers(tab).size == 3 and start_of(tab).starts_with("2.") and hidden(tab) == [1]
  expect exits(tab, 1).is_empty() and exits(tab, 2) == ["E Tunnel to 3"]
}

test "the page says so when the start is filled in, whether or not it was chosen" {
  set_time_limit(2m)
  tab = open_with(two_chambers(50))
  tab.type("Name of chamber 2", "Vault")
  if each(false, true) {
    choose_start(tab, "2. Vault")
    choose_start(tab, "1. Lamp Room")
  }

  hang(tab, "Secret", 538, 300)
  tab.click("Backfill")
  tab.click("Gallery")
  for y in 230..=330 by 20 {
    expect toasts_on(tab).is_empty() and hidden(tab) == [2]
    draw(tab, [(120, y), (280, y)])
  }

  expect numbers(tab) == ["1"] and toasts_on(tab) == ["The players now start in 1, Vault."]
  tab.click("Undo")
  expect tab.value("Name of chamber 2") == "Vault" and hidden(tab) == [2]
}

test "a first chamber becomes the start without a word, and the page says when the last has gone" {
  tab = open_with(Plan {})
  draw(tab, square(300, 300, 20))
  expect start_of(tab) == "1. Lamp Room" and toasts_on(tab).is_empty()
  tab.click("Backfill")
  tab.click("Gallery")
  draw(tab, [(250, 283), (350, 283), (350, 317), (250, 317)])
  expect toasts_on(tab)
    == ["The players have no chamber left to start in, so their copy shows the whole mine."]
}

test "a stroke that takes the start and a door says both, and one Undo brings both back" {
  tab = open_with(Plan {})
  draw(tab, square(300, 300, 20))
  draw(tab, circle(600, 300, 50))
  draw(tab, [(300, 300), (600, 300)])
  hang(tab, "Locked", 332, 300)
  tab.click("Backfill")
  tab.click("Gallery")
  draw(tab, [(250, 283), (350, 283), (350, 317), (250, 317)])
  expect toasts_on(tab)
    == ["A door has gone with its doorway.", "The players now start in 1, Hall of Pillars."]
  expect numbers(tab) == ["1"] and exits(tab, 1) == ["W Dead end"]
  tab.click("Undo")
  expect numbers(tab) == ["1", "2"] and exits(tab, 1) == ["E Locked door, tunnel to 2"]
}
