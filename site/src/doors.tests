// Doors, as they're hung and read on the page.
import test_tabs { BrowserTab, css, open_tab }
import ./hands {
  click_at, copied_key, doors_on, draw, exits, extent, hang, hidden, lines_of, open_with, square,
}
import ./rules/plan { Plan }
import ./rules/sketches { line, ring, shaft }

with test_tabs

fn all_lines(tab: BrowserTab) -> List<Text> { tab.texts(css(".key li")) }

test "a locked door changes two lines, outlasts a reload, and goes at another click" {
  tab = open_tab("/")
  before = all_lines(tab)
  hang(tab, "Locked", 225, 130)
  expect exits(tab, 1)[0] == "E Locked door, tunnel to 2"
    and exits(tab, 2)[3] == "W Tunnel to 1 [locked door]"
  var expected = copy before
  expected[0] = "E Locked door, tunnel to 2"
  expected[6] = "W Tunnel to 1 [locked door]"
  expect all_lines(tab) == expected

  tab.reload()
  expect doors_on(tab) == ["locked"] and all_lines(tab) == expected
  hang(tab, "Locked", 225, 130)
  expect doors_on(tab).is_empty() and all_lines(tab) == before
}

test "each change of a door is a step to undo, and a double click is one change" {
  tab = open_tab("/")
  hang(tab, "Plain", 225, 130)
  hang(tab, "Secret", 225, 130)
  expect doors_on(tab) == ["secret"] and tab.texts(css(".door-badge")) == ["S"]
  tab.click("Undo")
  expect doors_on(tab) == ["plain"] and tab.count(css(".door-badge")) == 0
  tab.click("Undo")
  expect doors_on(tab).is_empty() and tab.is_disabled("Undo")

  tab.click("Locked")
  click_at(tab, 225, 130)
  draw(tab, [(225, 130)])
  expect doors_on(tab) == ["locked"]
}

test "the tool marks the doorways of the level in hand, and a door beneath a floor is dashed" {
  tab = open_with(Plan {
    strokes: [ring(1, 300, 300, 60), line(1, [(300, 300), (500, 300)]), ring(0, 380, 300, 40)],
  })

  tab.click("Door")
  expect tab.count(css(".doorway")) == 0
  tab.click("Level II")
  expect extent(lines_of(tab, ".doorway")) == [370, 290, 370, 310]
  hang(tab, "Secret", 372, 300)
  expect tab.attribute(css(".hidden-1 .hidden-door"), "stroke-dasharray") == "3 2.1"
  expect tab.attribute(css(".door-badge circle"), "stroke-dasharray") == "3 2.2"

  tab.click("Only this level")
  expect doors_on(tab) == ["secret"] and tab.count(css(".hidden-door")) == 0
  tab.click("Dig")
  expect tab.count(css(".doorway")) == 0
}

test "a click in the middle of a chamber hangs nothing, says why, and isn't a step" {
  tab = open_with(Plan { strokes: [ring(0, 300, 300, 30)] })
  hang(tab, "Plain", 300, 300)
  expect tab.is_visible("There's no chamber's doorway there on level I.")
  expect doors_on(tab).is_empty() and tab.is_disabled("Undo")
}

test "a door can be chosen and hung with the keyboard alone" {
  tab = open_with(Plan { strokes: [ring(0, 540, 400, 45), line(0, [(540, 400), (800, 400)])] })
  tab.press("r")
  tab.press("k")
  for key in ["right", "right", "right", "enter"] { tab.press_in(css("#pane"), key) }
  expect exits(tab, 1) == ["E Locked door, dead end"]
  tab.press("space")
  expect exits(tab, 1) == ["E Dead end"]
}

test "a secret door widens with its doorway, goes when that's filled in, and comes back by Undo" {
  tab = open_tab("/")
  tab.click("Level III")
  hang(tab, "Secret", 195, 625)
  narrow = extent(lines_of(tab, ".door path"))
  tab.click("Dig")
  tab.click("Gallery")
  draw(tab, [(270, 648), (215, 630), (160, 610)])
  wide = extent(lines_of(tab, ".door path"))
  expect doors_on(tab) == ["secret"] and exits(tab, 7) == ["E Secret door, tunnel to 6"]
  expect narrow[3] - narrow[1] <= 30 and wide[3] - wide[1] >= 40

  // The one place is in the way of the wider doorway, and the other isn't.
  tab.click("Pillar")
  click_at(tab, 165, 610)
  click_at(tab, 130, 605)
  expect tab.count(css(`.pillar[cx="165"]`)) == 0 and tab.count(css(`.pillar[cx="130"]`)) == 1

  tab.click("Backfill")
  expect not tab.is_visible("A door has gone with its doorway.")
  draw(tab, [(210, 580), (185, 670)])
  expect doors_on(tab).is_empty() and tab.is_visible("A door has gone with its doorway.")
  tab.click("Undo")
  expect exits(tab, 7) == ["E Secret door, tunnel to 6"]
}

test "doors that a chamber swallows don't come back in the doorways that it makes" {
  tab = open_with(Plan { strokes: [ring(0, 300, 300, 45), line(0, [(100, 300), (500, 300)])] })
  hang(tab, "Plain", 243, 300)
  hang(tab, "Secret", 357, 300)
  tab.click("Dig")
  draw(tab, square(300, 300, 90))
  expect tab.is_visible("2 doors have gone with their doorways.")
  expect exits(tab, 1) == ["E Dead end", "W Dead end"]
}

test "a door goes with the landing that it opened on, even from another level" {
  tab = open_with(Plan { strokes: [ring(1, 300, 300, 45)], shafts: [shaft(372, 300, 0, 1)] })
  tab.click("Level II")
  hang(tab, "Plain", 357, 300)
  expect exits(tab, 1) == ["E Door, tunnel to shaft A (up to a dead end)"]
  tab.click("Level I")
  tab.click("Shaft")
  click_at(tab, 372, 300)
  expect doors_on(tab).is_empty() and tab.is_visible("A door has gone with its doorway.")
}

test "two tabs keep each other's doors and strokes" {
  first = open_with(Plan { strokes: [ring(0, 300, 300, 45), line(0, [(100, 300), (500, 300)])] })
  second = open_tab("/")
  hang(first, "Secret", 357, 300)
  draw(second, [(330, 315), (450, 315)])
  hang(first, "Plain", 243, 300)
  for tab in [first, second] {
    expect exits(tab, 1) == ["E Secret door, dead end", "W Door, dead end"]
  }
}

test "a chamber behind a secret door is hidden but still connected, and the copied key agrees" {
  tab = open_tab("/")
  expect hidden(tab).is_empty()
  hang(tab, "Secret", 165, 342)
  expect exits(tab, 3) == ["N Secret door, tunnel to 1 and 2"] and hidden(tab) == [3]
  expect exits(tab, 1)[1] == "S Tunnel to 2 and 3 [secret door]" and tab.count(css(".caution")) == 0

  copied = copied_key(tab)
  expect copied.contains("- N: Secret door, tunnel to 1 and 2\nHidden from the players.\n\n4.")
  expect copied.contains("- S: Tunnel to 2 and 3 [secret door]\n") and copied.count("Hidden") == 1
}

test "a chamber that a fork enters twice is hidden only once both doors are secret" {
  tab = open_with(Plan {
    strokes: [
      ring(0, 200, 300, 60),
      ring(0, 700, 300, 80),
      line(0, [(200, 300), (500, 300), (700, 240)]),
      line(0, [(500, 300), (700, 360)]),
    ],
  })

  hang(tab, "Secret", 612, 267)
  expect exits(tab, 1) == ["E Tunnel to 2"]
  hang(tab, "Locked", 612, 333)
  expect exits(tab, 1) == ["E Tunnel to 2 [locked door]"] and hidden(tab).is_empty()
  hang(tab, "Secret", 612, 333)
  expect exits(tab, 1) == ["E Tunnel to 2 [secret door]"] and hidden(tab) == [2]
}
