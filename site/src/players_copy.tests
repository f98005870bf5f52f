// The players' copy of the map.
import json
import test_tabs { BrowserTab, css, open_tab, role }
import vectors { vec2 }
import ./hands {
  choose_start, click_at, doors_on, draw, exits, hang, hidden, legend, lines_of, numbers, open_with,
  save_file, save_players_picture, square, storage_key,
}
import ./rules/document { Document }
import ./rules/plan { Plan }
import ./rules/sketches { line, ring }

with test_tabs

fn flip(tab: BrowserTab) { tab.click("Players' copy") }

// Whether a point is inside the floor that's drawn for a level.
fn has_floor(tab: BrowserTab, level: Int, x: F64, y: F64) -> Bool {
  crossings = lines_of(tab, ".level-{level} .floor").sum(outline => {
    List
      .filled_by(outline.size, i => (outline[i], outline[(i + 1) % outline.size]))
      .count(
        ((a, b)) => (a.y <= y) != (b.y <= y) and x < a.x + (b.x - a.x) * (y - a.y) / (b.y - a.y)
      )
  })

  crossings % 2 == 1
}

// Which of the example's chambers are drawn.
fn chambers_on(tab: BrowserTab) -> List<Int> {
  middles = [
    (1, 0, 165.0, 150.0), (2, 0, 470.0, 180.0), (3, 0, 165.0, 400.0), (4, 1, 935.0, 255.0),
    (5, 1, 425.0, 520.0), (6, 2, 895.0, 560.0), (7, 2, 130.0, 605.0),
  ]
  middles.filter(((_, level, x, y)) => has_floor(tab, level, x, y)).map(it => it.0)
}

fn is_hatched(tab: BrowserTab, x: F64, y: F64) -> Bool {
  lines_of(tab, ".hatching").any(line => line.any(end => (end - vec2(x, y)).length() < 9.0))
}

fn pillars_on(tab: BrowserTab, level: Int) -> List<Text> {
  List.filled_by(tab.count(css(".level-{level} .pillar")), i => {
    pillar = css(".level-{level} > circle:nth-of-type({2 * i + 1})")
    "{tab.attribute(pillar, "cx") else ""},{tab.attribute(pillar, "cy") else ""}"
  })
}

test "their copy has a plain door for a locked one, the same pillars, and no numbers or letters" {
  tab = open_tab("/")
  hang(tab, "Locked", 225, 130)
  pillars = [0, 1, 2].map(level => pillars_on(tab, level))
  flip(tab)
  expect chambers_on(tab) == [1, 2, 3, 4, 5, 6, 7] and doors_on(tab) == ["plain"]
  expect [0, 1, 2].map(level => pillars_on(tab, level)) == pillars and pillars[0].size == 10
  expect legend(tab)[3..] == ["Passes beneath", "Shaft", "Pillar", "Door"]
  expect numbers(tab).is_empty() and tab.count(css(".door-badge, .doorway")) == 0
  expect tab.texts(css(".shaft, .entrance, .map-title"))
    == ["The Old Salt Works", "West entrance", "I–II", "II–III"]
}

test "a branch that leads to a secret door ends in hatched wall, with blank rock beyond" {
  tab = open_tab("/")
  hang(tab, "Secret", 165, 342)
  expect is_hatched(tab, 165.0, 468.0) and not is_hatched(tab, 165.0, 362.0)
  flip(tab)
  expect chambers_on(tab) == [1, 2, 4, 5, 6, 7] and doors_on(tab).is_empty()
  expect has_floor(tab, 0, 166.0, 330.0) and not has_floor(tab, 0, 166.0, 347.0)
  expect is_hatched(tab, 165.0, 356.0) and not is_hatched(tab, 165.0, 468.0)
}

test "their saved picture is the same, byte for byte, whatever is dug out of their reach" {
  tab = open_tab("/")
  hang(tab, "Secret", 598, 137)
  flip(tab)
  expect chambers_on(tab) == [1, 2, 3] and tab.texts(css(".entrance")) == ["West entrance"]
  expect tab.count(css(".wheel, .level-1, .level-2, .hidden-1, .hidden-2")) == 0
  expect legend(tab) == ["Level I", "Pillar"]
  first = save_players_picture(tab)

  flip(tab)
  tab.click("Dig")
  tab.click("Level III")
  draw(tab, square(300, 200, 90))
  expect numbers(tab).size == 8
  flip(tab)
  second = save_players_picture(tab)
  tab.reload()
  third = save_players_picture(tab)

  expect first.name == "The Old Salt Works (players' copy).svg"
  expect first.body == second.body and first.body == third.body
  expect not first.text().lower_ascii().contains("secret")
}

test "from the far side of that door, nothing covers the tunnels that ran beneath level I" {
  tab = open_tab("/")
  hang(tab, "Secret", 598, 137)
  choose_start(tab, "5. Chapel of Salt")
  expect lines_of(tab, ".hidden-1 path").size == 2
  flip(tab)
  expect chambers_on(tab) == [4, 5, 6, 7] and tab.count(css(".wheel")) == 2
  expect has_floor(tab, 0, 615.0, 131.0) and not has_floor(tab, 0, 590.0, 140.0)
  expect tab.count(css(".entrance")) == 0 and lines_of(tab, ".hidden-1 path").is_empty()

  // Level III is still dashed beneath chamber 5, which ends well west of that crossing.
  dashed = lines_of(tab, ".hidden-2 path").flat_map(line => line)
  expect not dashed.is_empty() and dashed.all(corner => corner.x < 560.0)
}

test "a tunnel is walled off at one secret door, and is gone once its other end has one too" {
  tab = open_tab("/")
  hang(tab, "Secret", 225, 130)
  flip(tab)
  across = List.filled_by(40, i => has_floor(tab, 0, 205.0 + F64(i), 130.0))
  expect across[0] and across[39] and 1 <= across.count(it => not it) <= 5
  expect has_floor(tab, 0, 280.0, 122.0) and doors_on(tab).is_empty()

  flip(tab)
  hang(tab, "Secret", 342, 138)
  expect hidden(tab).is_empty()
  flip(tab)
  expect not has_floor(tab, 0, 280.0, 122.0) and chambers_on(tab).size == 7
}

test "while their copy is on, the key is away and nothing changes the map" {
  tab = open_tab("/")
  hang(tab, "Secret", 598, 137)
  hang(tab, "Plain", 225, 130)
  tab.click("Undo")
  tab.click("Shaft")
  click_at(tab, 820, 100)
  expect tab.is_visible("That's too close to shaft A, which joins levels I and II.")
  tab.hover(css("#chamber-5 header"))
  saved = tab.stored(:local, storage_key)

  tab.press_in("Players' copy", "space")
  expect tab.count(css(".key, #pane > *")) == 0 and not tab.screen().contains("shaft A")
  for control in ["Dig", "Door", "Backfill", "Undo", "Redo", "New map", "Example", "Open"] {
    expect tab.is_disabled(control)
  }

  for key in ["d", "ctrl+z", "ctrl+shift+z", "space", "right", "space"] {
    tab.press_in(css("#pane"), key)
  }

  draw(tab, square(300, 500, 50))
  expect tab.stored(:local, storage_key) == saved

  flip(tab)
  expect tab.attribute("Shaft", "aria-pressed") == "true" and tab.count(css(".glow")) == 0
  expect tab.is_enabled("Undo") and tab.is_enabled("Redo") and hidden(tab) == [4, 5, 6, 7]
}

test "their copy can be zoomed, moved and shown a level at a time" {
  tab = open_tab("/")
  hang(tab, "Secret", 165, 342)
  flip(tab)
  tab.click("Zoom in")
  before = tab.attribute(css("#pane"), "viewBox")
  draw(tab, [(500, 400), (500, 340)])
  expect tab.attribute(css("#pane"), "viewBox") != before
  tab.click("Only this level")
  expect chambers_on(tab) == [1, 2]
  tab.click("Level II")
  expect chambers_on(tab) == [4, 5]
}

test "their copy is printed alone, but the file to open later is the whole mine" {
  tab = open_tab("/")
  hang(tab, "Secret", 598, 137)
  flip(tab)
  tab.click("Save")
  expect tab.is_disabled("Copy the key as text")
  tab.press("escape")
  file = save_file(tab)
  whole = json.decode<Document>(file.text())
  expect file.name == "The Old Salt Works.json"
  expect whole.plan.strokes.size == 20 and whole.doors.size == 1 and whole.notes.size == 2

  tab.set_printing(true)
  expect tab.is_visible(css("#sheet")) and chambers_on(tab) == [1, 2, 3]
  expect not tab.screen().contains("Lamp Room") and not tab.screen().contains("players")
}

test "a tab that shows their copy gives nothing away while another narrows a secret door" {
  strokes = [
    ring(0, 200, 300, 60),
    ring(0, 600, 300, 60),
    line(0, [(200, 300), (600, 300)], bore: :gallery),
  ]
  master = open_with(Plan { strokes })
  hang(master, "Secret", 272, 300)
  shown = open_tab("/")
  flip(shown)
  master.click("Backfill")
  always(() => not has_floor(shown, 0, 600.0, 300.0), () => draw(master, [(250, 297), (300, 297)]))
  expect exits(master, 1).all(it => it.contains("Secret door"))
    and has_floor(shown, 0, 200.0, 300.0)
}

test "on a phone, their copy stays where the whole map was" {
  tab = open_tab("/")
  tab.resize(390, 800)
  before = tab.bounding_box(css(".board"))
  flip(tab)
  expect tab.bounding_box(css(".board")).y.is_near(before.y, 1.0)
  expect not tab.overflows_horizontally(css("html"))
}

fn shows_key_or_numbers(tab: BrowserTab) -> Bool { tab.count(css(".key, .chamber-number")) > 0 }

test "their copy stays on through a reload, in that tab alone, until it's switched off" {
  tab = open_tab("/")
  other = open_tab("/")
  flip(tab)
  always(() => not shows_key_or_numbers(tab), () => tab.reload())
  expect tab.is_checked("Players' copy") and chambers_on(tab).size == 7 and tab.is_disabled("Dig")

  expect not other.is_checked("Players' copy") and other.is_visible(css(".key"))
  draw(other, square(1000, 60, 25))
  other.reload()
  expect numbers(other).size == 8 and not shows_key_or_numbers(tab)

  flip(tab)
  tab.reload()
  expect not tab.is_checked("Players' copy") and tab.is_visible(css(".key"))
  expect numbers(tab).size == 8
}

test "the switch isn't a step to undo, and isn't in the map that's stored or the file" {
  tab = open_tab("/")
  flip(tab)
  while_on = save_file(tab)
  flip(tab)
  while_off = save_file(tab)
  expect while_on.body == while_off.body
  expect tab.is_disabled("Undo") and tab.stored_keys(:local).is_empty()
}

test "a reload still switches off Only this level" {
  tab = open_tab("/")
  flip(tab)
  tab.click("Only this level")
  tab.reload()
  expect tab.is_checked("Players' copy") and not tab.is_checked("Only this level")
}

test "the switch works when the browser has no room to save it, and the page says so" {
  tab = open_tab("/")
  tab.set_storage_full(true)
  flip(tab)
  expect tab.is_checked("Players' copy") and not shows_key_or_numbers(tab)
  expect tab.has_text(role(:alert), "Your changes couldn't be saved on this device.")
  flip(tab)
  expect shows_key_or_numbers(tab)
}
