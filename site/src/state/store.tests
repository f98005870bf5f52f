import json
import random
import test_tabs { BrowserTab, css, open_tab, wait }
import ../hands {
  draw, exits, hidden, lines_of, numbers, open_file, open_saved, open_with, paste_over, square,
  storage_key,
}
import ../rules/plan { Plan }
import ../rules/sketches { backfill, line, ring }

with test_tabs

fn three_chambers() -> Plan {
  Plan { strokes: [ring(0, 200, 300, 45), ring(0, 400, 300, 45), ring(0, 800, 300, 45)] }
}

test "the title goes on the map, and typing it is one step to undo" {
  tab = open_with(three_chambers())
  expect tab.texts(css(".map-title")) == ["Untitled Mine"]
  tab.type("Title", "Deep 4 Pit")
  expect tab.texts(css(".map-title")) == ["Deep 4 Pit"]

  // None of those keys was taken for a shortcut.
  expect tab.attribute("Dig", "aria-pressed") == "true"
    and tab.attribute("Level I", "aria-pressed") == "true"
  tab.click("Undo")
  expect tab.value("Title") == "" and tab.is_disabled("Undo")
}

test "a note follows its chamber when the numbers change, and merged chambers keep all their words" {
  tab = open_with(three_chambers())
  tab.type("Name of chamber 1", "Kitchen")
  tab.type("Name of chamber 2", "Larder")
  tab.type("Note on chamber 2", "Rats.")
  tab.type("Note on chamber 3", "A troll.")
  draw(tab, square(300, 300, 60))
  expect numbers(tab) == ["1", "2"]
  expect tab.value("Name of chamber 1") == "Kitchen / Larder"
    and tab.value("Note on chamber 1") == "Rats."
  expect tab.value("Note on chamber 2") == "A troll."

  tab.type("Name of chamber 1", "Galley")
  tab.reload()
  expect tab.value("Name of chamber 1") == "Galley" and tab.value("Note on chamber 1") == "Rats."
}

// Backfill has cut this chamber into a north and a south part, which are then named.
fn divided_hall() -> BrowserTab {
  tab = open_with(Plan { strokes: [ring(0, 300, 300, 80), backfill(0, [(180, 300), (420, 300)])] })
  tab.type("Name of chamber 1", "North")
  tab.type("Name of chamber 2", "South")
  tab.type("Note on chamber 2", "Rats.")
  tab
}

fn words(tab: BrowserTab) -> List<Text> {
  numbers(tab).map(n => "{tab.value("Name of chamber {n}")}|{tab.value("Note on chamber {n}")}")
}

fn fill_in(tab: BrowserTab, corners: [(Int, Int)]) {
  tab.click("Backfill")
  draw(tab, corners)
}

test "each part of a divided chamber has its own name and note" {
  tab = divided_hall()
  tab.type("Note on chamber 1", "Bats.")
  tab.reload()
  expect words(tab) == ["North|Bats.", "South|Rats."]
}

test "dividing one part again leaves the other's words alone, and is one step to undo" {
  tab = divided_hall()
  fill_in(tab, [(270, 190), (270, 300)])
  expect words(tab) == ["North|", "|", "South|Rats."]
  tab.click("Undo")
  expect words(tab) == ["North|", "South|Rats."]
  tab.click("Redo")
  tab.reload()
  expect words(tab) == ["North|", "|", "South|Rats."]
}

test "a part keeps its words when it's dug out past the other" {
  tab = divided_hall()
  draw(tab, [(370, 350), (520, 350), (520, 150), (440, 150), (440, 330), (370, 330), (370, 350)])
  expect words(tab) == ["South|Rats.", "North|"]
}

test "a part that's filled in doesn't leave its words to the other" {
  tab = divided_hall()
  tab.click("Gallery")
  fill_in(tab, [(190, 275), (410, 275), (410, 245), (190, 245), (190, 215), (410, 215)])
  expect words(tab) == ["South|Rats."]
}

test "a chamber that's filled in leaves its words on the page, even after a reload" {
  tab = divided_hall()
  tab.type("Note on chamber 1", "Bats.")
  tab.click("Gallery")
  fill_in(tab, [(190, 275), (410, 275), (410, 245), (190, 245), (190, 215), (410, 215)])
  tab.reload()
  expect words(tab) == ["South|Rats."]
  expect tab.screen().contains("North") and tab.screen().contains("Bats.")
}

test "a saved note that belongs to no chamber is shown, and doesn't turn up in one later" {
  stray = Note { tag: Tag { loop_number: 0, piece: 1 }, text: "Rats." }
  tab = open_saved(json.encode(Document { plan: three_chambers(), notes: [stray] }))
  expect tab.screen().contains("Rats.")
  fill_in(tab, [(120, 300), (280, 300)])
  expect words(tab) == ["|", "|", "|", "|"] and tab.screen().contains("Rats.")
}

test "words that were set aside aren't printed, and deleting them can be undone" {
  tab = divided_hall()
  tab.click("Gallery")
  fill_in(tab, [(190, 275), (410, 275), (410, 245), (190, 245), (190, 215), (410, 215)])
  fill_in(tab, [(190, 325), (410, 325), (410, 355), (190, 355), (190, 385), (410, 385)])
  expect tab.value("Set-aside note 1") == "North"
    and tab.value("Set-aside note 2") == "South\nRats."

  tab.click("Delete set-aside note 1")
  expect tab.value("Set-aside note 1") == "South\nRats." and not tab.is_visible("Set-aside note 2")
  tab.click("Undo")
  expect tab.value("Set-aside note 1") == "North"
  tab.set_printing(true)
  expect not tab.is_visible(css(".set-aside"))
}

test "parts that are joined again keep the words of both" {
  tab = divided_hall()
  draw(tab, square(300, 300, 40))
  expect words(tab) == ["North / South|Rats."]
}

test "undoing a stroke doesn't lose what was typed before it" {
  tab = open_with(three_chambers())
  tab.type("Note on chamber 1", "Bats.")
  draw(tab, square(600, 500, 50))
  tab.type("Note on chamber 1", "Big bats.")
  tab.click("Undo")
  expect tab.value("Note on chamber 1") == "Bats." and numbers(tab).size == 4
  tab.click("Undo")
  expect tab.value("Note on chamber 1") == "Bats." and numbers(tab).size == 3
}

test "typing that starts by changing nothing is still a step of its own" {
  tab = open_with(Plan {})
  tab.type("Title", "Pit")
  draw(tab, square(200, 300, 50))
  draw(tab, square(500, 300, 50))
  tab.click("Undo")
  paste_over(tab, "Title", "Pit")
  tab.press("s")
  expect tab.value("Title") == "Pits" and tab.is_disabled("Redo")
  tab.click("Undo")
  expect tab.value("Title") == "Pit" and numbers(tab) == ["1"]
}

test "whatever came before, new words end Redo, and undoing them leaves the map alone" {
  set_time_limit(2m)
  (seed, field) = each((0, "Title"), (1, "Name of chamber 1"), (2, "Note on chamber 1"))
  var rng = random.new(seed)
  tab = open_with(Plan { strokes: [ring(0, 200, 300, 45)] })
  for step in 0..14 {
    if rng.chance(0.3) { draw(tab, [(400 + 40 * step, 300)]) }
    if rng.chance(0.3) and tab.is_enabled("Undo") { tab.click("Undo") }

    (earlier, floor) = (tab.value(field), lines_of(tab, ".level-0 .floor"))
    paste_over(tab, field, if rng.chance(0.5) { "A" } else { "B" })
    if tab.value(field) == earlier { continue }

    expect tab.is_disabled("Redo")
    tab.click("Undo")
    expect lines_of(tab, ".level-0 .floor") == floor and tab.value(field) == earlier
    tab.click("Redo")
  }
}

test "drawing goes on when the browser has no room to save" {
  tab = open_with(Plan {})
  tab.set_storage_full(true)
  draw(tab, square(200, 300, 50))
  draw(tab, square(500, 300, 50))
  expect numbers(tab) == ["1", "2"] and tab.has_text(css("body"), "saved")
}

test "a saved map that can't be read gives the example and says so, which a first visit doesn't" {
  notice = "The map that was saved in this browser couldn't be read, so this is the example."
  expect not open_tab("/", browser: "new").is_visible(notice)

  tab = open_saved(each(`{"plan":{"strokes":[`, `{"title":"No plan"}`))
  wait(1m)
  expect tab.is_visible(notice) and numbers(tab).size == 7
  tab.type("Title", "Pit")
  tab.reload()
  expect not tab.is_visible(notice)
}

// The page wrote this, and showed what's expected here, before it had doors.
const early_save = `{"title":"Old Pit","plan":{"strokes":[{"level":0,"work":"dig","bore":"tunnel","spots":[{"x":200,"y":220},{"x":360,"y":220},{"x":360,"y":380},{"x":200,"y":380},{"x":200,"y":220}]},{"level":0,"work":"dig","bore":"gallery","spots":[{"x":-30,"y":300},{"x":600,"y":300}]},{"level":1,"work":"dig","bore":"crawl","spots":[{"x":560,"y":260},{"x":640,"y":260},{"x":640,"y":340},{"x":560,"y":340},{"x":560,"y":260}]}],"shafts":[{"cell":13140,"upper":0,"lower":1}],"raised":[{"level":0,"cell":13076}],"felled":[]},"notes":[{"tag":{"loop_number":1,"piece":0},"name":"Sump","text":""}]}`

test "a map that was saved before there were doors has the same floor, pillars and exits" {
  tab = open_saved(early_save)
  floors = [0, 1].map(level => tab.attribute(css(".level-{level} .floor"), "d") else "")
  expect floors.map(path => path.bytes.sum(byte => Int(byte))) == [179969, 36282]
  expect tab.count(css(".pillar")) == 1 and tab.count(css(`.pillar[cx="280"][cy="300"]`)) == 1
  expect exits(tab, 1) == ["E Tunnel to shaft A (down to 2)", "W Tunnel to the west entrance"]
  expect exits(tab, 2) == ["Shaft A Up to level I: tunnel to 1"]
  expect tab.value("Name of chamber 2") == "Sump" and tab.count(css(".door, .unseen")) == 0
}

// When this was saved, the crawl had merged the vault with the south part of the divided hall. That
// made them the hall's first piece and chamber 1, though the north part is higher up the sheet.
fn save_with_thin_wall() -> Text {
  old_plan = Plan {
    strokes: [
      ring(0, 300, 300, 80),
      backfill(0, [(180, 300), (420, 300)]),
      ring(0, 589, 406, 200),
      line(0, [(340, 330), (450, 360)], bore: :crawl),
      line(0, [(300, 260), (100, 100), (100, 380), (280, 350)]),
    ],
  }

  notes = [
    `{"tag":{"loop_number":0,"piece":0},"name":"South","text":""}`,
    `{"tag":{"loop_number":0,"piece":1},"name":"North","text":"Rats."}`,
    `{"tag":{"loop_number":1,"piece":0},"name":"Vault","text":""}`,
  ]
  door = `{"level":0,"sill":{"inside":9815,"side":"north"},"kind":"secret"}`
  "\{\"plan\":{json.encode(old_plan)},\"notes\":[{notes.join(",")}],\"doors\":[{door}]}"
}

test "a saved map whose chambers come apart keeps its words, its door and its start in place" {
  is_file = each(false, true)
  tab = if is_file { open_tab("/") } else { open_saved(save_with_thin_wall()) }
  if is_file { open_file(tab, save_with_thin_wall().bytes) }

  // They aren't moved a second time, once the map has been saved again.
  for title in ["Pit", "Deep Pit"] {
    expect words(tab) == ["North|Rats.", "South|", "Vault|"] and hidden(tab) == [1]
    expect exits(tab, 1) == ["NW Secret door, tunnel to 2"]
    tab.type("Title", title)
    tab.reload()
  }
}

test "a new map and the example are saved as going by today's survey" {
  tab = open_tab("/")
  if each(false, true) { tab.click("New map") }
  tab.type("Title", "Pit")
  expect json.decode<Document>(tab.stored(:local, storage_key) else "").edition == :second
}

// The page showed what's expected here before it filled slivers.
test "a saved map whose backfill only crosses or narrows its tunnels has the same walls" {
  tab = open_with(Plan {
    strokes: [
      ring(0, 300, 300, 80),
      ring(0, 700, 300, 60),
      line(0, [(300, 300), (700, 300)], bore: :gallery),
      line(0, [(300, 300), (520, 560), (700, 300)]),
      backfill(0, [(180, 230), (420, 270)]),
      backfill(0, [(450, 250), (560, 350)], bore: :gallery),
      backfill(0, [(600, 500), (640, 360)], bore: :crawl),
      backfill(0, [(580, 285), (660, 285)]),
    ],
  })

  floor = tab.attribute(css(".level-0 .floor"), "d") else ""
  expect floor.bytes.sum(byte => Int(byte)) == 332427
}
