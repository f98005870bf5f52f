// Chambers' names and notes, and where they go as the mine changes.
import json
import test_tabs { BrowserTab, css }
import ./hands { draw, numbers, older_save, open_saved, open_with, square, words }
import ./rules/document { Document, Note }
import ./rules/plan { Plan }
import ./rules/rooms { Tag }
import ./rules/sketches { backfill, ring, three_chambers }

with test_tabs

test "a note follows its chamber when the numbers change, and merged chambers keep all their words" {
  tab = open_with(three_chambers())
  tab.type("Name of chamber 1", "Kitchen")
  tab.type("Name of chamber 2", "Larder")
  tab.type("Note on chamber 2", "Rats.")
  tab.type("Note on chamber 3", "A troll.")
  draw(tab, square(300, 300, 60))
  expect numbers(tab) == ["1", "2"]
  expect tab.value("Name of chamber 1") == "Kitchen / Larder"
    and tab.value("Note on chamber 1") == "Rats."
  expect tab.value("Note on chamber 2") == "A troll."

  tab.type("Name of chamber 1", "Galley")
  tab.reload()
  expect tab.value("Name of chamber 1") == "Galley" and tab.value("Note on chamber 1") == "Rats."
}

// Backfill has cut this chamber into a north and a south part, which are then named.
fn divided_hall() -> BrowserTab {
  tab = open_with(Plan { strokes: [ring(0, 300, 300, 80), backfill(0, [(180, 300), (420, 300)])] })
  tab.type("Name of chamber 1", "North")
  tab.type("Name of chamber 2", "South")
  tab.type("Note on chamber 2", "Rats.")
  tab
}

fn fill_in(tab: BrowserTab, corners: [(Int, Int)]) {
  tab.click("Backfill")
  draw(tab, corners)
}

test "each part of a divided chamber has its own name and note" {
  tab = divided_hall()
  tab.type("Note on chamber 1", "Bats.")
  tab.reload()
  expect words(tab) == ["North|Bats.", "South|Rats."]
}

test "dividing one part again leaves the other's words alone, and is one step to undo" {
  tab = divided_hall()
  fill_in(tab, [(270, 190), (270, 300)])
  expect words(tab) == ["North|", "|", "South|Rats."]
  tab.click("Undo")
  expect words(tab) == ["North|", "South|Rats."]
  tab.click("Redo")
  tab.reload()
  expect words(tab) == ["North|", "|", "South|Rats."]
}

test "a part keeps its words when it's dug out past the other" {
  tab = divided_hall()
  draw(tab, [(370, 350), (520, 350), (520, 150), (440, 150), (440, 330), (370, 330), (370, 350)])
  expect words(tab) == ["South|Rats.", "North|"]
}

test "a part that's filled in doesn't leave its words to the other" {
  tab = divided_hall()
  tab.click("Gallery")
  fill_in(tab, [(190, 275), (410, 275), (410, 245), (190, 245), (190, 215), (410, 215)])
  expect words(tab) == ["South|Rats."]
}

test "a chamber that's filled in leaves its words on the page, even after a reload" {
  tab = divided_hall()
  tab.type("Note on chamber 1", "Bats.")
  tab.click("Gallery")
  fill_in(tab, [(190, 275), (410, 275), (410, 245), (190, 245), (190, 215), (410, 215)])
  tab.reload()
  expect words(tab) == ["South|Rats."]
  expect tab.screen().contains("North") and tab.screen().contains("Bats.")
}

test "a saved note that belongs to no chamber is shown, and doesn't turn up in one later" {
  stray = Note { tag: Tag { loop_number: 0, piece: 1 }, text: "Rats." }
  tab = open_saved(
    each(
      json.encode(Document(three_chambers(), notes: [stray])),
      older_save(three_chambers(), more: [
        `"notes":[{"tag":{"loop_number":0,"piece":1},"text":"Rats."}]`,
      ]),
    )
  )

  expect tab.screen().contains("Rats.")
  fill_in(tab, [(120, 300), (280, 300)])
  expect words(tab) == ["|", "|", "|", "|"] and tab.screen().contains("Rats.")
}

test "words that were set aside aren't printed, and deleting them can be undone" {
  tab = divided_hall()
  tab.click("Gallery")
  fill_in(tab, [(190, 275), (410, 275), (410, 245), (190, 245), (190, 215), (410, 215)])
  fill_in(tab, [(190, 325), (410, 325), (410, 355), (190, 355), (190, 385), (410, 385)])
  expect tab.value("Set-aside note 1") == "North"
    and tab.value("Set-aside note 2") == "South\nRats."

  tab.click("Delete set-aside note 1")
  expect tab.value("Set-aside note 1") == "South\nRats." and not tab.is_visible("Set-aside note 2")
  tab.click("Undo")
  expect tab.value("Set-aside note 1") == "North"
  tab.set_printing(true)
  expect not tab.is_visible(css(".set-aside"))
}

test "parts that are joined again keep the words of both" {
  tab = divided_hall()
  draw(tab, square(300, 300, 40))
  expect words(tab) == ["North / South|Rats."]
}
