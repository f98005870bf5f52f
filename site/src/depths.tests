// What the depth buttons say is dug on each level.
import json
import test_tabs { BrowserTab, css, open_tab }
import ./hands {
  choose_start, click_at, draw, dug, hang, older_save, open_file, open_with, save_picture, square,
}
import ./rules/document { Document }
import ./rules/plan { Plan }
import ./rules/sketches { line, ring }

with test_tabs

const on_example: List<Text> = ["3 chambers", "2 chambers", "2 chambers", "Solid rock"]
const untouched: List<Text> = ["Solid rock", "Solid rock", "Solid rock", "Solid rock"]

fn tally(tab: BrowserTab) -> Text { tab.texts(css(".tally"))[0] }

test "the buttons read the same whichever level is chosen or shown" {
  tab = open_tab("/")
  expect dug(tab) == on_example
  tab.click("Level II")
  tab.click("Only this level")
  expect dug(tab) == on_example
}

test "a screen reader has each button's own words as its description" {
  tab = open_tab("/")
  described = ["I", "II", "III", "IV"].flat_map(numeral => {
    id = tab.attribute("Level {numeral}", "aria-describedby") else panic("it has no description")
    tab.texts(css("#{id}"))
  })

  expect described == on_example
}

test "a button follows digging, Undo, Redo and backfill" {
  tab = open_with(Plan {})
  expect dug(tab) == untouched
  tab.click("Level II")
  draw(tab, [(200, 300), (600, 300)])
  expect dug(tab) == ["Solid rock", "Tunnels only", "Solid rock", "Solid rock"]
  draw(tab, square(800, 300, 50))
  expect dug(tab)[1] == "1 chamber"
  tab.click("Undo")
  expect dug(tab)[1] == "Tunnels only"
  tab.click("Redo")
  expect dug(tab)[1] == "1 chamber"
  tab.click("Undo")
  tab.click("Backfill")
  draw(tab, [(200, 300), (600, 300)])
  expect dug(tab) == untouched
}

test "a shaft's landing is floor" {
  tab = open_with(Plan {})
  draw(tab, square(300, 300, 50))
  tab.click("Shaft")
  click_at(tab, 300, 300)
  expect dug(tab) == ["1 chamber", "Tunnels only", "Solid rock", "Solid rock"]
  click_at(tab, 300, 300)
  expect dug(tab) == ["1 chamber", "Solid rock", "Solid rock", "Solid rock"]
}

test "chambers that merge count as one, as they do in the key" {
  tab = open_tab("/")
  draw(tab, [(120, 160), (210, 160), (210, 390), (120, 390), (120, 160)])
  expect dug(tab) == ["2 chambers", "2 chambers", "2 chambers", "Solid rock"]
  expect tally(tab).starts_with("6 chambers")
  tab.click("Undo")
  expect dug(tab) == on_example
}

test "a chamber that's divided counts as two, as it does in the key" {
  tab = open_tab("/")
  tab.click("Level II")
  tab.click("Backfill")
  draw(tab, [(410, 400), (410, 640)])
  expect dug(tab) == ["3 chambers", "3 chambers", "2 chambers", "Solid rock"]
  expect tally(tab).starts_with("8 chambers")
}

test "the buttons follow New map, Example and Open" {
  tab = open_tab("/")
  tab.click("New map")
  expect dug(tab) == untouched
  tab.click("Example")
  expect dug(tab) == on_example

  drawn = Plan { strokes: [line(0, [(-30, 300), (300, 300)]), ring(3, 600, 300, 50)] }
  open_file(tab, if each(false, true) { older_save(drawn) } else { json.encode(Document(drawn)) })
  expect dug(tab) == ["Tunnels only", "Solid rock", "Solid rock", "1 chamber"]
}

test "beside the players' copy they tell only of what's on it, even during a reload" {
  tab = open_tab("/")
  hang(tab, "Secret", 598, 137)
  hang(tab, "Secret", 165, 342)
  expect dug(tab) == on_example
  tab.click("Players' copy")
  theirs: List<Text> = ["2 chambers", "Solid rock", "Solid rock", "Solid rock"]
  always(() => dug(tab).is_empty() or dug(tab) == theirs, () => tab.reload())
  expect dug(tab) == theirs

  tab.click("Players' copy")
  expect dug(tab) == on_example
  choose_start(tab, "5. Chapel of Salt")
  tab.click("Players' copy")
  expect dug(tab) == ["Tunnels only", "2 chambers", "2 chambers", "Solid rock"]
}

test "the words are in neither the saved picture nor the printout" {
  tab = open_tab("/")
  picture = save_picture(tab)
  expect on_example.all(words => not picture.text().contains(words))
  tab.set_printing(true)
  expect dug(tab).is_empty()
}

test "the words fit inside their buttons, under the depth, on any screen" {
  set_time_limit(2m)
  tab = open_tab("/")
  for (width, height) in [(340, 800), (390, 800), (600, 800), (900, 400), (1280, 800)] {
    tab.resize(width, height)
    expect dug(tab) == on_example
    expect not tab.overflows_horizontally(css("html, .strata, .strata button, .dug"))
    buttons = tab.bounding_boxes(css(".strata button"))
    feet = tab.bounding_boxes(css(".strata strong + small"))
    switches = tab.bounding_boxes(css(".showing"))
    expect switches.all(it => it.y + it.height <= F64(height))
    for i, words in tab.bounding_boxes(css(".dug")) {
      button = buttons[i]
      expect button.x <= words.x and words.x + words.width <= button.x + button.width
      expect feet[i].y + feet[i].height <= words.y
      expect words.y + words.height <= button.y + button.height
      expect (buttons[..i] + switches).all(other => not other.overlaps(button))
    }
  }
}

test "the map stays put when the words change, even where they wrap" {
  tab = open_tab("/")
  tab.resize(each(280, 390), 800)
  before = tab.bounding_box(css(".board"))
  tab.click("New map")
  expect tab.bounding_box(css(".board")).y == before.y
}
