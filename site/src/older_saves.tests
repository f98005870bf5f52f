// Maps that were saved by earlier versions of the page.
import test_tabs { BrowserTab, css, open_tab }
import ./hands {
  doors_on, exits, hidden, older_save, open_file, open_saved, square, toasts_on, words,
}
import ./rules/plan { Plan }
import ./rules/sketches { backfill, line, ring }

with test_tabs

// These are the walls that the page drew for two maps at the time that they were saved. If a test
// finds others, your change has moved the walls of maps that people already have, and perhaps their
// doors and words too. So mend the change. If the walls are meant to move, that's a new edition of
// the survey. To see what moved, save what `walls_on` gave as an SVG, and open it beside the old
// one.
const early_walls: [u8] = embed "golden/before_doors.svg"
const backfilled_walls: [u8] = embed "golden/before_slivers_were_filled.svg"

fn walls_on(tab: BrowserTab, levels: [Int]) -> Text {
  paths = levels.map(level => {
    outline = tab.attribute(css(".level-{level} .floor"), "d") else panic("it has no floor")
    "<path fill=\"none\" stroke=\"black\" d=\"{outline}\"/>\n"
  })

  "<svg xmlns=\"http://www.w3.org/2000/svg\" viewBox=\"0 0 1080 720\">\n{paths.join("")}</svg>\n"
}

// The page wrote this, and showed what's expected here, before it had doors.
const early_save = `{"title":"Old Pit","plan":{"strokes":[{"level":0,"work":"dig","bore":"tunnel","spots":[{"x":200,"y":220},{"x":360,"y":220},{"x":360,"y":380},{"x":200,"y":380},{"x":200,"y":220}]},{"level":0,"work":"dig","bore":"gallery","spots":[{"x":-30,"y":300},{"x":600,"y":300}]},{"level":1,"work":"dig","bore":"crawl","spots":[{"x":560,"y":260},{"x":640,"y":260},{"x":640,"y":340},{"x":560,"y":340},{"x":560,"y":260}]}],"shafts":[{"cell":13140,"upper":0,"lower":1}],"raised":[{"level":0,"cell":13076}],"felled":[]},"notes":[{"tag":{"loop_number":1,"piece":0},"name":"Sump","text":""}]}`

test "a map that was saved before there were doors has the same floor, pillars and exits" {
  tab = open_saved(early_save)
  expect walls_on(tab, [0, 1]) == early_walls.utf8()
  expect tab.count(css(".pillar")) == 1 and tab.count(css(`.pillar[cx="280"][cy="300"]`)) == 1
  expect exits(tab, 1) == ["E Tunnel to shaft A (down to 2)", "W Tunnel to the west entrance"]
  expect exits(tab, 2) == ["Shaft A Up to level I: tunnel to 1"]
  expect tab.value("Name of chamber 2") == "Sump" and tab.count(css(".door, .unseen")) == 0
}

// When this was saved, the crawl had merged the vault with the south part of the divided hall. That
// made them the hall's first piece and chamber 1, though the north part is higher up the sheet.
fn save_with_thin_wall() -> Text {
  old_plan = Plan {
    strokes: [
      ring(0, 300, 300, 80),
      backfill(0, [(180, 300), (420, 300)]),
      ring(0, 589, 406, 200),
      line(0, [(340, 330), (450, 360)], bore: :crawl),
      line(0, [(300, 260), (100, 100), (100, 380), (280, 350)]),
    ],
  }

  notes = [
    `{"tag":{"loop_number":0,"piece":0},"name":"South","text":""}`,
    `{"tag":{"loop_number":0,"piece":1},"name":"North","text":"Rats."}`,
    `{"tag":{"loop_number":1,"piece":0},"name":"Vault","text":""}`,
  ]
  door = `{"level":0,"sill":{"inside":9815,"side":"north"},"kind":"secret"}`
  older_save(old_plan, more: ["\"notes\":[{notes.join(",")}]", "\"doors\":[{door}]"])
}

test "a saved map whose chambers come apart keeps its words, its door and its start in place" {
  is_file = each(false, true)
  tab = if is_file { open_tab("/") } else { open_saved(save_with_thin_wall()) }
  if is_file { open_file(tab, save_with_thin_wall().bytes) }

  // They aren't moved a second time, once the map has been saved again.
  for title in ["Pit", "Deep Pit"] {
    expect words(tab) == ["North|Rats.", "South|", "Vault|"] and hidden(tab) == [1]
    expect exits(tab, 1) == ["NW Secret door, tunnel to 2"]
    tab.type("Title", title)
    tab.reload()
  }
}

// When this was saved, the backfill had left a sliver of the gallery, and the door hung in that.
fn save_with_sliver() -> Text {
  gallery = [(480, 400), (560, 400)]
  old_plan = Plan {
    strokes: [
      line(0, square(450, 400, 40)),
      line(0, square(600, 400, 40)),
      line(0, gallery, bore: :gallery),
      backfill(0, gallery, bore: :gallery),
    ],
  }

  notes = [
    `{"tag":{"loop_number":0,"piece":0},"name":"Hall","text":""}`,
    `{"tag":{"loop_number":1,"piece":0},"name":"Vault","text":""}`,
  ]
  door = `{"level":0,"sill":{"inside":18328,"side":"east"},"kind":"locked"}`
  older_save(old_plan, more: ["\"notes\":[{notes.join(",")}]", "\"doors\":[{door}]"])
}

test "a saved map loses its sliver, and the door that hung in it, without a word" {
  tab = open_saved(save_with_sliver())
  expect words(tab) == ["Hall|", "Vault|"] and hidden(tab) == [2]
  expect tab.texts(css(".caution")) == ["No exits.", "No exits."]
  expect doors_on(tab).is_empty() and toasts_on(tab).is_empty()
}

test "a saved map whose backfill only crosses or narrows its tunnels has the same walls" {
  tab = open_saved(older_save(Plan {
    strokes: [
      ring(0, 300, 300, 80),
      ring(0, 700, 300, 60),
      line(0, [(300, 300), (700, 300)], bore: :gallery),
      line(0, [(300, 300), (520, 560), (700, 300)]),
      backfill(0, [(180, 230), (420, 270)]),
      backfill(0, [(450, 250), (560, 350)], bore: :gallery),
      backfill(0, [(600, 500), (640, 360)], bore: :crawl),
      backfill(0, [(580, 285), (660, 285)]),
    ],
  }))

  expect walls_on(tab, [0]) == backfilled_walls.utf8()
}
