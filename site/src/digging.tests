// Digging, backfilling and sinking shafts where there's little room to spare.
import test_tabs { css }
import ./hands { click_at, draw, dug, exits, extent, hang, hidden, lines_of, open_with, square }
import ./rules/plan { Plan }
import ./rules/sketches { line, ring }

with test_tabs

test "a crawl through a thin wall leaves two chambers, and a secret door hides the second" {
  tab = open_with(Plan { strokes: [ring(0, 400, 300, 50), ring(0, 514, 366, 50)] })
  tab.type("Name of chamber 1", "Hall")
  tab.type("Name of chamber 2", "Vault")
  tab.click("Crawl")
  draw(tab, [(400, 300), (514, 366)])
  expect dug(tab)[0] == "2 chambers"
  expect exits(tab, 1) == ["SE Tunnel to 2"] and exits(tab, 2) == ["NW Tunnel to 1"]

  hang(tab, "Secret", 462, 336)
  if each(false, true) { tab.reload() }
  expect tab.value("Name of chamber 1") == "Hall" and tab.value("Name of chamber 2") == "Vault"
  expect exits(tab, 2) == ["NW Secret door, tunnel to 1"] and hidden(tab) == [2]

  // Their copy has the hall, and the crawl as far as the door.
  tab.click("Players' copy")
  expect extent(lines_of(tab, ".level-0 .floor")) == [340, 240, 470, 360]
}

test "backfill along the gallery between two rooms parts them again" {
  tab = open_with(Plan { strokes: [line(0, square(450, 400, 40)), line(0, square(600, 400, 40))] })
  tab.click("Gallery")
  draw(tab, [(480, 400), (560, 400)])
  expect exits(tab, 1) == ["E Tunnel to 2"]
  tab.click("Backfill")
  draw(tab, [(480, 400), (560, 400)])
  expect tab.texts(css(".caution")) == ["No exits.", "No exits."] and hidden(tab) == [2]
}

test "backfill from a tunnel's far end leaves solid rock" {
  (bore, y) = each(("Gallery", 400), ("Tunnel", 408), ("Crawl", 412))
  tab = open_with(Plan {})
  tab.click(bore)
  draw(tab, [(200, y), (600, y)])
  expect dug(tab)[0] == "Tunnels only"
  tab.click("Backfill")
  draw(tab, [(600, y), (200, y)])
  expect dug(tab)[0] == "Solid rock" and lines_of(tab, ".level-0 .floor").is_empty()
}

test "a shaft joins the level that has floor at the spot, and not a nearer one that passes by" {
  (level, y, joined) = each(("I", 400, "I–III"), ("III", 400, "I–III"), ("I", 375, "I–II"))
  tab = open_with(Plan {
    strokes: [
      ring(0, 600, 200, 50),
      line(0, [(600, 200), (600, 500)]),
      line(1, [(500, 375), (700, 375)]),
      ring(2, 800, 400, 50),
      line(2, [(500, 400), (800, 400)]),
    ],
  })

  tab.click("Level {level}")
  tab.click("Shaft")
  click_at(tab, 600, y)
  expect tab.texts(css(".shaft")) == ["A {joined}"]
  expect tab.has_text(css("#chamber-2"), "Not connected to chamber 1.") == (joined == "I–II")
}
