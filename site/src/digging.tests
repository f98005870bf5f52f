// Digging, backfilling and sinking shafts where there's little room to spare.
import test_tabs
import ./hands { draw, dug, exits, extent, hang, hidden, lines_of, open_with }
import ./rules/plan { Plan }
import ./rules/sketches { ring }

with test_tabs

test "a crawl through a thin wall leaves two chambers, and a secret door hides the second" {
  tab = open_with(Plan { strokes: [ring(0, 400, 300, 50), ring(0, 514, 366, 50)] })
  tab.type("Name of chamber 1", "Hall")
  tab.type("Name of chamber 2", "Vault")
  tab.click("Crawl")
  draw(tab, [(400, 300), (514, 366)])
  expect dug(tab)[0] == "2 chambers"
  expect exits(tab, 1) == ["SE Tunnel to 2"] and exits(tab, 2) == ["NW Tunnel to 1"]

  hang(tab, "Secret", 462, 336)
  if each(false, true) { tab.reload() }
  expect tab.value("Name of chamber 1") == "Hall" and tab.value("Name of chamber 2") == "Vault"
  expect exits(tab, 2) == ["NW Secret door, tunnel to 1"] and hidden(tab) == [2]

  // Their copy has the hall, and the crawl as far as the door.
  tab.click("Players' copy")
  expect extent(lines_of(tab, ".level-0 .floor")) == [340, 240, 470, 360]
}
