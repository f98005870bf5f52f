// Putting rock back with the Backfill tool.
import test_tabs { css }
import ./hands { draw, dug, exits, hidden, lines_of, open_with, square }
import ./rules/plan { Plan }
import ./rules/sketches { line }

with test_tabs

test "backfill cuts only the level that's chosen" {
  tab = open_with(Plan {})
  draw(tab, [(200, 300), (600, 300)])
  tab.click("Level III")
  draw(tab, [(200, 350), (600, 350)])
  tab.click("Backfill")
  draw(tab, [(400, 200), (400, 450)])
  expect lines_of(tab, ".level-0 .floor").size == 1 and lines_of(tab, ".level-2 .floor").size == 2
}

test "backfill along the gallery between two rooms parts them again" {
  tab = open_with(Plan { strokes: [line(0, square(450, 400, 40)), line(0, square(600, 400, 40))] })
  tab.click("Gallery")
  draw(tab, [(480, 400), (560, 400)])
  expect exits(tab, 1) == ["E Tunnel to 2"]
  tab.click("Backfill")
  draw(tab, [(480, 400), (560, 400)])
  expect tab.texts(css(".caution")) == ["No exits.", "No exits."] and hidden(tab) == [2]
}

test "backfill from a tunnel's far end leaves solid rock" {
  (bore, y) = each(("Gallery", 400), ("Tunnel", 408), ("Crawl", 412))
  tab = open_with(Plan {})
  tab.click(bore)
  draw(tab, [(200, y), (600, y)])
  expect dug(tab)[0] == "Tunnels only"
  tab.click("Backfill")
  draw(tab, [(600, y), (200, y)])
  expect dug(tab)[0] == "Solid rock" and lines_of(tab, ".level-0 .floor").is_empty()
}

test "wider backfill leaves none of a tunnel, and narrower leaves a strip on each side" {
  tab = open_with(Plan {})
  along = [(200, 400), (600, 400)]
  for (dug_as, filled_as, left, strips) in [
    ("Crawl", "Gallery", "Solid rock", 0),
    ("Gallery", "Crawl", "Tunnels only", 2),
  ] {
    tab.click("Dig")
    tab.click(dug_as)
    draw(tab, along)
    tab.click("Backfill")
    tab.click(filled_as)
    draw(tab, along)
    expect dug(tab)[0] == left and lines_of(tab, ".level-0 .floor").size == strips
  }
}
