// Strokes, and the tunnels and chambers that they become.
import test_tabs { css }
import ./hands {
  circle, draw, dug, exits, extent, hang, hidden, lines_of, numbers, open_with, point, square,
  start_stroke,
}
import ./rules/plan { Plan }
import ./rules/sketches { ring }

with test_tabs

test "a stroke becomes a hatched tunnel where it was drawn, as wide as was chosen" {
  tab = open_with(Plan {})
  tab.click("Gallery")
  draw(tab, [(200, 300), (600, 300)])
  expect extent(lines_of(tab, ".level-0 .floor")) == [180, 280, 620, 320]
  expect lines_of(tab, ".hatching").size > 200 and numbers(tab).is_empty()
}

test "Shift draws a straight line, however the hand wanders" {
  tab = open_with(Plan {})
  tab.click("Gallery")
  tab.key_down("shift")
  draw(tab, [(200, 300), (400, 600), (600, 300)])
  expect extent(lines_of(tab, ".level-0 .floor")) == [180, 280, 620, 320]
}

test "a loop shows as a chamber before the pointer is lifted, and is numbered after" {
  tab = open_with(Plan {})
  start_stroke(tab, square(300, 300, 60)[..4])
  expect tab.count(css(".loop")) == 0
  point(tab, 240, 240)
  expect tab.count(css(".loop")) == 1 and numbers(tab).is_empty()
  tab.pointer_up()
  expect numbers(tab) == ["1"] and tab.count(css(".scribble")) == 0
}

test "tunnels merge on one level, and on two the lower is dashed beneath the upper" {
  tab = open_with(Plan {})
  tab.click("Gallery")
  tab.click("Level II")
  draw(tab, [(200, 300), (600, 300)])
  draw(tab, [(300, 200), (300, 400)])
  expect lines_of(tab, ".level-1 .floor").size == 1 and lines_of(tab, ".hidden-1 path").is_empty()

  tab.click("Level I")
  draw(tab, [(500, 200), (500, 400)])

  // Both walls are dashed from 480 to 520, and on for up to a cell to get under the upper wall.
  dashed = lines_of(tab, ".hidden-1 path")
  expect dashed.map(wall => extent([wall])[1]) == [280, 320]
  for wall in dashed {
    xs = wall.map(corner => corner.x)
    expect 473.0 <= (xs.min() else 0.0) <= 482.0 and 518.0 <= (xs.max() else 0.0) <= 527.0
  }

  expect tab.attribute(css(".hidden-1 path"), "stroke-dasharray") is not none
  expect lines_of(tab, ".hidden-0 path").is_empty()
  expect tab.count(css(".level-1 ~ .level-0 ~ .hidden-1")) == 1

  tab.click("Level II")
  tab.click("Only this level")
  expect tab.count(css(".level-0")) == 0 and lines_of(tab, ".hidden-1 path").is_empty()
}

test "a crawl through a thin wall leaves two chambers, and a secret door hides the second" {
  tab = open_with(Plan { strokes: [ring(0, 400, 300, 50), ring(0, 514, 366, 50)] })
  tab.type("Name of chamber 1", "Hall")
  tab.type("Name of chamber 2", "Vault")
  tab.click("Crawl")
  draw(tab, [(400, 300), (514, 366)])
  expect dug(tab)[0] == "2 chambers"
  expect exits(tab, 1) == ["SE Tunnel to 2"] and exits(tab, 2) == ["NW Tunnel to 1"]

  hang(tab, "Secret", 462, 336)
  if each(false, true) { tab.reload() }
  expect tab.value("Name of chamber 1") == "Hall" and tab.value("Name of chamber 2") == "Vault"
  expect exits(tab, 2) == ["NW Secret door, tunnel to 1"] and hidden(tab) == [2]

  // Their copy has the hall, and the crawl as far as the door.
  tab.click("Players' copy")
  expect extent(lines_of(tab, ".level-0 .floor")) == [340, 240, 470, 360]
}

test "the long neck of a stroke that ends where it began is a tunnel" {
  tab = open_with(Plan {})
  draw(tab, circle(280, 300, 50))
  draw(tab, [
    (330, 294), (500, 294), (500, 250), (600, 250), (600, 350), (500, 350), (500, 306), (330, 306),
    (330, 294),
  ])
  expect numbers(tab) == ["1", "2"]
  expect exits(tab, 1) == ["E Tunnel to 2"] and exits(tab, 2) == ["W Tunnel to 1"]
}
