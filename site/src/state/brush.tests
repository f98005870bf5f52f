import test_tabs { css }
import ../hands { click_at, draw, exits, open_with, point }
import ../rules/plan { Plan }
import ../rules/sketches { line, ring }

with test_tabs

// Two chambers on levels I and III, whose tunnels cross at (500, 300).
fn crossing() -> Plan {
  Plan {
    strokes: [
      ring(0, 200, 300, 45),
      line(0, [(200, 300), (700, 300)]),
      ring(2, 500, 100, 45),
      line(2, [(500, 100), (500, 500)]),
    ],
  }
}

test "a shaft joins two levels at a crossing, and clicking its wheel parts them again" {
  tab = open_with(crossing())
  expect exits(tab, 1) == ["E Dead end"]
  tab.click("Shaft")
  point(tab, 500, 300)
  expect tab.texts(css(".to-be")) == ["I–III"]

  click_at(tab, 500, 300)
  expect tab.texts(css(".shaft")) == ["A I–III"]
  expect tab.attribute(css(".wheel"), "transform") == "translate(500 300)"
  expect exits(tab, 1) == ["E Tunnel to shaft A (down to 2)"]
  expect exits(tab, 2) == ["S Tunnel to shaft A (up to 1)"]

  click_at(tab, 505, 295)
  expect tab.count(css(".wheel")) == 0 and exits(tab, 1) == ["E Dead end"]
}

test "a double click leaves one shaft" {
  tab = open_with(crossing())
  tab.click("Shaft")
  point(tab, 500, 300)
  tab.double_click(css("#pane"))
  expect tab.count(css(".wheel")) == 1
}

test "a pillar is refused in a doorway, and gives way to one that's dug later" {
  tab = open_with(crossing())
  tab.click("Pillar")
  click_at(tab, 230, 300)
  expect tab.is_visible("A pillar there would be in the way of a doorway.")
  expect tab.count(css(".pillar")) == 0 and tab.is_disabled("Undo")

  click_at(tab, 170, 300)
  expect tab.attribute(css(".pillar"), "cx") == "170"
    and tab.attribute(css(".pillar"), "cy") == "300"

  tab.click("Dig")
  draw(tab, [(150, 300), (40, 300)])
  expect tab.count(css(".pillar")) == 0
}

test "a wide room's own pillars can be taken away" {
  tab = open_with(Plan { strokes: [ring(0, 300, 300, 65)] })
  expect tab.count(css(".pillar")) == 4
  tab.click("Pillar")
  click_at(tab, 327, 273)
  expect tab.count(css(".pillar")) == 3 and tab.count(css(`.pillar[cx="325"][cy="275"]`)) == 0
}
