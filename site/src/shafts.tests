// Sinking and removing shafts.
import test_tabs { css }
import ./hands { click_at, exits, open_with, point, toasts_on }
import ./rules/plan { Plan }
import ./rules/sketches { crossed_tunnels, line, ring }

with test_tabs

test "a shaft joins two levels at a crossing, and clicking its wheel parts them again" {
  tab = open_with(crossed_tunnels())
  expect exits(tab, 1) == ["E Dead end"]
  tab.click("Shaft")
  point(tab, 500, 300)
  expect tab.texts(css(".to-be")) == ["I–III"]

  click_at(tab, 500, 300)
  expect tab.texts(css(".shaft")) == ["A I–III"]
  expect tab.attribute(css(".wheel"), "transform") == "translate(500 300)"
  expect exits(tab, 1) == ["E Tunnel to shaft A (down to 2)"]
  expect exits(tab, 2) == ["S Tunnel to shaft A (up to 1)"]

  click_at(tab, 505, 295)
  expect tab.count(css(".wheel")) == 0 and exits(tab, 1) == ["E Dead end"]
}

test "a double click leaves one shaft" {
  tab = open_with(crossed_tunnels())
  tab.click("Shaft")
  point(tab, 500, 300)
  tab.double_click(css("#pane"))
  expect tab.count(css(".wheel")) == 1
}

test "a shaft joins the level that has floor at the spot, and not a nearer one that passes by" {
  (level, y, joined) = each(("I", 400, "I–III"), ("III", 400, "I–III"), ("I", 375, "I–II"))
  tab = open_with(Plan {
    strokes: [
      ring(0, 600, 200, 50),
      line(0, [(600, 200), (600, 500)]),
      line(1, [(500, 375), (700, 375)]),
      ring(2, 800, 400, 50),
      line(2, [(500, 400), (800, 400)]),
    ],
  })

  tab.click("Level {level}")
  tab.click("Shaft")
  click_at(tab, 600, y)
  expect tab.texts(css(".shaft")) == ["A {joined}"]
  expect tab.has_text(css("#chamber-2"), "Not connected to chamber 1.") == (joined == "I–II")
}

test "a shaft by the sheet's edge is refused, and the page says why" {
  tab = open_with(Plan { strokes: [ring(0, 300, 300, 50)] })
  tab.click("Shaft")
  click_at(tab, 10, 300)
  expect toasts_on(tab) == ["That's too close to the edge for a shaft."]
  expect tab.count(css(".wheel")) == 0
}
