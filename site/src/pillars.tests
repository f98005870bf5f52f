// Adding and removing pillars.
import test_tabs { css }
import ./hands { click_at, draw, open_with }
import ./rules/plan { Plan }
import ./rules/sketches { crossed_tunnels, ring }

with test_tabs

test "a pillar is refused in a doorway, and gives way to one that's dug later" {
  tab = open_with(crossed_tunnels())
  tab.click("Pillar")
  click_at(tab, 230, 300)
  expect tab.is_visible("A pillar there would be in the way of a doorway.")
  expect tab.count(css(".pillar")) == 0 and tab.is_disabled("Undo")

  click_at(tab, 170, 300)
  expect tab.attribute(css(".pillar"), "cx") == "170"
    and tab.attribute(css(".pillar"), "cy") == "300"

  tab.click("Dig")
  draw(tab, [(150, 300), (40, 300)])
  expect tab.count(css(".pillar")) == 0
}

test "a wide room's own pillars can be taken away" {
  tab = open_with(Plan { strokes: [ring(0, 300, 300, 65)] })
  expect tab.count(css(".pillar")) == 4
  tab.click("Pillar")
  click_at(tab, 327, 273)
  expect tab.count(css(".pillar")) == 3 and tab.count(css(`.pillar[cx="325"][cy="275"]`)) == 0
}
