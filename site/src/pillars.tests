// Adding and removing pillars.
import test_tabs { BrowserTab, css }
import ./hands { circle, click_at, draw, open_with, toasts_on }
import ./rules/plan { Plan }
import ./rules/sketches { crossed_tunnels, ring }

with test_tabs

test "a pillar is refused in a doorway, and gives way to one that's dug later" {
  tab = open_with(crossed_tunnels())
  tab.click("Pillar")
  click_at(tab, 230, 300)
  expect tab.is_visible("A pillar there would be in the way of a doorway.")
  expect tab.count(css(".pillar")) == 0 and tab.is_disabled("Undo")

  click_at(tab, 170, 300)
  expect tab.attribute(css(".pillar"), "cx") == "170"
    and tab.attribute(css(".pillar"), "cy") == "300"

  tab.click("Dig")
  draw(tab, [(150, 300), (40, 300)])
  expect tab.count(css(".pillar")) == 0
}

test "a wide room's own pillars can be taken away" {
  tab = open_with(Plan { strokes: [ring(0, 300, 300, 65)] })
  expect tab.count(css(".pillar")) == 4
  tab.click("Pillar")
  click_at(tab, 327, 273)
  expect tab.count(css(".pillar")) == 3 and tab.count(css(`.pillar[cx="325"][cy="275"]`)) == 0
}

fn refusal_at(tab: BrowserTab, x: Int, y: Int) -> Text? {
  click_at(tab, x, y)
  toasts_on(tab).first()
}

test "the page says what's in the way of a pillar" {
  tab = open_with(Plan {})
  draw(tab, circle(300, 300, 50))
  tab.click("Pillar")
  expect refusal_at(tab, 700, 300) == "There's no chamber there on level I."
  expect refusal_at(tab, 350, 300)
    == "There wouldn't be room to walk between that pillar and the wall."

  click_at(tab, 300, 300)
  expect refusal_at(tab, 320, 300)
    == "There wouldn't be room to walk between that pillar and the next."
  expect tab.count(css(".pillar")) == 1

  tab.click("Undo")
  tab.click("Shaft")
  click_at(tab, 300, 300)
  tab.click("Pillar")
  expect refusal_at(tab, 325, 300) == "A pillar there would be in the way of a shaft."
  expect tab.count(css(".pillar")) == 0
}
