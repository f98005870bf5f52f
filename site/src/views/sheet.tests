import test_tabs { BrowserTab, css }
import ../hands { open_with }
import ../rules/plan { Plan }
import ../rules/sketches { line, ring }

with test_tabs

fn place_of(tab: BrowserTab, selector: Str, text: Str) -> Text? {
  tab.attribute(css(selector, text: text), "transform")
}

test "each number is in its chamber and in the key, and a sign is at its entrance" {
  tab = open_with(Plan {
    strokes: [ring(1, 700, 200, 45), ring(0, 200, 500, 45), line(1, [(700, 200), (1120, 200)])],
  })

  expect place_of(tab, ".chamber-number", "1") == "translate(700 200)"
  expect place_of(tab, ".chamber-number", "2") == "translate(200 500)"
  expect place_of(tab, ".entrance", "East entrance") == "translate(1080 200) rotate(90)"
  expect tab.texts(css(".roundel")) == ["1", "2"]
  expect tab.texts(css(".entry small")) == ["Level II · 30 × 30 ft", "Level I · 30 × 30 ft"]
}

test "the scale's forty feet are eight of the five-foot squares" {
  tab = open_with(Plan {})
  expect tab.texts(css(".scale text")) == ["0", "40 ft", "One square is 5 ft"]
  expect tab.attribute(css("#squares"), "width") == "20"
  expect tab.attribute(css(".scale rect:first-child"), "width") == "160"
}

test "the sign of an entrance in a corner isn't cut off by the paper's edge" {
  tab = open_with(Plan { strokes: [line(0, [(1110, -30), (1000, 80)])] })
  (words, sheet) = (tab.bounding_box(css(".entrance text")), tab.bounding_box(css(".parchment")))
  expect words.x + words.width <= sheet.x + sheet.width
}
