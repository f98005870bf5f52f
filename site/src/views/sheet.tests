import random
import test_tabs { BoundingBox, BrowserTab, css, open_tab }
import ../hands { draw, hang, legend, open_with, paste_over }
import ../rules/plan { Plan }
import ../rules/sketches { line, ring, shaft }

with test_tabs

fn place_of(tab: BrowserTab, selector: Str, text: Str) -> Text? {
  tab.attribute(css(selector, text: text), "transform")
}

test "each number is in its chamber and in the key, and a sign is at its entrance" {
  tab = open_with(Plan {
    strokes: [ring(1, 700, 200, 45), ring(0, 200, 500, 45), line(1, [(700, 200), (1120, 200)])],
  })

  expect place_of(tab, ".chamber-number", "1") == "translate(700 200)"
  expect place_of(tab, ".chamber-number", "2") == "translate(200 500)"
  expect place_of(tab, ".entrance", "East entrance") == "translate(1080 200) rotate(90)"
  expect tab.texts(css(".roundel")) == ["1", "2"]
  expect tab.texts(css(".entry small")) == ["Level II · 30 × 30 ft", "Level I · 30 × 30 ft"]
}

test "the scale's forty feet are eight of the five-foot squares" {
  tab = open_with(Plan {})
  expect tab.texts(css(".scale text")) == ["0", "40 ft", "One square is 5 ft"]
  expect tab.attribute(css("#squares"), "width") == "20"
  expect tab.attribute(css(".scale rect:first-child"), "width") == "160"
}

test "the sign of an entrance in a corner isn't cut off by the paper's edge" {
  tab = open_with(Plan { strokes: [line(0, [(1110, -30), (1000, 80)])] })
  (words, sheet) = (tab.bounding_box(css(".entrance text")), tab.bounding_box(css(".parchment")))
  expect words.x + words.width <= sheet.x + sheet.width
}

fn is_within(inner: BoundingBox, outer: BoundingBox) -> Bool {
  outer.x <= inner.x <= outer.x + outer.width - inner.width
    and outer.y <= inner.y <= outer.y + outer.height - inner.height
}

fn are_apart(boxes: [BoundingBox]) -> Bool {
  boxes.all(box => boxes.count(other => other.overlaps(box)) == 1)
}

test "however entrances crowd the corners, their signs are on the paper and clear of each other" {
  set_time_limit(2m)
  var rng = random.new(each(0..8)), drawn = Plan {}
  for (x, y) in [(0, 0), (1080, 0), (1080, 720), (0, 720)] {
    for _ in 0..rng.between(1, 7) {
      outside = (x + rng.between(-60, 60), y + rng.between(-60, 60))
      drawn.strokes.push(line(rng.below(4), [outside, (540, 360)], bore: :crawl))
    }
  }

  tab = open_with(drawn)
  (words, sheet) = (tab.bounding_boxes(css(".entrance text")), tab.bounding_box(css(".parchment")))
  expect words.all(box => is_within(box, sheet)) and are_apart(words)
}

test "a number doesn't cover a wheel's tag, and a tag doesn't cover a pillar" {
  stacked = List.filled_by(4, level => ring(level, 400, 200, 20))
  tab = open_with(Plan {
    strokes: stacked + [ring(0, 800, 500, 88)],
    shafts: [shaft(400, 200, 0, 1), shaft(800, 500, 0, 1)],
  })

  marks = tab.bounding_boxes(css(".chamber-number, .pillar"))
  for words in tab.bounding_boxes(css(".shaft text")) {
    expect marks.count(mark => mark.overlaps(words)) == 0
  }
}

fn title_clears_scale(tab: BrowserTab, title: Str) -> Bool {
  paste_over(tab, "Title", title)
  words = tab.bounding_box(css(".map-title"))
  tab.texts(css(".map-title")) == [title]
    and words.x + words.width < tab.bounding_box(css(".scale")).x
}

test "a long title in capitals stops short of the scale" {
  expect title_clears_scale(open_with(Plan {}), "WORM-GNAWED WORKINGS OF DOOMHAMMER DOWN")
}

test "a title of any length stops short of the scale, however wide its letters are" {
  set_time_limit(2m)
  tab = open_with(Plan {})
  for letter in "aemwAHOMW8@ÆЖШщ—塩".chars {
    for length in [25, 60] { expect title_clears_scale(tab, "{letter}".repeat(length)) }
  }
}

test "the legend of an empty map is empty, and one small chamber adds only its level" {
  expect legend(open_with(Plan {})).is_empty()
  expect legend(open_with(Plan { strokes: [ring(0, 300, 300, 30)] })) == ["Level I"]
}

test "the legend lists only what's on the levels that are shown" {
  tab = open_tab("/")
  hang(tab, "Locked", 225, 130)
  expect legend(tab)
    == ["Level I", "Level II", "Level III", "Passes beneath", "Shaft", "Pillar", "Locked door"]
  tab.click("Only this level")
  expect legend(tab) == ["Level I", "Shaft", "Pillar", "Locked door"]
  tab.click("Level III")
  expect legend(tab) == ["Level III", "Shaft", "Pillar"]
}

test "the longest legend stops short of the scale, and its entries are clear of each other" {
  tab = open_tab("/")
  tab.click("Level IV")
  draw(tab, [(700, 40), (1000, 40)])
  tab.click("Level I")
  for (kind, x, y) in [("Secret", 225, 130), ("Plain", 165, 200), ("Locked", 165, 342)] {
    hang(tab, kind, x, y)
  }

  expect legend(tab)[6..] == ["Pillar", "Door", "Locked door", "Secret door"]
  expect are_apart(tab.bounding_boxes(css(".legend > g, .scale")))
}
