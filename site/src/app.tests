import test_tabs { css, open_tab }
import ./hands { draw, extent, lines_of, numbers, open_with, point, square, start_stroke }
import ./rules/plan { Plan }

with test_tabs

test "a first visit shows the example mine" {
  tab = open_tab("/")
  expect numbers(tab) == ["1", "2", "3", "4", "5", "6", "7"]
  expect tab.texts(css(".shaft")) == ["A I–II", "B II–III"]
}

test "a stroke becomes a hatched tunnel where it was drawn, as wide as was chosen" {
  tab = open_with(Plan {})
  tab.click("Gallery")
  draw(tab, [(200, 300), (600, 300)])
  expect extent(lines_of(tab, ".level-0 .floor")) == [180, 280, 620, 320]
  expect lines_of(tab, ".hatching").size > 200 and numbers(tab).is_empty()
}

test "a loop shows as a chamber before the pointer is lifted, and is numbered after" {
  tab = open_with(Plan {})
  start_stroke(tab, square(300, 300, 60)[..4])
  expect tab.count(css(".loop")) == 0
  point(tab, 240, 240)
  expect tab.count(css(".loop")) == 1 and numbers(tab).is_empty()
  tab.pointer_up()
  expect numbers(tab) == ["1"] and tab.count(css(".scribble")) == 0
}

test "tunnels merge on one level, and on two the lower is dashed beneath the upper" {
  tab = open_with(Plan {})
  tab.click("Gallery")
  tab.click("Level II")
  draw(tab, [(200, 300), (600, 300)])
  draw(tab, [(300, 200), (300, 400)])
  expect lines_of(tab, ".level-1 .floor").size == 1 and lines_of(tab, ".hidden-1 path").is_empty()

  tab.click("Level I")
  draw(tab, [(500, 200), (500, 400)])

  // Both walls are dashed from 480 to 520, and on for up to a cell to get under the upper wall.
  dashed = lines_of(tab, ".hidden-1 path")
  expect dashed.map(wall => extent([wall])[1]) == [280, 320]
  for wall in dashed {
    xs = wall.map(corner => corner.x)
    expect 473.0 <= (xs.min() else 0.0) <= 482.0 and 518.0 <= (xs.max() else 0.0) <= 527.0
  }

  expect tab.attribute(css(".hidden-1 path"), "stroke-dasharray") is not none
  expect lines_of(tab, ".hidden-0 path").is_empty()
  expect tab.count(css(".level-1 ~ .level-0 ~ .hidden-1")) == 1

  tab.click("Level II")
  tab.click("Only this level")
  expect tab.count(css(".level-0")) == 0 and lines_of(tab, ".hidden-1 path").is_empty()
}

test "Shift draws a straight line, however the hand wanders" {
  tab = open_with(Plan {})
  tab.click("Gallery")
  tab.key_down("shift")
  draw(tab, [(200, 300), (400, 600), (600, 300)])
  expect extent(lines_of(tab, ".level-0 .floor")) == [180, 280, 620, 320]
}

test "backfill cuts only the level that's chosen" {
  tab = open_with(Plan {})
  draw(tab, [(200, 300), (600, 300)])
  tab.click("Level III")
  draw(tab, [(200, 350), (600, 350)])
  tab.click("Backfill")
  draw(tab, [(400, 200), (400, 450)])
  expect lines_of(tab, ".level-0 .floor").size == 1 and lines_of(tab, ".level-2 .floor").size == 2
}

test "strokes are undone and redone one at a time, and outlast a reload" {
  tab = open_with(Plan {})
  expect tab.is_disabled("Undo") and tab.is_disabled("Redo")
  draw(tab, square(200, 300, 50))
  draw(tab, square(500, 300, 50))
  tab.click("Undo")
  expect numbers(tab) == ["1"]
  tab.click("Redo")
  tab.reload()
  expect numbers(tab) == ["1", "2"]
}

test "a touch that's interrupted digs nothing" {
  tab = open_with(Plan {})
  tab.finger_down(css("#pane"), 200.0, 200.0)
  tab.finger_move(css("#pane"), 400.0, 200.0)
  expect tab.count(css(".scribble")) == 1
  tab.cancel_touch()
  expect tab.count(css(".scribble")) == 0 and tab.is_disabled("Undo")
}

test "two tabs keep each other's strokes, and Undo can't erase the other's" {
  first = open_with(Plan {})
  second = open_tab("/")
  draw(first, square(200, 300, 50))
  draw(second, square(500, 300, 50))
  expect numbers(first) == ["1", "2"] and first.is_disabled("Undo")
}

test "a printout has the whole map and the key's words, and no controls" {
  tab = open_tab("/")
  tab.type("Name of chamber 1", "Porch")
  tab.click("Zoom in")
  tab.set_printing(true)
  expect tab.texts(css("#chamber-1 .printed"))
    == ["Porch", "Forty lamps on forty hooks. One is still warm."]
  expect tab.texts(css("button")).is_empty()
  expect tab.bounding_box(css(".parchment")).width <= tab.bounding_box(css(".paper")).width
}

test "the page fits a phone and a tablet" {
  set_time_limit(2m)
  tab = open_tab("/")
  for width in [340, 390, 768, 900] {
    tab.resize(width, 800)
    expect not tab.overflows_horizontally(css("html"))
    expect not tab.overflows_horizontally(css(".masthead"))
  }
}

test "clicking and typing at random breaks nothing" {
  set_time_limit(2m)
  tab = open_tab("/")
  tab.run_random_steps(60)
  expect tab.count(css("#sheet")) == 1
}
