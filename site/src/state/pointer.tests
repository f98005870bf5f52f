import test_tabs { BrowserTab, css }
import ../hands { draw, extent, lines_of, open_with }
import ../rules/plan { Plan }

with test_tabs

fn view_box(tab: BrowserTab) -> List<Int> {
  box = tab.attribute(css("#pane"), "viewBox") else ""
  box.split(' ').list().filter_map(number => number.to_float()?.round().to_int())
}

test "a stroke lands under the pointer after zooming and moving, in a window of any shape" {
  tab = open_with(Plan {})
  (width, height) = each((1280, 800), (1800, 600))
  tab.resize(width, height)
  tab.click("Zoom in")
  tab.click("Move")
  before = view_box(tab)
  draw(tab, [(500, 400), (500, 340)])
  expect view_box(tab)[1] == before[1] + 60 and tab.is_disabled("Undo")

  tab.click("Dig")
  tab.click("Gallery")
  draw(tab, [(400, 400), (600, 400)])
  expect extent(lines_of(tab, ".level-0 .floor")) == [380, 380, 620, 420]

  // The sheet is zoomed just as the pane is, so the cursor is on the end of the tunnel.
  (cursor, floor) = (tab.bounding_box(css(".cursor")), tab.bounding_box(css(".floor")))
  expect (cursor.x + cursor.width).is_near(floor.x + floor.width, 5.0)
    and cursor.y.is_near(floor.y, 5.0)
}

test "a pinch zooms, and digs nothing" {
  tab = open_with(Plan {})
  tab.finger_down(css("#pane"), 450.0, 300.0)
  tab.finger_move(css("#pane"), 500.0, 300.0)
  tab.finger_down(css("#pane"), 600.0, 300.0, finger: 2)
  tab.finger_move(css("#pane"), 700.0, 300.0, finger: 2)
  tab.finger_up(finger: 2)
  tab.finger_up()
  expect view_box(tab)[2] == 580 and tab.is_disabled("Undo")

  tab.finger_down(css("#pane"), 550.0, 300.0)
  tab.finger_up()
  expect tab.is_enabled("Undo")
}

test "a touch that's interrupted digs nothing" {
  tab = open_with(Plan {})
  tab.finger_down(css("#pane"), 200.0, 200.0)
  tab.finger_move(css("#pane"), 400.0, 200.0)
  expect tab.count(css(".scribble")) == 1
  tab.cancel_touch()
  expect tab.count(css(".scribble")) == 0 and tab.is_disabled("Undo")
}
