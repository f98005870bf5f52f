import test_tabs { BrowserTab, css }
import ../hands { draw, exits, numbers, open_with, square, start_stroke }
import ../rules/plan { Plan }

with test_tabs

fn press_times(tab: BrowserTab, key: Str, times: Int) {
  for _ in 0..times { tab.press(key) }
}

test "a chamber and a shaft can be made with the keyboard alone" {
  tab = open_with(Plan {})
  tab.press("3")
  tab.press_in(css("#pane"), "space")
  for key in ["right", "down", "left", "up"] { press_times(tab, key, 4) }
  tab.press("space")
  expect tab.texts(css(".entry small")) == ["Level III · 25 × 25 ft"]

  tab.press("s")
  for key in ["right", "down"] { press_times(tab, key, 2) }
  tab.press("enter")
  expect exits(tab, 1) == ["Shaft A Down to level IV: dead end"]

  press_times(tab, "ctrl+z", 2)
  expect numbers(tab).is_empty()
  tab.press("ctrl+shift+z")
  expect numbers(tab) == ["1"]
}

test "Escape, Undo or another tool drops the stroke in hand, and no more" {
  tab = open_with(Plan {})
  draw(tab, square(200, 300, 50))
  start_stroke(tab, square(500, 300, 50))
  tab.press(each("escape", "ctrl+z", "s"))
  tab.pointer_up()
  expect numbers(tab) == ["1"] and tab.count(css(".wheel")) == 0
}

test "a stroke stays on the level where it began" {
  tab = open_with(Plan {})
  start_stroke(tab, square(500, 300, 48))
  tab.press("2")
  tab.pointer_up()
  expect tab.texts(css(".entry small")) == ["Level I · 30 × 30 ft"]
}

test "the help opens and closes" {
  tab = open_with(Plan {})
  tab.click("Help")
  expect tab.has_text(css("dialog"), "Only this level")
  tab.click("Close")
  expect tab.count(css("dialog")) == 0
}
