// The page as a whole.
import test_tabs { css, open_tab }
import ./hands { circle, doors_on, draw, exits, extent, hang, hidden, lines_of, numbers }

with test_tabs

test "a first visit shows the example mine" {
  tab = open_tab("/")
  expect numbers(tab) == ["1", "2", "3", "4", "5", "6", "7"]
  expect tab.texts(css(".shaft")) == ["A I–II", "B II–III"]
}

test "README.md's first map comes out as it says" {
  tab = open_tab("/")
  tab.click("New map")
  draw(tab, circle(300, 360, 50))
  draw(tab, circle(700, 360, 50))
  draw(tab, [(300, 360), (700, 360)])
  draw(tab, [(300, 360), (-20, 360)])
  hang(tab, "Secret", 362, 360)
  tab.type("Name of chamber 2", "Vault")

  tab.set_printing(true)
  expect tab.is_visible(css("#sheet"))
    and tab.texts(css(".entry .name.printed")) == ["Lamp Room", "Vault"]
  expect exits(tab, 1) == ["E Secret door, tunnel to 2", "W Tunnel to the west entrance"]
  expect exits(tab, 2) == ["W Tunnel to 1 [secret door]"] and hidden(tab) == [2]
  tab.set_printing(false)

  tab.click("Players' copy")
  tab.set_printing(true)
  expect extent(lines_of(tab, ".level-0 .floor")) == [-10, 300, 360, 420]
  expect tab.texts(css(".entrance")) == ["West entrance"] and doors_on(tab).is_empty()
  expect tab.count(css(".key")) == 0
}

test "a printout has the whole map and the key's words, and no controls" {
  tab = open_tab("/")
  tab.type("Name of chamber 1", "Porch")
  tab.click("Zoom in")
  tab.set_printing(true)
  expect tab.texts(css("#chamber-1 .printed"))
    == ["Porch", "Forty lamps on forty hooks. One is still warm."]
  expect tab.texts(css("button")).is_empty()
  expect tab.bounding_box(css(".parchment")).width <= tab.bounding_box(css(".paper")).width
}

test "the page fits a phone and a tablet" {
  set_time_limit(2m)
  tab = open_tab("/")
  for width in [340, 390, 768, 900] {
    tab.resize(width, 800)
    expect not tab.overflows_horizontally(css("html"))
    expect not tab.overflows_horizontally(css(".masthead"))
  }
}

test "clicking and typing at random breaks nothing" {
  set_time_limit(2m)
  tab = open_tab("/")
  tab.run_random_steps(60)
  expect tab.count(css("#sheet")) == 1
}
