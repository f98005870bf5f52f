// The page as a whole.
import test_tabs { css, open_tab }
import ./hands { numbers }

with test_tabs

test "a first visit shows the example mine" {
  tab = open_tab("/")
  expect numbers(tab) == ["1", "2", "3", "4", "5", "6", "7"]
  expect tab.texts(css(".shaft")) == ["A I–II", "B II–III"]
}

test "a printout has the whole map and the key's words, and no controls" {
  tab = open_tab("/")
  tab.type("Name of chamber 1", "Porch")
  tab.click("Zoom in")
  tab.set_printing(true)
  expect tab.texts(css("#chamber-1 .printed"))
    == ["Porch", "Forty lamps on forty hooks. One is still warm."]
  expect tab.texts(css("button")).is_empty()
  expect tab.bounding_box(css(".parchment")).width <= tab.bounding_box(css(".paper")).width
}

test "the page fits a phone and a tablet" {
  set_time_limit(2m)
  tab = open_tab("/")
  for width in [340, 390, 768, 900] {
    tab.resize(width, 800)
    expect not tab.overflows_horizontally(css("html"))
    expect not tab.overflows_horizontally(css(".masthead"))
  }
}

test "clicking and typing at random breaks nothing" {
  set_time_limit(2m)
  tab = open_tab("/")
  tab.run_random_steps(60)
  expect tab.count(css("#sheet")) == 1
}
