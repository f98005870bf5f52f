import test_tabs { BrowserTab, css, open_tab }
import ../hands { draw, exits, extent, lines_of, open_with, square }
import ../rules/plan { Plan }
import ../rules/sketches { line, ring }

with test_tabs

// These were read off the map by eye.
test "the example's key matches its map" {
  tab = open_tab("/")
  expect tab.texts(css(".tally")) == ["7 chambers · 2 shafts · 1 entrance"]
  expect exits(tab, 1) == ["E Tunnel to 2", "S Tunnel to 2 and 3", "W Tunnel to the west entrance"]
  expect exits(tab, 2)
    == ["E Tunnel to shaft A (down to 4)", "SE Dead end", "SW Tunnel to 1 and 3", "W Tunnel to 1"]
  expect exits(tab, 3) == ["N Tunnel to 1 and 2"]
  expect exits(tab, 4) == ["N Tunnel to shaft A (up to 2)", "SW Tunnel to 5"]
  expect exits(tab, 5) == ["NE Tunnel to 4", "SE Tunnel to shaft B (down to 6)"]
  expect exits(tab, 6) == ["NE Dead end", "SW Tunnel to shaft B (up to 5)", "NW Tunnel to 7"]
  expect exits(tab, 7) == ["E Tunnel to 6"]
  expect tab.texts(css(".other")) == [
    "Shaft A Level I Tunnel to 2 Level II Tunnel to 4",
    "Shaft B Level II Tunnel to 5 Level III Tunnel to 6",
    "West entrance, level I E Tunnel to 1",
  ]
  expect tab.count(css(".caution")) == 0
}

test "the key follows the digging" {
  tab = open_with(Plan {})
  expect tab.has_text(css(".key"), "Draw a loop")
    and tab.texts(css(".tally")) == ["0 chambers · 0 shafts · 0 entrances"]
  draw(tab, square(200, 300, 48))
  draw(tab, [(540, 260), (660, 260), (660, 340), (540, 340), (540, 260)])
  expect tab.texts(css(".entry small")) == ["Level I · 30 × 30 ft", "Level I · 35 × 25 ft"]
  expect tab.texts(css(".caution")) == ["No exits.", "No exits."]

  draw(tab, [(600, 300), (400, 300)])
  expect exits(tab, 2) == ["W Dead end"]
  expect tab.texts(css("#chamber-2 .caution")) == ["Not connected to chamber 1."]

  draw(tab, [(400, 300), (200, 300)])
  expect exits(tab, 1) == ["E Tunnel to 2"] and exits(tab, 2) == ["W Tunnel to 1"]
  expect tab.count(css(".caution")) == 0 and not tab.has_text(css(".key"), "Draw a loop")
}

test "pointing at an exit lights up its tunnel, and no other" {
  tab = open_with(Plan {
    strokes: [
      ring(0, 300, 300, 58),
      line(0, [(300, 300), (600, 300)], bore: :gallery),
      line(0, [(300, 300), (300, 600)]),
    ],
  })

  tab.hover(css("#chamber-1 li", text: "E Dead end"))
  expect extent(lines_of(tab, ".glow")) == [370, 280, 620, 320]
  tab.hover(css("h1"))
  expect tab.count(css(".glow")) == 0
}

test "the light goes out even if its line was undone from under the pointer" {
  tab = open_with(Plan { strokes: [line(0, [(300, 300), (600, 300)])] })
  draw(tab, square(300, 300, 50))
  tab.hover(css("#chamber-1 li"))
  tab.press("ctrl+z")
  tab.hover(css("h1"))
  expect tab.count(css(".glow")) == 0
}

test "the light goes out if its line is undone while it has the focus" {
  tab = open_with(Plan { strokes: [line(0, [(300, 300), (600, 300)])] })
  draw(tab, square(300, 300, 50))
  tab.press_in("Name of chamber 1", "tab")
  expect tab.count(css(".glow")) == 1
  tab.press("ctrl+z")
  expect tab.count(css(".glow")) == 0
}

test "an exit can be lit up with the keyboard" {
  tab = open_with(Plan {
    strokes: [ring(0, 300, 300, 58), line(0, [(300, 300), (600, 300)], bore: :gallery)],
  })

  tab.press_in("Name of chamber 1", "tab")
  expect extent(lines_of(tab, ".glow")) == [370, 280, 620, 320]
}

fn glow(tab: BrowserTab) -> Text? {
  if tab.count(css(".glow")) == 0 { none } else { tab.attribute(css(".glow"), "d") }
}

test "tabbing through the key lights up all that pointing does, in the same order" {
  set_time_limit(2m)
  tab = open_tab("/")
  var pointed = List<Text>(), tabbed = List<Text>()
  for entry in 1..=tab.count(css(".entry")) {
    card = "article:nth-of-type({entry})"
    rows = List.filled_by(tab.count(css("{card} li")), i => "{card} li:nth-child({i + 1})")
    for target in ["{card} header"].list() + rows {
      if tab.count(css(target)) == 0 { continue }
      tab.hover(css(target))
      pointed.push(glow(tab) else panic("pointing lights something"))
    }
  }

  tab.hover(css("h1"))
  tab.focus("Title")
  for _ in 0..40 {
    tab.press("tab")
    if glow(tab) is some(path) { tabbed.push(path) }
  }

  expect pointed.size == 28 and tabbed == pointed
}
