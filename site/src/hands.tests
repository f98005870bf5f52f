// What a person does at the board, for page tests. Positions are in map units.
import json
import test_tabs { BrowserTab, css, open_blank_tab, wait }
import ./rules/document { Document }
import ./rules/plan { Plan }

pub fn open_with(drawn: Plan) -> BrowserTab {
  tab = open_blank_tab()
  tab.store(:local, "salt-mine-map", json.encode(Document { plan: drawn }))
  tab.visit("/")
  tab
}

pub fn point(tab: BrowserTab, x: Int, y: Int) { tab.point_at(css("#pane"), F64(x), F64(y)) }

// Presses at the first corner and drags through the rest, without letting go.
pub fn start_stroke(tab: BrowserTab, corners: [(Int, Int)]) {
  for i, corner in corners {
    point(tab, corner.0, corner.1)
    if i == 0 { tab.pointer_down() }
  }
}

pub fn draw(tab: BrowserTab, corners: [(Int, Int)]) {
  start_stroke(tab, corners)
  tab.pointer_up()
}

pub fn square(x: Int, y: Int, reach: Int) -> List<(Int, Int)> {
  [(-1, -1), (1, -1), (1, 1), (-1, 1), (-1, -1)].map(((dx, dy)) => (x + dx * reach, y + dy * reach))
}

// What the depth buttons say.
pub fn dug(tab: BrowserTab) -> List<Text> { tab.texts(css(".strata button .dug")) }

pub fn toasts_on(tab: BrowserTab) -> List<Text> {
  tab.texts(css(".toast")).map(text => text.replace(" ×", ""))
}

pub fn numbers(tab: BrowserTab) -> List<Text> { tab.texts(css(".chamber-number")) }

pub type Corner = (F64, F64)

// The lines of a path that's on the page.
pub fn lines_of(tab: BrowserTab, selector: Str) -> List<List<Corner>> {
  if tab.count(css(selector)) == 0 { return [] }
  parse_path(tab.attribute(css(selector), "d") else "")
}

pub fn parse_path(path: Str) -> List<List<Corner>> {
  path.replace("Z", "")
    .split('M')
    .list()
    .filter(line => not line.is_empty())
    .map(line => line.split(' ').list().map(pair => {
      (x, y) = pair.cut(',')
      (x.to_float() else panic("no x"), y?.to_float() else panic("no y"))
    }))
}

// The left, top, right and bottom of some lines, to the nearest ten units.
pub fn extent(lines: [List<Corner>]) -> List<Int> {
  xs = lines.flat_map(line => line.map(corner => (corner.0 / 10.0).round().to_int_clamped() * 10))
  ys = lines.flat_map(line => line.map(corner => (corner.1 / 10.0).round().to_int_clamped() * 10))
  [xs.min(), ys.min(), xs.max(), ys.max()].filter_map(edge => edge)
}

pub fn exits(tab: BrowserTab, chamber: Int) -> List<Text> {
  tab.texts(css("#chamber-{chamber} li"))
}

// It waits first, so that two in a row aren't taken for a double click.
pub fn click_at(tab: BrowserTab, x: Int, y: Int) {
  wait(1s)
  draw(tab, [(x, y)])
}

pub fn hang(tab: BrowserTab, kind: Str, x: Int, y: Int) {
  tab.click("Door")
  tab.click(kind)
  click_at(tab, x, y)
}

// The kinds of the doors that are drawn, easiest first.
pub fn doors_on(tab: BrowserTab) -> List<Text> {
  ["plain", "locked", "secret"].flat_map(
    kind => List.filled(tab.count(css(".door.{kind}-door")), Text(kind))
  )
}

pub fn legend(tab: BrowserTab) -> List<Text> { tab.texts(css(".legend .meaning")) }

// The chambers that the key says are hidden from the players.
pub fn hidden(tab: BrowserTab) -> List<Int> {
  List
    .filled_by(tab.count(css(".roundel")), i => i + 1)
    .filter(n => tab.has_text(css("#chamber-{n}"), "Hidden from the players."))
}
