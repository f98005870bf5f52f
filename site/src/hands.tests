// What a person does at the board, for page tests. Positions are in map units.
import json
import test_tabs { BrowserTab, TestFile, css, open_blank_tab, wait }
import ./drawing/reader { lines_in }
import ./rules/document { Document }
import ./rules/grid { Point }
import ./rules/plan { Plan }
import ./rules/sketches

pub const storage_key = "salt-mine-map"

// Opens the page in a browser that has this text as its saved map.
pub fn open_saved(text: Str) -> BrowserTab {
  tab = open_blank_tab()
  tab.store(:local, storage_key, text)
  tab.visit("/")
  tab
}

pub fn open_with(drawn: Plan) -> BrowserTab { open_saved(json.encode(Document(drawn))) }

// A map as the page saved it before saves gave their edition. `more` has any other fields, as JSON.
pub fn older_save(drawn: Plan, more: [Text] = []) -> Text {
  fields = ["\"plan\":{json.encode(drawn)}"] + more
  "\{{fields.join(",")}}"
}

// Chooses a file called pit.json with the Open button.
pub fn open_file(tab: BrowserTab, contents: [u8]) {
  tab.add_file("pit.json", "application/json", contents)
  tab.type(css("input[type=file]"), "pit.json")
}

pub fn save_file(tab: BrowserTab) -> TestFile { download(tab, "File to open here later") }
pub fn save_picture(tab: BrowserTab) -> TestFile { download(tab, "Picture of the map (SVG)") }

pub fn save_players_picture(tab: BrowserTab) -> TestFile {
  download(tab, "Picture of the players' copy (SVG)")
}

pub fn copied_key(tab: BrowserTab) -> Text {
  choose_from_save(tab, "Copy the key as text")
  tab.copied() else panic("nothing was copied")
}

fn download(tab: BrowserTab, item: Str) -> TestFile {
  earlier = tab.downloads().size
  choose_from_save(tab, item)
  [file] = tab.downloads()[earlier..] else panic("there should be one more download")
  file
}

fn choose_from_save(tab: BrowserTab, item: Str) {
  tab.click("Save")
  tab.click(item)
}

pub fn paste_over(tab: BrowserTab, field: Str, text: Str) {
  tab.press_in(field, "ctrl+a")
  tab.paste(field, text)
}

pub fn point(tab: BrowserTab, x: Int, y: Int) { tab.point_at(css("#pane"), F64(x), F64(y)) }

// Presses at the first corner and drags through the rest, without letting go.
pub fn start_stroke(tab: BrowserTab, corners: [(Int, Int)]) {
  for i, corner in corners {
    point(tab, corner.0, corner.1)
    if i == 0 { tab.pointer_down() }
  }
}

pub fn draw(tab: BrowserTab, corners: [(Int, Int)]) {
  start_stroke(tab, corners)
  tab.pointer_up()
}

pub fn square(x: Int, y: Int, reach: Int) -> List<(Int, Int)> {
  [(-1, -1), (1, -1), (1, 1), (-1, 1), (-1, -1)].map(((dx, dy)) => (x + dx * reach, y + dy * reach))
}

// The corners of a circle of 24 sides, starting from its east.
pub fn circle(x: Int, y: Int, radius: Int) -> List<(Int, Int)> {
  sketches.ring(0, x, y, radius).spots.map(spot => (spot.x, spot.y))
}

// What the depth buttons say.
pub fn dug(tab: BrowserTab) -> List<Text> { tab.texts(css(".strata button .dug")) }

// The page's messages, with the newest first.
pub fn toasts_on(tab: BrowserTab) -> List<Text> {
  tab.texts(css(".toast")).map(text => text.replace(" ×", ""))
}

pub fn numbers(tab: BrowserTab) -> List<Text> { tab.texts(css(".chamber-number")) }

// The lines of a path that's on the page.
pub fn lines_of(tab: BrowserTab, selector: Str) -> List<List<Point>> {
  if tab.count(css(selector)) == 0 { return [] }
  lines_in(tab.attribute(css(selector), "d") else "")
}

// The left, top, right and bottom of some lines, to the nearest ten units.
pub fn extent(lines: [List<Point>]) -> List<Int> {
  xs = lines.flat_map(line => line.map(corner => (corner.x / 10.0).round().to_int_clamped() * 10))
  ys = lines.flat_map(line => line.map(corner => (corner.y / 10.0).round().to_int_clamped() * 10))
  [xs.min(), ys.min(), xs.max(), ys.max()].filter_map(edge => edge)
}

pub fn exits(tab: BrowserTab, chamber: Int) -> List<Text> {
  tab.texts(css("#chamber-{chamber} li"))
}

// It waits first, so that two in a row aren't taken for a double click.
pub fn click_at(tab: BrowserTab, x: Int, y: Int) {
  wait(1s)
  draw(tab, [(x, y)])
}

pub fn hang(tab: BrowserTab, kind: Str, x: Int, y: Int) {
  tab.click("Door")
  tab.click(kind)
  click_at(tab, x, y)
}

// The kinds of the doors that are drawn, easiest first.
pub fn doors_on(tab: BrowserTab) -> List<Text> {
  ["plain", "locked", "secret"].flat_map(
    kind => List.filled(tab.count(css(".door.{kind}-door")), Text(kind))
  )
}

pub fn legend(tab: BrowserTab) -> List<Text> { tab.texts(css(".legend .meaning")) }

// The chambers that the key says are hidden from the players.
pub fn hidden(tab: BrowserTab) -> List<Int> {
  List
    .filled_by(tab.count(css(".roundel")), i => i + 1)
    .filter(n => tab.has_text(css("#chamber-{n}"), "Hidden from the players."))
}

// Each chamber's name and note, such as "Larder|Rats."
pub fn words(tab: BrowserTab) -> List<Text> {
  numbers(tab).map(n => "{tab.value("Name of chamber {n}")}|{tab.value("Note on chamber {n}")}")
}

// Both go by the words in the key's list, such as "5. Chapel of Salt".
pub fn choose_start(tab: BrowserTab, chamber: Str) { tab.type(css(".start select"), chamber) }
pub fn start_of(tab: BrowserTab) -> Text { tab.texts(css(".start option:checked"))[0] }
