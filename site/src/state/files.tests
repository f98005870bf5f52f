import json
import test_tabs { css, open_tab }
import ../hands {
  choose_start, copied_key, draw, dug, exits, hang, hidden, numbers, older_save, open_file,
  open_saved, open_with, save_file, save_picture, square, start_of, toasts_on,
}
import ../rules/sketches { line, ring, shaft }

with test_tabs

fn small_mine() -> Plan {
  Plan {
    strokes: [
      ring(0, 200, 300, 48),
      line(0, [(200, 300), (500, 300)]),
      ring(1, 500, 300, 48),
      ring(1, 800, 300, 48),
    ],
    shafts: [shaft(500, 300, 0, 1)],
  }
}

test "the example is cleared at once, but a person's own map only after asking" {
  tab = open_tab("/")
  tab.click("Level III")
  tab.click("New map")
  expect numbers(tab).is_empty() and tab.attribute("Level I", "aria-pressed") == "true"

  draw(tab, square(200, 300, 50))
  tab.click("Example")
  tab.click("Cancel")
  expect numbers(tab) == ["1"]
  tab.click("Example")
  tab.click("Replace")
  expect numbers(tab).size == 7
  tab.click("Undo")
  expect numbers(tab) == ["1"]
}

test "a saved file opens as the same map in another browser" {
  tab = open_with(small_mine())
  tab.type("Title", "Grimm's Pit")
  tab.type("Note on chamber 2", "Bats.")
  saved = save_file(tab)
  expect saved.name == "Grimm's Pit.json"

  other = open_tab("/", browser: "laptop")
  open_file(other, saved.body)
  expect other.screen() == tab.screen()
}

test "a saved file keeps its secret door and the players' start, and opens without a word" {
  tab = open_tab("/")
  hang(tab, "Secret", 598, 137)
  choose_start(tab, "5. Chapel of Salt")
  saved = save_file(tab)

  other = open_tab("/", browser: "laptop")
  open_file(other, saved.body)
  expect start_of(other) == "5. Chapel of Salt" and hidden(other) == [1, 2, 3]
  expect exits(other, 2)[0] == "E Secret door, tunnel to shaft A (down to 4)"
  expect toasts_on(other).is_empty()
}

test "a file that isn't a map is refused, and the map is kept" {
  tab = open_with(small_mine())
  upside_down = `{"plan":{"shafts":[{"cell":5000,"upper":2,"lower":1}]}}`
  open_file(tab, each("", "not JSON", `{"name":"x"}`, upside_down).bytes)
  expect tab.is_visible("pit.json isn't a map that was saved from this page.")
  expect numbers(tab).size == 3
}

test "the key is copied as text" {
  tab = open_with(small_mine())
  tab.type("Name of chamber 2", "Crypt")
  tab.type("Note on chamber 2", "Bats.")
  expect copied_key(tab) == """
    Untitled Mine
    3 chambers · 1 shaft · 0 entrances

    1. Lamp Room (Level I · 30 × 30 ft)
    - E: Tunnel to shaft A (down to 2)

    2. Crypt (Level II · 30 × 30 ft)
    - Shaft A: Up to level I: tunnel to 1
    Bats.

    3. Pony Stables (Level II · 30 × 30 ft)
    No exits.
    Hidden from the players.

    Shaft A
    - Level I: Tunnel to 1
    - Level II: Straight into 2

    """
}

test "the map downloads whole, even while it's zoomed" {
  tab = open_with(small_mine())
  tab.type("Title", "Salt & <Pepper>")
  tab.click("Zoom in")
  svg = save_picture(tab).text()
  expect svg.contains(`xmlns="http://www.w3.org/2000/svg"`)
    and svg.contains(`viewBox="-40 -40 1160 876"`)
  expect svg.contains(tab.attribute(css(".level-1 .floor"), "d") else "no floor")
  expect svg.contains("Salt &amp; &lt;Pepper&gt;")
}

test "a title that was pasted with a word processor's line break doesn't spoil the picture" {
  tab = open_with(Plan {})
  tab.paste("Title", "Salt\u{b}Pit")
  expect save_picture(tab).text().contains(">Salt Pit<")
}

// So many strokes of 94 points each. The first few are rooms, and the rest are short tunnels.
fn large_mine(stroke_count: Int) -> Plan {
  Plan {
    strokes: List.filled_by(stroke_count, i => {
      (level, x, y) = (i % 3, 150 + i * 130 % 780, 150 + i % 4 * 130)
      if i < 8 {
        return line(level, square(x, y, 30).flat_map(it => List.filled(19, it))[1..])
      }

      line(level, List.filled_by(94, step => (x + step / 2, y + step % 3)), bore: :crawl)
    }),
  }
}

test "an older save of over 5,000,000 bytes is saved as a file, which opens as the same map" {
  set_time_limit(3m)
  tab = open_saved(older_save(large_mine(3000)))
  saved = save_file(tab)
  expect saved.body.size > 5_000_000 and numbers(tab).size == 8

  other = open_tab("/", browser: "laptop")
  other.click("New map")
  open_file(other, saved.body)
  expect dug(other) == dug(tab) and other.texts(css(".key")) == tab.texts(css(".key"))
}

test "a map of any size opens and is saved again whole, even if the browser can't keep it" {
  set_time_limit(3m)
  (spot_count, is_kept) = each((1000, true), (285_000, true), (320_000, false), (600_000, false))
  var large = small_mine()
  large.strokes.push(line(2, List.filled(spot_count, (100, 100))))
  file = json.encode(Document(large))

  tab = open_tab("/")
  tab.click("New map")
  open_file(tab, file.bytes)
  expect dug(tab) == ["1 chamber", "2 chambers", "Tunnels only", "Solid rock"]
  expect tab.screen().contains("Your changes couldn't be saved on this device.") == not is_kept

  // A stroke goes on this map, and not on the blank one that the browser may still have.
  draw(tab, [(900, 600)])
  expect numbers(tab).size == 3
  tab.click("Undo")
  tab.type("Title", "P")
  is_whole = save_file(tab).text() == json.encode(Document(large, title: "P"))
  expect is_whole
}
