// Keeping the map in the browser.
import test_tabs { css, open_tab, wait }
import ../hands { draw, numbers, open_saved, open_with, square, storage_key }
import ../rules/plan { Plan }

with test_tabs

test "drawing goes on when the browser has no room to save" {
  tab = open_with(Plan {})
  tab.set_storage_full(true)
  draw(tab, square(200, 300, 50))
  draw(tab, square(500, 300, 50))
  expect numbers(tab) == ["1", "2"] and tab.has_text(css("body"), "saved")
}

test "a saved map that can't be read gives the example and says so, which a first visit doesn't" {
  notice = "The map that was saved in this browser couldn't be read, so this is the example."
  expect not open_tab("/", browser: "new").is_visible(notice)

  unreadable = each(`{"plan":{"strokes":[`, `{"title":"No plan"}`)
  tab = open_saved(unreadable)
  wait(1m)
  expect tab.is_visible(notice) and numbers(tab).size == 7
  tab.type("Title", "Pit")
  tab.reload()
  expect not tab.is_visible(notice)

  // Saving over it didn't lose it.
  expect tab.stored(:local, "salt-mine-map.unread") == unreadable
}

test "a new map and the example are saved as going by today's survey" {
  tab = open_tab("/")
  if each(false, true) { tab.click("New map") }
  tab.type("Title", "Pit")
  expect (tab.stored(:local, storage_key) else "").ends_with(`"edition":"second"}`)
}
