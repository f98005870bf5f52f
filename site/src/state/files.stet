// Starting, opening and saving maps, and taking copies to the table.
import browser
import json
import widgets/dialog
import widgets/toasts
import ../rules/document { Document }
import ../rules/example
import ../rules/handout
import ../rules/plan { Plan }
import ../rules/reading
import ./brush
import ./camera
import ./store

fn blank() -> Document { Document(Plan {}) }

pub fn start_blank() { await replace_with(blank()) }
pub fn show_example() { await replace_with(example.document()) }

pub fn open(file: File) {
  text = await Files.read_text(file)
  match reading.read(text else "") {
    some(opened) => await replace_with(opened)
    none =>
      toasts.show("{Files.name(file)} isn't a map that was saved from this page.", kind: :error)
  }
}

// It asks first if there's work to lose, since Undo doesn't outlast a reload.
fn replace_with(take next: Document) {
  has_work = store.current != blank() and store.current != example.document()
  if has_work and store.current != next {
    detail = "This browser keeps one map at a time. To keep this one too, save it to a file first."
    if not await dialog.confirm(
      "Replace {store.current.heading()}?",
      detail: detail,
      accept: "Replace",
      is_destructive: true,
    ) {
      return
    }
  }

  store.change(it => it = copy next)
  brush.start_over()
  camera.reset()
}

fn download(ending: Str, content_type: Str, bytes: [u8]) {
  Files.download(Files.from_bytes("{store.current.heading()}{ending}", content_type, bytes))
}

pub fn save() {
  download(".json", "application/json", json.encode(store.current))
}

// The sheet is taken from the page, so the file shows just what the board does.
pub fn download_svg() {
  sheet = browser.document.get_element_by_id("sheet") else panic("the sheet is always drawn")
  ending = if store.is_for_players { " (players' copy).svg" } else { ".svg" }
  download(ending, "image/svg+xml", XMLSerializer().serialize_to_string(sheet))
}

pub fn copy_key() {
  if await Clipboard.write(handout.text(store.current, store.listing)) {
    toasts.show("The key has been copied.", kind: :success)
  } else {
    toasts.show("This browser wouldn't copy the key.", kind: :error)
  }
}
