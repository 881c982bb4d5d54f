// Saved menus that can't be read, which are kept for the user to download until they discard them.
import browser
import json
import storage
import widgets/dialog
import ./rules/menu { Menu }
import ./workspace { storage_key }

// An offer is known by its text and not by its key, which changes at the next save.
pub var texts = find_texts()
live other_tabs = storage.watch(storage_key, on.outside_change: look_again())

fn look_again() { @texts = find_texts() }

fn find_texts() -> List<Text> {
  var found = List<Text>()
  for key in Storage.keys(:local) {
    if unreadable_text(key) is some(text) and not found.has(text) { found.push(text) }
  }

  found
}

// Before the slot saves over a text that it can't read, it copies that to "menu.unread", and any
// later ones to "menu.unread.2" and so on.
fn unreadable_text(key: Str) -> Text? {
  text = try Storage.get(:local, key)
  is_set_aside = key.starts_with("{storage_key}.unread")
  if is_set_aside or (key == storage_key and json.try_decode<Menu>(text) is none) {
    text
  } else {
    none
  }
}

pub fn download(text: Str) { Files.download(File([text], "unreadable-menu.json")) }

pub action ask_to_discard(text: Text) {
  skip if running

  question = "Discard the menu that couldn't be read?"
  detail = "Undo can't bring it back. The dishes that you see now will stay."
  if await dialog.confirm(question, detail, accept: "Discard it", is_destructive: true) {
    discard(text)
  }
}

pub fn discard(text: Str) {
  for key in Storage.keys(:local) {
    if unreadable_text(key) != text { continue }
    if key == storage_key {
      workspace.save_over_unreadable()
    } else {
      _ = Storage.set(:local, key, none)
    }
  }

  look_again()
}
