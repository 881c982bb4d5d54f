// Moves menus in and out of the browser as JSON files.
import browser
import json
import widgets/toasts
import ./rules/menu { Menu }
import ./workspace

pub fn export_menu() {
  Files.download(File([json.pretty(json.encode(Menu { dishes: workspace.dishes }))], "menu.json"))
}

// The file's dishes are added to those that are here, so an import never loses any work.
pub action import_menu(file: File) {
  queue if running

  text = await Files.read_text(file)
  found = text.map(contents => json.try_decode<Menu>(contents))
  if found is some(some(menu)) and not menu.dishes.is_empty() {
    workspace.add(menu.dishes)
    toasts.show("Added {menu.dishes.size.with_noun("dish", "dishes")}.", kind: :success)
  } else {
    toasts.show("That file has no dishes that this page can read.", kind: :error)
  }
}
