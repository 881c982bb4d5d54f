// Moves menus in and out of the browser as JSON files.
import browser
import json
import widgets/toasts
import ./rules/menu { Menu }
import ./rules/menu_fields { unknown_field }
import ./workspace

const no_dishes = "That file has no dishes that this page can read."

pub fn export_menu() {
  Files.download(File([json.pretty(json.encode(Menu { dishes: workspace.dishes }))], "menu.json"))
}

// The file's dishes are added to those that are here, so an import never loses any work.
pub action import_menu(file: File) {
  queue if running

  text = await Files.read_text(file) else return refuse_file(no_dishes)
  parsed = json.parse_with(text, json.Options { allow_duplicates: true }) catch _ {
    return refuse_file(no_dishes)
  }

  if unknown_field(parsed.root()) is some(name) {
    return refuse_file(
      "That file has a field called “{name}” that this page doesn't know, so nothing was added."
    )
  }

  menu = json.try_decode<Menu>(text) else return refuse_file(no_dishes)
  if menu.dishes.is_empty() { return refuse_file(no_dishes) }
  workspace.add(menu.dishes)
  toasts.show("Added {menu.dishes.size.with_noun("dish", "dishes")}.", kind: :success)
}

fn refuse_file(reason: Str) { toasts.show(reason, kind: :error) }
