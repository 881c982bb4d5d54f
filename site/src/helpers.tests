// What the page's tests share: ways to open it, then steps to take, then readings of what it shows.
import json
import test_tabs { BrowserTab, css, open_blank_tab, open_tab, role }
import ./rules/dish { Dish }
import ./rules/menu { Menu }

// A menu that has just this dish, as it's saved or exported.
pub fn menu_text(dish: Dish) -> Text { json.encode(Menu { dishes: [dish] }) }

// Loads the page afresh, with `text` as its saved menu.
pub fn load_saved(tab: BrowserTab, text: Str) {
  tab.store(:local, "menu", text)
  tab.visit("/")
}

pub fn open_saved(text: Str) -> BrowserTab {
  tab = open_blank_tab()
  load_saved(tab, text)
  tab
}

pub fn open_with(dish: Dish) -> BrowserTab { open_saved(menu_text(dish)) }

pub fn open_clauses() -> BrowserTab {
  tab = open_tab("/")
  tab.click("Clauses 6")
  tab
}

pub fn open_box() -> BrowserTab {
  tab = open_tab("/")
  import_text(tab, box_file())
  tab
}

// The box with room for ten Carne, which only comes with Queijo.
pub fn open_box_with_clause() -> BrowserTab {
  tab = open_box()
  enter(tab, "Up to for Carne", "10")
  tab.click("Clauses 0")
  tab.click("Add clause")
  choose(tab, "Each of these options", "Carne")
  choose(tab, "At least one of these", "Queijo")
  tab.click("Save clause")
  tab
}

// A file with a box of ten esfihas in three flavours.
pub fn box_file() -> Text {
  `{"dishes":[{"name":"Caixa de esfihas","groups":[{"id":0,"name":"Esfihas",`
    + `"limits":{"least":10,"most":10},"options":[{"id":0,"name":"Carne","price":450,"up_to":6},`
    + `{"id":1,"name":"Queijo","price":500,"up_to":6},`
    + `{"id":2,"name":"Camarão","price":900,"up_to":2}]}]}]}`
}

// A file with one dish, whose one group takes exactly one of these options.
pub fn pastel_file(options: Str) -> Text {
  `{"dishes":[{"name":"Pastel","groups":[{"id":0,"name":"Filling",`
    + `"limits":{"least":1,"most":1},"options":[`
    + options
    + `]}]}]}`
}

// Types in a field and presses Enter.
pub fn enter(tab: BrowserTab, field: Str, text: Str) {
  tab.type(field, text)
  tab.press_in(field, "enter")
}

pub fn from_menu(tab: BrowserTab, button: Str, item: Str) {
  tab.click(button)
  tab.click(item)
}

// Chooses an option in the clause editor.
pub fn choose(tab: BrowserTab, field: Str, name: Str) {
  tab.type(field, name)
  tab.click(role(:option, name))
}

pub fn import_text(tab: BrowserTab, text: Str) {
  tab.add_file("menu.json", "application/json", text.bytes)
  from_menu(tab, "New dish", "From a file…")
  tab.type("A menu that was exported from this page", "menu.json")
}

// Exports the menu, and returns what's in the file.
pub fn export_text(tab: BrowserTab) -> Text {
  from_menu(tab, "More", "Export the menu")
  [file] = tab.downloads() else panic("one file was exported")
  file.text()
}

// Clicks options on the trial form.
pub fn order(tab: BrowserTab, names: [Str]) {
  for name in names { tab.click("Order {name}") }
}

// Presses an option's + some number of times.
pub fn add(tab: BrowserTab, name: Str, times: Int = 1) {
  for _ in 0..times { tab.click("One more {name}") }
}

pub fn dish_names(tab: BrowserTab) -> List<Text> { tab.texts(css(".dish-tabs [role=tab]")) }

pub fn starting_price(tab: BrowserTab) -> Text { tab.texts(css(".figure")).join("") }

pub fn dead(tab: BrowserTab) -> List<Text> { tab.texts(css(".dead h3")) }

pub fn shortfalls(tab: BrowserTab) -> List<Text> { tab.texts(css(".shortfall h3")) }

// The options that are ticked, or whose count isn't 0.
pub fn picked(tab: BrowserTab) -> List<Text> {
  tab.texts(css(".choice:has(:checked, button:first-child:enabled) .name"))
}

// The counts of the options that have one.
pub fn counts(tab: BrowserTab) -> Text { tab.texts(css(".choice output")).join(" ") }

// The options whose tick or + is disabled.
pub fn disabled(tab: BrowserTab) -> List<Text> {
  tab.texts(css(".choice:has(input:disabled, button:last-child:disabled) .name"))
}

// What the trial form says beside an option.
pub fn note(tab: BrowserTab, name: Str) -> Text {
  control = if tab.count("Order {name}") > 0 { "Order {name}" } else { "One more {name}" }
  id = tab.attribute(control, "aria-describedby") else panic("every option has a note")
  tab.texts(css("#{id}")).join("")
}

pub fn sum(tab: BrowserTab) -> Text { tab.texts(css(".sum > *")).join(" ") }
