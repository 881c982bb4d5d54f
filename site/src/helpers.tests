// Steps and readings that the page's tests share.
import json
import test_tabs { BrowserTab, css, open_blank_tab }
import ./rules/dish { Dish }
import ./rules/menu { Menu }

// Opens the page on a menu that has just this dish.
pub fn open_with(dish: Dish) -> BrowserTab {
  tab = open_blank_tab()
  tab.store(:local, "menu", json.encode(Menu { dishes: [dish] }))
  tab.visit("/")
  tab
}

// Clicks options on the trial form.
pub fn order(tab: BrowserTab, names: [Str]) {
  for name in names { tab.click("Order {name}") }
}

pub fn sum(tab: BrowserTab) -> Text { tab.texts(css(".sum > *")).join(" ") }

pub fn picked(tab: BrowserTab) -> List<Text> { tab.texts(css(".choice:has(:checked) .name")) }

pub fn disabled(tab: BrowserTab) -> List<Text> { tab.texts(css(".choice:has(:disabled) .name")) }

// What the trial form says beside an option.
pub fn note(tab: BrowserTab, name: Str) -> Text {
  id = tab.attribute("Order {name}", "aria-describedby") else panic("every option has a note")
  tab.texts(css("#{id}")).join("")
}

pub fn starting_price(tab: BrowserTab) -> Text { tab.texts(css(".figure")).join("") }

pub fn dead(tab: BrowserTab) -> List<Text> { tab.texts(css(".dead h3")) }

// Types in a field and presses Enter.
pub fn enter(tab: BrowserTab, field: Str, text: Str) {
  tab.type(field, text)
  tab.press_in(field, "enter")
}
