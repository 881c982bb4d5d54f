// Undo and Redo, by their buttons, and by their keys while the focus is in one of the dish's
// fields.
import random
import test_tabs { BrowserTab, css, open_tab }
import ./app
import ./helpers { enter, from_menu, order, starting_price, sum }

with test_tabs

// A question about layout moves a test to Chromium, which has an undo of its own for typing.
fn open_in_chromium() -> BrowserTab {
  tab = open_tab("/")
  _ = tab.bounding_box("Undo")
  tab
}

test "Ctrl+Z in a field that's been saved undoes the change" {
  tab = open_in_chromium()
  enter(tab, "Price of Margherita", "20,00")
  tab.press("ctrl+z")
  expect tab.value("Price of Margherita") == "29,90" and starting_price(tab) == "R$ 29,90"
  expect tab.is_disabled("Undo") and tab.is_enabled("Redo")
  tab.reload()
  expect tab.value("Price of Margherita") == "29,90" and starting_price(tab) == "R$ 29,90"

  enter(tab, "Price of Camarão with Grande", "-")
  tab.press("ctrl+z")
  expect tab.value("Price of Camarão with Grande") == "79,90"
  order(tab, ["Grande", "Camarão"])
  expect sum(tab) == "Total R$ 79,90"
}

// Each kind of field. A number is a fair thing to type in any of them.
fn fields() -> List<Text> {
  [
    "Dish name",
    "Base price",
    css("[aria-label^='Group ']:nth-of-type(3) > header input"),
    "Minimum for Toppings",
    "Maximum for Flavours",
    "Free options in Toppings",
    "Up to for all of Toppings",
    css("[aria-label='Options in Toppings'] li:nth-of-type(1) .name-field"),
    "Price of Margherita",
    "Price of Calabresa with Broto",
    "Up to for Bacon",
    "New option in Toppings",
    "Price of the new option in Size",
    "New group",
  ]
}

fn shown(tab: BrowserTab) -> List<Text> {
  fields().map(field => tab.value(field))
    + [starting_price(tab), "{tab.is_enabled("Undo")}", "{tab.is_enabled("Redo")}"]
}

fn click_if_enabled(tab: BrowserTab, button: Str) {
  if tab.is_enabled(button) { tab.click(button) }
}

// One tab is worked by the keys, and the other by the buttons.
test "in any field that holds nothing unsaved, the keys do just what Undo and Redo do" {
  set_time_limit(120s)
  var rng = random.new(each(0, 1, 2))
  (keys, buttons) = (open_in_chromium(), open_tab("/", browser: "other"))
  var field: Text = "Base price"
  for _ in 0..30 {
    if rng.below(2) == 0 { field = fields()[rng.below(fields().size)] }
    match rng.below(7) {
      0 | 1 | 2 if field != "Price of the new option in Size" => {
        typed = if field.starts_with("New") { "{rng.below(9999)}" } else { "{1 + rng.below(4)}" }
        for tab in [keys, buttons] { enter(tab, field, typed) }
      }
      3 => {
        keys.press_in(field, "ctrl+shift+z")
        click_if_enabled(buttons, "Redo")
      }
      kind => {
        // A key that's typed and rubbed out leaves nothing unsaved.
        if kind == 4 {
          for key in ["end", "7", "backspace"] { keys.press_in(field, key) }
        }

        keys.press_in(field, "ctrl+z")
        click_if_enabled(buttons, "Undo")
      }
    }

    expect keys.stored(:local, "menu") == buttons.stored(:local, "menu")
    expect shown(keys) == shown(buttons)
  }
}

test "partway through typing, Ctrl+Z undoes only the typing" {
  tab = open_in_chromium()
  enter(tab, "Base price", "5")
  field = each("Base price", "Price of Margherita", "New group")
  before = tab.value(field)
  for key in ["end", "7", "ctrl+z"] { tab.press_in(field, key) }
  expect tab.value(field) == before and starting_price(tab) == "R$ 34,90"

  tab.press("ctrl+z")
  expect tab.value("Base price") == "0,00" and starting_price(tab) == "R$ 29,90"
}

test "undoing what's typed straight after Enter goes back to what's saved, and no further" {
  tab = open_in_chromium()
  enter(tab, "Price of Margherita", "20,00")
  for key in [each("7", "backspace"), "ctrl+z"] { tab.press(key) }
  expect tab.value("Price of Margherita") == "20,00" and starting_price(tab) == "R$ 20,00"
}

test "a change that's been undone from its field can be typed again" {
  tab = open_in_chromium()
  for _ in 0..2 {
    enter(tab, "Price of Margherita", "20,00")
    expect starting_price(tab) == "R$ 20,00"
    for key in ["7", "backspace", "ctrl+z"] { tab.press(key) }
    expect tab.value("Price of Margherita") == "29,90" and starting_price(tab) == "R$ 29,90"
  }

  tab.press("tab")
  expect starting_price(tab) == "R$ 29,90" and tab.is_enabled("Redo")
}

// The browser has one history for all the fields, and reaches it from anywhere.
test "the browser's own undo and redo never change a field that's been saved" {
  tab = open_in_chromium()
  enter(tab, "Price of Margherita", "20,00")
  match each(0..3) {
    0 => {
      from_menu(tab, "More", "Remove this dish")
      tab.press("ctrl+z")
      tab.click("Cancel")
    }
    1 => {
      from_menu(tab, "New dish", "From a file…")
      tab.press("ctrl+z")
      tab.click("Cancel")
    }
    else => {
      for key in ["end", "7", "ctrl+z"] { tab.press_in("Price of Margherita", key) }
      tab.press_in("Base price", "ctrl+y")
    }
  }

  expect tab.value("Price of Margherita") == "20,00" and starting_price(tab) == "R$ 20,00"
}

test "Undo opens the dish that it changes, and Redo brings the change back" {
  tab = open_tab("/")
  enter(tab, "Base price", "10")
  tab.click("Marmita do dia")
  tab.press("control+z")
  expect starting_price(tab) == "R$ 29,90"
  tab.click("Redo")
  expect starting_price(tab) == "R$ 39,90"
}
