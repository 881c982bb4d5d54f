// Setting how many portions of an option an order may have.
import test_tabs { BrowserTab, open_tab }
import ./app
import ./helpers { box_file, enter, export_text, import_text, open_saved }

with test_tabs

const toppings: List<Text> = ["Olives", "Onion", "Corn", "Basil", "Palm heart", "Bacon"]

fn figures(tab: BrowserTab, names: [Text]) -> Text {
  names.map(name => tab.value("Up to for {name}")).join(" ")
}

test "Up to is 1 at first, and is saved, undone and exported" {
  tab = open_tab("/")
  enter(tab, "Up to for Bacon", "20")
  enter(tab, "Up to for Corn", " 2 ")
  expect figures(tab, toppings) == "1 1 2 1 1 20"
  tab.click("Undo")
  tab.reload()
  expect figures(tab, toppings) == "1 1 1 1 1 20"

  exported = export_text(tab)
  expect exported.contains(`"up_to": 20`)
  other = open_tab("/", browser: "phone")
  import_text(other, exported)
  expect figures(other, toppings) == "1 1 1 1 1 20"
}

test "only a whole number from 1 to 20 can be typed" {
  tab = open_tab("/")
  field = each("Up to for Bacon", "Up to for all of Toppings")
  for typed in ["0", "21", "1,5", "1.5", "-1", "two", ""] {
    enter(tab, field, typed)
    expect tab.value(field) == "1" and tab.is_disabled("Undo")
  }

  expect tab.is_visible("Write a whole number from 1 to 20.")
}

test "only a whole number from 1 to 20 can be imported" {
  tab = open_tab("/")
  figure = each("21", "0", "1.5", "-1", `"2"`, "null", "true")
  import_text(tab, box_file().replace(`"up_to":2`, `"up_to":` + figure))
  expect tab.is_visible("That file has no dishes that this page can read.")
  expect tab.is_disabled("Undo") and not tab.is_visible("Caixa de esfihas")

  import_text(tab, box_file())
  expect figures(tab, ["Carne", "Queijo", "Camarão"]) == "6 6 2"
}

test "a group sets Up to for all its options, as one step of Undo" {
  tab = open_tab("/")
  enter(tab, "Up to for all of Toppings", "6")
  expect figures(tab, toppings) == "6 6 6 6 6 6" and figures(tab, ["Broto", "Calabresa"]) == "1 1"
  tab.click("Undo")
  expect figures(tab, toppings) == "1 1 1 1 1 1" and tab.is_disabled("Undo")

  enter(tab, "Up to for Bacon", "2")
  expect tab.value("Up to for all of Toppings") == ""
  enter(tab, "Up to for all of Toppings", "1")
  expect figures(tab, toppings) == "1 1 1 1 1 1"
}

test "a menu that was saved before there was an Up to opens with 1" {
  tab = open_saved(box_file().replace(`,"up_to":6`, "").replace(`,"up_to":2`, ""))
  expect figures(tab, ["Carne", "Queijo", "Camarão"]) == "1 1 1"
}
