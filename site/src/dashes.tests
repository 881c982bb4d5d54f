// A dash in a size's column, which says that the option isn't sold in that size.
import json
import test_tabs { BrowserTab, css, open_tab }
import ./app
import ./helpers {
  dead, disabled, enter, export_text, import_text, note, open_with, order, picked, starting_price,
  sum,
}
import ./rules/dish { Dish }
import ./rules/fixtures
import ./rules/menu { Menu }

with test_tabs

const cell = "Price of Camarão with Grande"
const notice = "Flavours went back to its usual prices. Undo brings back the others."

fn open_with_dash() -> BrowserTab {
  tab = open_tab("/")
  enter(tab, cell, "-")
  tab
}

test "a dash disables the option in that size alone, and adds no clause" {
  tab = open_with_dash()
  expect tab.value(cell) == "—" and tab.is_visible("Clauses 6")
  order(tab, ["Grande"])
  expect tab.is_disabled("Order Camarão") and note(tab, "Camarão") == "Not with Grande"
  expect note(tab, "Portuguesa") == "+ R$ 13,00"
  order(tab, ["Média"])
  expect not tab.is_disabled("Order Camarão") and note(tab, "Camarão") == "+ R$ 28,00"

  order(tab, ["Camarão"])
  expect tab.is_disabled("Order Grande") and note(tab, "Grande") == "Not with Camarão"
}

test "a price replaces a dash, an empty cell has the usual price, and each is a step of Undo" {
  tab = open_tab("/")
  enter(tab, cell, " – ")
  enter(tab, cell, "84,90")
  order(tab, ["Grande", "Camarão"])
  expect sum(tab) == "Total R$ 84,90"
  enter(tab, cell, "")
  expect sum(tab) == "Total R$ 46,90"

  tab.click("Start over")
  for _ in 0..2 { tab.click("Undo") }
  expect tab.value(cell) == "—"
  tab.click("Undo")
  expect tab.value(cell) == "79,90" and tab.is_disabled("Undo")
}

test "emptying a dashed cell brings back the usual price" {
  tab = open_with_dash()
  enter(tab, cell, "")
  order(tab, ["Grande", "Camarão"])
  expect tab.value(cell) == "" and sum(tab) == "Total R$ 46,90"
}

test "a dash that's typed again shows as before, and adds no step to Undo" {
  tab = open_with_dash()
  enter(tab, "Price of Camarão with Broto", "-")
  enter(tab, cell, "-")
  expect tab.value(cell) == "—"
  for _ in 0..2 { tab.click("Undo") }
  expect tab.value(cell) == "79,90" and tab.is_disabled("Undo")
}

test "every other price field refuses a dash, and a cell refuses what's more than one" {
  tab = open_tab("/")
  for (field, typed, kept) in [
    ("Price of Camarão", "-", "46,90"),
    ("Price of Olives", "-", "2,00"),
    ("Base price", "-", "0,00"),
    (cell, "--", "79,90"),
    (cell, "-5", "79,90"),
  ] {
    enter(tab, field, typed)
    expect tab.value(field) == kept and tab.is_disabled("Undo")
  }

  expect tab.is_visible(
    "Write a price such as 12,50, up to R$ 9.999,99. One dash means that it isn't sold that way."
  )

  tab.type("New option in Flavours", "Atum")
  enter(tab, "Price of the new option in Flavours", "-")
  expect tab.count(css(".new-option [role=alert]")) == 1 and tab.is_disabled("Undo")
}

test "a phone is asked for its full keyboard in a size's cell, and its number pad for other prices" {
  tab = open_tab("/")
  expect tab.attribute(cell, "inputmode") == "text"
  expect tab.attribute("Price of Camarão", "inputmode") == "decimal"
}

test "a dash outlasts a reload, and an export and import" {
  tab = open_tab("/")
  enter(tab, cell, "—")
  tab.reload()
  expect tab.value(cell) == "—"

  exported = export_text(tab)
  pizza = json.decode<Menu>(exported).dishes[0]
  expect pizza.options()
      .filter(option => not option.not_sold_with.is_empty())
      .map(option => option.name)
    == ["Camarão"]
  compact = exported.replace(" ", "").replace("\n", "")
  expect compact.contains(`"not_sold_with":[2]`)

  // 99 is nothing, 3 is a flavour, and Camarão has a price with 1.
  for ids in ["[99]", "[3]", "[1]"] {
    import_text(tab, compact.replace(`"not_sold_with":[2]`, `"not_sold_with":` + ids))
    expect tab.is_visible("That file has no dishes that this page can read.")
    expect tab.is_disabled("Undo")
  }

  import_text(tab, exported)
  expect tab.value("Dish name") == "Pizza meio a meio 2" and tab.value(cell) == "—"
}

test "changing what the prices vary by clears the dashes, and says so" {
  tab = open_with_dash()
  tab.type("Prices in Flavours vary by", "nothing")
  expect tab.is_visible(notice)
  tab.type("Prices in Flavours vary by", "Size")
  expect tab.value(cell) == ""
  for _ in 0..2 { tab.click("Undo") }
  expect tab.value(cell) == "—" and tab.value("Price of Camarão with Média") == "64,90"
}

test "any group that prices vary by can have dashes, and losing only those gets the notice too" {
  tab = open_tab("/")
  tab.type("Prices in Toppings vary by", "Flavours")
  enter(tab, "Price of Bacon with Camarão", "-")
  order(tab, ["Grande", "Muçarela", "Camarão"])
  expect note(tab, "Bacon") == "Not with Camarão"

  tab.type("Prices in Toppings vary by", "Size")
  expect tab.is_visible(notice.replace("Flavours", "Toppings"))
  expect not tab.is_disabled("Order Bacon")
}

test "a new size doesn't take over the dashes of a removed one" {
  tab = open_with_dash()
  tab.click("Remove Grande")
  enter(tab, "New option in Size", "Grande")
  order(tab, ["Grande", "Camarão"])
  expect tab.value(cell) == "" and sum(tab) == "Total R$ 46,90"
}

test "a dash disables a +, though being sold out is the first reason" {
  tab = open_tab("/")
  enter(tab, "Up to for Portuguesa", "2")
  enter(tab, "Price of Portuguesa with Grande", "-")
  order(tab, ["Grande"])
  expect tab.is_disabled("One more Portuguesa") and note(tab, "Portuguesa") == "Not with Grande"
  tab.click("Portuguesa is on sale")
  expect note(tab, "Portuguesa") == "Sold out"
}

test "a dash moves the starting price, and takes the option off a trial order in that size" {
  tab = open_tab("/")
  order(tab, ["Broto", "Margherita"])
  enter(tab, "Price of Margherita with Broto", "-")
  expect starting_price(tab) == "R$ 31,90" and picked(tab) == ["Broto"]
  expect tab.is_visible("The rules changed, so this order lost Margherita.")
}

test "an option with a dash in every size is dead, and the findings say why" {
  tab = open_with_dash()
  for size in ["Média", "Broto"] { enter(tab, "Price of Camarão with {size}", "-") }
  expect dead(tab) == ["Camarão", "Chocolate crust"] and disabled(tab) == dead(tab)
  expect tab.texts(css(".causes span"))[..2]
    == ["Size needs at least 1", "Camarão isn't sold with Broto, Média or Grande"]
}

test "a dish with dashes and no clauses doesn't say that anything goes with anything" {
  tab = open_with(Dish { ..fixtures.pizza(), clauses: [] })
  enter(tab, "Price of Ham with Small", "-")
  tab.click("Clauses 0")
  expect tab.is_visible(
    "There are no clauses yet, so only the dashes under Choices keep options apart."
  )
  tab.click("Undo")
  expect tab.is_visible("There are no clauses yet, so anything goes with anything.")
}
