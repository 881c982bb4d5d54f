import test_tabs { BrowserTab, css, open_tab }
import ./app
import ./helpers { dead, enter, from_menu, import_text, order, starting_price, sum }

with test_tabs

fn names(tab: BrowserTab) -> List<Text> { tab.texts(css(".dish-tabs [role=tab]")) }

// A file with one dish, whose one group takes exactly one of these options.
fn pastel(options: Str) -> Text {
  `{"dishes":[{"name":"Pastel","groups":[{"id":0,"name":"Filling",`
    + `"limits":{"least":1,"most":1},"options":[`
    + options
    + `]}]}]}`
}

test "a dish can be built from nothing" {
  tab = open_tab("/")
  from_menu(tab, "New dish", "Blank dish")
  expect starting_price(tab) == "R$ 0,00" and tab.is_visible("There's nothing to choose yet.")
  enter(tab, "Dish name", "Pastel")
  enter(tab, "Base price", "8")
  enter(tab, "New group", "Filling")
  tab.type("New option in Filling", "Carne")
  enter(tab, "Price of the new option in Filling", "3,50")
  order(tab, ["Carne"])
  expect sum(tab) == "Total R$ 11,50" and names(tab).last() == "Pastel"
}

test "a copy gets its own name, and changing it leaves the original alone" {
  tab = open_tab("/")
  from_menu(tab, "New dish", "Copy of this dish")
  expect tab.value("Dish name") == "Pizza meio a meio 2"
  enter(tab, "Base price", "5")
  tab.click("Pizza meio a meio")
  expect starting_price(tab) == "R$ 29,90"
}

test "every dish can be removed, and Undo brings one back" {
  tab = open_tab("/")
  tab.click("Marmita do dia")
  for _ in 0..3 {
    from_menu(tab, "More", "Remove this dish")
    tab.click("Remove")
  }

  expect names(tab).is_empty() and tab.count(css("main .empty")) == 1
  tab.click("Undo")
  tab.click("Undo")
  expect names(tab).size == 2 and tab.value("Dish name") == "Açaí na tigela"
}

test "removing a dish asks first, and Escape or Cancel changes nothing" {
  tab = open_tab("/")
  for key in ["escape", "enter"] {
    from_menu(tab, "More", "Remove this dish")
    expect tab.is_visible("Remove Pizza meio a meio?") and tab.is_focused("Cancel")
    tab.press(key)
    expect tab.count(css("dialog")) == 0 and names(tab).size == 3 and tab.is_disabled("Undo")
  }

  expect tab.stored(:local, "menu") is none
  from_menu(tab, "More", "Remove this dish")
  tab.click("Remove")
  expect names(tab) == ["Açaí na tigela", "Marmita do dia"]
  expect tab.is_visible("Removed Pizza meio a meio. Undo brings it back.")
  tab.click("Undo")
  expect names(tab).size == 3 and tab.value("Dish name") == "Pizza meio a meio"
}

test "a double click neither answers the question nor removes two dishes" {
  tab = open_tab("/")
  tab.click("More")
  tab.double_click("Remove this dish")
  expect tab.is_visible("Remove Pizza meio a meio?")
  tab.double_click("Remove")
  expect names(tab) == ["Açaí na tigela", "Marmita do dia"]
  tab.click("Undo")
  expect tab.is_disabled("Undo")
}

test "the question closes, and removes nothing, if another tab changes the menu" {
  (tab, other) = (open_tab("/"), open_tab("/"))
  from_menu(tab, "More", "Remove this dish")
  other.click("Marmita do dia")
  expect tab.is_visible("Remove Pizza meio a meio?")
  enter(other, "Base price", "5")
  expect tab.count(css("dialog")) == 0 and names(tab).size == 3 and names(other).size == 3

  // Both tabs ask about the pizza, and only the pizza goes.
  other.click("Pizza meio a meio")
  for asking in [tab, other] { from_menu(asking, "More", "Remove this dish") }
  other.click("Remove")
  expect tab.count(css("dialog")) == 0 and names(tab) == ["Açaí na tigela", "Marmita do dia"]
}

test "an exported menu can be imported in another browser" {
  tab = open_tab("/")
  enter(tab, "Base price", "5")
  from_menu(tab, "More", "Export the menu")
  [file] = tab.downloads() else panic("one file was exported")

  other = open_tab("/", browser: "phone")
  import_text(other, file.text())
  expect other.is_visible("Added 3 dishes.") and names(other).size == 6
  expect starting_price(other) == "R$ 34,90" and dead(other) == ["Chocolate crust"]
}

test "twins from a file are added and saved, and can be edited and renamed" {
  tab = open_tab("/")
  import_text(
    tab,
    pastel(`{"id":0,"name":"Carne","price":900},{"id":1,"name":"Carne","price":800}`),
  )
  expect tab.is_visible("Added 1 dish.") and starting_price(tab) == "R$ 8,00"
  enter(tab, css(".options li:nth-of-type(2) .price-field"), "7,00")
  expect starting_price(tab) == "R$ 7,00"

  tab.reload()
  tab.click("Pastel")
  enter(tab, css(".options li:nth-of-type(2) .name-field"), "Queijo")
  expect tab.texts(css(".start p")) == ["R$ 7,00", "Queijo"]
}

test "a saved menu with pasted twins opens as it is, and can be edited" {
  tab = open_tab("/")
  twins = `{"id":0,"name":"Carne","price":900},{"id":1,"name":"Carne\u00a0","price":800}`
  tab.store(:local, "menu", pastel(twins))
  tab.reload()
  second = ".options li:nth-of-type(2)"
  enter(tab, css("{second} .price-field"), "7,00")
  expect starting_price(tab) == "R$ 7,00"
    and tab.value(css("{second} .name-field")) == "Carne\u{a0}"

  // Once its twin has gone, it can lose its space.
  enter(tab, css(".options li:nth-of-type(1) .name-field"), "Queijo")
  enter(tab, css("{second} .name-field"), "Carne")
  expect tab.value(css("{second} .name-field")) == "Carne"
}

test "a file with an unknown field is refused whole, and the field is named" {
  tab = open_tab("/")
  misspelt = pastel(`{"id":0,"name":"Carne","prise":900},{"id":1,"name":"Queijo","price":800}`)
  (text, field) = each(
    (misspelt, "prise"),
    (misspelt.replace(`"prise":900`, `"prise":900,"prise":900`), "prise"),
    (`{"dishes":[{"name":"Coxinha"},{"nome":"Pastel"}]}`, "nome"),
  )
  import_text(tab, text)
  expect tab.is_visible(
    "That file has a field called “{field}” that this page doesn't know, so nothing was added."
  )
  expect names(tab).size == 3 and tab.is_disabled("Undo") and tab.stored(:local, "menu") is none

  import_text(tab, misspelt.replace("prise", "price"))
  expect names(tab).last() == "Pastel" and starting_price(tab) == "R$ 8,00"
}

test "an import takes a field that's left out or null, and a whole number with a point" {
  tab = open_tab("/")
  import_text(
    tab,
    pastel(`{"id":0,"name":"Carne","price":900.0,"special_prices":null},{"id":1,"name":"Queijo"}`),
  )
  expect tab.value("Price of Carne") == "9,00" and tab.value("Price of Queijo") == "0,00"
}

test "a saved menu with an unknown field still opens" {
  tab = open_tab("/")
  tab.store(:local, "menu", pastel(`{"id":0,"name":"Carne","price":900,"note":"hot"}`))
  tab.reload()
  expect names(tab) == ["Pastel"] and starting_price(tab) == "R$ 9,00"
}

test "a file that isn't a menu changes nothing" {
  tab = open_tab("/")
  import_text(tab, each("hello", `{"dishes":[]}`, `{"dishes":[{"name":""}]}`))
  expect tab.is_visible("That file has no dishes that this page can read.")
  expect names(tab).size == 3 and tab.is_disabled("Undo")
}
