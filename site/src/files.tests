// Exporting the menu as a file, and importing one.
import test_tabs { open_tab }
import ./helpers { dead, dish_names, enter, export_text, import_text, pastel_file, starting_price }

with test_tabs

test "an exported menu can be imported in another browser" {
  tab = open_tab("/")
  enter(tab, "Base price", "5")
  exported = export_text(tab)

  other = open_tab("/", browser: "phone")
  import_text(other, exported)
  expect other.is_visible("Added 3 dishes.") and dish_names(other).size == 6
  expect starting_price(other) == "R$ 34,90" and dead(other) == ["Chocolate crust"]
}

test "a file with an unknown field is refused whole, and the field is named" {
  tab = open_tab("/")
  misspelt = pastel_file(`{"id":0,"name":"Carne","prise":900},{"id":1,"name":"Queijo","price":800}`)
  (text, field) = each(
    (misspelt, "prise"),
    (misspelt.replace(`"prise":900`, `"prise":900,"prise":900`), "prise"),
    (`{"dishes":[{"name":"Coxinha"},{"nome":"Pastel"}]}`, "nome"),
  )
  import_text(tab, text)
  expect tab.is_visible(
    "That file has a field called “{field}” that this page doesn't know, so nothing was added."
  )
  expect dish_names(tab).size == 3
    and tab.is_disabled("Undo")
    and tab.stored(:local, "menu") is none

  import_text(tab, misspelt.replace("prise", "price"))
  expect dish_names(tab).last() == "Pastel" and starting_price(tab) == "R$ 8,00"
}

test "an import takes a field that's left out or null, and a whole number with a point" {
  tab = open_tab("/")
  import_text(
    tab,
    pastel_file(
      `{"id":0,"name":"Carne","price":900.0,"special_prices":null},{"id":1,"name":"Queijo"}`
    ),
  )
  expect tab.value("Price of Carne") == "9,00" and tab.value("Price of Queijo") == "0,00"
}

test "a file that isn't a menu changes nothing" {
  tab = open_tab("/")
  import_text(tab, each("hello", `{"dishes":[]}`, `{"dishes":[{"name":""}]}`))
  expect tab.is_visible("That file has no dishes that this page can read.")
  expect dish_names(tab).size == 3 and tab.is_disabled("Undo")
}
