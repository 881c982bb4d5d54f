// Two options in one group may not be given the same name, though a menu that has such twins opens.
import test_tabs { css, open_tab }
import ./app
import ./helpers { enter, import_text, open_saved, pastel_file, starting_price }

with test_tabs

test "Add can't give two options in one group the same name" {
  tab = open_tab("/")
  enter(tab, "New group", "Drink")
  for _ in 0..2 { enter(tab, "New option in Drink", "Guaraná") }
  expect tab.is_visible("Drink already has Guaraná.")
}

test "a rename can't give two options in one group the same name" {
  tab = open_tab("/")
  enter(tab, "Name of Média", " Broto ")
  expect tab.is_visible("Size already has Broto.")
  expect tab.value("Name of Média") == "Média" and tab.is_disabled("Undo")

  enter(tab, "Name of Grande", "Grande ")
  expect tab.texts(css(".toasts [data-kind]")).size == 1 and tab.is_disabled("Undo")

  enter(tab, "Name of Catupiry crust", "Olives")
  enter(tab, "Name of Grande", "broto")
  expect tab.texts(css(".choice .name")).count(name => name == "Olives") == 2
  expect tab.texts(css(".choice .name"))[..3] == ["Broto", "Média", "broto"]
}

test "a pasted name is no way round the rule against twins" {
  tab = open_tab("/")
  enter(tab, "New option in Size", "Broto\u{a0}")
  expect tab.texts(css(".new-option [role=alert]")) == ["Size already has Broto."]
  enter(tab, "Name of Média", "Broto\u{a0}")
  expect tab.has_text(css(".toasts"), "Size already has Broto.")
  enter(tab, "New option in Flavours", "Camara\u{303}o")
  expect tab.is_visible("Flavours already has Camarão.")
  expect tab.value("Name of Média") == "Média" and tab.is_disabled("Undo")

  for name in ["Camarao", "camarão"] { enter(tab, "New option in Flavours", name) }
  expect tab.texts(css(".choice .name"))[9..11] == ["Camarao", "camarão"]
}

test "twins from a file are added and saved, and can be edited and renamed" {
  tab = open_tab("/")
  import_text(
    tab,
    pastel_file(`{"id":0,"name":"Carne","price":900},{"id":1,"name":"Carne","price":800}`),
  )
  expect tab.is_visible("Added 1 dish.") and starting_price(tab) == "R$ 8,00"
  enter(tab, css(".options li:nth-of-type(2) .price-field"), "7,00")
  expect starting_price(tab) == "R$ 7,00"

  tab.reload()
  tab.click("Pastel")
  enter(tab, css(".options li:nth-of-type(2) .name-field"), "Queijo")
  expect tab.texts(css(".start p")) == ["R$ 7,00", "Queijo"]
}

test "a saved menu with pasted twins opens as it is, and can be edited" {
  twins = `{"id":0,"name":"Carne","price":900},{"id":1,"name":"Carne\u00a0","price":800}`
  tab = open_saved(pastel_file(twins))
  second = ".options li:nth-of-type(2)"
  enter(tab, css("{second} .price-field"), "7,00")
  expect starting_price(tab) == "R$ 7,00"
    and tab.value(css("{second} .name-field")) == "Carne\u{a0}"

  // Once its twin has gone, it can lose its space.
  enter(tab, css(".options li:nth-of-type(1) .name-field"), "Queijo")
  enter(tab, css("{second} .name-field"), "Carne")
  expect tab.value(css("{second} .name-field")) == "Carne"
}

test "a twin that's retyped as it's saved gets no warning, and changes nothing" {
  tab = open_saved(pastel_file(`{"id":0,"name":"Carne"},{"id":1,"name":"Carne"}`))
  second = css(".options li:nth-of-type(2) .name-field")
  enter(tab, second, "Carne ")
  expect tab.count(css(".toasts [data-kind]")) == 0
  expect tab.value(second) == "Carne" and tab.is_disabled("Undo")
}
