// The menu is saved in the browser, and shared by its tabs.
import test_tabs { open_tab }
import ./app
import ./helpers { dish_names, enter, open_saved, pastel_file, starting_price }

with test_tabs

test "changes outlast a reload, and another tab's can't be undone from here" {
  tab = open_tab("/")
  enter(tab, "Dish name", "Pizza da casa")
  other = open_tab("/")
  expect other.value("Dish name") == "Pizza da casa"
  enter(other, "Base price", "5")
  expect starting_price(tab) == "R$ 34,90" and tab.is_disabled("Undo")
  tab.reload()
  expect starting_price(tab) == "R$ 34,90"
}

test "a saved menu with an unknown field still opens" {
  tab = open_saved(pastel_file(`{"id":0,"name":"Carne","price":900,"note":"hot"}`))
  expect dish_names(tab) == ["Pastel"] and starting_price(tab) == "R$ 9,00"
}
