// Adding dishes to the menu, and removing them.
import test_tabs { css, open_tab }
import ./app
import ./helpers { dish_names, enter, from_menu, order, starting_price, sum }

with test_tabs

test "a dish can be built from nothing" {
  tab = open_tab("/")
  from_menu(tab, "New dish", "Blank dish")
  expect starting_price(tab) == "R$ 0,00" and tab.is_visible("There's nothing to choose yet.")
  enter(tab, "Dish name", "Pastel")
  enter(tab, "Base price", "8")
  enter(tab, "New group", "Filling")
  tab.type("New option in Filling", "Carne")
  enter(tab, "Price of the new option in Filling", "3,50")
  order(tab, ["Carne"])
  expect sum(tab) == "Total R$ 11,50" and dish_names(tab).last() == "Pastel"
}

test "a copy gets its own name, and changing it leaves the original alone" {
  tab = open_tab("/")
  from_menu(tab, "New dish", "Copy of this dish")
  expect tab.value("Dish name") == "Pizza meio a meio 2"
  enter(tab, "Base price", "5")
  tab.click("Pizza meio a meio")
  expect starting_price(tab) == "R$ 29,90"
}

test "every dish can be removed, and Undo brings one back" {
  tab = open_tab("/")
  tab.click("Marmita do dia")
  for _ in 0..3 {
    from_menu(tab, "More", "Remove this dish")
    tab.click("Remove")
  }

  expect dish_names(tab).is_empty() and tab.count(css("main .empty")) == 1
  tab.click("Undo")
  tab.click("Undo")
  expect dish_names(tab).size == 2 and tab.value("Dish name") == "Açaí na tigela"
}

test "removing a dish asks first, and Escape or Cancel changes nothing" {
  tab = open_tab("/")
  for key in ["escape", "enter"] {
    from_menu(tab, "More", "Remove this dish")
    expect tab.is_visible("Remove Pizza meio a meio?") and tab.is_focused("Cancel")
    tab.press(key)
    expect tab.count(css("dialog")) == 0 and dish_names(tab).size == 3 and tab.is_disabled("Undo")
  }

  expect tab.stored(:local, "menu") is none
  from_menu(tab, "More", "Remove this dish")
  tab.click("Remove")
  expect dish_names(tab) == ["Açaí na tigela", "Marmita do dia"]
  expect tab.is_visible("Removed Pizza meio a meio. Undo brings it back.")
  tab.click("Undo")
  expect dish_names(tab).size == 3 and tab.value("Dish name") == "Pizza meio a meio"
}

test "the question closes, and removes nothing, if another tab changes the menu" {
  (tab, other) = (open_tab("/"), open_tab("/"))
  from_menu(tab, "More", "Remove this dish")
  other.click("Marmita do dia")
  expect tab.is_visible("Remove Pizza meio a meio?")
  enter(other, "Base price", "5")
  expect tab.count(css("dialog")) == 0 and dish_names(tab).size == 3 and dish_names(other).size == 3

  // Both tabs ask about the pizza, and only the pizza goes.
  other.click("Pizza meio a meio")
  for asking in [tab, other] { from_menu(asking, "More", "Remove this dish") }
  other.click("Remove")
  expect tab.count(css("dialog")) == 0 and dish_names(tab) == ["Açaí na tigela", "Marmita do dia"]
}
