// What an order costs on the trial form, by each way of charging and in each size.
import test_tabs { css, open_tab }
import ./app
import ./helpers { add, enter, order, picked, sum }

with test_tabs

test "half and half can be priced by the dearer half or by the average" {
  tab = open_tab("/")
  order(tab, ["Grande", "Muçarela", "Camarão"])
  expect sum(tab) == "Total R$ 79,90"
  tab.type("Pricing for Flavours", "the average")
  expect sum(tab) == "Total R$ 62,40"
  tab.type("Pricing for Flavours", "each in full")
  expect sum(tab) == "Total R$ 124,80"
}

test "a price left blank counts as the usual one when the dearer half sets a crust's price" {
  tab = open_tab("/")
  tab.type("Prices in Stuffed crust vary by", "Flavours")
  enter(tab, "Price of Catupiry crust with Muçarela", "5")
  expect tab.attribute("Price of Catupiry crust with Camarão", "placeholder") == "9,00"

  order(tab, ["Grande", "Muçarela", "Catupiry crust"])
  expect sum(tab) == "Total R$ 49,90"
  order(tab, ["Camarão"])
  expect sum(tab) == "Total R$ 88,90"
  enter(tab, "Price of Catupiry crust with Camarão", "9")
  expect sum(tab) == "Total R$ 88,90"
}

test "prices that stop varying by size go back to the usual ones" {
  tab = open_tab("/")
  order(tab, ["Grande", "Calabresa"])
  expect sum(tab) == "Total R$ 52,90" and tab.value("Price of Calabresa with Grande") == "52,90"
  tab.type("Prices in Flavours vary by", "nothing")
  expect sum(tab) == "Total R$ 31,90" and not tab.is_visible("Price of Calabresa with Grande")
  expect tab.is_visible("Flavours went back to its usual prices. Undo brings back the others.")
}

test "the same choices cost the same in either order of clicks" {
  names: List<Str> = [
    "Bacon", "Camarão", "Onion", "Média", "Palm heart", "Muçarela", "Corn", "Olives",
  ]
  tab = open_tab("/")
  order(tab, names)
  expect sum(tab) == "Total R$ 75,90"
  tab.click("Start over")
  expect picked(tab).is_empty()
  order(tab, names.reversed())
  expect sum(tab) == "Total R$ 75,90"
}

test "an average is over all the portions, in whichever order they're pressed" {
  tab = open_tab("/")
  enter(tab, "Maximum for Flavours", "3")
  tab.type("Pricing for Flavours", "the average")
  enter(tab, "Up to for Muçarela", "2")
  for button in ["Order Grande", "One more Muçarela", "Order Margherita"] { tab.click(button) }
  expect sum(tab) == "Total R$ 47,40"
  add(tab, "Muçarela")
  expect sum(tab) == "Total R$ 46,56" and tab.is_disabled("Order Broto")
  expect tab.count(css(".slice")) == 3 and tab.count(css(".slice[data-food=cheese]")) == 2

  tab.click("Start over")
  add(tab, "Muçarela", times: 2)
  order(tab, ["Margherita", "Grande"])
  expect sum(tab) == "Total R$ 46,56"
  tab.type("Pricing for Flavours", "the dearest")
  expect sum(tab) == "Total R$ 49,90"
}
