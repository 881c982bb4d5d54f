import test_tabs { css, open_tab }
import ./app
import ./helpers { disabled, enter, note, order, picked, starting_price, sum }

with test_tabs

test "half and half can be priced by the dearer half or by the average" {
  tab = open_tab("/")
  order(tab, ["Grande", "Muçarela", "Camarão"])
  expect sum(tab) == "Total R$ 79,90"
  tab.type("Pricing for Flavours", "the average")
  expect sum(tab) == "Total R$ 62,40"
  tab.type("Pricing for Flavours", "each in full")
  expect sum(tab) == "Total R$ 124,80"
}

test "a price left blank counts as the usual one when the dearer half sets a crust's price" {
  tab = open_tab("/")
  tab.type("Prices in Stuffed crust vary by", "Flavours")
  enter(tab, "Price of Catupiry crust with Muçarela", "5")
  expect tab.attribute("Price of Catupiry crust with Camarão", "placeholder") == "9,00"

  order(tab, ["Grande", "Muçarela", "Catupiry crust"])
  expect sum(tab) == "Total R$ 49,90"
  order(tab, ["Camarão"])
  expect sum(tab) == "Total R$ 88,90"
  enter(tab, "Price of Catupiry crust with Camarão", "9")
  expect sum(tab) == "Total R$ 88,90"
}

test "prices that stop varying by size go back to the usual ones" {
  tab = open_tab("/")
  order(tab, ["Grande", "Calabresa"])
  expect sum(tab) == "Total R$ 52,90" and tab.value("Price of Calabresa with Grande") == "52,90"
  tab.type("Prices in Flavours vary by", "nothing")
  expect sum(tab) == "Total R$ 31,90" and not tab.is_visible("Price of Calabresa with Grande")
  expect tab.is_visible("Flavours went back to its usual prices. Undo brings back the others.")
}

test "nonsense in a field is refused, and the field goes back" {
  tab = open_tab("/")
  enter(tab, "Price of Margherita", "-3")
  enter(tab, "Maximum for Flavours", "two")
  enter(tab, "Name of Broto", " ")
  expect tab.value("Price of Margherita") == "29,90" and tab.value("Maximum for Flavours") == "2"
  expect tab.value("Name of Broto") == "Broto" and tab.is_disabled("Undo")
  expect tab.is_visible("Write a price such as 12,50, up to R$ 9.999,99.")
}

test "a sold-out option leaves the starting price and the trial order" {
  tab = open_tab("/")
  order(tab, ["Broto", "Margherita"])
  tab.click("Margherita is on sale")
  expect starting_price(tab) == "R$ 31,90" and note(tab, "Margherita") == "Sold out"
  expect picked(tab) == ["Broto"]
  expect tab.is_visible("The rules changed, so this order lost Margherita.")
  tab.click("Undo")
  expect picked(tab) == ["Broto", "Margherita"]
}

test "a new option doesn't take over the tick of a removed one" {
  tab = open_tab("/")
  order(tab, ["Bacon"])
  tab.click("Remove Bacon")
  enter(tab, "New option in Toppings", "Egg")
  expect picked(tab).is_empty()
  order(tab, ["Egg", "Corn"])
  tab.click("Undo")
  tab.click("Undo")
  expect picked(tab) == ["Corn"] and tab.is_visible("Order Bacon")
}

test "groups can be moved and removed" {
  tab = open_tab("/")
  tab.click("More for Toppings")
  tab.click("Move up")
  tab.click("More for Size")
  tab.click("Move down")
  tab.click("More for Stuffed crust")
  tab.click("Remove group")
  expect tab.texts(css("legend strong")) == ["Flavours", "Size", "Toppings"]
  expect disabled(tab).is_empty()
}

test "Undo opens the dish that it changes, and Redo brings the change back" {
  tab = open_tab("/")
  enter(tab, "Base price", "10")
  tab.click("Marmita do dia")
  tab.press("control+z")
  expect starting_price(tab) == "R$ 29,90"
  tab.click("Redo")
  expect starting_price(tab) == "R$ 39,90"
}

test "an option can be moved with the keys" {
  tab = open_tab("/")
  tab.focus(css("[aria-label='Options in Size'] li:first-of-type button:not(.remove)"))
  for key in ["space", "down", "space"] { tab.press(key) }
  expect tab.texts(css(".choice .name"))[..3] == ["Média", "Broto", "Grande"]
}
