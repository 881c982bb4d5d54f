// The starting price and the dead options. shortfalls.tests has the rest of the findings.
import test_tabs { css, open_tab }
import ./app
import ./helpers { dead, disabled, enter, starting_price, sum }

with test_tabs

test "the pizza's starting price passes over the order that a clause forbids" {
  tab = open_tab("/")
  expect tab.texts(css(".start p")) == [
    "R$ 29,90",
    "Broto + Margherita",
    "Broto + Muçarela would be R$ 24,90, but the clauses rule it out.",
  ]
}

test "the chocolate crust is dead, and just the rules that kill it are listed" {
  tab = open_tab("/")
  expect tab.texts(css(".dead h3")) == ["Chocolate crust"]
  expect tab.texts(css(".causes span")) == [
    "Size allows at most 1",
    "Catupiry crust, Cheddar crust and Chocolate crust only come with Média or Grande",
    "Brigadeiro only comes with Broto",
    "Chocolate crust only comes with Brigadeiro",
  ]
}

test "each dish has its own findings" {
  tab = open_tab("/")
  tab.click("Açaí na tigela")
  expect tab.texts(css(".start p")) == ["R$ 16,00", "300 ml + Açaí"]
  expect tab.is_visible("No dead options")

  // The feijoada is free, but needs a third side, and the dearest of its three costs R$ 3,50.
  tab.click("Marmita do dia")
  expect tab.texts(css(".start p"))[..2] == ["R$ 19,00", "Pequena + Chicken + Rice + Farofa"]
}

test "a long list of dead options shows the rest when it's asked to" {
  tab = open_tab("/")
  enter(tab, "Maximum for Toppings", "0")
  expect tab.is_visible("7 options that nobody can order")
  expect dead(tab) == ["Chocolate crust", "Olives", "Onion"]
  tab.click("Show 4 more")
  expect dead(tab).size == 7
    and tab.texts(css(".causes span")).last() == "Toppings allows at most 0"
}

test "prices, limits and free options all move the starting price" {
  tab = open_tab("/")
  enter(tab, "Price of Muçarela with Média", "28.5")
  expect starting_price(tab) == "R$ 28,50" and tab.value("Price of Muçarela with Média") == "28,50"
  enter(tab, "Price of Muçarela with Média", "")
  expect starting_price(tab) == "R$ 24,90"
  enter(tab, "Minimum for Toppings", "4")
  expect starting_price(tab) == "R$ 27,40"
  enter(tab, "Free options in Toppings", "2")
  expect starting_price(tab) == "R$ 29,40"
  enter(tab, "Base price", "1")
  expect starting_price(tab) == "R$ 30,40"
}

test "a required group with no options closes the dish, until it gets one" {
  tab = open_tab("/")
  enter(tab, "New group", "Drink")
  enter(tab, "Minimum for Drink", "1")
  expect starting_price(tab) == "None" and not tab.is_visible("Place order")
  expect tab.texts(css(".causes span")) == ["Drink needs at least 1, and has 0 options"]

  tab.type("New option in Drink", "Guaraná")
  enter(tab, "Price of the new option in Drink", "six")
  expect tab.count(css(".new-option [role=alert]")) == 1
  enter(tab, "Price of the new option in Drink", "6")
  expect starting_price(tab) == "R$ 35,90" and tab.is_focused("New option in Drink")
}

test "removing what a clause needs shows what that kills" {
  tab = open_tab("/")
  tab.click("Remove Broto")
  expect dead(tab) == ["Brigadeiro", "Chocolate crust"]
  expect tab.texts(css(".causes span"))[0] == "Brigadeiro only comes with a removed option"
  expect tab.count(css(".option .badge")) == 2
}

test "switching off a blamed clause brings the dead option back" {
  tab = open_tab("/")
  tab.click("Switch off clause 5")
  expect tab.is_visible("No dead options") and disabled(tab).is_empty()
  tab.click("Clauses 6")
  expect not tab.is_checked("Clause 5 is on")
  tab.click("Clause 5 is on")
  expect dead(tab) == ["Chocolate crust"]
}

test "the starting price can be put to the test" {
  tab = open_tab("/")
  tab.click("Try this order")
  expect sum(tab) == "Total R$ 29,90" and not tab.is_disabled("Place order")
}
