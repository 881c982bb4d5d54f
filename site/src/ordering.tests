// The trial form: which options it enables, what it says beside them, and what a click does.
import test_tabs { css, open_tab }
import ./app
import ./helpers { disabled, note, order, picked, sum }

with test_tabs

test "an empty order is from the starting price, and can't be placed" {
  tab = open_tab("/")
  expect sum(tab) == "From R$ 29,90" and tab.is_disabled("Place order")
  expect tab.is_visible("Still to choose: 1 from Size; 1 from Flavours")
  expect disabled(tab) == ["Chocolate crust"]
  expect note(tab, "Chocolate crust") == "Nobody can order this"
  expect note(tab, "Muçarela") == "+ R$ 7,00" and note(tab, "Cheddar crust") == "+ R$ 15,00"
}

test "the hint explains why a crust of R$ 9,00 adds more than that until a size is picked" {
  tab = open_tab("/")
  expect note(tab, "Catupiry crust") == "+ R$ 16,00"
  expect tab.texts(css(".questions .hint")) == [
    "Each amount is what that click would do to the price below. "
      + "It includes whatever else the click calls for, such as a larger size.",
  ]
  order(tab, ["Média"])
  expect note(tab, "Catupiry crust") == "+ R$ 9,00"
}

test "an option is disabled by a dead end that's two steps away" {
  tab = open_tab("/")
  order(tab, ["Catupiry crust"])
  expect disabled(tab) == ["Broto", "Brigadeiro", "Chocolate crust"]
  expect note(tab, "Brigadeiro") == "Not with Catupiry crust"
  expect tab.is_visible("Still to choose: 1 from Size; 1 from Flavours; Média or Grande")
  order(tab, ["Catupiry crust"])
  expect disabled(tab) == ["Chocolate crust"]
}

test "every pick that would rule an option out alone is named, in the form's order" {
  tab = open_tab("/")
  order(tab, ["Corn", "Basil", "Olives", "Grande", "Onion"])
  expect tab.is_disabled("Order Brigadeiro")
  expect note(tab, "Brigadeiro") == "Not with Grande, Olives, Onion or Corn"
  expect note(tab, "Chocolate crust") == "Nobody can order this"
  order(tab, ["Broto", "Olives", "Onion"])
  expect note(tab, "Brigadeiro") == "Not with Corn"
  order(tab, ["Corn"])
  expect tab.is_enabled("Order Brigadeiro")
}

test "the picks that are named follow the form when it's rearranged, and a full group still says so" {
  tab = open_tab("/")
  tab.click("More for Toppings")
  tab.click("Move up")
  order(tab, ["Cheddar crust", "Olives"])
  expect note(tab, "Brigadeiro") == "Not with Olives or Cheddar crust"
  order(tab, ["Calabresa", "Portuguesa"])
  expect note(tab, "Brigadeiro") == "Limit of 2 reached"
}

test "a small pizza has one flavour, which a click replaces, and a large one has two" {
  tab = open_tab("/")
  order(tab, ["Broto", "Calabresa", "Portuguesa"])
  expect picked(tab) == ["Broto", "Portuguesa"] and sum(tab) == "Total R$ 34,90"
  expect note(tab, "Margherita") == "− R$ 5,00"
  expect tab.texts(css("legend small"))[1] == "Choose exactly 1, the dearest sets the price"

  order(tab, ["Grande", "Calabresa"])
  expect picked(tab) == ["Grande", "Calabresa", "Portuguesa"] and sum(tab) == "Total R$ 57,90"
  expect note(tab, "Camarão") == "Limit of 2 reached"
  expect note(tab, "Broto") == "Not with Calabresa and Portuguesa"
  expect tab.texts(css("legend .badge")) == ["1/1", "2/2", "0/1", "0/5"]
}

test "an order can be finished at the price that it was quoted from" {
  tab = open_tab("/")
  order(tab, ["Cheddar crust"])
  expect sum(tab) == "From R$ 44,90"
  tab.click("Finish cheaply")
  expect picked(tab) == ["Média", "Muçarela", "Cheddar crust"] and sum(tab) == "Total R$ 44,90"
}

test "the drawing has each half, the crust and the toppings that were picked" {
  tab = open_tab("/")
  expect tab.count(css(".slice, .rim, .topping")) == 1
  expect tab.count(css(".slice[data-food=basil] > circle")) == 1
  order(tab, ["Grande", "Calabresa", "Camarão", "Cheddar crust", "Olives"])
  expect tab.count(css(".slice, .rim, .topping")) == 4
  for part in [
    ".slice[data-food=sausage] path",
    ".slice[data-food=shrimp] path",
    ".topping[data-food=olive]",
  ] {
    expect tab.count(css(part)) == 1
  }

  // What's advertised doesn't follow the order.
  expect tab.texts(css(".advertised")) == ["from R$ 29,90"]
}
