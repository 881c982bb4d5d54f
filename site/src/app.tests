import test_tabs { css, open_tab }
import ./helpers { dead, enter }

with test_tabs

test "the pizza's starting price passes over the order that a clause forbids" {
  tab = open_tab("/")
  expect tab.texts(css(".start p")) == [
    "R$ 29,90",
    "Broto + Margherita",
    "Broto + Muçarela would be R$ 24,90, but the clauses rule it out.",
  ]
}

test "the chocolate crust is dead, and just the rules that kill it are listed" {
  tab = open_tab("/")
  expect tab.texts(css(".dead h3")) == ["Chocolate crust"]
  expect tab.texts(css(".causes span")) == [
    "Size allows at most 1",
    "Catupiry crust, Cheddar crust and Chocolate crust only come with Média or Grande",
    "Brigadeiro only comes with Broto",
    "Chocolate crust only comes with Brigadeiro",
  ]
}

test "each dish has its own findings" {
  tab = open_tab("/")
  tab.click("Açaí na tigela")
  expect tab.texts(css(".start p")) == ["R$ 16,00", "300 ml + Açaí"]
  expect tab.is_visible("No dead options")

  // The feijoada is free, but needs a third side, and the dearest of its three costs R$ 3,50.
  tab.click("Marmita do dia")
  expect tab.texts(css(".start p"))[..2] == ["R$ 19,00", "Pequena + Chicken + Rice + Farofa"]
}

test "a long list of dead options shows the rest when it's asked to" {
  tab = open_tab("/")
  enter(tab, "Maximum for Toppings", "0")
  expect tab.is_visible("7 options that nobody can order")
  expect dead(tab) == ["Chocolate crust", "Olives", "Onion"]
  tab.click("Show 4 more")
  expect dead(tab).size == 7
    and tab.texts(css(".causes span")).last() == "Toppings allows at most 0"
}

test "every part fits a phone, and the trial order is a tap away" {
  tab = open_tab("/")
  tab.resize(375, 800)
  for name in ["Clauses 6", "Price check", "Choices"] {
    tab.click(name)
    expect not tab.overflows_horizontally(css("html"))
  }

  tab.click("Go to the trial order")
  expect tab.is_focused(css("#trial"))
}

test "on a phone, every field of an option can be reached without scrolling sideways" {
  tab = open_tab("/")
  width = each(320, 390)
  tab.resize(width, 800)
  tab.type("Prices in Toppings vary by", "Flavours")
  for field in [
    "Price of Camarão with Grande",
    "Up to for Camarão",
    "Camarão is on sale",
    "Remove Camarão",
    "Price of Bacon with Brigadeiro",
    "Up to for all of Toppings",
  ] {
    box = tab.bounding_box(field)
    expect box.width > 20.0 and 0.0 <= box.x and box.x + box.width <= F64(width)
  }

  for group in ["Size", "Flavours", "Toppings"] {
    expect not tab.overflows_horizontally(css("[aria-label='Group {group}'] .options"))
  }

  expect not tab.overflows_horizontally(css("html"))
}

test "on a phone, each way to the trial order lands on its header" {
  tab = open_tab("/")
  tab.resize(390, 800)
  tab.click(each("Go to the trial order", "Try this order"))
  header = tab.bounding_box(css("#trial > header"))
  expect 0.0 <= header.y and header.y + header.height <= 800.0
  expect tab.has_text(css("#trial > header"), "Pizza meio a meio")
  expect tab.has_text(css("#trial > header"), "Start over")
}

test "on a wide screen, where the form is in sight already, trying an order doesn't scroll" {
  tab = open_tab("/")
  before = tab.bounding_box(css("#trial"))
  tab.click("Try this order")
  expect tab.bounding_box(css("#trial")).y == before.y
}

test "clicking and typing at random breaks nothing" {
  set_time_limit(120s)
  open_tab("/").run_random_steps(150)
}
