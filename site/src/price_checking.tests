// Price check, which lists the cheapest order that has each option.
import test_tabs { css, open_tab }
import ./app
import ./helpers { open_box, picked, starting_price, sum }

with test_tabs

test "each option is listed with the cheapest order that has it" {
  tab = open_tab("/")
  tab.click("Açaí na tigela")
  tab.click("Price check")

  // Pitaya can't go in the smallest bowl, and is cheapest when it's averaged with açaí.
  expect tab.texts(css(".amount"))[..7]
    == ["R$ 16,00", "R$ 21,00", "R$ 27,00", "R$ 16,00", "R$ 18,00", "R$ 24,50", "R$ 16,00"]
  expect tab.texts(css(".order"))[5] == "500 ml + Açaí + Pitaya"
  expect tab.texts(css("tbody td:nth-child(2)"))[2..7]
    == ["Bowl", "Cream", "Cream", "Cream", "Extras"]
  expect tab.count(css(`.bar[style*="100%"]`)) == 1

  tab.click("Try Pitaya")
  expect picked(tab) == ["500 ml", "Açaí", "Pitaya"] and sum(tab) == "Total R$ 24,50"
}

test "a dead option has no price, and can't be tried" {
  tab = open_tab("/")
  tab.click("Price check")
  tab.type("Search", "crust")
  expect tab.texts(css(".order")) == [
    "Média + Muçarela + Catupiry crust",
    "Média + Muçarela + Cheddar crust",
    "Nobody can order this",
  ]
  expect tab.is_visible("Try Cheddar crust") and not tab.is_visible("Try Chocolate crust")
}

test "the starting price and Price check use repeats" {
  tab = open_box()
  expect tab.texts(css(".start p")) == ["R$ 47,00", "6 × Carne + 4 × Queijo"]
  tab.click("Price check")
  expect tab.texts(css(".amount")) == ["R$ 47,00", "R$ 47,00", "R$ 51,00"]
  expect tab.texts(css(".order"))[2] == "6 × Carne + 3 × Queijo + Camarão"

  tab.click("Choices")
  tab.click("Queijo is on sale")
  expect starting_price(tab) == "None" and tab.is_visible("Nobody can order this dish")
  expect tab.texts(css(".causes span")) == ["Esfihas needs at least 10", "Queijo is sold out"]
}
