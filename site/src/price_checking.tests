import test_tabs { css, open_tab }
import ./app
import ./helpers { picked, sum }

with test_tabs

test "each option is listed with the cheapest order that has it" {
  tab = open_tab("/")
  tab.click("Açaí na tigela")
  tab.click("Price check")

  // Pitaya can't go in the smallest bowl, and is cheapest when it's averaged with açaí.
  expect tab.texts(css(".amount"))[..7]
    == ["R$ 16,00", "R$ 21,00", "R$ 27,00", "R$ 16,00", "R$ 18,00", "R$ 24,50", "R$ 16,00"]
  expect tab.texts(css(".order"))[5] == "500 ml + Açaí + Pitaya"
  expect tab.texts(css("tbody td:nth-child(2)"))[2..7]
    == ["Bowl", "Cream", "Cream", "Cream", "Extras"]
  expect tab.count(css(`.bar[style*="100%"]`)) == 1

  tab.click("Try Pitaya")
  expect picked(tab) == ["500 ml", "Açaí", "Pitaya"] and sum(tab) == "Total R$ 24,50"
}

test "a dead option has no price, and can't be tried" {
  tab = open_tab("/")
  tab.click("Price check")
  tab.type("Search", "crust")
  expect tab.texts(css(".order")) == [
    "Média + Muçarela + Catupiry crust",
    "Média + Muçarela + Cheddar crust",
    "Nobody can order this",
  ]
  expect tab.is_visible("Try Cheddar crust") and not tab.is_visible("Try Chocolate crust")
}

test "the starting price can be put to the test" {
  tab = open_tab("/")
  tab.click("Try this order")
  expect sum(tab) == "Total R$ 29,90" and not tab.is_disabled("Place order")
}
