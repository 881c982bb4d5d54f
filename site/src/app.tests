// The page as a whole. README.md says which file has the tests of each subject.
import test_tabs { css, open_tab }
import ./helpers { dead, order }

with test_tabs

test "README.md's example runs as it's shown" {
  tab = open_tab("/")
  expect tab.is_visible("1 option that nobody can order") and dead(tab) == ["Chocolate crust"]
  expect tab.count(css(".causes li")) == 4

  expect tab.texts(css(".causes li:last-child > *"))
    == ["Chocolate crust only comes with Brigadeiro", "Switch off"]
  tab.click(css(".causes li:last-child button"))
  expect tab.is_visible("No dead options")

  expect tab.texts(css(".start p")) == [
    "R$ 29,90",
    "Broto + Margherita",
    "Broto + Muçarela would be R$ 24,90, but the clauses rule it out.",
  ]

  order(tab, ["Grande", "Calabresa", "Camarão", "Chocolate crust"])
  tab.click("Place order")
  expect tab.texts(css(".charge > *, .total > *"))
    == ["Size", "0,00", "Flavours", "79,90", "Stuffed crust", "12,00", "Total", "R$ 91,90"]
}

test "clicking and typing at random breaks nothing" {
  set_time_limit(120s)
  open_tab("/").run_random_steps(150)
}
