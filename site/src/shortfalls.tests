// The findings on options that can be ordered, but never as often as they're offered.
import test_tabs { BrowserTab, css, open_tab }
import ./app
import ./helpers { dead, enter, open_box, open_box_with_clause, shortfalls, starting_price }

with test_tabs

fn causes(tab: BrowserTab) -> List<Text> { tab.texts(css(".shortfall .causes span")) }

test "an option that falls short is listed apart from the dead, with the rules in the way of one more" {
  tab = open_tab("/")
  enter(tab, "Up to for Calabresa", "2")
  enter(tab, "Up to for Brigadeiro", "2")
  expect shortfalls(tab) == ["Brigadeiro is offered up to 2, but no order can have more than 1"]
  expect causes(tab) == ["Broto limits Flavours to exactly 1", "Brigadeiro only comes with Broto"]
  expect dead(tab) == ["Chocolate crust"] and tab.count(css(".option .badge")) == 1

  tab.click("Switch off clause 1")
  expect tab.count(css(".shortfalls")) == 0
}

test "a dead or sold-out option isn't said to fall short" {
  tab = open_tab("/")
  enter(tab, "Up to for all of Stuffed crust", "2")
  tab.click("Cheddar crust is on sale")
  expect shortfalls(tab) == ["Catupiry crust is offered up to 2, but no order can have more than 1"]
  expect dead(tab) == ["Chocolate crust"]
}

test "three are listed at first, and the rest when they're asked for" {
  tab = open_tab("/")
  enter(tab, "Up to for all of Toppings", "6")
  expect tab.is_visible("6 options that nobody can order as often as offered")
  expect shortfalls(tab).size == 3
  tab.click("Show 3 more")
  expect shortfalls(tab) == ["Olives", "Onion", "Corn", "Basil", "Palm heart", "Bacon"].map(
    name => "{name} is offered up to 6, but no order can have more than 5"
  )
  expect causes(tab) == List.filled(6, "Toppings allows at most 5")
  tab.click("Undo")
  expect shortfalls(tab).is_empty() and tab.is_disabled("Undo")
}

test "the box of ten has nothing to report" {
  expect open_box().texts(css(".findings h2")) == ["No dead options"]
}

test "an option falls short if what it needs takes up its room" {
  tab = open_box_with_clause()
  expect starting_price(tab) == "R$ 45,50"
  expect shortfalls(tab) == ["Carne is offered up to 10, but no order can have more than 9"]
  expect causes(tab) == ["Esfihas allows at most 10", "Carne only comes with Queijo"]
}

fn open_with_two_long_lists() -> BrowserTab {
  tab = open_tab("/")
  enter(tab, "Maximum for Toppings", "0")
  enter(tab, "Up to for all of Flavours", "3")
  expect tab.texts(css(".findings h2"))
    == ["7 options that nobody can order", "6 options that nobody can order as often as offered"]
  expect dead(tab).size == 3 and shortfalls(tab).size == 3
  tab
}

test "showing more of those that fall short shows no more of the dead" {
  tab = open_with_two_long_lists()
  tab.click("Show 3 more")
  expect shortfalls(tab).size == 6 and dead(tab).size == 3
  expect shortfalls(tab)[5] == "Brigadeiro is offered up to 3, but no order can have more than 1"
}

test "showing more of the dead shows no more of those that fall short" {
  tab = open_with_two_long_lists()
  tab.click("Show 4 more")
  expect dead(tab).size == 7 and shortfalls(tab).size == 3
}

test "a list that's shown in full stays so, even if it's empty for a while" {
  tab = open_with_two_long_lists()
  for button in ["Show 4 more", "Show 3 more", "Undo", "Undo", "Switch off clause 5"] {
    tab.click(button)
  }

  expect tab.texts(css(".findings h2")) == ["No dead options"]
  enter(tab, "Maximum for Toppings", "0")
  enter(tab, "Up to for all of Flavours", "3")
  expect dead(tab).size == 6 and shortfalls(tab).size == 6
}
