// Dishes that are large but ordinary, which the page has to check in full. giving_up.tests has
// those that it may give up on.
import test_tabs { BrowserTab, css }
import ./app
import ./helpers { add, dead, disabled, enter, note, open_with, order, starting_price, sum }
import ./rules/editing { edited }
import ./rules/fixtures
import ./samples

with test_tabs

fn expect_checked_in_full(tab: BrowserTab, start: Str) {
  expect starting_price(tab) == start
  expect tab.is_visible("No dead options") and disabled(tab).is_empty()
}

test "a box whose first flavour only comes with a drink is checked in full" {
  set_time_limit(120s)
  tab = open_with(fixtures.box_with_drinks(List.filled(each(30, 15), 500)))
  expect_checked_in_full(tab, "R$ 132,50")
  for n in 0..15 { order(tab, ["Flavour {n}"]) }
  expect sum(tab) == "From R$ 132,50" and disabled(tab).is_empty()
  expect note(tab, "Flavour 29") == "+ R$ 2,50"
}

test "a pizza whose crusts only come with a savoury flavour is checked in full" {
  set_time_limit(120s)
  tab = open_with(fixtures.savoury_crust_pizza())
  expect_checked_in_full(tab, "R$ 57,50")
  enter(tab, "Minimum for Toppings", "3")
  expect_checked_in_full(tab, "R$ 54,75")

  enter(tab, "Minimum for Toppings", "4")
  enter(tab, "Minimum for Crust", "0")
  expect_checked_in_full(tab, "R$ 39,50")
  expect note(tab, "Crust 0") == "+ R$ 18,00" and note(tab, "Crust 1") == "+ R$ 19,00"
}

test "free choices that no clause mentions don't make the sample pizza too tangled" {
  set_time_limit(120s)
  var dish = samples.pizza()
  for (name, count) in [("Dough", 4), ("Sauce", 4), ("Bake", 3), ("Drink", 5), ("Cut", 3)] {
    id = dish.groups.size
    dish = edited(edited(dish, :add_group(name)), :group(id, :least(1)))
    for n in 0..count { dish = edited(dish, :add_option(id, "{name} {n}", 0)) }
  }

  tab = open_with(dish)
  expect tab.texts(css(".findings h2")) == ["1 option that nobody can order"]
  expect dead(tab) == ["Chocolate crust"] and tab.count(css(".causes li")) == 4
  expect disabled(tab) == ["Chocolate crust"] and starting_price(tab) == "R$ 29,90"
  order(tab, ["Bacon"])
  expect sum(tab) == "From R$ 29,90"
}

test "a box of twenty from thirty has its prices, and nothing to report" {
  set_time_limit(120s)
  tab = open_with(fixtures.box(6))
  expect starting_price(tab) == "R$ 86,00" and tab.texts(css(".findings h2")) == ["No dead options"]
  tab.click("Price check")
  tab.type("Search", "Flavour 29")
  expect tab.texts(css(".amount")) == ["R$ 92,50"]
}

test "nothing in a box of twenty from thirty is too tangled, as it's filled" {
  set_time_limit(120s)
  tab = open_with(fixtures.box(6))
  for n in 0..20 {
    add(tab, "Flavour {if n < 6 { 29 } else { n }}")
    expect not tab.is_visible("Too tangled to check") and tab.is_visible("No dead options")
  }

  // Six at R$ 11,25, and one each from R$ 5,50 to R$ 8,75.
  expect sum(tab) == "Total R$ 167,25" and disabled(tab).size == 30
  expect note(tab, "Flavour 29") == "No more than 6"
    and note(tab, "Flavour 6") == "Limit of 20 reached"
}

// The search goes one call deeper for each option, and no proof says that the stack has room.
test "the deepest search, at the highest prices, gives the right starting price" {
  set_time_limit(120s)
  dish = each(fixtures.banquet(), fixtures.chained_banquet())
  expect starting_price(open_with(dish)) == "R$ 2.009.997,99"
}
