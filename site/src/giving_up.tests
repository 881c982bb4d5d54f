// When the page gives up on an option, and when it mustn't. It may not take an unsettled option for
// a live one, or for a dead one.
import test_tabs { css }
import ./app
import ./helpers { dead, disabled, note, open_with, order, picked, starting_price, sum }
import ./rules/dish { Clause }
import ./rules/editing { edited }
import ./rules/fixtures { birthday_cake, cake, card, plain }
import ./samples

with test_tabs

test "the findings give the starting price, and a warning in place of the all-clear" {
  set_time_limit(120s)
  tab = open_with(cake())
  expect starting_price(tab) == "R$ 30,00" and dead(tab).is_empty()
  expect tab.texts(css(".findings.bad h2")) == ["Too tangled to check in full"]

  tab.click("Remove Rainbow")
  expect tab.texts(css(".findings:not(.bad) h2")) == ["No dead options"]
}

test "an option that's known to be dead is listed under the warning" {
  set_time_limit(120s)
  var dish = cake()
  dish.clauses.push(Clause { subjects: [plain], demand: :one_of([]) })
  tab = open_with(dish)
  expect tab.texts(css(".findings.bad h2"))
    == ["Too tangled to check in full", "1 option that nobody can order"]
  expect dead(tab) == ["Plain"] and tab.count(css(".option .badge")) == 1
}

test "the form disables a tangled option without calling it dead, and takes other orders" {
  set_time_limit(120s)
  tab = open_with(cake())
  expect disabled(tab) == ["Rainbow"] and note(tab, "Rainbow") == "Too tangled to check"
  order(tab, ["Plain"])
  expect disabled(tab) == ["Rainbow"] and sum(tab) == "Total R$ 35,00"
}

test "a tangled option doesn't take the easy ones below it with it" {
  set_time_limit(120s)
  var dish = birthday_cake()
  dish.groups[8].options.reverse()
  dish.clauses.push(Clause { subjects: [card], demand: :one_of([]) })
  tab = open_with(dish)
  expect note(tab, "Rainbow") == "Too tangled to check" and note(tab, "Plain") == "+ R$ 5,00"
  expect dead(tab) == ["Card"]
}

test "an untick that leaves a tangled pick loses only that one, and doesn't blame a change of rules" {
  set_time_limit(120s)
  tab = open_with(birthday_cake())
  order(tab, ["Plain", "Candles", "Card", "Plain"])
  expect picked(tab) == ["Card"]
  expect tab.texts(css(".dropped")) == ["This order was too tangled to check, so it lost Candles."]
}

test "Price check gives a tangled option no price, and doesn't call it dead" {
  set_time_limit(120s)
  tab = open_with(cake())
  tab.click("Price check")
  tab.type("Search", "Style")
  expect tab.texts(css(".order")) == ["Plain", "Too tangled to check"]
  expect tab.texts(css(".amount")) == ["R$ 35,00"]
  expect tab.is_visible("Try Plain") and not tab.is_visible("Try Rainbow")
}

test "free choices that no clause mentions don't make the sample pizza too tangled" {
  set_time_limit(120s)
  var dish = samples.pizza()
  for (name, count) in [("Dough", 4), ("Sauce", 4), ("Bake", 3), ("Drink", 5), ("Cut", 3)] {
    id = dish.groups.size
    dish = edited(edited(dish, :add_group(name)), :group(id, :least(1)))
    for n in 0..count { dish = edited(dish, :add_option(id, "{name} {n}", 0)) }
  }

  tab = open_with(dish)
  expect tab.texts(css(".findings h2")) == ["1 option that nobody can order"]
  expect dead(tab) == ["Chocolate crust"] and tab.count(css(".causes li")) == 4
  expect disabled(tab) == ["Chocolate crust"] and starting_price(tab) == "R$ 29,90"
  order(tab, ["Bacon"])
  expect sum(tab) == "From R$ 29,90"
}
