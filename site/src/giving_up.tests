// What the page shows when a dish is too tangled to check. It may not take an unsettled option for
// a live one, or for a dead one.
import test_tabs { css, open_tab }
import ./app
import ./helpers {
  add, dead, disabled, enter, import_text, menu_text, note, open_with, order, picked,
  starting_price, sum,
}
import ./rules/dish { Clause }
import ./rules/fixtures { birthday_cake, cake, cake_with_two_candles, card, plain, puzzle }

with test_tabs

test "the findings give the starting price, and a warning in place of the all-clear" {
  set_time_limit(120s)
  tab = open_with(cake())
  expect starting_price(tab) == "R$ 30,00" and dead(tab).is_empty()
  expect tab.texts(css(".findings.bad h2")) == ["Too tangled to check in full"]

  tab.click("Remove Rainbow")
  expect tab.texts(css(".findings:not(.bad) h2")) == ["No dead options"]
}

test "an option that's known to be dead is listed under the warning" {
  set_time_limit(120s)
  var dish = cake()
  dish.clauses.push(Clause { subjects: [plain], demand: :one_of([]) })
  tab = open_with(dish)
  expect tab.texts(css(".findings.bad h2"))
    == ["Too tangled to check in full", "1 option that nobody can order"]
  expect dead(tab) == ["Plain"] and tab.count(css(".option .badge")) == 1
}

test "the form disables a tangled option without calling it dead, and takes other orders" {
  set_time_limit(120s)
  tab = open_with(cake())
  expect disabled(tab) == ["Rainbow"] and note(tab, "Rainbow") == "Too tangled to check"
  order(tab, ["Plain"])
  expect disabled(tab) == ["Rainbow"] and sum(tab) == "Total R$ 35,00"
}

test "a tangled option doesn't take the easy ones below it with it" {
  set_time_limit(120s)
  var dish = birthday_cake()
  dish.groups[8].options.reverse()
  dish.clauses.push(Clause { subjects: [card], demand: :one_of([]) })
  tab = open_with(dish)
  expect note(tab, "Rainbow") == "Too tangled to check" and note(tab, "Plain") == "+ R$ 5,00"
  expect dead(tab) == ["Card"]
}

test "an untick that leaves a tangled pick loses only that one, and doesn't blame a change of rules" {
  set_time_limit(120s)
  tab = open_with(birthday_cake())
  order(tab, ["Plain", "Candles", "Card", "Plain"])
  expect picked(tab) == ["Card"]
  expect tab.texts(css(".dropped")) == ["This order was too tangled to check, so it lost Candles."]
}

test "Price check gives a tangled option no price, and doesn't call it dead" {
  set_time_limit(120s)
  tab = open_with(cake())
  tab.click("Price check")
  tab.type("Search", "Style")
  expect tab.texts(css(".order")) == ["Plain", "Too tangled to check"]
  expect tab.texts(css(".amount")) == ["R$ 35,00"]
  expect tab.is_visible("Try Plain") and not tab.is_visible("Try Rainbow")
}

test "a + that's too tangled to check is disabled, and says so" {
  set_time_limit(120s)
  tab = open_with(cake_with_two_candles())
  add(tab, "Candles")
  expect tab.is_disabled("One more Candles") and note(tab, "Candles") == "Too tangled to check"
  expect tab.is_enabled("One less Candles")
}

test "if it's too tangled to tell how many an order can have, there's a warning and no figure" {
  set_time_limit(120s)
  tab = open_with(cake_with_two_candles())
  expect tab.texts(css(".findings h2")) == ["Too tangled to check in full"]
  enter(tab, "Up to for Candles", "1")
  expect tab.texts(css(".findings h2")) == ["No dead options"]
}

test "a dish that's too tangled to check has no price and no form" {
  set_time_limit(120s)
  tab = open_tab("/")
  import_text(tab, menu_text(puzzle()))
  expect starting_price(tab) == "None" and tab.is_visible("Too tangled to check in full")
  expect not tab.is_visible("Place order")
}
