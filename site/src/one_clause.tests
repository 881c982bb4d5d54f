// Ordinary dishes with long lists and one clause, which the page has to check in full.
import test_tabs { BrowserTab }
import ./app
import ./helpers { disabled, enter, note, open_with, order, starting_price, sum }
import ./rules/dish { Clause, Dish, Group, Limits, Option }

with test_tabs

// Options that are numbered from 1, and each cost `step` more than the last.
fn run(name: Str, first_id: Int, count: Int, cents: Int, step: Int = 0) -> List<Option> {
  List.filled_by(count, n => Option {
    id: first_id + n,
    name: "{name} {n + 1}",
    price: cents + n * step,
  })
}

// The first esfiha only comes with a drink.
fn box(drink_count: Int) -> Dish {
  drinks = run("Drink", 30, drink_count, 500)
  twenty = Limits { least: 20, most: 20 }
  Dish {
    name: "Box",
    groups: [
      Group {
        id: 0,
        name: "Esfihas",
        limits: twenty,
        options: run("Esfiha", 0, 30, 400, step: 25),
      },
      Group { id: 1, name: "Drink", options: drinks },
    ],
    clauses: [Clause { subjects: [0], demand: :one_of(drinks.map(drink => drink.id)) }],
  }
}

// Both crusts only come with a savoury flavour.
fn pizza() -> Dish {
  savoury = run("Savoury", 5, 25, 4000)
  Dish {
    name: "Pizza",
    groups: [
      Group {
        id: 0,
        name: "Flavours",
        limits: Limits { least: 1, most: 2 },
        pricing: :dearest,
        options: run("Sweet", 0, 5, 3000) + savoury,
      },
      Group {
        id: 1,
        name: "Crust",
        limits: Limits { least: 1, most: 1 },
        options: run("Crust", 30, 2, 800, step: 100),
      },
      Group {
        id: 2,
        name: "Toppings",
        limits: Limits { least: 4, most: 8 },
        options: run("Topping", 32, 20, 200, step: 25),
      },
    ],
    clauses: [Clause { subjects: [30, 31], demand: :one_of(savoury.map(flavour => flavour.id)) }],
  }
}

fn expect_checked_in_full(tab: BrowserTab, start: Str) {
  expect starting_price(tab) == start
  expect tab.is_visible("No dead options") and disabled(tab).is_empty()
}

test "a box whose first esfiha only comes with a drink is checked in full" {
  set_time_limit(120s)
  tab = open_with(box(each(30, 15)))
  expect_checked_in_full(tab, "R$ 132,50")
  for n in 1..=15 { order(tab, ["Esfiha {n}"]) }
  expect sum(tab) == "From R$ 132,50" and disabled(tab).is_empty()
  expect note(tab, "Esfiha 30") == "+ R$ 2,50"
}

test "a pizza whose crusts only come with a savoury flavour is checked in full" {
  set_time_limit(120s)
  tab = open_with(pizza())
  expect_checked_in_full(tab, "R$ 57,50")
  enter(tab, "Minimum for Toppings", "3")
  expect_checked_in_full(tab, "R$ 54,75")

  enter(tab, "Minimum for Toppings", "4")
  enter(tab, "Minimum for Crust", "0")
  expect_checked_in_full(tab, "R$ 39,50")
  expect note(tab, "Crust 1") == "+ R$ 18,00" and note(tab, "Crust 2") == "+ R$ 19,00"
}
