import ./dish { Clause, Limits }
import ./fixtures { cheese, pizza, small, stuffed }
import ./model

test "an option can be dead through a chain of clauses" {
  var dish = pizza()
  expect report(dish).dead_options().is_empty()
  dish.clauses.push(Clause { subjects: [stuffed], demand: :one_of([cheese]) })
  dish.clauses.push(Clause { subjects: [cheese], demand: :one_of([small]) })
  expect report(dish).dead_options().map(option => option.name) == ["Stuffed"]
}

test "a sold-out option isn't called dead, but one that needs it is" {
  var dish = pizza()
  dish.groups[0].options[1].is_sold_out = true
  expect report(dish).dead_options().map(option => option.name) == ["Stuffed"]
}

test "the starting price passes over a cheaper order that a clause forbids" {
  var dish = pizza()
  expect misleading_start(dish, 2100) is none
  dish.clauses.push(Clause { subjects: [cheese], demand: :none_of([small]) })
  expect report(dish).start.quote()?.price == 2600
  expect misleading_start(dish, 2600) == Quote { order: Order.of([small, cheese]), price: 2100 }
}

test "a dashed cell gives neither the starting price nor the lower one that clauses rule out" {
  var dish = pizza()
  dish.groups[1].options[0].not_sold_with = [small]
  expect report(dish).start.quote()?.price == 2600 and misleading_start(dish, 2600) is none
}

test "a dish that can't be ordered has no starting price" {
  var dish = pizza()
  dish.groups[2].limits = Limits { least: 2, most: 2 }
  expect report(dish).start is :impossible
}

test "a puzzle gets no starting price, and none of its options is called dead" {
  found = report(fixtures.puzzle())
  expect found.start is :unsettled and not found.is_settled() and found.dead_options().is_empty()
}

test "one tangled option leaves the report unsettled, though the starting price is known" {
  found = report(fixtures.cake())
  unsettled = found.standings.filter(standing => standing.answer is :unsettled)
  expect unsettled.map(standing => standing.option.name) == ["Rainbow"]
  expect found.start.quote()?.price == 3000
  expect not found.is_settled() and found.dead_options().is_empty()
}

test "the dead options are those that no order has" (seed: u64) {
  dish = model.random_dish(seed)
  orders = model.all_orders(dish)
  unordered = dish.options().filter(option => model.least_price(orders, [option.id]) is none)
  expect report(dish).dead_options() == unordered.filter(option => not option.is_sold_out)
  expect report(dish).start.quote()?.price == model.least_price(orders, [])
}

test "the options that fall short of their Up to are the model's, with its figures" (seed: u64) {
  set_time_limit(120s)
  dish = model.repeating_dish(seed)
  found = report(dish)
  expect found.is_settled()
  expect found.shortfalls().map(shortfall => (shortfall.option, Int(shortfall.most)))
    == model.shortfalls(dish, model.all_orders(dish))
}
