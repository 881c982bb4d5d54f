import ./dish { Clause, Limits, Pricing }
import ./fixtures { cheese, large, pizza, shrimp, small, stuffed }
import ./model
import ./order { OptionId }

fn answer(dish: Dish, picks: [OptionId]) -> Answer {
  var budget = Budget()
  cheapest_with(dish, Order.of(picks), edit budget)
}

fn found(ids: [OptionId], price: Int) -> Answer { :cheapest(Quote { order: Order.of(ids), price }) }

test "the cheapest order has whatever its picks need" {
  expect answer(pizza(), []) == found([small, cheese], 2100)
  expect answer(pizza(), [stuffed]) == found([large, cheese, stuffed], 4500)
  expect answer(pizza(), [stuffed, small]) is :impossible
}

test "with an average, adding a half can make the order cheaper" {
  expect answer(pizza(pricing: :average), [shrimp]) == found([large, cheese, shrimp], 5100)
  expect answer(pizza(pricing: :dearest), [shrimp]) == found([small, shrimp], 6100)
}

test "a dish with nothing to choose costs its base price" {
  expect answer(Dish { name: "Water", base_price: 400 }, []) == found([], 400)
}

test "a search that runs out of steps doesn't guess" {
  var budget = Budget(steps: 2)
  expect cheapest_with(pizza(), Order.of([stuffed]), edit budget) is :unsettled
}

test "the search agrees with trying every order" (seed: u64) {
  expect_model_answers(model.random_dish(seed))
}

test "with repeats, the search agrees with trying every order" (seed: u64) {
  set_time_limit(120s)
  expect_model_answers(model.repeating_dish(seed))
}

test "with dashes, the search agrees with trying every order" (seed: u64) {
  set_time_limit(120s)
  expect_model_answers(model.dashed_dish(seed))
}

// In each of these dishes, two orders with option 2 tie for the cheapest.
test "where orders tie for the cheapest, the search gives one of them" {
  (seed, price) = each((3, 23), (44, 32))
  dish = model.random_dish(u64(seed))
  tied = model.all_orders(dish).filter(order => order.0.has(2) and order.1 == price)
  expect tied.size > 1 and tied.any(order => answer(dish, [2]) == found(order.0, price))
}

fn expect_model_answers(dish: Dish) {
  orders = model.all_orders(dish)
  var tries: List<List<OptionId>> = [[], [0, 5], [2, 3]]
  for option in dish.options() {
    for portions in 1..=option.up_to + 1 { tries.push(List.filled(portions, option.id)) }
  }

  for picks in tries {
    match answer(dish, picks) {
      :cheapest(quote) => {
        expect quote.price == model.least_price(orders, picks)
        expect orders.any(order => Order.of(order.0) == quote.order and order.1 == quote.price)
      }
      other => expect other is :impossible and model.least_price(orders, picks) is none
    }
  }
}

fn steps_for_every_option(dish: Dish) -> Int {
  var budget = Budget()
  for option in dish.options() { _ = cheapest_with(dish, Order.of([option.id]), edit budget) }
  Budget().steps - budget.steps
}

test "a large menu is settled well within one budget" {
  pricing = each(Pricing.each, :dearest, :average, :cheapest_free(1))
  expect steps_for_every_option(fixtures.large_pizzeria(pricing)) < Budget().steps / 2
}

test "a puzzle is given up on" { expect answer(fixtures.puzzle(), []) is :unsettled }

test "a high minimum is settled well within one budget" {
  dish = fixtures.platter(each(4, 10), each(Pricing.each, :dearest, :average, :cheapest_free(3)))
  expect steps_for_every_option(dish) < Budget().steps / 2
}

test "two limits with no count in common are a dead end, however large the group" {
  var dish = fixtures.platter(10, :each)
  dish.clauses.push(Clause { subjects: [0], demand: :limit(0, Limits { least: 0, most: 8 }) })
  expect answer(dish, [0]) is :impossible
}

test "a box of twenty from thirty takes one step for each option, however it's priced" {
  dish = fixtures.box(
    each(1, 2, 6, 20),
    pricing: each(Pricing.each, :dearest, :average, :cheapest_free(3)),
  )
  expect steps_for_every_option(dish) == 30
}

test "a long list of options that no rule tells apart takes no more steps than a short one" {
  count = each(2, 30, 170)
  dish = fixtures.box_with_drinks(fixtures.stepped(count, 900, -1))
  var budget = Budget(steps: 3)
  expect cheapest_with(dish, Order.of([0]), edit budget).quote()?.price == 12_750 + 901 - count
}
