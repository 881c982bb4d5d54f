import ./dish { Clause }
import ./fixtures { candles, card, cheese, ham, large, pizza, rainbow, shrimp, small, stuffed }
import ./model

test "only the rules that play a part are blamed" {
  var dish = pizza()
  dish.clauses.push(Clause { subjects: [stuffed], demand: :one_of([cheese]) })
  dish.clauses.push(Clause { subjects: [cheese], demand: :one_of([small]) })
  expect causes(dish, Order.of([stuffed])) == [:maximum(0), :clause(0), :clause(3), :clause(4)]
  expect causes(dish, Order.of([cheese])) is none
}

test "a sold-out option is blamed for one that needs it" {
  var dish = pizza()
  dish.groups[0].options[1].is_sold_out = true
  expect causes(dish, Order.of([stuffed])) == [:sold_out(1), :clause(0)]
}

test "a dash is blamed only if it plays a part" {
  var dish = pizza()
  dish.groups[1].options[2].not_sold_with = [large]
  dish.groups[1].options[0].not_sold_with = [small]
  dish.clauses.push(Clause { subjects: [stuffed], demand: :one_of([shrimp]) })
  expect causes(dish, Order.of([stuffed])) == [:dashes(shrimp), :clause(0), :clause(3)]
}

fn can_order(dish: Dish, picks: [OptionId]) -> Bool {
  model.all_orders(dish).any(order => model.includes(order.0, picks))
}

test "the blamed rules are enough, and each is needed" (seed: u64) {
  set_time_limit(120s)
  dish = each(model.random_dish(seed), model.dashed_dish(seed))
  orders = model.all_orders(dish)
  dead =
    dish.options().first_where(option => model.least_price(orders, [option.id]) is none) else return
  expect_just_enough_blamed(dish, [dead.id])
}

test "the rules in the way of one more portion are enough, and each is needed" {
  set_time_limit(120s)
  dish = model.repeating_dish(u64(each(0..60)))
  (option, most) = model.shortfalls(dish, model.all_orders(dish)).first() else return
  expect_just_enough_blamed(dish, List.filled(most + 1, option.id))
}

fn expect_just_enough_blamed(dish: Dish, picks: [OptionId]) {
  blamed = causes(dish, Order.of(picks)) else panic("a small dish can always be explained")

  var only_blamed = copy dish
  for rule in rules_of(dish) {
    if not blamed.has(rule) { only_blamed = without_rule(only_blamed, rule) }
  }

  expect not can_order(only_blamed, picks)
  for rule in blamed { expect can_order(without_rule(only_blamed, rule), picks) }
}

test "only the picks that are in the way are an option's rivals" {
  expect rivals(pizza(), Order.of([large, ham, stuffed, shrimp]), shrimp) == [ham]
  expect rivals(pizza(), Order.of([cheese, ham, small]), small) == [cheese, ham]
}

test "the picks that would each rule an option out are the model's" (seed: u64) {
  set_time_limit(120s)
  dish = each(model.random_dish(seed), model.dashed_dish(seed))
  orders = model.all_orders(dish)
  ids = dish.options().map(option => option.id)
  for id in ids {
    expect lone_rivals(dish, Order.of(ids), id) == model.lone_rivals(orders, ids, id)
  }
}

test "a pick that's too tangled to check isn't named, and doesn't hide those below it" {
  var dish = fixtures.birthday_cake()
  dish.clauses.push(Clause { subjects: [rainbow], demand: :none_of([candles, card]) })
  expect lone_rivals(dish, Order.of([0, candles, card, rainbow]), rainbow) == [candles, card]
}
