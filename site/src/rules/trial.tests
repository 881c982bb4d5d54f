import ./dish { Clause, Pricing }
import ./fixtures { candles, card, cheese, ham, large, pizza, shrimp, small, stuffed }
import ./model

fn enabled(dish: Dish, picks: [OptionId]) -> List<OptionId> {
  all = dish.groups.flat_map(group => offers(dish, group, Order.of(picks)))
  all.filter(offer => offer.is_enabled()).map(offer => offer.option.id)
}

test "an option is disabled as soon as it would lead to a dead end" {
  expect enabled(pizza(), [stuffed]) == [large, cheese, ham, shrimp, stuffed]
  expect enabled(pizza(), [cheese, ham]) == [large, cheese, ham, stuffed]
}

test "where there's room for one, a click replaces the old choice" {
  dish = pizza()
  expect after_click(dish, dish.groups[1], Order.of([small, ham]), dish.options()[shrimp])
    == Order.of([small, shrimp])
  expect after_click(dish, dish.groups[1], Order.of([large, ham]), dish.options()[cheese])
    == Order.of([large, ham, cheese])
}

test "a complete order costs its own price, even if adding to it would cost less" {
  dish = pizza(pricing: :average)
  expect resume(dish, Order.of([large, shrimp]))?.quote.price == 6600
  expect resume(dish, Order.of([shrimp]))?.quote.price == 5100
}

test "when the rules change, the order loses only what it has to" {
  var dish = pizza()
  dish.clauses.push(Clause { subjects: [ham], demand: :none_of([stuffed]) })
  expect resume(dish, Order.of([large, ham, stuffed, 77]))?.picks == Order.of([large, ham])
}

test "a pick that's too tangled to check doesn't take the later ones with it" {
  expect resume(fixtures.birthday_cake(), Order.of([candles, card]))?.picks == Order.of([card])
}

test "after any clicks, just the options that can be completed are enabled" (
  seed: u64,
  clicks: [u8; 6],
) {
  expect_model_offers(model.random_dish(seed), clicks)
}

test "after any presses, just the portions that can be completed are enabled" (
  seed: u64,
  clicks: [u8; 8],
) {
  set_time_limit(120s)
  expect_model_offers(model.repeating_dish(seed), clicks)
}

test "with dashes, just the portions that can be completed are enabled" (
  seed: u64,
  clicks: [u8; 8],
) {
  set_time_limit(120s)
  expect_model_offers(model.dashed_dish(seed), clicks)
}

fn listed(dish: Dish, order: Order) -> List<OptionId> {
  dish.options().flat_map(option => List.filled(order.portions(option.id), option.id))
}

fn expect_model_offers(dish: Dish, clicks: [u8]) {
  orders = model.all_orders(dish)
  var trial = resume(dish, Order.empty()) else {
    expect orders.is_empty()
    return
  }

  for click in clicks {
    group = dish.groups[click % 3]
    found = offers(dish, group, trial.picks)
    for offer in found {
      next = after_click(dish, group, trial.picks, offer.option)
      ids = model.click(dish, listed(dish, trial.picks), offer.option.id)
      expect listed(dish, next) == ids
      expect offer.is_enabled() == (model.least_price(orders, ids) is not none)
    }

    if found.get(click / 3 % 4)?.outlook is some(:open(next)) { trial = next }
    expect resume(dish, trial.picks) == trial
  }
}

test "on a large menu, every option is still settled as an order fills up" {
  dish = fixtures.large_pizzeria(each(Pricing.dearest, :average))
  var picks = Order.empty()
  for id in [80, 81, 30, 65, 82, 83, 84, 31, 90, 32, 99] {
    picks = picks.plus(id)
    for group in dish.groups {
      expect offers(dish, group, picks).all(offer => offer.outlook is not :unsettled)
    }
  }
}

test "a spoilt order keeps the portions that the model does" (seed: u64, counts: [u8; 9]) {
  set_time_limit(120s)
  dish = model.repeating_dish(seed)
  orders = model.all_orders(dish)
  wanted = dish.options()
    .flat_map(option => List.filled(counts[option.id] % (option.up_to + 2), option.id))
  trial = resume(dish, Order.of(wanted)) else {
    expect orders.is_empty()
    return
  }

  expect listed(dish, trial.picks) == model.keep(orders, wanted)
}
