// A price that no order in a span can be below. The search skips a span whose floor is no lower
// than an order that it has already found. The nearer a floor is to the truth, the more it skips.
import ./dish { Dish, Group }
import ./money { Cents, max_cents }
import ./order { Order, max_portions }
import ./pricing {
  Charge, charge, charges_compare, chosen_prices, each_portion_has_a_price, excess, group_charge,
  sum_of_chosen, total, unit_price,
}
import ./span { Span, count_is_between }
import ./span_prices { lowest_price, open_prices, sum_of_open, sum_of_sure, sure_prices }

part floor_proof

pub fn price_floor(dish: Dish, span: Span) -> Int {
  claim every order: Order {
    if span.covers(order) and dish.is_satisfied_by(order) { result <= total(dish, order) }
  }

  prove every order: Order {
    if span.covers(order) and dish.is_satisfied_by(order) {
      dish.groups.sum(group => group_floor(dish, group, span))
        <= dish.groups.sum(group => group_charge(dish, group, order))
    }
  } by {
    floors_add_up(dish, span, order)
  }

  dish.base_price + dish.groups.sum(group => group_floor(dish, group, span))
}

// It supposes that whatever is still to be added is the cheapest of the open portions.
fn group_floor(dish: Dish, group: Group, span: Span) -> Int {
  claim 0 <= result <= max_portions * max_cents

  (least, most) = dish.limits_given(group, span.sure)
  sure = sure_prices(dish, group, span)
  if sure.size >= least and group.pricing is not :average { return charge(group.pricing, sure) }

  open = open_prices(dish, group, span)
  missing = min(max(least - sure.size, 0), open.size)
  at_minimum = sure + open[..missing]
  if group.pricing is not :average { return charge(group.pricing, at_minimum) }

  room = min(max(most - sure.size, missing), open.size)
  lowest_average(at_minimum, open[missing..room])
}

// Cheaper portions bring an average down, for as long as there's room for them.
fn lowest_average(prices: [Cents], extra: [Cents]) -> Charge {
  require prices.size <= max_portions and extra.size <= max_portions

  claim every added in 0..=extra.size {
    result <= average(prices.sum() + extra[..added].sum(), prices.size + added)
  }

  var sum: Int = prices.sum(), lowest = charge(:average, prices)
  for at, price in extra {
    invariant sum == prices.sum() + extra[..at].sum()

    sum += price
    lowest = min(lowest, sum / (prices.size + at + 1))
  }

  lowest
}
