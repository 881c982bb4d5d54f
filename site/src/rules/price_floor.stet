// A price that no order in a span can be below. The search skips a span whose floor is no lower
// than an order that it has already found. The nearer a floor is to the truth, the more it skips.
import ./dish { Count, Dish, Group, Option }
import ./money { Cents }
import ./order { Order, max_portions }
import ./pricing { charge, chosen_prices, group_charge, total, unit_price }
import ./span { Span, count_is_between }

part floor_proof

pub fn price_floor(dish: Dish, span: Span) -> Int {
  claim every order: Order {
    if span.covers(order) and dish.is_satisfied_by(order) { result <= total(dish, order) }
  }

  prove every order: Order {
    if span.covers(order) and dish.is_satisfied_by(order) {
      dish.groups.sum(group => group_floor(dish, group, span))
        <= dish.groups.sum(group => group_charge(dish, group, order))
    }
  } by {
    floors_add_up(dish, span, order)
  }

  dish.base_price + dish.groups.sum(group => group_floor(dish, group, span))
}

// The least that an option can cost, whichever of its partners turn out to be chosen.
pub fn lowest_price(option: Option, partners: [Option], span: Span) -> Cents {
  claim every order: Order {
    not span.covers(order) or result <= unit_price(option, partners, order)
  }

  var lowest = unit_price(option, partners, span.sure)
  if partners.any(partner => span.sure.has(partner.id)) { return lowest }

  for partner in partners {
    if span.allowed.has(partner.id) { lowest = min(lowest, option.price_with(partner.id)) }
  }

  lowest
}

pub fn sure_prices(dish: Dish, group: Group, span: Span) -> List<Cents> {
  group.options
    .filter(option => span.sure.has(option.id))
    .flat_map(
      option => List.filled(
        span.sure.portions(option.id),
        lowest_price(option, dish.partners(group), span),
      )
    )
}

fn cheapest_open_price(dish: Dish, group: Group, span: Span) -> Cents {
  claim every option in group.options {
    not span.is_open(option.id) or result <= lowest_price(option, dish.partners(group), span)
  }

  open = group.options.filter(option => span.is_open(option.id))
  open.map(option => lowest_price(option, dish.partners(group), span)).min() else 0
}

// It supposes that any option that's still to be added costs as little as the cheapest open one.
pub fn group_floor(dish: Dish, group: Group, span: Span) -> Int {
  (least, limit) = dish.limits_given(group, span.sure)
  most = min(limit, group.count_in(span.allowed))
  added = cheapest_open_price(dish, group, span)
  prices = topped_up(sure_prices(dish, group, span), least, added)
  at_minimum = charge(group.pricing, prices)
  if group.pricing is not :average or prices.is_empty() or prices.size >= most { return at_minimum }

  // A cheaper half brings an average down, and does so most when the group is filled up.
  min(at_minimum, (prices.sum() + (most - prices.size) * added) / most)
}

fn topped_up(prices: [Cents], least: Count, added: Cents) -> List<Cents> {
  prices + List.filled(max(least - prices.size, 0), added)
}
