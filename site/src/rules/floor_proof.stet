// Why no order is below its span's floor. None of this runs.
part of price_floor

proof fn floors_add_up(dish: Dish, span: Span, order: Order) {
  require span.covers(order) and dish.is_satisfied_by(order)

  claim dish.groups.sum(group => group_floor(dish, group, span))
    <= dish.groups.sum(group => group_charge(dish, group, order))

  prove every group in dish.groups {
    group_floor(dish, group, span) <= group_charge(dish, group, order)
  } by {
    group_is_above_floor(dish, group, span, order)
  }
}

proof fn group_is_above_floor(dish: Dish, group: Group, span: Span, order: Order) {
  require span.covers(order) and dish.is_satisfied_by(order) and dish.groups.has(group)

  claim group_floor(dish, group, span) <= group_charge(dish, group, order)

  (least, most) = dish.limits_given(group, span.sure)
  sure = sure_prices(dish, group, span)
  open = open_prices(dish, group, span)
  chosen = chosen_prices(dish, group, order)
  counts_compare(dish, group, span, order)
  added = chosen.size - sure.size
  missing = max(least - sure.size, 0)

  // The floor supposes no more portions than the order has.
  prove 0 <= missing <= added <= open.size and chosen.size <= most
  supposed = sure + open[..missing]
  prove every bar in 0..=max_cents { excess(supposed, bar) <= excess(chosen, bar) } by {
    excesses_compare(dish, group, span, order, bar)
    prove excess(open[..added], bar)
      == excess(open[..missing], bar) + excess(open[missing..added], bar)
  }

  if group.pricing is :average {
    excesses_compare(dish, group, span, order, 0)
    extra = open[missing..min(most - sure.size, open.size)]
    prove open[..added].sum() == open[..missing].sum() + extra[..added - missing].sum()
    prove lowest_average(supposed, extra) <= average(sure.sum() + open[..added].sum(), chosen.size)
  } else {
    charges_compare(group.pricing, supposed, chosen)
  }
}

spec fn average(sum: Int, count: Int) -> Int {
  if count == 0 { 0 } else { sum / count }
}

proof fn counts_compare(dish: Dish, group: Group, span: Span, order: Order) {
  require span.covers(order)

  spec sure = sure_prices(dish, group, span)
  spec chosen = chosen_prices(dish, group, order)
  claim chosen.size == group.count_in(order)
  claim sure.size <= chosen.size <= sure.size + open_prices(dish, group, span).size

  // Each list has a price for each portion, and the order's count lies between the span's two.
  count_is_between(span, group, order)
  each_portion_has_a_price(dish, group, order)
  sum_of_sure(dish, group, span, price => 1)
  sum_of_open(dish, group, span, price => 1)
}

// An order's prices stand at least as high as the sure ones and the cheapest open ones do. Each
// price is measured from that of the last open one that's needed, so that those after it count for
// nothing.
proof fn excesses_compare(dish: Dish, group: Group, span: Span, order: Order, bar: Int) {
  require span.covers(order)

  spec sure = sure_prices(dish, group, span)
  spec open = open_prices(dish, group, span)
  spec chosen = chosen_prices(dish, group, order)
  spec added = chosen.size - sure.size
  claim 0 <= added <= open.size
    and excess(sure, bar) + excess(open[..added], bar) <= excess(chosen, bar)

  counts_compare(dish, group, span, order)
  last = if added == 0 { 0 } else { max(open[added - 1] - bar, 0) }
  weights_compare(dish, group, span, order, bar, last)
  cheapest_weigh_least(open, added, bar, last)
  weight_is_excess(sure, bar, last)
  weight_is_excess(open[..added], bar, last)
  weight_is_excess(chosen, bar, last)
}

spec fn weight(price: Int, bar: Int, base: Int) -> Int { max(price - bar, 0) - base }

proof fn weight_is_excess(prices: [Cents], bar: Int, base: Int) {
  claim prices.sum(price => weight(price, bar, base)) == excess(prices, bar) - prices.size * base
}

proof fn cheapest_weigh_least(prices: [Cents], count: Int, bar: Int, base: Int) {
  require 0 <= count <= prices.size
  require every price in prices[..count] { weight(price, bar, base) <= 0 }
  require every price in prices[count..] { weight(price, bar, base) >= 0 }

  claim prices[..count].sum(price => weight(price, bar, base))
    == prices.sum(price => min(weight(price, bar, base), 0))
}

// An order weighs least if it has just those open portions whose weight is below nothing.
proof fn weights_compare(dish: Dish, group: Group, span: Span, order: Order, bar: Int, base: Int) {
  require span.covers(order)

  spec sure = sure_prices(dish, group, span).sum(price => weight(price, bar, base))
  spec open = open_prices(dish, group, span).sum(price => min(weight(price, bar, base), 0))
  spec chosen = chosen_prices(dish, group, order).sum(price => weight(price, bar, base))
  claim sure + open <= chosen

  partners = dish.partners(group)
  sum_of_sure(dish, group, span, price => weight(price, bar, base))
  sum_of_chosen(dish, group, order, price => weight(price, bar, base))
  sum_of_open(dish, group, span, price => min(weight(price, bar, base), 0))
  prove every option in group.options {
    span.sure.portions(option.id) * weight(lowest_price(option, partners, span), bar, base)
        + span.open_portions(option.id) * min(
          weight(lowest_price(option, partners, span), bar, base),
          0,
        )
      <= order.portions(option.id) * weight(unit_price(option, partners, order), bar, base)
  } by {
    portions_compare(
      span.sure.portions(option.id),
      span.open_portions(option.id),
      order.portions(option.id),
      weight(lowest_price(option, partners, span), bar, base),
      weight(unit_price(option, partners, order), bar, base),
    )
  }
}

proof fn portions_compare(sure: Int, open: Int, chosen: Int, lowest: Int, real: Int) {
  require 0 <= sure <= chosen <= sure + open and lowest <= real

  claim sure * lowest + open * min(lowest, 0) <= chosen * real
}
