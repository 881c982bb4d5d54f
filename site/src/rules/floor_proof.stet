// Why no order is below its span's floor. None of this runs.
part of price_floor

proof fn floors_add_up(dish: Dish, span: Span, order: Order) {
  require span.covers(order) and dish.is_satisfied_by(order)

  claim dish.groups.sum(group => group_floor(dish, group, span))
    <= dish.groups.sum(group => group_charge(dish, group, order))

  prove every group in dish.groups {
    group_floor(dish, group, span) <= group_charge(dish, group, order)
  } by {
    group_is_above_floor(dish, group, span, order)
  }
}

proof fn group_is_above_floor(dish: Dish, group: Group, span: Span, order: Order) {
  require span.covers(order) and dish.is_satisfied_by(order) and dish.groups.has(group)

  claim group_floor(dish, group, span) <= group_charge(dish, group, order)

  (least, limit) = dish.limits_given(group, span.sure)
  most = min(limit, group.count_in(span.allowed))
  added = cheapest_open_price(dish, group, span)
  sure = sure_prices(dish, group, span)
  supposed = topped_up(sure, least, added)
  chosen = chosen_prices(dish, group, order)
  sums_compare(dish, group, span, order)
  prove supposed.size <= chosen.size <= most
  prove supposed.sum() == sure.sum() + (supposed.size - sure.size) * added
  prove chosen.sum() >= supposed.sum() + (chosen.size - supposed.size) * added

  match group.pricing {
    :each => {}
    :dearest => dearest_compares(dish, group, span, order)
    :average => if not supposed.is_empty() {
      averages_compare(supposed.sum(), supposed.size, chosen.sum(), chosen.size, added, most)
    }
    :cheapest_free(count) => if supposed.size > count {
      bar = chosen.sorted()[count]
      excesses_compare(dish, group, span, order, bar)
      excess_of_top_up(sure, least, added, bar)
      prove (supposed.size - sure.size) * max(added - bar, 0)
        <= (chosen.size - sure.size) * max(added - bar, 0)
      paid_by_bar(supposed, count, bar)
      paid_by_bar(chosen, count, bar)
      prove (supposed.size - count) * bar <= (chosen.size - count) * bar
    }
  }
}

// Each sure option costs at least its lowest price, and each other at least the cheapest open one.
proof fn sums_compare(dish: Dish, group: Group, span: Span, order: Order) {
  require span.covers(order)

  spec sure = sure_prices(dish, group, span)
  spec chosen = chosen_prices(dish, group, order)
  spec added = cheapest_open_price(dish, group, span)
  claim sure.size <= chosen.size and chosen.size == group.count_in(order)
  claim chosen.sum() >= sure.sum() + (chosen.size - sure.size) * added

  options = group.options
  count_is_between(span, group, order)
  prove sure.sum(price => price - added) == options.sum(option => if span.sure.has(option.id) {
    lowest_price(option, dish.partners(group), span) - added
  } else {
    0
  })

  prove chosen.sum(price => price - added) == options.sum(option => if order.has(option.id) {
    unit_price(option, dish.partners(group), order) - added
  } else {
    0
  })

  prove sure.sum(price => price - added) <= chosen.sum(price => price - added)
  sum_of_differences(sure, added)
  sum_of_differences(chosen, added)
}

proof fn sum_of_differences(prices: [Cents], base: Int) {
  claim prices.sum(price => price - base) == prices.sum() - prices.size * base
}

proof fn dearest_compares(dish: Dish, group: Group, span: Span, order: Order) {
  require span.covers(order)

  spec sure = sure_prices(dish, group, span)
  spec chosen = chosen_prices(dish, group, order)
  claim charge(:dearest, sure) <= charge(:dearest, chosen)
  claim chosen.size <= sure.size
    or cheapest_open_price(dish, group, span) <= charge(:dearest, chosen)

  prove every option in group.options {
    not order.has(option.id)
      or unit_price(option, dish.partners(group), order) <= charge(:dearest, chosen)
  }

  prove chosen.size <= sure.size
    or any option in group.options { order.has(option.id) and not span.sure.has(option.id) }
}

// As options of one price are added, an average moves steadily towards that price. So it's lowest
// either when none is added or when the group is full.
proof fn averages_compare(
  sure_sum: Int,
  sure_count: Int,
  sum: Int,
  count: Int,
  added: Int,
  most: Int,
) {
  require 0 < sure_count <= count <= most and sure_sum >= 0 and added >= 0
  require sum >= sure_sum + (count - sure_count) * added

  spec floor = min(sure_sum / sure_count, (sure_sum + (most - sure_count) * added) / most)
  claim floor <= sum / count
}

// How much of the prices stands above a bar.
spec fn excess(prices: [Cents], bar: Int) -> Int { prices.sum(price => max(price - bar, 0)) }

proof fn excess_of_top_up(prices: [Cents], least: Count, added: Cents, bar: Int) {
  require prices.size <= max_portions

  spec missing = max(least - prices.size, 0)
  claim excess(topped_up(prices, least, added), bar)
    == excess(prices, bar) + missing * max(added - bar, 0)
}

proof fn excesses_compare(dish: Dish, group: Group, span: Span, order: Order, bar: Int) {
  require span.covers(order)

  spec sure = sure_prices(dish, group, span)
  spec chosen = chosen_prices(dish, group, order)
  spec added = max(cheapest_open_price(dish, group, span) - bar, 0)
  claim excess(chosen, bar) >= excess(sure, bar) + (chosen.size - sure.size) * added

  prove sure.sum(price => max(price - bar, 0) - added)
    == group.options.sum(option => if span.sure.has(option.id) {
      max(lowest_price(option, dish.partners(group), span) - bar, 0) - added
    } else {
      0
    })

  prove chosen.sum(price => max(price - bar, 0) - added)
    == group.options.sum(option => if order.has(option.id) {
      max(unit_price(option, dish.partners(group), order) - bar, 0) - added
    } else {
      0
    })

  prove sure.sum(price => max(price - bar, 0) - added)
    <= chosen.sum(price => max(price - bar, 0) - added)
  excess_of_differences(sure, bar, added)
  excess_of_differences(chosen, bar, added)
}

proof fn excess_of_differences(prices: [Cents], bar: Int, base: Int) {
  claim prices.sum(price => max(price - bar, 0) - base) == excess(prices, bar) - prices.size * base
}

// Each paid option costs at most the bar and its own excess. If the bar is the price of the
// cheapest paid one, that's exact. This lets two lists be compared without lining up their sorted
// items.
proof fn paid_by_bar(prices: [Cents], free: Count, bar: Int) {
  require free < prices.size <= max_portions

  spec estimate = (prices.size - free) * bar + excess(prices, bar)
  claim charge(:cheapest_free(free), prices) <= estimate
  claim if bar == prices.sorted()[free] { charge(:cheapest_free(free), prices) == estimate }

  sorted = prices.sorted()
  paid = sorted[free..]
  prove excess(sorted, bar) == excess(sorted[..free], bar) + excess(paid, bar)
  sum_of_differences(paid, bar)
  prove paid.sum(price => price - bar) <= excess(paid, bar)
  if bar == sorted[free] { prove excess(sorted[..free], bar) == 0 }
}
