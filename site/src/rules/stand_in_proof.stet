// Why a swap for a stand-in breaks no rule and costs no more. None of this runs.
part of stand_ins

proof fn outclassed_order_is_matched(
  dish: Dish,
  span: Span,
  id: OptionId,
  other: OptionId,
  order: Order,
) {
  require other != id and span.is_open(id) and can_stand_in(dish, span, id, other)
  require span.covers(order) and dish.is_satisfied_by(order)
  require order.portions(id) == span.sure.portions(id)
  require order.portions(other) > span.sure.portions(other)

  claim has_one_as_cheap(dish, span.having(id), order)

  swapped = order.minus(other).plus(id)
  prove is_swap(order, swapped, id, other)
  prove span.covers(swapped) and span.having(id).covers(swapped)
  swap_keeps_rules(dish, span, id, other, order, swapped)
  prove every group in dish.groups {
    group_charge(dish, group, swapped) <= group_charge(dish, group, order)
  } by {
    swap_is_charged_no_more(dish, group, span, id, other, order, swapped)
  }

  prove total(dish, swapped) <= total(dish, order)
}

// Whether `swapped` is `order` with a portion of `id` in place of one of `other`.
spec fn is_swap(order: Order, swapped: Order, id: OptionId, other: OptionId) -> Bool {
  id != other and every seen: OptionId {
    swapped.portions(seen)
      == order.portions(seen) + if seen == id { 1 } else if seen == other { -1 } else { 0 }
  }
}

proof fn swap_keeps_rules(
  dish: Dish,
  span: Span,
  id: OptionId,
  other: OptionId,
  order: Order,
  swapped: Order,
) {
  require is_swap(order, swapped, id, other) and can_stand_in(dish, span, id, other)
  require span.covers(swapped) and dish.is_satisfied_by(order)

  claim dish.is_satisfied_by(swapped)

  prove every group in dish.groups { group.count_in(swapped) == group.count_in(order) } by {
    swap_moves_one_term(group, id, other, order, swapped, option => 1)
  }
}

proof fn swap_moves_one_term(
  group: Group,
  id: OptionId,
  other: OptionId,
  order: Order,
  swapped: Order,
  f: fn(Option) -> Int,
) {
  require is_swap(order, swapped, id, other)

  claim group.options.sum(option => swapped.portions(option.id) * f(option))
    == group.options.sum(option => order.portions(option.id) * f(option))
      + places_of(group, id).sum(f)
      - places_of(group, other).sum(f)
}

proof fn swap_is_charged_no_more(
  dish: Dish,
  group: Group,
  span: Span,
  id: OptionId,
  other: OptionId,
  order: Order,
  swapped: Order,
) {
  require is_swap(order, swapped, id, other) and span.covers(order)
  require allows_swap(group, dish.partners(group), span, id, other)

  claim group_charge(dish, group, swapped) <= group_charge(dish, group, order)

  before = chosen_prices(dish, group, order)
  after = chosen_prices(dish, group, swapped)
  each_portion_has_a_price(dish, group, order)
  each_portion_has_a_price(dish, group, swapped)
  swap_moves_one_term(group, id, other, order, swapped, option => 1)
  prove after.size == before.size
  prove every bar: Int { excess(after, bar) <= excess(before, bar) } by {
    swap_lowers_excess(dish, group, span, id, other, order, swapped, bar)
  }

  // An average follows from the sum, which is the excess above nothing.
  if group.pricing is not :average { charges_compare(group.pricing, after, before) }
}

proof fn swap_lowers_excess(
  dish: Dish,
  group: Group,
  span: Span,
  id: OptionId,
  other: OptionId,
  order: Order,
  swapped: Order,
  bar: Int,
) {
  require is_swap(order, swapped, id, other) and span.covers(order)
  require allows_swap(group, dish.partners(group), span, id, other)

  claim excess(chosen_prices(dish, group, swapped), bar)
    <= excess(chosen_prices(dish, group, order), bar)

  partners = dish.partners(group)
  prove every option in group.options {
    unit_price(option, partners, swapped) == unit_price(option, partners, order)
  }

  // Each side is a sum over the options, and the two differ only in the portion that's swapped.
  sum_of_chosen(dish, group, order, price => max(price - bar, 0))
  sum_of_chosen(dish, group, swapped, price => max(price - bar, 0))
  swap_moves_one_term(
    group,
    id,
    other,
    order,
    swapped,
    option => max(unit_price(option, partners, order) - bar, 0),
  )
}
