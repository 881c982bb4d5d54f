// Why no order is below its span's floor. None of this runs.
part of price_floor

proof fn floors_add_up(dish: Dish, span: Span, order: Order) {
  require span.covers(order) and dish.is_satisfied_by(order)

  claim dish.groups.sum(group => group_floor(dish, group, span))
    <= dish.groups.sum(group => group_charge(dish, group, order))

  prove every group in dish.groups {
    group_floor(dish, group, span) <= group_charge(dish, group, order)
  } by {
    group_is_above_floor(dish, group, span, order)
  }
}

proof fn group_is_above_floor(dish: Dish, group: Group, span: Span, order: Order) {
  require span.covers(order) and dish.is_satisfied_by(order) and dish.groups.has(group)

  claim group_floor(dish, group, span) <= group_charge(dish, group, order)
}
