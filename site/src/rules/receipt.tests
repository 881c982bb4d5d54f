import ./model
import ./order { OptionId }

test "the items that aren't waived add up to their group's charge" (seed: u64) {
  dish = model.random_dish(seed)
  for section in sections(dish, Order.of([0, 1, 2, 4, 5, 6, 8])) {
    paid = section.items.filter(item => not item.is_waived).sum(item => item.price)
    shares = if section.pricing is :average { max(section.items.size, 1) } else { 1 }
    expect section.charge == paid / shares
  }
}

// Every proof rests on `accepts` and `total`, so this tries them on more than the cheapest orders.
test "of all the ways to choose, just the model's orders can be placed, at its prices" (seed: u64) {
  for dish in [model.random_dish(seed), model.odd_dish(seed)] {
    var choices: List<List<OptionId>> = [[]]
    for id in 0..9 { choices += choices.map(ids => ids + [id]) }
    placed = choices.filter_map(ids => place(dish, Order.of(ids)).map(found => (ids, found.total)))
    expect placed == model.all_orders(dish)
  }
}

test "with repeats too, just the model's orders can be placed, at its prices" {
  set_time_limit(120s)
  dish = model.repeating_dish(u64(each(0..40)))
  var choices: List<List<OptionId>> = [[]]
  for option in dish.options() {
    // An option that repeats is also tried once too often.
    before = copy choices
    for portions in 1..=if option.up_to == 1 { 1 } else { option.up_to + 1 } {
      choices += before.map(ids => ids + List.filled(portions, option.id))
    }
  }

  placed = choices.filter_map(ids => place(dish, Order.of(ids)).map(found => (ids, found.total)))
  expect placed == model.all_orders(dish)
}

test "an option has at most two lines, and those that aren't waived add up to the charge" (
  seed: u64,
  counts: [u8; 9],
) {
  dish = model.repeating_dish(seed)
  ids = dish.options().flat_map(option => List.filled(counts[option.id] % 5, option.id))
  for section in sections(dish, Order.of(ids)) {
    lines = section.lines()
    expect Set.of(lines.map(line => (line.item.id, line.item.is_waived))).size == lines.size
    paid =
      lines.filter(line => not line.item.is_waived).sum(line => line.portions * line.item.price)
    shares = if section.pricing is :average { max(lines.sum(line => line.portions), 1) } else { 1 }
    expect section.charge == paid / shares
  }
}
