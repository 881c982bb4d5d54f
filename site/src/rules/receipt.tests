import ./model

test "the items that aren't waived add up to their group's charge" (seed: u64) {
  dish = model.random_dish(seed)
  for section in sections(dish, Order.of([0, 1, 2, 4, 5, 6, 8])) {
    paid = section.items.filter(item => not item.is_waived).sum(item => item.price)
    shares = if section.pricing is :average { max(section.items.size, 1) } else { 1 }
    expect section.charge == paid / shares
  }
}
