// Facts about prices and charges, on which the search's proofs and the receipt's rest. None of this
// runs.
part of pricing

pub spec fn is_cheapest_first(prices: [Cents]) -> Bool {
  every later in 0..prices.size {
    every earlier in 0..later { prices[earlier] <= prices[later] }
  }
}

pub proof fn portions_stay_sorted(servings: [Serving]) {
  require servings.size <= max_options
  require is_cheapest_first(servings.map(serving => serving.price))

  claim is_cheapest_first(per_portion(servings))
  claim every price in per_portion(servings) { price <= servings[servings.size - 1].price }

  if servings.size > 0 {
    (rest, last) = (servings[..servings.size - 1], servings[servings.size - 1])
    portions_stay_sorted(rest)

    // The last serving's portions go at the end, and none before them is dearer.
    prove per_portion(servings) == per_portion(rest) + List.filled(last.portions, last.price)
  }
}

pub proof fn sum_per_portion(servings: [Serving], f: fn(Cents) -> Int) {
  require servings.size <= max_options

  claim per_portion(servings).sum(f) == servings.sum(serving => serving.portions * f(serving.price))
}

pub proof fn each_portion_has_a_price(dish: Dish, group: Group, order: Order) {
  claim chosen_prices(dish, group, order).size == group.count_in(order)

  sum_per_portion(chosen_servings(dish, group, order), price => 1)
}

// A sum over the prices of a group's chosen portions is one over its options.
pub proof fn sum_of_chosen(dish: Dish, group: Group, order: Order, f: fn(Cents) -> Int) {
  claim chosen_prices(dish, group, order).sum(f) == group.options.sum(
    option => order.portions(option.id) * f(unit_price(option, dish.partners(group), order))
  )

  sum_per_portion(chosen_servings(dish, group, order), f)
}

// How much of the prices stands above a bar.
pub spec fn excess(prices: [Cents], bar: Int) -> Int { prices.sum(price => max(price - bar, 0)) }

// Except by an average, prices that are no more in number, and stand no higher above any bar, are
// charged no more.
pub proof fn charges_compare(pricing: Pricing, lower: [Cents], higher: [Cents]) {
  require pricing is not :average and lower.size <= higher.size <= max_portions
  require every bar in 0..=max_cents { excess(lower, bar) <= excess(higher, bar) }

  claim charge(pricing, lower) <= charge(pricing, higher)

  match pricing {
    :each | :average => prove excess(lower, 0) <= excess(higher, 0)
    :dearest => {
      bar = higher.max() else 0
      prove excess(higher, bar) == 0
    }
    :cheapest_free(count) => if lower.size > count {
      bar = higher.sorted()[count]
      prove excess(lower, bar) <= excess(higher, bar)
      paid_by_bar(lower, count, bar)
      paid_by_bar(higher, count, bar)
      prove (lower.size - count) * bar <= (higher.size - count) * bar
    }
  }
}

// Each paid portion costs at most the bar and its own excess. If the bar is the price of the
// cheapest paid one, that's exact. This lets two lists be compared without lining up their sorted
// items.
proof fn paid_by_bar(prices: [Cents], free: dish.Count, bar: Int) {
  require free < prices.size <= max_portions

  spec estimate = (prices.size - free) * bar + excess(prices, bar)
  claim charge(:cheapest_free(free), prices) <= estimate
  claim if bar == prices.sorted()[free] { charge(:cheapest_free(free), prices) == estimate }

  sorted = prices.sorted()
  paid = sorted[free..]
  prove excess(sorted, bar) == excess(sorted[..free], bar) + excess(paid, bar)
  sum_of_differences(paid, bar)
  prove paid.sum(price => price - bar) <= excess(paid, bar)
  if bar == sorted[free] { prove excess(sorted[..free], bar) == 0 }
}

proof fn sum_of_differences(prices: [Cents], base: Int) {
  claim prices.sum(price => price - base) == prices.sum() - prices.size * base
}
