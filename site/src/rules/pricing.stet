// What an order costs.
import ./dish { Dish, Group, Option, Pricing }
import ./money { Cents, max_cents }
import ./order {
  OptionId, Order, Portions, max_options, max_portions, same_options_are_equal, too_many,
}

part price_facts

// The most that one group can add to an order.
pub type Charge = Int where 0 <= it <= max_portions * max_cents

// An option has a price with each of its group's partners. If the order has several of those, the
// dearest price applies, and if it has none, the usual one does.
pub fn unit_price(option: Option, partners: [Option], order: Order) -> Cents {
  claim every partner in partners {
    not order.has(partner.id) or result >= option.price_with(partner.id)
  }

  claim if partners.any(partner => order.has(partner.id)) {
    any partner in partners {
      order.has(partner.id) and result == option.price_with(partner.id)
    }
  } else {
    result == option.price
  }

  var dearest: Cents? = none
  for at, partner in partners {
    invariant every seen in partners[..at] {
      not order.has(seen.id) or (dearest is some(price) and price >= option.price_with(seen.id))
    }

    if order.has(partner.id) { dearest = max(dearest else 0, option.price_with(partner.id)) }
  }

  dearest else option.price
}

// Some portions of one option, and the price of each.
pub data Serving { id: OptionId, portions: Portions, price: Cents }

pub fn per_portion(servings: [Serving]) -> List<Cents> {
  require servings.size <= max_options

  var prices = List<Cents>()
  for serving in servings { prices.grow_by(serving.portions, serving.price) }

  prices
}

pub fn chosen_servings(dish: Dish, group: Group, order: Order) -> List<Serving> {
  chosen = group.options.filter(option => order.has(option.id))
  chosen.map(option => Serving {
    id: option.id,
    portions: order.portions(option.id),
    price: unit_price(option, dish.partners(group), order),
  })
}

// The prices of the group's chosen portions, in the order of the menu.
pub fn chosen_prices(dish: Dish, group: Group, order: Order) -> List<Cents> {
  per_portion(chosen_servings(dish, group, order))
}

// Whether each price is in one of the two lists, and none in `lower` is above any in `upper`.
spec fn splits_by_price(prices: [Cents], lower: [Cents], upper: [Cents]) -> Bool {
  is_permutation(lower + upper, prices) and every low in lower {
    every high in upper { low <= high }
  }
}

// What a group charges for portions that have these prices. An average is rounded down.
pub fn charge(pricing: Pricing, prices: [Cents]) -> Charge {
  require prices.size <= max_portions

  claim if pricing is :each { result == prices.sum() }
  claim if pricing is :dearest {
    every price in prices { result >= price }
  }

  claim if pricing is :average and not prices.is_empty() {
    result * prices.size <= prices.sum() < (result + 1) * prices.size
  }

  // No way of pricing makes the customer pay more than for each option in full.
  claim result <= prices.sum()

  // Two halves never cost more than the dearer whole, or less than the cheaper one.
  claim if pricing is :dearest | :average and not prices.is_empty() {
    (any price in prices { result <= price }) and (any price in prices { result >= price })
  }

  // Free options are really free.
  claim if pricing is :cheapest_free(count) and prices.size <= count { result == 0 }

  // Beyond that, just `count` of them are free, and those are the cheapest. The rest cost in full.
  claim if pricing is :cheapest_free(count) and prices.size > count {
    any free: List<Cents> {
      any paid: List<Cents> {
        splits_by_price(prices, free, paid) and free.size == count and result == paid.sum()
      }
    }
  }

  // So a fourth topping is never given away: the dearest one, at least, is paid for.
  claim if pricing is :cheapest_free(count) and prices.size > count {
    every price in prices { result >= price }
  }

  match pricing {
    :each => prices.sum()
    :dearest => prices.max() else 0
    :average => if prices.is_empty() { 0 } else { prices.sum() / prices.size }
    :cheapest_free(count) => {
      paid = prices.sorted()[min(count, prices.size)..]
      prove paid.is_empty() or paid[paid.size - 1] <= paid.sum()
      paid.sum()
    }
  }
}

pub fn group_charge(dish: Dish, group: Group, order: Order) -> Charge {
  charge(group.pricing, chosen_prices(dish, group, order))
}

pub fn total(dish: Dish, order: Order) -> Int {
  claim result >= dish.base_price

  dish.base_price + dish.groups.sum(group => group_charge(dish, group, order))
}

// Choosing the same portions in another order gives the same price.
pub proof fn price_ignores_sequence(dish: Dish, first: [OptionId], second: [OptionId]) {
  require is_permutation(first, second)

  claim total(dish, Order.of(first)) == total(dish, Order.of(second))

  // The two orders are one value, so no function of an order could tell them apart.
  same_options_are_equal(Order.of(first), Order.of(second))
}
