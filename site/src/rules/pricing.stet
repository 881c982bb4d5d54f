// What an order costs.
import ./dish { Dish, Group, Option, Pricing }
import ./money { Cents, max_cents }
import ./order { OptionId, Order, max_options, same_options_are_equal }

// The most that one group can add to an order.
pub type Charge = Int where 0 <= it <= max_options * max_cents

// An option's special price replaces its usual one. If several apply, the dearest does.
pub fn unit_price(option: Option, order: Order) -> Cents {
  spec specials = option.special_prices
  claim every special in specials { not order.has(special.partner) or result >= special.price }
  claim if specials.any(special => order.has(special.partner)) {
    any special in specials { order.has(special.partner) and result == special.price }
  } else {
    result == option.price
  }

  var dearest: Cents? = none
  for at, special in option.special_prices {
    invariant every seen in specials[..at] {
      not order.has(seen.partner) or (dearest is some(price) and price >= seen.price)
    }

    if order.has(special.partner) { dearest = max(dearest else 0, special.price) }
  }

  dearest else option.price
}

// The prices of the group's chosen options, in the order of the menu.
pub fn chosen_prices(group: Group, order: Order) -> List<Cents> {
  group.options.filter(option => order.has(option.id)).map(option => unit_price(option, order))
}

// Whether each price is in one of the two lists, and none in `lower` is above any in `upper`.
spec fn splits_by_price(prices: [Cents], lower: [Cents], upper: [Cents]) -> Bool {
  is_permutation(lower + upper, prices) and every low in lower {
    every high in upper { low <= high }
  }
}

// What a group charges for options that have these prices. An average is rounded down.
pub fn charge(pricing: Pricing, prices: [Cents]) -> Charge {
  require prices.size <= max_options

  claim if pricing is :each { result == prices.sum() }
  claim if pricing is :dearest {
    every price in prices { result >= price }
  }

  claim if pricing is :average and not prices.is_empty() {
    result * prices.size <= prices.sum() < (result + 1) * prices.size
  }

  // No way of pricing makes the customer pay more than for each option in full.
  claim result <= prices.sum()

  // Two halves never cost more than the dearer whole, or less than the cheaper one.
  claim if pricing is :dearest | :average and not prices.is_empty() {
    (any price in prices { result <= price }) and (any price in prices { result >= price })
  }

  // Free options are really free.
  claim if pricing is :cheapest_free(count) and prices.size <= count { result == 0 }

  // Beyond that, just `count` of them are free, and those are the cheapest. The rest cost in full.
  claim if pricing is :cheapest_free(count) and prices.size > count {
    any free: List<Cents> {
      any paid: List<Cents> {
        splits_by_price(prices, free, paid) and free.size == count and result == paid.sum()
      }
    }
  }

  // So a fourth topping is never given away: the dearest one, at least, is paid for.
  claim if pricing is :cheapest_free(count) and prices.size > count {
    every price in prices { result >= price }
  }

  match pricing {
    :each => prices.sum()
    :dearest => prices.max() else 0
    :average => if prices.is_empty() { 0 } else { prices.sum() / prices.size }
    :cheapest_free(count) => {
      paid = prices.sorted()[min(count, prices.size)..]
      prove paid.is_empty() or paid[paid.size - 1] <= paid.sum()
      paid.sum()
    }
  }
}

pub fn group_charge(group: Group, order: Order) -> Charge {
  charge(group.pricing, chosen_prices(group, order))
}

pub fn total(dish: Dish, order: Order) -> Int {
  claim result >= dish.base_price

  dish.base_price + dish.groups.sum(group => group_charge(group, order))
}

// Choosing the same options in another order gives the same price.
pub proof fn price_ignores_sequence(dish: Dish, first: [OptionId], second: [OptionId]) {
  require is_permutation(first, second)

  claim total(dish, Order.of(first)) == total(dish, Order.of(second))

  // The two orders are one value, so no function of an order could tell them apart.
  same_options_are_equal(Order.of(first), Order.of(second))
}

// No option is sold for less than the editor shows under any partner that's in the order.
pub proof fn no_column_is_undercut(dish: Dish, group: Group, option: Option, order: Order) {
  claim every partner in dish.partners(group) {
    not order.has(partner.id) or unit_price(option, order) >= option.price_with(partner.id)
  }
}
