// A price that no order in a span can be below. The search skips a span whose floor is no lower
// than an order that it has already found. The nearer a floor is to the truth, the more it skips.
import ./dish { Count, Dish, Group, Option }
import ./money { Cents }
import ./order { Order, max_portions }
import ./pricing { charge, chosen_prices, group_charge, total, unit_price }
import ./span { Span, count_is_between }

part floor_proof

pub fn price_floor(dish: Dish, span: Span) -> Int {
  claim every order: Order {
    if span.covers(order) and dish.is_satisfied_by(order) { result <= total(dish, order) }
  }

  prove every order: Order {
    if span.covers(order) and dish.is_satisfied_by(order) {
      dish.groups.sum(group => group_floor(dish, group, span))
        <= dish.groups.sum(group => group_charge(dish, group, order))
    }
  } by {
    floors_add_up(dish, span, order)
  }

  dish.base_price + dish.groups.sum(group => group_floor(dish, group, span))
}

// The least that an option can cost, whichever of its partners turn out to be chosen.
pub fn lowest_price(option: Option, partners: [Option], span: Span) -> Cents {
  claim every order: Order {
    not span.covers(order) or result <= unit_price(option, partners, order)
  }

  var lowest = unit_price(option, partners, span.sure)
  if partners.any(partner => span.sure.has(partner.id)) { return lowest }

  for partner in partners {
    if span.allowed.has(partner.id) { lowest = min(lowest, option.price_with(partner.id)) }
  }

  lowest
}

pub fn sure_prices(dish: Dish, group: Group, span: Span) -> List<Cents> {
  group.options
    .filter(option => span.sure.has(option.id))
    .flat_map(
      option => List.filled(
        span.sure.portions(option.id),
        lowest_price(option, dish.partners(group), span),
      )
    )
}

// The lowest prices of the group's open portions, from the cheapest up.
fn open_prices(dish: Dish, group: Group, span: Span) -> List<Cents> {
  group.options
    .filter(option => span.is_open(option.id))
    .flat_map(
      option => List.filled(
        span.open_portions(option.id),
        lowest_price(option, dish.partners(group), span),
      )
    )
    .sorted()
}

// It supposes that whatever is still to be added is the cheapest of the open portions.
pub fn group_floor(dish: Dish, group: Group, span: Span) -> Int {
  (least, most) = dish.limits_given(group, span.sure)
  sure = sure_prices(dish, group, span)
  if sure.size >= least and group.pricing is not :average { return charge(group.pricing, sure) }

  open = open_prices(dish, group, span)
  missing = min(max(least - sure.size, 0), open.size)
  at_minimum = sure + open[..missing]
  var floor: Int = charge(group.pricing, at_minimum)
  if group.pricing is not :average { return floor }

  // Cheaper portions bring an average down, for as long as there's room for them.
  var sum: Int = at_minimum.sum()
  for added in missing..min(open.size, most - sure.size) {
    sum += open[added]
    floor = min(floor, sum / (sure.size + added + 1))
  }

  floor
}
