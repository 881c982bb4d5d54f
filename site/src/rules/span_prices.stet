// The least that each of a group's portions can cost in a span. The search's guess and its floor
// both start from these.
import ./dish { Dish, Group, Option }
import ./money { Cents }
import ./order { Order }
import ./pricing {
  Serving, is_cheapest_first, per_portion, portions_stay_sorted, sum_per_portion, unit_price,
}
import ./span { Span }

// The least that an option can cost, whichever of its partners turn out to be chosen.
pub fn lowest_price(option: Option, partners: [Option], span: Span) -> Cents {
  claim every order: Order {
    not span.covers(order) or result <= unit_price(option, partners, order)
  }

  var lowest = unit_price(option, partners, span.sure)
  if partners.any(partner => span.sure.has(partner.id)) { return lowest }

  for partner in partners {
    if span.allowed.has(partner.id) { lowest = min(lowest, option.price_with(partner.id)) }
  }

  lowest
}

fn sure_servings(dish: Dish, group: Group, span: Span) -> List<Serving> {
  sure = group.options.filter(option => span.sure.has(option.id))
  sure.map(option => Serving {
    id: option.id,
    portions: span.sure.portions(option.id),
    price: lowest_price(option, dish.partners(group), span),
  })
}

pub fn sure_prices(dish: Dish, group: Group, span: Span) -> List<Cents> {
  per_portion(sure_servings(dish, group, span))
}

// The group's open portions, from the cheapest up.
pub fn open_servings(dish: Dish, group: Group, span: Span) -> List<Serving> {
  open_in_menu_order(dish, group, span).sorted_by(serving => serving.price)
}

fn open_in_menu_order(dish: Dish, group: Group, span: Span) -> List<Serving> {
  partners = dish.partners(group)
  open = group.options.filter(option => span.is_open(option.id))
  open.map(option => Serving {
    id: option.id,
    portions: span.open_portions(option.id),
    price: lowest_price(option, partners, span),
  })
}

pub fn open_prices(dish: Dish, group: Group, span: Span) -> List<Cents> {
  claim is_cheapest_first(result)

  servings = open_servings(dish, group, span)
  proof portions_stay_sorted(servings)
  per_portion(servings)
}

// A sum over the sure prices, or over the open ones, is one over the group's options.
pub proof fn sum_of_sure(dish: Dish, group: Group, span: Span, f: fn(Cents) -> Int) {
  claim sure_prices(dish, group, span).sum(f) == group.options.sum(
    option => span.sure.portions(option.id) * f(lowest_price(option, dish.partners(group), span))
  )

  sum_per_portion(sure_servings(dish, group, span), f)
}

pub proof fn sum_of_open(dish: Dish, group: Group, span: Span, f: fn(Cents) -> Int) {
  claim open_prices(dish, group, span).sum(f) == group.options.sum(
    option => span.open_portions(option.id) * f(lowest_price(option, dish.partners(group), span))
  )

  servings = open_in_menu_order(dish, group, span)
  sorted = open_servings(dish, group, span)
  sum_per_portion(sorted, f)
  permutation_sum(sorted, servings, serving => serving.portions * f(serving.price))
  prove servings.sum(serving => serving.portions * f(serving.price))
    == group.options.sum(option => if span.is_open(option.id) {
      span.open_portions(option.id) * f(lowest_price(option, dish.partners(group), span))
    } else {
      0
    })
}
