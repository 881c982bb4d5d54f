// A long list is mostly options that no rule tells apart, such as thirty drinks. Once the search
// has tried one of them, it needn't try those that cost as much or more.
import ./dish { Clause, Dish, Group, Option }
import ./order { OptionId, Order }
import ./pricing {
  charges_compare, chosen_prices, each_portion_has_a_price, excess, group_charge, sum_of_chosen,
  total, unit_price,
}
import ./span { Span }

part stand_in_proof

// What's left to search once the orders with more of `id` have been. Any other order that it leaves
// out is no cheaper than one of those.
pub fn left_after(dish: Dish, span: Span, id: OptionId) -> Span {
  proved require span.is_open(id)
  claim result.sure == span.sure
  claim if span.sure.is_within(span.allowed) { span.sure.is_within(result.allowed) }
  claim result.allowed.is_within(span.lacking(id).allowed)
  claim every order: Order {
    if span.covers(order) and dish.is_satisfied_by(order) and not result.covers(order) {
      has_one_as_cheap(dish, span.having(id), order)
    }
  }

  others = outclassed(dish, span, id)
  prove every order: Order {
    every other in others {
      if span.lacking(id).covers(order)
          and dish.is_satisfied_by(order)
          and order.portions(other) > span.sure.portions(other) {
        has_one_as_cheap(dish, span.having(id), order)
      }
    }
  } by {
    outclassed_order_is_matched(dish, span, id, other, order)
  }

  span.lacking(id).closing(others)
}

pub spec fn has_one_as_cheap(dish: Dish, span: Span, order: Order) -> Bool {
  any rival: Order {
    span.covers(rival) and dish.is_satisfied_by(rival) and total(dish, rival) <= total(dish, order)
  }
}

// The open options that `id` can stand in for.
fn outclassed(dish: Dish, span: Span, id: OptionId) -> List<OptionId> {
  claim every other in result { other != id and can_stand_in(dish, span, id, other) }

  at = dish.groups.find_where(group => group.options.any(option => option.id == id)) else return []
  dish.groups[at].options
    .map(option => option.id)
    .filter(other => other != id and span.is_open(other) and can_stand_in(dish, span, id, other))
}

// Whether any order in the span could swap a portion of `other` for one of `id`, and neither break
// a rule nor cost more.
fn can_stand_in(dish: Dish, span: Span, id: OptionId, other: OptionId) -> Bool {
  dish.clauses.all(clause => treats_alike(clause, id, other))
    and dish.groups.all(group => allows_swap(group, dish.partners(group), span, id, other))
}

fn treats_alike(clause: Clause, id: OptionId, other: OptionId) -> Bool {
  if not clause.is_on { return true }
  if clause.subjects.has(id) != clause.subjects.has(other) { return false }
  match clause.demand {
    :one_of(ids) | :none_of(ids) => ids.has(id) == ids.has(other)
    :limit(_, _) => true
  }
}

// Partners are never swapped, since other prices depend on them.
fn allows_swap(
  group: Group,
  partners: [Option],
  span: Span,
  id: OptionId,
  other: OptionId,
) -> Bool {
  if partners.any(partner => partner.id == id or partner.id == other) { return false }
  if group.options.any(option => option.not_sold_with.has(id)) { return false }
  match (places_of(group, id), places_of(group, other)) {
    ([], []) => true
    ([ours], [theirs]) =>
      not span.allowed.has_any(ours.not_sold_with) and is_never_dearer(ours, theirs, partners, span)
    else => false
  }
}

fn places_of(group: Group, id: OptionId) -> List<Option> {
  group.options.filter(option => option.id == id)
}

fn is_never_dearer(option: Option, other: Option, partners: [Option], span: Span) -> Bool {
  claim if result {
    every order: Order {
      not span.covers(order)
        or unit_price(option, partners, order) <= unit_price(other, partners, order)
    }
  }

  (option.price <= other.price or partners.any(partner => span.sure.has(partner.id)))
    and partners.all(
      partner => not span.allowed.has(partner.id)
        or option.price_with(partner.id) <= other.price_with(partner.id)
    )
}
