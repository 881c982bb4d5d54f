// Explains why something can't be ordered. It lifts the dish's rules one at a time, and blames
// those without which the order would be possible.
import ./dish { Dish, GroupId, Limits, is_among }
import ./order { OptionId, Order, max_options }
import ./search {
  Answer, Budget, can_complete, cheapest_with, steps_needed, steps_per_option, without_prices,
}

// One rule of a dish. A clause is known by its position, and an option's dashes count as one rule.
pub type Cause =
  | minimum(GroupId)
  | maximum(GroupId)
  | sold_out(OptionId)
  | dashes(OptionId)
  | clause(Size)

const steps_to_explain = 4000

// Returns rules that together make `picks` impossible, and of which none can be spared. It returns
// none if `picks` can be completed, or if working that out takes too long.
pub fn causes(dish: Dish, picks: Order) -> List<Cause>? {
  var budget = Budget(steps: steps_to_explain), strict = without_prices(dish)
  if cheapest_with(strict, picks, edit budget) is not :impossible { return none }

  var blamed = List<Cause>()
  for rule in rules_of(dish) {
    eased = without_rule(strict, rule)
    match cheapest_with(eased, picks, edit budget) {
      :impossible => strict = eased
      :cheapest(_) => blamed.push(rule)
      :unsettled => return none
    }
  }

  blamed
}

// The groups' limits come first, so they're only blamed when the clauses aren't enough.
fn rules_of(dish: Dish) -> List<Cause> {
  var rules = List<Cause>()
  for group in dish.groups {
    rules.extend([Cause.minimum(group.id), Cause.maximum(group.id)])
  }

  for option in dish.options() {
    if option.is_sold_out { rules.push(:sold_out(option.id)) }
    if not option.not_sold_with.is_empty() { rules.push(:dashes(option.id)) }
  }

  for position in 0..dish.clauses.size { rules.push(:clause(position)) }
  rules
}

fn without_rule(take dish: Dish, rule: Cause) -> Dish {
  if rule is :clause(position) { dish.clauses[position].is_on = false }
  for edit group in dish.groups {
    if rule == :minimum(group.id) { group.limits.least = 0 }
    if rule == :maximum(group.id) { group.limits.most = max_options }
    for edit option in group.options {
      if rule == :sold_out(option.id) { option.is_sold_out = false }
      if rule == :dashes(option.id) { option.not_sold_with.clear() }
    }
  }

  dish
}

// Returns those of the other picks that stand in the way of the portions of `id` in `picks`,
// without any that play no part. There are none if no order at all has that many.
pub fn rivals(dish: Dish, picks: Order, id: OptionId) -> List<OptionId> {
  claim every rival in result { rival != id and picks.has(rival) }

  // So "Not with Ham" is true, and so is "Nobody can order this" when there are none.
  claim if is_among(picks, dish.options()) and not can_complete(dish, picks) {
    not can_complete(dish, picks.only(result).with_portions(id, picks.portions(id)))
  }

  free = without_prices(dish)
  var budget = Budget(steps: steps_to_explain), rest = copy picks, blamed = List<OptionId>()
  options = dish.options()
  for at, option in options {
    invariant can_complete(dish, picks) or not can_complete(dish, rest)
    invariant rest.is_within(picks)
    invariant every seen in options[..at] {
      seen.id == id or not rest.has(seen.id) or blamed.has(seen.id)
    }

    if option.id == id or not picks.has(option.id) { continue }
    if cheapest_with(free, (copy rest).without(option.id), edit budget) is :impossible {
      rest = rest.without(option.id)
    } else {
      blamed.push(option.id)
    }
  }

  blamed
}

// Returns those of the other picks that would each rule those portions out alone, in the order of
// the menu.
pub fn lone_rivals(dish: Dish, picks: Order, id: OptionId) -> List<OptionId> {
  // So "Not with Ham or Corn" is true of each, whatever else is unticked.
  claim every rival in result {
    rival != id and picks.has(rival) and not can_complete(dish, picks.only([id, rival]))
  }

  // None is left out, unless it's hard to tell whether it's in the way.
  claim every option in dish.options() {
    if option.id != id and picks.has(option.id) and not result.has(option.id) {
      can_complete(dish, picks.only([id, option.id]))
        or steps_needed(without_prices(dish), picks.only([id, option.id])) > steps_per_option
    }
  }

  free = without_prices(dish)
  var budget = Budget(steps: steps_to_explain), blamed = List<OptionId>()
  for option in dish.options() {
    if option.id == id or not picks.has(option.id) { continue }
    budget.top_up_to(steps_per_option)
    if cheapest_with(free, picks.only([id, option.id]), edit budget) is :impossible {
      blamed.push(option.id)
    }
  }

  blamed
}
