// How many steps a search needs, so that a claim can say when it may give up. None of this runs.
part of search

// The steps that it takes to find the cheapest order with `picks`, or to show that there's none.
pub spec fn steps_needed(dish: Dish, picks: Order) -> Int {
  claim result >= 0
  claim if is_small(dish) { result < small_dish_steps }

  span = Span { sure: picks, allowed: on_sale(dish) }
  if picks.is_within(span.allowed) { unhurried(none, dish, span).steps } else { 0 }
}

spec data Walk { best: Quote?, steps: Int }

// The walk that `cheapest_below` would take if it had no budget.
spec fn unhurried(best: Quote?, dish: Dish, wide: Span) -> Walk {
  require is_on_menu(dish, wide)
  decreases open_count(dish, wide)
  claim 1 <= result.steps < pow2(open_count(dish, wide) + 1)

  span = wide.narrowed(dish)
  if span.is_hopeless(dish) { return Walk { best, steps: 1 } }
  guess = cheap_guess(dish, span)
  price = total(dish, guess)
  is_better = dish.is_satisfied_by(guess) and not is_at_most(best, price)
  so_far: Quote? = if is_better { Quote { order: guess, price } } else { best }
  if is_at_most(so_far, price_floor(dish, span)) { return Walk { best: so_far, steps: 1 } }

  id = next_option(dish, span, guess) else return Walk { best: so_far, steps: 1 }
  proof deciding_closes_an_option(dish, span, id)
  prove open_count(dish, span) <= open_count(dish, wide)
  having = unhurried(so_far, dish, span.having(id))
  lacking = unhurried(having.best, dish, left_after(dish, span, id))
  prove having.steps < pow2(open_count(dish, wide))
  prove lacking.steps < pow2(open_count(dish, wide))
  Walk { best: lacking.best, steps: 1 + having.steps + lacking.steps }
}

spec fn is_on_menu(dish: Dish, span: Span) -> Bool {
  every id: OptionId {
    not span.allowed.has(id) or dish.sells(id, span.allowed.portions(id))
  }
}

// The portions on the menu that are still to be decided.
spec fn open_count(dish: Dish, span: Span) -> Int {
  dish.options().sum(
    option => max(
      min(span.allowed.portions(option.id), option.up_to) - span.sure.portions(option.id),
      0,
    )
  )
}

proof fn deciding_closes_an_option(dish: Dish, span: Span, id: OptionId) {
  require is_on_menu(dish, span) and span.is_open(id)

  claim open_count(dish, span.having(id)) < open_count(dish, span)
  claim open_count(dish, left_after(dish, span, id)) < open_count(dish, span)
}

// A dish this small is never given up on, whatever its clauses. That doesn't depend on how well the
// search guesses, since there are steps enough to try every order.
pub spec fn is_small(dish: Dish) -> Bool {
  dish.options().sum(option => option.up_to) <= small_dish_portions
}
