// Finds the cheapest order that has some given portions, or shows that there's none. Every figure
// and every disabled option on the page comes from `cheapest_with`.
import ./branching { cheap_guess, next_option }
import ./dish { Dish, Group }
import ./order { OptionId, Order, too_many }
import ./price_floor { price_floor }
import ./pricing { total }
import ./span { Span }
import ./stand_ins { left_after }

part search_steps

pub data Quote { order: Order, price: Int }

// A search that runs out of steps is `unsettled`. It never guesses.
pub type Answer = cheapest(Quote) | impossible | unsettled

// Limits can be combined into puzzles that would take years to solve, so searches share a budget.
pub type Budget { pub readonly steps: Size }

pub const full_budget = 20_000

// An option gets this many steps even after a tangled one above it has used up the budget. For the
// most options that a dish can have, that comes to one more budget.
pub const steps_per_option = 100

// A dish is small if its Up to figures add up to this at most.
pub const small_dish_portions = 9

// A search of a small dish takes fewer steps than this. Each step settles one portion and splits in
// two, so at worst there are 1 + 2 + 4 + … of them, with one doubling for each portion. The
// findings make one search for the starting price and one for each portion, and all those have to
// fit in `full_budget`.
pub const small_dish_steps = 2.pow(small_dish_portions + 1)

pub fn Budget.new(steps: Size = full_budget) -> Budget { Budget { steps } }

pub fn Budget.top_up_to(edit self, steps: Size) { @steps = max(@steps, steps) }

type OutOfSteps {}

// Whether `order` can be placed, and has all of `picks`.
pub spec fn completes(dish: Dish, picks: Order, order: Order) -> Bool {
  picks.is_within(order) and dish.accepts(order)
}

pub spec fn can_complete(dish: Dish, picks: Order) -> Bool {
  any order: Order { completes(dish, picks, order) }
}

// What each answer promises about the ways to complete `picks`.
pub spec fn Answer.is_true_of(self, dish: Dish, picks: Order) -> Bool {
  match self {
    :cheapest(quote) => completes(dish, picks, quote.order)
      and quote.price == total(dish, quote.order)
      and every other: Order {
        not completes(dish, picks, other) or quote.price <= total(dish, other)
      }
    :impossible => every order: Order { not completes(dish, picks, order) }
    :unsettled => true
  }
}

pub fn Answer.quote(self) -> Quote? {
  if self is :cheapest(quote) { quote } else { none }
}

pub fn cheapest_with(dish: Dish, picks: Order, edit budget: Budget) -> Answer {
  claim result.is_true_of(dish, picks)
  claim (result is :unsettled) == (steps_needed(dish, picks) > old budget.steps)
  claim budget.steps == max(old budget.steps - steps_needed(dish, picks), 0)

  span = Span { sure: picks, allowed: on_sale(dish) }
  if not picks.is_within(span.allowed) { return :impossible }

  found = cheapest_below(none, dish, span, edit budget) catch _ { return :unsettled }
  if found is some(quote) { :cheapest(quote) } else { :impossible }
}

// As many portions of each option as are offered.
fn on_sale(dish: Dish) -> Order {
  claim every id: OptionId {
    every portions in 1..=too_many {
      (portions <= result.portions(id)) == dish.sells(id, portions)
    }
  }

  var offered = Order.empty()
  options = dish.options()
  for at, option in options {
    invariant every id: OptionId { not offered.has(id) or dish.sells(id, offered.portions(id)) }
    invariant every seen in options[..at] {
      seen.is_sold_out or seen.up_to <= offered.portions(seen.id)
    }

    if not option.is_sold_out and option.up_to > offered.portions(option.id) {
      offered = offered.with_portions(option.id, option.up_to)
    }
  }

  offered
}

spec fn is_at_most(found: Quote?, price: Int) -> Bool {
  found is some(quote) and quote.price <= price
}

// Returns the cheapest order in the span that beats `best`, or else `best`. Unless a guess settles
// that, it splits the span into the orders that have another portion of one option and those that
// don't, and looks in each. The second half leaves out the options that this one can stand in for.
fn cheapest_below(take best: Quote?, dish: Dish, wide: Span, edit budget: Budget) -> Quote?
    fails OutOfSteps {
  proved require wide.sure.is_within(wide.allowed) and is_on_menu(dish, wide)
  decreases open_count(dish, wide)
  spec walk = unhurried(old best, dish, wide)
  claim fails == (walk.steps > old budget.steps)
  claim budget.steps == max(old budget.steps - walk.steps, 0)
  claim if succeeds { result == walk.best }
  claim if succeeds and result != old best {
    result is some(quote)
      and wide.covers(quote.order)
      and dish.is_satisfied_by(quote.order)
      and quote.price == total(dish, quote.order)
  }

  claim if succeeds and old best is some(rival) { is_at_most(result, rival.price) }
  claim if succeeds {
    every order: Order {
      if wide.covers(order) and dish.is_satisfied_by(order) {
        is_at_most(result, total(dish, order))
      }
    }
  }

  if budget.steps == 0 { fail OutOfSteps {} }
  budget.steps -= 1

  span = wide.narrowed(dish)
  if span.is_hopeless(dish) { return best }
  guess = cheap_guess(dish, span)
  if dish.is_satisfied_by(guess) {
    price = total(dish, guess)
    if best is none or (best is some(rival) and price < rival.price) {
      best = Quote { order: guess, price }
    }
  }

  if best is some(rival) and rival.price <= price_floor(dish, span) { return best }
  id = next_option(dish, span, guess) else return best
  proof deciding_closes_an_option(dish, span, id)
  best = cheapest_below(best, dish, span.having(id), edit budget)
  cheapest_below(best, dish, left_after(dish, span, id), edit budget)
}

// The dish to search when the only question is whether there's an order. With no option priced, a
// search can stop at the first that it finds.
pub fn without_prices(take dish: Dish) -> Dish {
  claim every order: Order { result.accepts(order) == (old dish).accepts(order) }
  claim is_small(result) == is_small(old dish)

  spec before = dish
  for edit group in dish.groups {
    for edit option in group.options { (option.price, option.special_prices) = (0, []) }
  }

  prove every at, group in dish.groups {
    group.options.sum(option => option.up_to)
      == before.groups[at].options.sum(option => option.up_to)
  }

  proof offered_by_group(dish.groups)
  proof offered_by_group(before.groups)
  prove dish.groups.sum(group => group.options.sum(option => option.up_to))
    == before.groups.sum(group => group.options.sum(option => option.up_to))
  dish
}

proof fn offered_by_group(groups: [Group]) {
  claim groups.flat_map(group => group.options).sum(option => option.up_to)
    == groups.sum(group => group.options.sum(option => option.up_to))

  if groups.size > 0 { offered_by_group(groups[..groups.size - 1]) }
}
