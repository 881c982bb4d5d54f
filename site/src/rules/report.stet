// What the page says about a dish as a whole: its starting price, and which options are dead.
import ./dish { Dish, Option }
import ./order { OptionId, Order }
import ./pricing { total }
import ./search {
  Answer, Budget, Quote, can_complete, cheapest_with, full_budget, is_small, steps_needed,
  steps_per_option,
}

// An option, and the cheapest order that has it.
pub data Standing { option: Option, answer: Answer }

pub data Report { start: Answer, standings: List<Standing> }

// The steps that it takes to settle the starting price, and then each of `options`.
spec fn steps_to_report(dish: Dish, options: [Option]) -> Int {
  steps_needed(dish, Order.empty())
    + options.sum(option => steps_needed(dish, Order.of([option.id])))
}

pub fn report(dish: Dish) -> Report {
  claim terminates
  claim never panics except ["deep recursion"]

  claim result.start.is_true_of(dish, Order.empty())
  claim result.standings.map(standing => standing.option) == dish.options()
  claim every standing in result.standings {
    standing.answer.is_true_of(dish, Order.of([standing.option.id]))
  }

  // The advertised price belongs to an order that can be placed, and no order costs less.
  claim if result.start is :cheapest(quote) {
    dish.accepts(quote.order)
      and total(dish, quote.order) == quote.price
      and every order: Order { not dish.accepts(order) or total(dish, order) >= quote.price }
  }

  // An option that's reported as dead is in no order that can be placed.
  claim every standing in result.standings {
    if standing.answer is :impossible {
      every order: Order { not (dish.accepts(order) and order.has(standing.option.id)) }
    }
  }

  // It gives up on nothing until a whole budget has gone on searching, from the top down.
  claim (result.start is :unsettled) == (steps_needed(dish, Order.empty()) > full_budget)
  claim every at, standing in result.standings {
    if standing.answer is :unsettled {
      steps_to_report(dish, dish.options()[..at + 1]) > full_budget
    }
  }

  // An option that's easy to settle is settled, whatever is above it.
  claim every standing in result.standings {
    if standing.answer is :unsettled {
      steps_needed(dish, Order.of([standing.option.id])) > steps_per_option
    }
  }

  claim if is_small(dish) { result.is_settled() }

  var budget = Budget(), standings = List<Standing>()
  start = cheapest_with(dish, Order.empty(), edit budget)
  options = dish.options()
  for at, option in options {
    invariant budget.steps >= full_budget - steps_to_report(dish, options[..at])
    invariant if is_small(dish) { budget.steps >= full_budget - 1024 * (at + 1) }

    budget.top_up_to(steps_per_option)
    standings.push(Standing {
      option,
      answer: cheapest_with(dish, Order.of([option.id]), edit budget),
    })
  }

  Report { start, standings }
}

// The options that are meant to be on sale, but that nobody can order.
pub fn Report.dead_options(self) -> List<Option> {
  claim every option in result {
    any standing in @standings { standing.option == option and standing.answer is :impossible }
  }

  claim every option in result { not option.is_sold_out }
  claim every standing in @standings {
    if standing.answer is :impossible { standing.option.is_sold_out or result.has(standing.option) }
  }

  dead = @standings.filter(
    standing => standing.answer is :impossible and not standing.option.is_sold_out
  )
  dead.map(standing => standing.option)
}

pub fn Report.dead_ids(self) -> List<OptionId> { @dead_options().map(option => option.id) }

pub fn Report.is_settled(self) -> Bool {
  @start is not :unsettled and @standings.all(standing => standing.answer is not :unsettled)
}

// The findings list only options that nobody can order. Unless they warn that the dish is too
// tangled, they list every one, so "No dead options" is true.
pub proof fn findings_are_true(dish: Dish, option: Option) {
  require dish.options().has(option)

  spec found = report(dish)
  spec is_dead = not option.is_sold_out and not can_complete(dish, Order.of([option.id]))
  claim if found.dead_options().has(option) { is_dead }
  claim if found.is_settled() and is_dead { found.dead_options().has(option) }
  claim if found.is_settled() {
    (found.start is :cheapest(_)) == can_complete(dish, Order.empty())
  }
}

// The lower price that someone would advertise if they overlooked the clauses, if there is one.
pub fn misleading_start(dish: Dish, honest_price: Int) -> Quote? {
  claim if result is some(quote) {
    Dish { ..dish, clauses: [] }.accepts(quote.order)
      and quote.price == total(dish, quote.order)
      and quote.price < honest_price
  }

  var budget = Budget()
  quote = try cheapest_with(Dish { ..dish, clauses: [] }, Order.empty(), edit budget).quote()
  if quote.price < honest_price { quote } else { none }
}
