// What the page says about a dish as a whole: its starting price, which options are dead, and which
// can't be ordered as often as they're offered.
import ./dish { Dish, Option }
import ./order { OptionId, Order, Portions }
import ./pricing { total }
import ./search {
  Answer, Budget, Quote, can_complete, cheapest_with, full_budget, is_small, small_dish_portions,
  small_dish_steps, steps_needed, steps_per_option, without_prices,
}

// An option, and the cheapest order that has it.
pub data Standing { option: Option, answer: Answer }

// The most portions of an option that any order has, or none if that's too tangled to tell.
pub data Reach { option: Option, most: Portions? }

pub data Report { start: Answer, standings: List<Standing>, reaches: List<Reach> }

spec fn Reach.is_true_of(self, dish: Dish) -> Bool {
  if @most is some(most) {
    most <= @option.up_to
      and (most == 0 or can_complete(dish, Order.just(@option.id, most)))
      and (most == @option.up_to or not can_complete(dish, Order.just(@option.id, most + 1)))
  } else {
    true
  }
}

// The steps that it takes to settle the starting price, and then each of `options`.
spec fn steps_to_report(dish: Dish, options: [Option]) -> Int {
  steps_needed(dish, Order.empty())
    + options.sum(option => steps_needed(dish, Order.just(option.id, 1)))
}

// The steps that it takes to try an option twice, three times and so on, as far as `portions`.
spec fn steps_to_repeat(dish: Dish, id: OptionId, portions: Portions) -> Int {
  claim result >= 0
  claim if is_small(dish) { result <= small_dish_steps * max(portions - 1, 0) }

  if portions < 2 { return 0 }
  steps_needed(dish, Order.just(id, portions)) + steps_to_repeat(dish, id, portions - 1)
}

spec fn steps_to_reach(dish: Dish, options: [Option]) -> Int {
  options.sum(option => steps_to_repeat(without_prices(dish), option.id, option.up_to))
}

pub fn report(dish: Dish) -> Report {
  claim terminates
  claim never panics except ["deep recursion"]

  claim result.start.is_true_of(dish, Order.empty())
  claim result.standings.map(standing => standing.option) == dish.options()
  claim every standing in result.standings {
    standing.answer.is_true_of(dish, Order.just(standing.option.id, 1))
  }

  // The advertised price belongs to an order that can be placed, and no order costs less.
  claim if result.start is :cheapest(quote) {
    dish.accepts(quote.order)
      and total(dish, quote.order) == quote.price
      and every order: Order { not dish.accepts(order) or total(dish, order) >= quote.price }
  }

  // An option that's reported as dead is in no order that can be placed.
  claim every standing in result.standings {
    if standing.answer is :impossible {
      every order: Order { not (dish.accepts(order) and order.has(standing.option.id)) }
    }
  }

  // It gives up on nothing until a whole budget has gone on searching, from the top down.
  claim (result.start is :unsettled) == (steps_needed(dish, Order.empty()) > full_budget)
  claim every at, standing in result.standings {
    if standing.answer is :unsettled {
      steps_to_report(dish, dish.options()[..at + 1]) > full_budget
    }
  }

  // An option that's easy to settle is settled, whatever is above it.
  claim every standing in result.standings {
    if standing.answer is :unsettled {
      steps_needed(dish, Order.just(standing.option.id, 1)) > steps_per_option
    }
  }

  claim result.reaches.map(reach => reach.option) == dish.options()
  claim every reach in result.reaches { reach.is_true_of(dish) }

  // What's left of the budget goes on the repeats, from the top down, and the same holds of them.
  claim every at, reach in result.reaches {
    if reach.most is none and result.standings[at].answer is not :unsettled {
      steps_to_report(dish, dish.options()) + steps_to_reach(dish, dish.options()[..at + 1])
          > full_budget
        and steps_to_repeat(without_prices(dish), reach.option.id, reach.option.up_to)
          > steps_per_option
    }
  }

  claim if is_small(dish) { result.is_settled() }

  var budget = Budget(), standings = List<Standing>()
  start = cheapest_with(dish, Order.empty(), edit budget)
  options = dish.options()
  for at, option in options {
    invariant budget.steps >= full_budget - steps_to_report(dish, options[..at])
    invariant if is_small(dish) { budget.steps >= full_budget - small_dish_steps * (at + 1) }

    budget.top_up_to(steps_per_option)
    standings.push(Standing {
      option,
      answer: cheapest_with(dish, Order.just(option.id, 1), edit budget),
    })
  }

  Report { start, standings, reaches: reaches(dish, standings, edit budget) }
}

fn reaches(dish: Dish, standings: [Standing], edit budget: Budget) -> List<Reach> {
  proved require standings.map(standing => standing.option) == dish.options()
  proved require every standing in standings {
    standing.answer.is_true_of(dish, Order.just(standing.option.id, 1))
  }

  claim result.map(reach => reach.option) == dish.options()
  claim every reach in result { reach.is_true_of(dish) }

  // An option's first portion has had its search, so each of the others needs one at most.
  claim if is_small(dish)
      and old budget.steps >= small_dish_steps * (small_dish_portions - standings.size) {
    every at, reach in result { reach.most is not none or standings[at].answer is :unsettled }
  }

  claim every at, reach in result {
    if reach.most is none and standings[at].answer is not :unsettled {
      steps_to_reach(dish, dish.options()[..at + 1]) > old budget.steps
        and steps_to_repeat(without_prices(dish), reach.option.id, reach.option.up_to)
          > steps_per_option
    }
  }

  free = without_prices(dish)
  var found = List<Reach>()
  for at, standing in standings {
    invariant budget.steps >= old budget.steps - steps_to_reach(dish, dish.options()[..at])
    invariant if is_small(dish) {
      steps_to_reach(dish, dish.options()[..at])
        <= small_dish_steps * (dish.options()[..at].sum(option => option.up_to) - at)
    }

    budget.top_up_to(steps_per_option)
    most: Portions? = match standing.answer {
      :cheapest(_) => most_portions(free, standing.option, edit budget)
      :impossible => 0
      :unsettled => none
    }

    found.push(Reach { option: standing.option, most })
  }

  found
}

// The most that an order can have of an option that's known to be in some order.
fn most_portions(dish: Dish, option: Option, edit budget: Budget) -> Portions? {
  spec steps = steps_to_repeat(dish, option.id, option.up_to)
  claim budget.steps >= old budget.steps - steps
  claim if result is some(most) {
    1 <= most <= option.up_to
      and (most == 1 or can_complete(dish, Order.just(option.id, most)))
      and (most == option.up_to or not can_complete(dish, Order.just(option.id, most + 1)))
  } else {
    steps > old budget.steps
  }

  for portions in reverse 2..=option.up_to {
    invariant budget.steps - steps_to_repeat(dish, option.id, portions) >= old budget.steps - steps

    match cheapest_with(dish, Order.just(option.id, portions), edit budget) {
      :cheapest(_) => return portions
      :impossible => {}
      :unsettled => return none
    }
  }

  1
}

// An option that can be ordered, but never as often as it's offered.
pub data Shortfall { option: Option, most: Portions }

pub fn Report.shortfalls(self) -> List<Shortfall> {
  claim every shortfall in result {
    @reaches.has(Reach { option: shortfall.option, most: shortfall.most })
      and 0 < shortfall.most < shortfall.option.up_to
      and not shortfall.option.is_sold_out
  }

  claim every reach in @reaches {
    if reach.most is some(most) and 0 < most < reach.option.up_to and not reach.option.is_sold_out {
      result.has(Shortfall { option: reach.option, most })
    }
  }

  var found = List<Shortfall>()
  for reach in @reaches {
    if reach.most is some(most) and 0 < most < reach.option.up_to and not reach.option.is_sold_out {
      found.push(Shortfall { option: reach.option, most })
    }
  }

  found
}

// The shortfalls of the options that had none in the earlier findings.
pub fn Report.new_shortfalls(self, before: Report) -> List<Shortfall> {
  claim every shortfall: Shortfall {
    result.has(shortfall)
      == (@shortfalls().has(shortfall)
        and not before.shortfalls().any(earlier => earlier.option.id == shortfall.option.id))
  }

  was_short = before.shortfalls().map(shortfall => shortfall.option.id)
  @shortfalls().filter(shortfall => not was_short.has(shortfall.option.id))
}

// The options that are meant to be on sale, but that nobody can order.
pub fn Report.dead_options(self) -> List<Option> {
  claim every option in result {
    any standing in @standings { standing.option == option and standing.answer is :impossible }
  }

  claim every option in result { not option.is_sold_out }
  claim every standing in @standings {
    if standing.answer is :impossible { standing.option.is_sold_out or result.has(standing.option) }
  }

  dead = @standings.filter(
    standing => standing.answer is :impossible and not standing.option.is_sold_out
  )
  dead.map(standing => standing.option)
}

pub fn Report.dead_ids(self) -> List<OptionId> { @dead_options().map(option => option.id) }

pub fn Report.is_settled(self) -> Bool {
  @start is not :unsettled
    and @standings.all(standing => standing.answer is not :unsettled)
    and @reaches.all(reach => reach.most is not none)
}

// The findings list only options that nobody can order. Unless they warn that the dish is too
// tangled, they list every one, so "No dead options" is true.
pub proof fn findings_are_true(dish: Dish, option: Option) {
  require dish.options().has(option)

  spec found = report(dish)
  spec is_dead = not option.is_sold_out and not can_complete(dish, Order.just(option.id, 1))
  claim if found.dead_options().has(option) { is_dead }
  claim if found.is_settled() and is_dead { found.dead_options().has(option) }
  claim if found.is_settled() {
    (found.start is :cheapest(_)) == can_complete(dish, Order.empty())
  }
}

// Where the findings give a figure, some order that can be placed has that many and none has more.
pub proof fn shortfall_is_exact(dish: Dish, shortfall: Shortfall) {
  require report(dish).shortfalls().has(shortfall)

  spec id = shortfall.option.id
  claim dish.options().has(shortfall.option) and not shortfall.option.is_sold_out
  claim 0 < shortfall.most < shortfall.option.up_to
  claim any order: Order { dish.accepts(order) and order.portions(id) == shortfall.most }
  claim every order: Order {
    not dish.accepts(order) or order.portions(id) <= shortfall.most
  }

  prove Reach { option: shortfall.option, most: shortfall.most }.is_true_of(dish)
  prove every order: Order {
    not dish.accepts(order) or not Order.just(id, shortfall.most + 1).is_within(order)
  }
}

// Where they're settled, an option that can be ordered is listed just when no order reaches its Up
// to.
pub proof fn shortfalls_are_all_found(dish: Dish, option: Option) {
  require dish.options().has(option) and report(dish).is_settled()

  claim report(dish).shortfalls().any(shortfall => shortfall.option == option)
    == (not option.is_sold_out
      and can_complete(dish, Order.just(option.id, 1))
      and not can_complete(dish, Order.just(option.id, option.up_to)))

  found = report(dish)
  prove any reach in found.reaches { reach.option == option }
  prove every portions: Portions {
    can_complete(dish, Order.just(option.id, portions)) == any order: Order {
      dish.accepts(order) and order.portions(option.id) >= portions
    }
  }
}

// The lower price that someone would advertise if they overlooked the clauses, if there is one.
pub fn misleading_start(dish: Dish, honest_price: Int) -> Quote? {
  claim if result is some(quote) {
    Dish { ..dish, clauses: [] }.accepts(quote.order)
      and quote.price == total(dish, quote.order)
      and quote.price < honest_price
  }

  var budget = Budget()
  quote = try cheapest_with(Dish { ..dish, clauses: [] }, Order.empty(), edit budget).quote()
  if quote.price < honest_price { quote } else { none }
}
