// Where the search should look next. A poor choice here makes the search slow, but can't make it
// wrong.
import ./dish { Dish, Group }
import ./money { Cents }
import ./order { OptionId, Order, max_options }
import ./pricing { charge, group_charge }
import ./span { Span }
import ./span_prices { lowest_price, open_servings, sure_prices }

// Fills each group as cheaply as it can, with no thought for the others. Often that's the answer.
// Where it isn't, what's wrong with it shows which option is worth deciding.
pub fn cheap_guess(dish: Dish, span: Span) -> Order {
  claim never panics
  claim if span.sure.is_within(span.allowed) { span.covers(result) }

  var guess = copy span.sure
  for id in dish.groups.flat_map(group => worth_adding(dish, group, span)) {
    if guess.portions(id) < span.allowed.portions(id) { guess = guess.plus(id) }
  }

  guess
}

// The portions that would bring the group up to its minimum, or bring its average down.
fn worth_adding(dish: Dish, group: Group, span: Span) -> List<OptionId> {
  (least, most) = dish.limits_given(group, span.sure)
  sure = sure_prices(dish, group, span)
  if sure.size >= least and group.pricing is not :average { return [] }

  // This is their sum, which `charge` is known to work out without overflow.
  var sum: Int = charge(:each, sure), added = List<OptionId>()
  for serving in open_servings(dish, group, span) {
    for _ in 0..serving.portions {
      count = sure.size + added.size
      lowers_average = group.pricing is :average and count < most and serving.price * count < sum
      if count >= least and not lowers_average { return added }
      sum += serving.price
      added.push(serving.id)
    }
  }

  added
}

// Returns an open option, or none if the span is down to one order.
pub fn next_option(dish: Dish, span: Span, guess: Order) -> OptionId? {
  claim never panics
  claim if result is some(id) { span.is_open(id) } else { span.allowed.is_within(span.sure) }

  if suggestion(dish, span, guess) is some(id) and span.is_open(id) { return id }
  for id in 0..max_options {
    if span.is_open(id) { return id }
  }

  none
}

// The doubt with the fewest open options goes first, since it's the quickest to settle. Only an
// option's first portion can settle one. The cheapest is tried first, as it can stand in for most.
fn suggestion(dish: Dish, span: Span, guess: Order) -> OptionId? {
  open = doubts(dish, span, guess)
    .map(ids => ids.filter(id => span.is_open(id) and not span.sure.has(id)))
  narrowest = try open.filter(ids => not ids.is_empty()).min_by(ids => ids.size)
  guessed = narrowest.filter(id => guess.has(id))
  cheapest_of(dish, span, if guessed.is_empty() { narrowest } else { guessed })
}

fn cheapest_of(dish: Dish, span: Span, ids: [OptionId]) -> OptionId? {
  var cheapest: (Cents, OptionId)? = none
  for group in dish.groups {
    for option in group.options {
      if not ids.has(option.id) { continue }
      price = lowest_price(option, dish.partners(group), span)
      if cheapest is none or (cheapest is some((lowest, _)) and price < lowest) {
        cheapest = (price, option.id)
      }
    }
  }

  cheapest?.1
}

// The options that have a part in each clause or dash that the guess breaks, and the partners that
// its charges depend on. Once those are decided, the guess fills each group as cheaply as it can be
// filled. Nothing else is worth deciding, since the search would only meet the same trouble again
// with every topping and every drink.
fn doubts(dish: Dish, span: Span, guess: Order) -> List<List<OptionId>> {
  var found = List<List<OptionId>>()
  for clause in dish.clauses {
    if not clause.applies_to(guess) or clause.demand.is_met(dish.groups, guess) { continue }
    if not clause.applies_to(span.sure) { found.push(clause.subjects) }
    if clause.demand is :one_of(ids) | :none_of(ids) { found.push(ids) }
  }

  for group in dish.groups {
    // Deciding a partner settles a whole column of dashes.
    for option in group.options {
      if option.breaks_a_dash(guess) {
        found.push(option.not_sold_with.filter(id => guess.has(id)))
      }
    }

    if group_charge(dish, group, guess) > 0 {
      found.push(dish.partners(group).map(partner => partner.id))
    }
  }

  found
}
