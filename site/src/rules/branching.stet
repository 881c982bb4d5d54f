// Which option the search should decide next. A poor choice here makes the search slow, but can't
// make it wrong.
import ./dish { Dish, Group }
import ./order { OptionId, max_options }
import ./price_floor { lowest_price }
import ./pricing { group_charge }
import ./span { Span }

// Something that's still to be settled, by adding `missing` of the candidates.
type Question { missing: Int, candidates: List<OptionId> }

// Returns an open option, or none if the span is down to one order.
pub fn next_option(dish: Dish, span: Span) -> OptionId? {
  claim if result is some(id) { span.is_open(id) } else { span.allowed.is_within(span.sure) }

  if suggestion(dish, span) is some(id) and span.is_open(id) { return id }
  for id in 0..max_options {
    if span.is_open(id) { return id }
  }

  none
}

// The question with the fewest answers goes first, since it's the quickest to show a dead end.
fn suggestion(dish: Dish, span: Span) -> OptionId? {
  var questions = unmet_needs(dish, span)
  for group in dish.groups {
    questions.extend(open_partners(group, span))
    if worth_adding(dish, group, span) is some(question) { questions.push(question) }
  }

  questions.retain(question => not question.candidates.is_empty())
  narrowest = try questions.min_by(question => (question.missing, question.candidates.size))
  narrowest.candidates.first()
}

// The clauses that still need one of their options.
fn unmet_needs(dish: Dish, span: Span) -> List<Question> {
  var questions = List<Question>()
  for clause in dish.clauses {
    if clause.demand is :one_of(ids)
        and clause.applies_to(span.sure)
        and not span.sure.has_any(ids) {
      questions.push(Question { missing: 1, candidates: ids.filter(id => span.is_open(id)) })
    }
  }

  questions
}

// The partners that could still change the price of an option that's chosen.
fn open_partners(group: Group, span: Span) -> List<Question> {
  var questions = List<Question>()
  for option in group.options {
    if not span.sure.has(option.id) { continue }
    partners = option.special_prices.map(special => special.partner)
    if not span.sure.has_any(partners) {
      questions.push(Question { missing: 1, candidates: partners.filter(id => span.is_open(id)) })
    }
  }

  questions
}

// The options that would bring the group up to its minimum, or bring its average down.
fn worth_adding(dish: Dish, group: Group, span: Span) -> Question? {
  (least, most) = dish.limits_given(group, span.sure)
  count = group.count_in(span.sure)
  if count < least {
    return Question {
      missing: least - count,
      candidates: open_options_below(Int.max_value(), group, span),
    }
  }

  if group.pricing is not :average or count >= most { return none }
  Question {
    missing: 1,
    candidates: open_options_below(group_charge(group, span.sure), group, span),
  }
}

// The cheapest come first, so that the first order to be found is usually the best.
fn open_options_below(ceiling: Int, group: Group, span: Span) -> List<OptionId> {
  var priced = List<(Int, OptionId)>()
  for option in group.options {
    if not span.is_open(option.id) { continue }
    price = lowest_price(option, span)
    if price < ceiling { priced.push((price, option.id)) }
  }

  priced.sort_by(entry => entry.0)
  priced.map(entry => entry.1)
}
