// A span stands for many orders at once, so that the search can rule them all out together.
import ./dish { Demand, Dish, Group, Limits }
import ./order { OptionId, Order, Portions }

// The orders that have every portion in `sure`, and none that isn't in `allowed`.
pub data Span { sure: Order, allowed: Order }

pub spec fn Span.covers(self, order: Order) -> Bool {
  @sure.is_within(order) and order.is_within(@allowed)
}

// An open option has portions that the search hasn't yet decided.
pub fn Span.is_open(self, id: OptionId) -> Bool { @sure.portions(id) < @allowed.portions(id) }

pub fn Span.open_portions(self, id: OptionId) -> Portions {
  max(@allowed.portions(id) - @sure.portions(id), 0)
}

// The orders that have more of the option than is sure.
pub fn Span.having(self, id: OptionId) -> Span { Span { ..self, sure: @sure.plus(id) } }

// The orders that have no more of it.
pub fn Span.lacking(self, id: OptionId) -> Span {
  Span { ..self, allowed: @allowed.with_portions(id, @sure.portions(id)) }
}

// Whether this span is part of `wide`, and lacks only orders that break a rule.
pub spec fn Span.narrows(self, wide: Span, dish: Dish) -> Bool {
  @sure == wide.sure
    and @allowed.is_within(wide.allowed)
    and (not wide.sure.is_within(wide.allowed) or @sure.is_within(@allowed))
    and every order: Order {
      not (wide.covers(order) and dish.is_satisfied_by(order)) or @covers(order)
    }
}

// The same span without the open portions that are plainly ruled out: those in a full group, those
// that a sure option never comes with or isn't sold with, and those whose own clause can't be kept.
pub fn Span.narrowed(self, dish: Dish) -> Span {
  claim result.narrows(self, dish)

  var span = copy self
  for group in dish.groups {
    invariant span.narrows(self, dish)

    span = span.closing_if_full(group, group.limits).closing_dashed(dish, group)
  }

  for clause in dish.clauses {
    invariant span.narrows(self, dish)

    if not clause.applies_to(@sure) { continue }
    match clause.demand {
      :one_of(_) => {}
      :none_of(ids) => span = span.closing(ids)
      :limit(id, limits) => if dish.group(id) is some(group) {
        span = span.closing_if_full(group, limits)
      }
    }
  }

  for clause in dish.clauses {
    invariant span.narrows(self, dish)

    if clause.is_on and span.must_fail(clause.demand, dish.groups) {
      span = span.closing(clause.subjects)
    }
  }

  span
}

fn Span.closing_if_full(take self, group: Group, limits: Limits) -> Span {
  claim every order: Order {
    if (old self).covers(order) and limits.allow(group.count_in(order)) { result.covers(order) }
  }

  if group.count_in(@sure) < limits.most { return self }
  @closing(group.options.map(option => option.id))
}

// A dash works both ways: a sure partner closes the option, and a sure option closes the partner.
fn Span.closing_dashed(take self, dish: Dish, group: Group) -> Span {
  proved require dish.groups.has(group)
  claim result.narrows(old self, dish)

  for option in group.options {
    invariant @narrows(old self, dish)

    if option.not_sold_with.is_empty() { continue }
    if @sure.has(option.id) { self = @closing(option.not_sold_with) }
    if @sure.has_any(option.not_sold_with) { self = @closing([option.id]) }
  }

  self
}

// Takes out the open portions of `ids`.
pub fn Span.closing(take self, ids: [OptionId]) -> Span {
  claim result.sure == old @sure
  claim every id: OptionId {
    result.allowed.portions(id)
      == if ids.has(id) and (old self).is_open(id) {
        (old self).sure.portions(id)
      } else {
        (old self).allowed.portions(id)
      }
  }

  for id in ids {
    if @is_open(id) { @allowed = @allowed.with_portions(id, @sure.portions(id)) }
  }

  self
}

// Whether some rule is broken by every order in the span. It may miss that, but is never wrong.
pub fn Span.is_hopeless(self, dish: Dish) -> Bool {
  claim if result {
    every order: Order { not (@covers(order) and dish.is_satisfied_by(order)) }
  }

  dish.groups.any(group => @must_break_limits(group, group.limits))
    or not dish.keeps_dashes(@sure)
    or dish.clauses.any(
      clause => clause.applies_to(@sure)
        and (@must_fail(clause.demand, dish.groups) or @crosses_a_limit(clause.demand, dish))
    )
}

// Limits that could each be kept may still have no count in common.
fn Span.crosses_a_limit(self, demand: Demand, dish: Dish) -> Bool {
  :limit(id, _) = demand else return false
  group = dish.group(id) else return false
  (least, most) = dish.limits_given(group, @sure)
  least > most
}

// Whether the group has too many portions already, or can't get enough.
fn Span.must_break_limits(self, group: Group, limits: Limits) -> Bool {
  claim if result {
    every order: Order { not (@covers(order) and limits.allow(group.count_in(order))) }
  }

  group.count_in(@sure) > limits.most or group.count_in(@allowed) < limits.least
}

fn Span.must_fail(self, demand: Demand, groups: [Group]) -> Bool {
  match demand {
    :one_of(ids) => not @allowed.has_any(ids)
    :none_of(ids) => @sure.has_any(ids)
    :limit(id, limits) => groups.any(group => group.id == id and @must_break_limits(group, limits))
  }
}

pub proof fn count_is_between(span: Span, group: Group, order: Order) {
  require span.covers(order)

  claim group.count_in(span.sure) <= group.count_in(order) <= group.count_in(span.allowed)
}
