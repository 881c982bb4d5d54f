// A span stands for many orders at once, so that the search can rule them all out together.
import ./dish { Demand, Dish, Group, Limits }
import ./order { OptionId, Order }

// The orders that have everything in `sure`, and nothing that isn't in `allowed`.
pub data Span { sure: Order, allowed: Order }

pub spec fn Span.covers(self, order: Order) -> Bool {
  @sure.is_within(order) and order.is_within(@allowed)
}

// An open option is one that the search hasn't yet decided.
pub fn Span.is_open(self, id: OptionId) -> Bool { @allowed.has(id) and not @sure.has(id) }

pub fn Span.having(self, id: OptionId) -> Span { Span { ..self, sure: @sure.plus(id) } }

pub fn Span.lacking(self, id: OptionId) -> Span { Span { ..self, allowed: @allowed.minus(id) } }

// Whether some rule is broken by every order in the span. It may miss that, but is never wrong.
pub fn Span.is_hopeless(self, dish: Dish) -> Bool {
  claim if result {
    every order: Order { not (@covers(order) and dish.is_satisfied_by(order)) }
  }

  dish.groups.any(group => @must_exceed(group, group.limits))
    or dish.clauses.any(
      clause => clause.applies_to(@sure) and @must_fail(clause.demand, dish.groups)
    )
}

fn Span.must_exceed(self, group: Group, limits: Limits) -> Bool {
  claim if result {
    every order: Order { not (@covers(order) and limits.allow(group.count_in(order))) }
  }

  group.count_in(@sure) > limits.most or group.count_in(@allowed) < limits.least
}

fn Span.must_fail(self, demand: Demand, groups: [Group]) -> Bool {
  match demand {
    :one_of(ids) => not @allowed.has_any(ids)
    :none_of(ids) => @sure.has_any(ids)
    :limit(id, limits) => groups.any(group => group.id == id and @must_exceed(group, limits))
  }
}

pub proof fn count_is_between(span: Span, group: Group, order: Order) {
  require span.covers(order)

  claim group.count_in(span.sure) <= group.count_in(order) <= group.count_in(span.allowed)
}
