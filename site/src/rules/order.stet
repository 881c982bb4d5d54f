// An order says how many portions of each option are chosen, and nothing else. It has no room for
// the order in which they were clicked, so nothing that's worked out from it can depend on that.

// The most options that a dish can have.
pub const max_options = 200

// The most portions of one option that a dish can offer.
pub const max_up_to = 20

// The form has to ask about one portion more than is offered. No dish accepts this many, so the
// count stops here.
pub const too_many = max_up_to + 1

pub const max_portions = max_options * too_many

pub type OptionId = Int where 0 <= it < max_options
pub type Portions = Int where 0 <= it <= too_many

pub type Order { counts: List<Portions> } where counts.size == max_options

pub fn Order.empty() -> Order {
  claim every id: OptionId { result.portions(id) == 0 }

  Order { counts: List.filled(max_options, 0) }
}

// It has a portion for each time that an option is listed.
pub fn Order.of(ids: [OptionId]) -> Order {
  claim every id: OptionId {
    result.portions(id) == min(ids.count(other => other == id), too_many)
  }

  var order = Order.empty()
  for id in ids { order = order.plus(id) }
  order
}

// It has that many portions of one option, and nothing else.
pub fn Order.just(id: OptionId, portions: Portions) -> Order {
  Order.empty().with_portions(id, portions)
}

pub fn Order.portions(self, id: OptionId) -> Portions { @counts[id] }

pub fn Order.has(self, id: OptionId) -> Bool { @counts[id] > 0 }

pub fn Order.has_any(self, ids: [OptionId]) -> Bool { ids.any(id => @has(id)) }

pub fn Order.is_empty(self) -> Bool { @counts.all(count => count == 0) }

pub fn Order.with_portions(take self, changed: OptionId, portions: Portions) -> Order {
  claim every id: OptionId {
    result.portions(id) == if id == changed { portions } else { (old self).portions(id) }
  }

  @counts[changed] = portions
  self
}

// The order with one more portion.
pub fn Order.plus(take self, id: OptionId) -> Order {
  claim result.portions(id) == min((old self).portions(id) + 1, too_many)
  claim every other: OptionId {
    other == id or result.portions(other) == (old self).portions(other)
  }

  portions = min(@counts[id] + 1, too_many)
  @with_portions(id, portions)
}

// The order with one portion less, if it has any.
pub fn Order.minus(take self, id: OptionId) -> Order {
  claim result.portions(id) == max((old self).portions(id) - 1, 0)
  claim every other: OptionId {
    other == id or result.portions(other) == (old self).portions(other)
  }

  portions = max(@counts[id] - 1, 0)
  @with_portions(id, portions)
}

pub fn Order.without(take self, id: OptionId) -> Order { @with_portions(id, 0) }

// The order's portions of these options, and no others.
pub fn Order.only(self, ids: [OptionId]) -> Order {
  claim every id: OptionId {
    result.portions(id) == if ids.has(id) { @portions(id) } else { 0 }
  }

  var part = Order.empty()
  for id in ids { part.counts[id] = @counts[id] }
  part
}

// Whether `larger` has every portion that this order has.
pub fn Order.is_within(self, larger: Order) -> Bool {
  every id in 0..max_options { @portions(id) <= larger.portions(id) }
}

// Two orders with the same portions are the same value.
pub proof fn same_options_are_equal(a: Order, b: Order) {
  require a.is_within(b) and b.is_within(a)

  claim a == b
}

test "an order is the same however it was put together" {
  expect Order.of([3, 199, 0, 3])
    == Order.empty().plus(0).plus(7).plus(199).plus(3).plus(3).plus(3).minus(7).minus(3)
  expect Order.of([3]).is_within(Order.of([3, 4])) and not Order.of([3, 4]).is_within(Order.of([3]))
  expect Order.of([3]).is_within(Order.of([3, 3])) and not Order.of([3, 3]).is_within(Order.of([3]))
}
