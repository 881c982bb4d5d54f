// An order says which options are chosen, and nothing else. It has no room for the order in which
// they were clicked, so nothing that's worked out from it can depend on that.

// The most options that a dish can have.
pub const max_options = 200

// The most portions of one option that a dish can offer.
pub const max_up_to = 20

pub type OptionId = Int where 0 <= it < max_options

pub type Order { is_chosen: List<Bool> } where is_chosen.size == max_options

pub fn Order.empty() -> Order {
  claim every id: OptionId { not result.has(id) }

  Order { is_chosen: List.filled(max_options, false) }
}

pub fn Order.of(ids: [OptionId]) -> Order {
  claim every id: OptionId { result.has(id) == ids.has(id) }

  var order = Order.empty()
  for id in ids { order.is_chosen[id] = true }
  order
}

pub fn Order.has(self, id: OptionId) -> Bool { @is_chosen[id] }

pub fn Order.has_any(self, ids: [OptionId]) -> Bool { ids.any(id => @has(id)) }

pub fn Order.is_empty(self) -> Bool { not @is_chosen.has(true) }

pub fn Order.plus(take self, added: OptionId) -> Order {
  claim every id: OptionId { result.has(id) == (id == added or (old self).has(id)) }

  @is_chosen[added] = true
  self
}

pub fn Order.minus(take self, removed: OptionId) -> Order {
  claim every id: OptionId { result.has(id) == (id != removed and (old self).has(id)) }

  @is_chosen[removed] = false
  self
}

// Whether `larger` has everything that this order has.
pub fn Order.is_within(self, larger: Order) -> Bool {
  every id in 0..max_options { not @has(id) or larger.has(id) }
}

// Two orders with the same options are the same value.
pub proof fn same_options_are_equal(a: Order, b: Order) {
  require a.is_within(b) and b.is_within(a)

  claim a == b
}

test "an order is the same however it was put together" {
  expect Order.of([3, 199, 0]) == Order.empty().plus(0).plus(7).plus(199).plus(3).plus(3).minus(7)
  expect Order.of([3]).is_within(Order.of([3, 4])) and not Order.of([3, 4]).is_within(Order.of([3]))
}
