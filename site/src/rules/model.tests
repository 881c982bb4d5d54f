// Random small dishes, and a slow, plain reading of the rules to compare the real code with. It
// shares only the types with that code, and an order here is just a list of ids, with one for each
// portion.
import random
import ./dish { Clause, Demand, Dish, Group, Limits, Option, Pricing, SpecialPrice }
import ./order { OptionId }

// A dish has at most nine options, so all 512 ways of choosing them can be tried.
pub fn random_dish(seed: u64) -> Dish {
  var rng = random.new(seed)
  var dish = Dish { name: "Random", base_price: rng.below(3) }, count = 0
  for id in 0..3 {
    pricings: List<Pricing> = [:each, :dearest, :average, :cheapest_free(rng.below(3))]
    var group = Group {
      id,
      name: "G{id}",
      limits: random_limits(edit rng),
      pricing: pricings[rng.below(4)],
    }

    for _ in 0..min(2 + rng.below(3), 9 - count) {
      price = rng.below(30)
      is_sold_out = rng.below(15) == 0
      group.options.push(Option { id: count, name: "O{count}", price, is_sold_out })
      count += 1
    }

    dish.groups.push(group)
  }

  for at in 0..3 { vary_prices(edit dish, at, edit rng) }
  for _ in 0..rng.below(5) { dish.clauses.push(random_clause(count, edit rng)) }
  dish
}

// A random dish in which three options may be repeated, and whose groups may have more room.
pub fn repeating_dish(seed: u64) -> Dish {
  var dish = random_dish(seed), rng = random.new(seed +% 1)
  for _ in 0..3 {
    edit group = dish.groups[rng.below(3)]
    at = rng.below(group.options.size)
    group.options[at].up_to = 2 + rng.below(3)
    more = rng.below(3)
    group.limits = Limits {
      least: group.limits.least + rng.below(more + 1),
      most: group.limits.most + more,
    }
  }

  dish
}

// A random dish, with repeats or without, in which about one cell in four is a dash.
pub fn dashed_dish(seed: u64) -> Dish {
  var dish = if seed % 2 == 0 { random_dish(seed) } else { repeating_dish(seed) }
  var rng = random.new(seed +% 2)
  for at in 0..3 {
    for partner in partners_of(dish, dish.groups[at]) {
      for edit option in dish.groups[at].options {
        if rng.below(4) == 0 { put_dash(edit option, partner.id) }
      }
    }
  }

  dish
}

pub fn put_dash(edit option: Option, partner: OptionId) {
  option.special_prices.retain(special => special.partner != partner)
  if not option.not_sold_with.has(partner) { option.not_sold_with.push(partner) }
}

pub fn partners_of(dish: Dish, group: Group) -> List<Option> {
  dish.groups.filter(other => other.id == group.priced_by).flat_map(other => other.options)
}

// A random dish with one of the odd things that an edit can leave behind.
pub fn odd_dish(seed: u64) -> Dish {
  var dish = random_dish(seed), rng = random.new(seed)
  edit group = dish.groups[rng.below(3)]
  match rng.below(6) {
    0 => group.options.clear()
    1 => group.limits = Limits { least: 0, most: 0 }
    2 => (group.limits, group.pricing) = (Limits { least: 0, most: 200 }, :cheapest_free(3))
    3 => for edit option in group.options { (option.price, option.special_prices) = (999_999, []) }
    4 => dish.clauses.push(Clause { subjects: [rng.below(6)], demand: :one_of([]) })
    else => dish.clauses.push(Clause {
      subjects: [rng.below(6)],
      demand: :limit(rng.below(3), Limits { least: 0, most: 0 }),
    })
  }

  dish
}

fn random_limits(edit rng: random.Rng) -> Limits {
  least = [0, 0, 1, 1, 2][rng.below(5)]
  Limits { least, most: max(least, 1 + rng.below(4)) }
}

// The other group may have room for several options, and about half of the prices are left blank.
fn vary_prices(edit dish: Dish, at: Int, edit rng: random.Rng) {
  other = rng.below(3)
  if other == at { return }
  partners = dish.groups[other].options.map(option => option.id)
  dish.groups[at].priced_by = other
  for edit option in dish.groups[at].options {
    for partner in partners {
      if rng.below(2) == 0 {
        option.special_prices.push(SpecialPrice { partner, price: rng.below(30) })
      }
    }
  }
}

fn random_clause(count: Int, edit rng: random.Rng) -> Clause {
  demand: Demand = match rng.below(3) {
    0 => :one_of(random_ids(count, edit rng))
    1 => :none_of(random_ids(count, edit rng))
    else => :limit(rng.below(3), random_limits(edit rng))
  }

  Clause { subjects: random_ids(count, edit rng), demand, is_on: rng.below(8) > 0 }
}

fn random_ids(count: Int, edit rng: random.Rng) -> List<OptionId> {
  (first, second) = (rng.below(count), rng.below(count))
  if first < second { [first, second] } else { [first] }
}

// Every order that can be placed, with its price.
pub fn all_orders(dish: Dish) -> List<(List<OptionId>, Int)> {
  var subsets: List<List<OptionId>> = [[]]
  for group in dish.groups {
    for option in group.options {
      if option.is_sold_out { continue }
      before = copy subsets
      for count in 1..=option.up_to {
        subsets += before.map(ids => ids + List.filled(count, option.id))
      }
    }
  }

  subsets.filter(ids => is_allowed(dish, ids)).map(ids => (ids, price(dish, ids)))
}

pub fn portions(ids: [OptionId], id: OptionId) -> Int { ids.count(other => other == id) }

pub fn includes(ids: [OptionId], picks: [OptionId]) -> Bool {
  picks.all(id => portions(picks, id) <= portions(ids, id))
}

// The least price among the orders that have all of `picks`.
pub fn least_price(orders: [(List<OptionId>, Int)], picks: [OptionId]) -> Int? {
  orders.filter(order => includes(order.0, picks)).map(order => order.1).min()
}

// The options that some order has, though none has its Up to, each with the most that any has.
pub fn shortfalls(dish: Dish, orders: [(List<OptionId>, Int)]) -> List<(Option, Int)> {
  all = dish.options()
    .map(option => (option, orders.map(order => portions(order.0, option.id)).max() else 0))
  all.filter(((option, most)) => 0 < most < option.up_to)
}

// What the form should charge for some picks, or none if they can't be completed.
pub fn quote(orders: [(List<OptionId>, Int)], picks: [OptionId]) -> Int? {
  if orders.first_where(order => order.0 == picks) is some(complete) { return complete.1 }
  least_price(orders, picks)
}

// The picks after a click on a tick or a +, in the order of the menu.
pub fn click(dish: Dish, picks: [OptionId], id: OptionId) -> List<OptionId> {
  is_tick =
    dish.groups.any(group => group.options.any(option => option.id == id and option.up_to == 1))
  if picks.has(id) and is_tick { return picks.filter(other => other != id) }
  group = dish.groups.first_where(group => group.options.any(option => option.id == id))
    else panic("only an option on the menu can be clicked")

  var maximums: List<Int> = [group.limits.most]
  for clause in dish.clauses {
    if clause.demand is :limit(limited, limits) and limited == group.id {
      if clause.is_on and clause.subjects.any(subject => picks.has(subject)) {
        maximums.push(limits.most)
      }
    }
  }

  replaced = if maximums.min() == 1 { group.options.map(option => option.id) } else { [] }
  (picks.filter(other => other == id or not replaced.has(other)) + [id]).sorted()
}

// The other picks that no order has together with the portions of `id`, in the order that they're
// given.
pub fn lone_rivals(
  orders: [(List<OptionId>, Int)],
  picks: [OptionId],
  id: OptionId,
) -> List<OptionId> {
  picks.filter(
    pick => pick != id
      and least_price(orders, picks.filter(other => other == pick or other == id)) is none
  )
}

// What's left of some picks after the rules have changed.
pub fn keep(orders: [(List<OptionId>, Int)], wanted: [OptionId]) -> List<OptionId> {
  var kept = List<OptionId>()
  for id in wanted {
    if least_price(orders, kept + [id]) is not none { kept.push(id) }
  }

  kept
}

fn is_allowed(dish: Dish, ids: [OptionId]) -> Bool {
  clauses = dish.clauses.filter(clause => clause.is_on and ids.any(id => clause.subjects.has(id)))
  for group in dish.groups {
    count = ids.count(id => group.options.any(option => option.id == id))
    if count < group.limits.least or count > group.limits.most { return false }
    for option in group.options {
      if ids.has(option.id) and ids.any(id => option.not_sold_with.has(id)) { return false }
    }

    for clause in clauses {
      if clause.demand is :limit(id, limits) and id == group.id {
        if count < limits.least or count > limits.most { return false }
      }
    }
  }

  for clause in clauses {
    if clause.demand is :one_of(needed) and not ids.any(id => needed.has(id)) { return false }
    if clause.demand is :none_of(banned) and ids.any(id => banned.has(id)) { return false }
  }

  true
}

pub fn price(dish: Dish, ids: [OptionId]) -> Int {
  var sum: Int = dish.base_price
  for group in dish.groups {
    partners = partners_of(dish, group)
    var prices = List<Int>()
    for id in ids {
      option = group.options.first_where(option => option.id == id) else continue
      typed = Map.of(option.special_prices, special => (special.partner, special.price))
      shown = partners
        .filter(partner => ids.has(partner.id))
        .map(partner => typed.get(partner.id) else option.price)
      prices.push(shown.max() else option.price)
    }

    if prices.is_empty() { continue }
    prices.sort_by(price => -price)
    sum += match group.pricing {
      :each => prices.sum()
      :dearest => prices[0]
      :average => prices.sum() / prices.size
      :cheapest_free(count) => prices[..max(prices.size - count, 0)].sum()
    }
  }

  sum
}
