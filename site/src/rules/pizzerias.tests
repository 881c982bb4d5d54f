// Random dishes of the size and shape that a real pizzeria has. They're far too large for the slow
// model, but they aren't puzzles, so the page should settle them.
import random
import ./blame { causes, lone_rivals }
import ./dish { Clause, Demand, Dish, Group, Limits, Option, Pricing, SpecialPrice }
import ./model
import ./order { OptionId, Order }
import ./report { report }
import ./search { Budget, cheapest_with }
import ./trial { offers }

test "a pizzeria's findings are all settled, and its dead options are explained" {
  set_time_limit(120s)
  expect_settled_findings(random_pizzeria(u64(each(0..100))))
}

fn expect_settled_findings(dish: Dish) {
  found = report(dish)
  expect found.is_settled()

  dead = found.dead_options()
  for option in dead[..min(dead.size, 3)] { expect causes(dish, Order.of([option.id])) is not none }
}

test "every option on a pizzeria's form is settled, as an order fills up" {
  set_time_limit(120s)
  seed = u64(each(100..130))
  expect_settled_form(random_pizzeria(seed), seed)
}

fn expect_settled_form(dish: Dish, seed: u64) {
  var picks = Order.empty(), rng = random.new(seed)
  for _ in 0..5 {
    all = dish.groups.flat_map(group => offers(dish, group, picks))
    expect all.count(offer => offer.outlook is :unsettled) == 0
    if all[rng.below(all.size)].outlook is :open(next) { picks = next.picks }
  }
}

test "on a pizzeria, no pick that rules an option out alone goes unnamed for want of steps" {
  set_time_limit(120s)
  dish = random_pizzeria(u64(each(100..130)))
  ids = dish.options().map(option => option.id)
  picks = ids.filter(id => id % 8 == 0)
  for id in ids.filter(id => id % 8 == 1) {
    var in_the_way = List<OptionId>()
    for pick in picks {
      var budget = Budget()
      answer = cheapest_with(dish, Order.of([id, pick]), edit budget)
      expect answer is not :unsettled
      if answer is :impossible { in_the_way.push(pick) }
    }

    expect lone_rivals(dish, Order.of(picks).plus(id), id) == in_the_way
  }
}

// Of the first 4,000, these have needed the most steps.
test "the hardest pizzerias are settled too" {
  set_time_limit(120s)
  expect_settled_findings(random_pizzeria(each(132, 419, 1224, 3873)))
}

test "a box's findings are all settled, and so is its form as it fills up" {
  set_time_limit(120s)
  seed = u64(each(0..60))
  dish = random_box(seed)
  expect report(dish).is_settled()

  var picks = Order.empty(), rng = random.new(seed)
  for _ in 0..22 {
    all = dish.groups.flat_map(group => offers(dish, group, picks))
    expect all.count(offer => offer.outlook is :unsettled) == 0
    open = all.filter(
      offer => offer.is_enabled() and picks.portions(offer.option.id) < offer.option.up_to
    )
    if not open.is_empty() { picks = picks.plus(open[rng.below(open.size)].option.id) }
  }
}

test "however long its lists, a pizza or a box with a few clauses is checked in full" {
  set_time_limit(120s)
  seed = u64(each(400..600))
  dish = long_listed_dish(seed, clauses: each(1, 3))
  expect_settled_findings(dish)
  expect_settled_form(dish, seed)
}

test "with dashes in its price table, a pizzeria or a box is still settled" {
  set_time_limit(120s)
  seed = u64(each(0..30))
  dish = with_dashes(each(random_pizzeria(seed), random_box(seed)), seed)
  expect_settled_findings(dish)
  expect_settled_form(dish, seed)
}

// From a tenth to a half of the cells get one.
fn with_dashes(take dish: Dish, seed: u64) -> Dish {
  var rng = random.new(seed)
  tenths = 1 + rng.below(5)
  for at in 0..dish.groups.size {
    for partner in model.partners_of(dish, dish.groups[at]) {
      for edit option in dish.groups[at].options {
        if rng.below(10) < tenths { model.put_dash(edit option, partner.id) }
      }
    }
  }

  dish
}

const one = Limits { least: 1, most: 1 }

fn random_pizzeria(seed: u64) -> Dish {
  var rng = random.new(seed), dish = Dish { name: "Pizzeria" }
  sizes = Group { id: 0, name: "Size", limits: one }
  add(edit dish, sizes, prices(3 + rng.below(2), 0, 1, edit rng), edit rng)

  flavours = Group {
    id: 1,
    name: "Flavour",
    limits: Limits { least: 1, most: 2 + rng.below(3) },
    pricing: if rng.below(2) == 0 { :dearest } else { :average },
  }

  add(edit dish, flavours, prices(8 + rng.below(53), 30, 30, edit rng), edit rng)
  price_by_size(edit dish, 1, edit rng)

  toppings = Group {
    id: 2,
    name: "Topping",
    limits: Limits { least: max(rng.below(8) - 4, 0), most: 5 + rng.below(5) },
    pricing: :cheapest_free(rng.below(4)),
  }

  add(edit dish, toppings, prices(5 + rng.below(20), 2, 6, edit rng), edit rng)

  for name in ["Crust", "Dough", "Sauce", "Bake", "Cut", "Drink"][..2 + rng.below(5)] {
    limits = Limits { least: min(rng.below(4), 1), most: 1 }
    group = Group { id: dish.groups.size, name, limits }
    add(edit dish, group, prices(2 + rng.below(7), 0, 1 + rng.below(10), edit rng), edit rng)
  }

  if rng.below(2) == 0 { price_by_size(edit dish, 3, edit rng) }
  dish.clauses.push(Clause { subjects: [0], demand: :limit(1, one) })
  for _ in 0..rng.below(13) { dish.clauses.push(random_clause(dish, edit rng)) }
  dish
}

// A box of twenty from thirty flavours, in a few sizes and with a few clauses.
fn random_box(seed: u64) -> Dish {
  var rng = random.new(seed), dish = Dish { name: "Box" }
  add(edit dish, Group { id: 0, name: "Size", limits: one }, prices(3, 0, 3, edit rng), edit rng)

  pricings: List<Pricing> = [:each, :dearest, :average, :cheapest_free(2)]
  flavours = Group {
    id: 1,
    name: "Flavour",
    limits: Limits { least: [20, 20, 10][rng.below(3)], most: 20 },
    pricing: pricings[rng.below(4)],
  }

  add(edit dish, flavours, prices(30, 4, 8, edit rng), edit rng)
  if rng.below(2) == 0 { price_by_size(edit dish, 1, edit rng) }

  drinks = Group { id: 2, name: "Drink", limits: Limits { least: rng.below(3), most: 4 } }
  add(edit dish, drinks, prices(5, 5, 5, edit rng), edit rng)
  for edit group in dish.groups[1..] {
    up_to = [1, 2, 3, 6, 10, 20][rng.below(6)]
    for edit option in group.options { option.up_to = up_to }
  }

  for _ in 0..rng.below(4) { dish.clauses.push(random_clause(dish, edit rng)) }
  for _ in 0..rng.below(5) {
    (first, second) = (3 + rng.below(30), 3 + rng.below(30))
    demand: Demand = if rng.below(2) == 0 { :one_of([second]) } else { :none_of([second]) }
    if first != second { dish.clauses.push(Clause { subjects: [first], demand }) }
  }

  dish
}

// A pizza or a box with long lists and high minimums. Each clause ties a run of one group's options
// to a run from one group or two.
fn long_listed_dish(seed: u64, clauses: Int) -> Dish {
  var rng = random.new(seed), dish = Dish { name: "Long lists" }
  sizes = Group { id: 0, name: "Size", limits: one }
  add(edit dish, sizes, prices(1 + rng.below(4), 0, 1, edit rng), edit rng)

  pricings: List<Pricing> = [:each, :each, :each, :dearest, :average, :cheapest_free(2)]
  (least, most) = [(1, 2), (1, 4), (10, 10), (10, 20), (20, 20)][rng.below(5)]
  for (name, limits, count, lowest) in [
    ("Flavour", Limits { least, most }, 25 + rng.below(36), if most > 4 { 4 } else { 30 }),
    ("Crust", Limits { least: min(rng.below(4), 1), most: 1 }, 2 + rng.below(7), 8),
    ("Topping", Limits { least: 2 + rng.below(5), most: 8 }, 15 + rng.below(11), 2),
    ("Drink", Limits { least: rng.below(2), most: 1 + rng.below(2) }, 15 + rng.below(16), 5),
  ] {
    group = Group { id: dish.groups.size, name, limits, pricing: pricings[rng.below(6)] }
    add(edit dish, group, price_list(count, lowest, edit rng), edit rng)
  }

  for at in 1..=2 {
    if rng.below(2) == 0 { price_by_size(edit dish, at, edit rng) }
  }

  for _ in 0..clauses { dish.clauses.push(long_clause(dish, edit rng)) }
  dish
}

fn long_clause(dish: Dish, edit rng: random.Rng) -> Clause {
  from = rng.below(5)
  subjects = run_of(dish.groups[from], edit rng)
  to = dish.groups[1 + rng.below(4)]
  var others = run_of(to, edit rng)
  if rng.below(4) == 0 { others += run_of(dish.groups[1 + to.id % 4], edit rng) }
  others.retain(id => not subjects.has(id))

  most = 1 + rng.below(to.limits.most)
  demand: Demand = match rng.below(8) {
    0..=5 if not others.is_empty() => :one_of(others)
    6 if not others.is_empty() => :none_of(others)
    else => :limit(to.id, Limits { least: rng.below(most + 1), most })
  }

  Clause { subjects, demand }
}

// The first option, all of them, some of the first, or all but the first few.
fn run_of(group: Group, edit rng: random.Rng) -> List<OptionId> {
  ids = group.options.map(option => option.id)
  match rng.below(6) {
    0 => ids[..1]
    1 | 2 => ids
    3 => ids[..1 + rng.below(ids.size)]
    else => ids[min(5, ids.size / 2)..]
  }
}

// Prices that are all alike, rising, falling, in two tiers, or at random.
fn price_list(count: Int, lowest: Int, edit rng: random.Rng) -> List<Int> {
  match rng.below(5) {
    0 => List.filled(count, 100 * lowest)
    1 => List.filled_by(count, n => 100 * lowest + 25 * n)
    2 => List.filled_by(count, n => 100 * lowest + 25 * (count - n))
    3 => List.filled_by(count, n => if n < 5 { 100 * lowest } else { 133 * lowest })
    else => prices(count, lowest, lowest, edit rng)
  }
}

// Whole reais, so that many are tied.
fn prices(count: Int, lowest: Int, spread: Int, edit rng: random.Rng) -> List<Int> {
  var found = List<Int>()
  for _ in 0..count { found.push(100 * (lowest + rng.below(spread))) }
  found
}

fn add(edit dish: Dish, take group: Group, cents: [Int], edit rng: random.Rng) {
  first_id = dish.options().size
  for n, price in cents {
    is_sold_out = rng.below(25) == 0
    group.options.push(Option { id: first_id + n, name: "{group.name} {n}", price, is_sold_out })
  }

  dish.groups.push(group)
}

// The usual price is that of any one size, or is left at nothing.
fn price_by_size(edit dish: Dish, at: Int, edit rng: random.Rng) {
  sizes = dish.groups[0].options.size
  usual = rng.below(sizes + 1)
  dish.groups[at].priced_by = 0
  for edit option in dish.groups[at].options {
    smallest = copy option.price
    option.price = 0
    for size in 0..sizes {
      price = smallest + smallest * size / 4
      if size == usual {
        option.price = price
      } else {
        option.special_prices.push(SpecialPrice { partner: size, price })
      }
    }
  }
}

// Within one group, it keeps two kinds apart, as with sweet and savoury halves.
fn random_clause(dish: Dish, edit rng: random.Rng) -> Clause {
  (from, to) = (dish.groups[rng.below(dish.groups.size)], dish.groups[rng.below(dish.groups.size)])
  subjects = some_of(from, edit rng)
  if from.id == to.id {
    rest = from.options.map(option => option.id).filter(id => not subjects.has(id))
    return Clause { subjects, demand: :none_of(rest) }
  }

  most = 1 + rng.below(to.limits.most)
  demand: Demand = match rng.below(5) {
    0 | 1 => :one_of(some_of(to, edit rng))
    2 | 3 => :none_of(some_of(to, edit rng))
    else => :limit(to.id, Limits { least: rng.below(min(most, 4) + 1), most })
  }

  Clause { subjects, demand }
}

fn some_of(group: Group, edit rng: random.Rng) -> List<OptionId> {
  var ids = group.options.map(option => option.id)
  rng.shuffle(edit ids)
  ids[..1 + rng.below(ids.size - 1)].sorted()
}
