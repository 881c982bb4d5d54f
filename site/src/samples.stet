// The dishes that a first visit begins with.
import ./rules/dish { Clause, Count, Demand, Dish, Group, Limits, Option, Pricing, SpecialPrice }
import ./rules/money { Cents }
import ./rules/order { OptionId }

pub fn all() -> List<Dish> { [pizza(), acai(), marmita()] }

// The pizza has two traps in it on purpose. Its cheapest flavour doesn't come in its cheapest size,
// and three clauses that each look sensible leave the chocolate crust dead.
pub fn pizza() -> Dish {
  var dish = Dish { name: "Pizza meio a meio" }
  add_group(edit dish, "Size", limits(1, 1), :each, [("Broto", 0), ("Média", 0), ("Grande", 0)])
  add_group(edit dish, "Flavours", limits(1, 2), :dearest, [
    ("Muçarela", 2490), ("Margherita", 2990), ("Calabresa", 3190), ("Portuguesa", 3490),
    ("Camarão", 4690), ("Brigadeiro", 3290),
  ])
  add_group(edit dish, "Stuffed crust", limits(0, 1), :each, [
    ("Catupiry crust", 900), ("Cheddar crust", 800), ("Chocolate crust", 1200),
  ])
  add_group(edit dish, "Toppings", limits(0, 5), :cheapest_free(3), [
    ("Olives", 200), ("Onion", 150), ("Corn", 250), ("Basil", 200), ("Palm heart", 500),
    ("Bacon", 600),
  ])

  larger = ids(dish, ["Média", "Grande"])
  dish.groups[1].priced_by = 0
  for at, prices in [[3690, 4490], [4190, 4990], [4390, 5290], [4790, 5790], [6490, 7990]] {
    dish.groups[1].options[at].special_prices =
      List.filled_by(2, size => SpecialPrice { partner: larger[size], price: prices[size] })
  }

  dish.clauses = [
    clause(dish, ["Broto"], :limit(1, limits(1, 1))),
    clause(dish, ["Catupiry crust", "Cheddar crust", "Chocolate crust"], :one_of(larger)),
    clause(dish, ["Muçarela"], :one_of(larger)),
    clause(dish, ["Brigadeiro"], :one_of(ids(dish, ["Broto"]))),
    clause(dish, ["Chocolate crust"], :one_of(ids(dish, ["Brigadeiro"]))),
    clause(dish, ["Brigadeiro"], :none_of(ids(dish, ["Olives", "Onion", "Corn", "Palm heart"]))),
  ]
  dish
}

pub fn acai() -> Dish {
  var dish = Dish { name: "Açaí na tigela" }
  add_group(edit dish, "Bowl", limits(1, 1), :each, [
    ("300 ml", 1400), ("500 ml", 1900), ("700 ml", 2500),
  ])
  add_group(edit dish, "Cream", limits(1, 2), :average, [
    ("Açaí", 200), ("Cupuaçu", 600), ("Pitaya", 900),
  ])
  add_group(edit dish, "Extras", limits(0, 6), :cheapest_free(2), [
    ("Banana", 200), ("Granola", 250), ("Paçoca", 300), ("Milk powder", 300), ("Strawberry", 450),
    ("Kiwi", 500),
  ])

  dish.clauses = [
    clause(dish, ["300 ml"], :limit(2, limits(0, 3))),
    clause(dish, ["Pitaya"], :none_of(ids(dish, ["300 ml", "Cupuaçu"]))),
  ]
  dish
}

pub fn marmita() -> Dish {
  var dish = Dish { name: "Marmita do dia", base_price: 1600 }
  add_group(edit dish, "Size", limits(1, 1), :each, [("Pequena", 0), ("Reforçada", 700)])
  add_group(edit dish, "Mains", limits(1, 2), :dearest, [
    ("Chicken", 300), ("Steak", 800), ("Feijoada", 0),
  ])
  add_group(edit dish, "Sides", limits(2, 4), :cheapest_free(2), [
    ("Rice", 300), ("Beans", 320), ("Farofa", 250), ("Collard greens", 350), ("Fries", 600),
  ])

  dish.clauses = [
    clause(dish, ["Pequena"], :limit(1, limits(1, 1))),
    clause(dish, ["Feijoada"], :limit(2, limits(3, 4))),
    clause(dish, ["Feijoada"], :none_of(ids(dish, ["Beans"]))),
  ]
  dish
}

fn limits(least: Count, most: Count) -> Limits { Limits { least, most } }

// A group's id is its position, and options are numbered through the whole dish.
fn add_group(
  edit dish: Dish,
  name: Str,
  allowed: Limits,
  pricing: Pricing,
  prices: [(Str, Cents)],
) {
  first_id = dish.options().size
  options = List.filled_by(prices.size, at => Option {
    id: first_id + at,
    name: prices[at].0,
    price: prices[at].1,
  })

  dish.groups.push(Group { id: dish.groups.size, name, limits: allowed, pricing, options })
}

fn clause(dish: Dish, subjects: [Str], take demand: Demand) -> Clause {
  Clause { subjects: ids(dish, subjects), demand }
}

pub fn ids(dish: Dish, names: [Str]) -> List<OptionId> {
  dish.options().filter(option => names.has(option.name)).map(option => option.id)
}
