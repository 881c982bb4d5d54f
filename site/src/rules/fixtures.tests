// Dishes that are written out for the tests: a small pizza, large ones that are ordinary, and some
// that are too tangled to check. Random ones are in model.tests and pizzerias.tests.
import ./dish { Clause, Dish, Group, Limits, Option, Pricing, SpecialPrice, UpTo }
import ./money { Cents }
import ./order { OptionId }

pub const small: OptionId = 0
pub const large: OptionId = 1
pub const cheese: OptionId = 2
pub const ham: OptionId = 3
pub const shrimp: OptionId = 4
pub const stuffed: OptionId = 5

// A stuffed crust needs a large pizza, a small one has one flavour, and ham never goes with shrimp.
pub fn pizza(pricing: Pricing = :dearest) -> Dish {
  sizes: List<Option> = [
    Option { id: small, name: "Small" },
    Option { id: large, name: "Large", price: 500 },
  ]
  flavours: List<Option> = [
    Option {
      id: cheese,
      name: "Cheese",
      price: 2000,
      special_prices: [SpecialPrice { partner: large, price: 3000 }],
    },
    Option {
      id: ham,
      name: "Ham",
      price: 2500,
      special_prices: [SpecialPrice { partner: large, price: 3501 }],
    },
    Option { id: shrimp, name: "Shrimp", price: 6000 },
  ]

  Dish {
    name: "Pizza",
    base_price: 100,
    groups: [
      Group { id: 0, name: "Size", limits: Limits { least: 1, most: 1 }, options: sizes },
      Group {
        id: 1,
        name: "Flavours",
        limits: Limits { least: 1, most: 2 },
        pricing,
        priced_by: 0,
        options: flavours,
      },
      Group {
        id: 2,
        name: "Crust",
        options: [Option { id: stuffed, name: "Stuffed", price: 900 }],
      },
    ],
    clauses: [
      Clause { subjects: [stuffed], demand: :one_of([large]) },
      Clause { subjects: [small], demand: :limit(1, Limits { least: 1, most: 1 }) },
      Clause { subjects: [ham], demand: :none_of([shrimp]) },
    ],
  }
}

// An option for each price, called "Drink 0", "Drink 1" and so on.
fn numbered(prefix: Str, first_id: Int, prices: [Cents]) -> List<Option> {
  List.filled_by(prices.size, n => Option {
    id: first_id + n,
    name: "{prefix} {n}",
    price: prices[n],
  })
}

// Prices from `lowest` up, in no order.
fn scattered(count: Int, lowest: Int) -> List<Cents> {
  List.filled_by(count, n => lowest + n * 37 % 23 * 50)
}

// Prices that each differ from the last by `step`.
pub fn stepped(count: Int, first: Int, step: Int) -> List<Cents> {
  List.filled_by(count, n => first + n * step)
}

// A large real menu, with 105 options and far more orders than could be tried one by one.
pub fn large_pizzeria(pricing: Pricing) -> Dish {
  var flavours = numbered("Flavour", 4, scattered(60, 3000))
  for edit flavour in flavours {
    flavour.special_prices =
      List.filled_by(3, n => SpecialPrice { partner: n + 1, price: flavour.price + 900 * (n + 1) })
  }

  one = Limits { least: 1, most: 1 }
  Dish {
    name: "Large pizzeria",
    groups: [
      Group { id: 0, name: "Size", limits: one, options: numbered("Size", 0, scattered(4, 0)) },
      Group {
        id: 1,
        name: "Flavours",
        limits: Limits { least: 1, most: 4 },
        pricing,
        priced_by: 0,
        options: flavours,
      },
      Group { id: 2, name: "Crust", limits: one, options: numbered("Crust", 64, scattered(6, 0)) },
      Group {
        id: 3,
        name: "Toppings",
        limits: Limits { least: 0, most: 10 },
        pricing: :cheapest_free(3),
        options: numbered("Topping", 70, scattered(25, 100)),
      },
      Group {
        id: 4,
        name: "Drink",
        limits: one,
        options: numbered("Drink", 95, scattered(10, 500)),
      },
    ],
    clauses: [
      Clause { subjects: [0], demand: :limit(1, one) },
      Clause { subjects: [1], demand: :limit(1, Limits { least: 1, most: 2 }) },
      Clause { subjects: [65, 66, 67], demand: :one_of([2, 3]) },
      Clause { subjects: [10, 11, 12], demand: :none_of([4, 5, 6, 70, 71, 72]) },
      Clause { subjects: [67], demand: :one_of([10, 11]) },
      Clause { subjects: [10, 11], demand: :one_of([0]) },
    ],
  }
}

// Twelve groups each need one of eleven colours, and no two may share one. That's impossible, but
// only a very long search could show it.
pub fn puzzle() -> Dish {
  var dish = Dish { name: "Puzzle" }
  for id in 0..12 {
    options = numbered("Colour", id * 11, scattered(11, 0))
    dish.groups.push(Group {
      id,
      name: "Layer {id}",
      limits: Limits { least: 1, most: 1 },
      options,
    })
  }

  for id in 0..121 {
    later: List<OptionId> = List.filled_by(11 - id / 11, n => id + 11 * (n + 1))
    dish.clauses.push(Clause { subjects: [id], demand: :none_of(later) })
  }

  dish
}

pub const plain: OptionId = 100
pub const rainbow: OptionId = 101

// An easy dish with one tangled option. A rainbow cake needs a different one of seven colours in
// each of its eight layers, and without that the layers can be left alone.
pub fn cake() -> Dish {
  var dish = Dish { name: "Cake", base_price: 3000 }
  for id in 0..8 {
    options = numbered("Colour", id * 7, scattered(7, 0))
    dish.groups.push(Group { id, name: "Layer {id}", options })
    dish.clauses.push(Clause {
      subjects: [rainbow],
      demand: :limit(id, Limits { least: 1, most: 1 }),
    })
  }

  for id in 0..49 {
    later: List<OptionId> = List.filled_by(7 - id / 7, n => id + 7 * (n + 1))
    dish.clauses.push(Clause { subjects: [id], demand: :none_of(later) })
  }

  styles: List<Option> = [
    Option { id: plain, name: "Plain", price: 500 },
    Option { id: rainbow, name: "Rainbow" },
  ]
  dish.groups.push(Group { id: 8, name: "Style", options: styles })
  dish
}

pub const candles: OptionId = 102
pub const card: OptionId = 103

// Candles need a style, so they're tangled unless the cake is plain. A card goes with anything.
pub fn birthday_cake() -> Dish {
  var dish = cake()
  extras: List<Option> = [
    Option { id: candles, name: "Candles" },
    Option { id: card, name: "Card" },
  ]
  dish.groups.push(Group {
    id: 9,
    name: "Extras",
    limits: Limits { least: 0, most: 2 },
    options: extras,
  })

  dish.groups.push(Group {
    id: 10,
    name: "Box",
    limits: Limits { least: 1, most: 1 },
    options: numbered("Box", 104, scattered(1, 0)),
  })

  dish.clauses.push(Clause { subjects: [candles], demand: :one_of([rainbow, plain]) })
  dish
}

// Only a second candle is tangled. Candles need a card or else a colour in every layer, and two of
// them leave no room for the card.
pub fn cake_with_two_candles() -> Dish {
  var dish = birthday_cake()
  dish.groups[9].options[0].up_to = 2
  dish.clauses.retain(clause => clause.subjects != [rainbow])
  for layer in 0..8 {
    colours = dish.groups[layer].options.map(option => option.id)
    dish.clauses.push(Clause { subjects: [candles], demand: :one_of([card] + colours) })
  }

  dish
}

// A platter with exactly `count` out of thirty items.
pub fn platter(count: Int, pricing: Pricing) -> Dish {
  limits = Limits { least: count, most: count }
  Dish {
    name: "Platter",
    groups: [
      Group {
        id: 0,
        name: "Items",
        limits,
        pricing,
        options: numbered("Item", 0, scattered(30, 200)),
      },
    ],
  }
}

// As many groups and options as a dish can have, all required and all at the highest price.
pub fn banquet() -> Dish {
  groups = List.filled_by(20, id => Group {
    id,
    name: "Course {id}",
    limits: Limits { least: 10, most: 10 },
    options: numbered("Item", id * 10, List.filled(10, 999_999)),
  })

  Dish { name: "Banquet", base_price: 999_999, groups }
}

// Each item is only needed because the one before it is, so a search has to decide all 200 in turn.
pub fn chained_banquet() -> Dish {
  items = banquet().options()
  Dish {
    ..banquet(),
    groups: [
      Group { id: 0, name: "Starter", limits: Limits { least: 1, most: 1 }, options: items[..1] },
      Group { id: 1, name: "Rest", limits: Limits { least: 0, most: 199 }, options: items[1..] },
    ],
    clauses: List.filled_by(199, id => Clause { subjects: [id], demand: :one_of([id + 1]) }),
  }
}

// A box of exactly twenty from thirty flavours, which cost R$ 4,00, R$ 4,25 and so on.
pub fn box(up_to: UpTo, pricing: Pricing = :each) -> Dish {
  options = numbered("Flavour", 0, stepped(30, 400, 25)).map(option => Option { ..option, up_to })
  limits = Limits { least: 20, most: 20 }
  Dish { name: "Box", groups: [Group { id: 0, name: "Flavours", limits, pricing, options }] }
}

// The box with one of each flavour, and a drink at each price. Its first flavour only comes with a
// drink.
pub fn box_with_drinks(prices: [Cents]) -> Dish {
  var dish = box(1)
  drinks = numbered("Drink", 30, prices)
  dish.groups.push(Group { id: 1, name: "Drink", options: drinks })
  dish.clauses.push(Clause { subjects: [0], demand: :one_of(drinks.map(drink => drink.id)) })
  dish
}

// Both crusts only come with a savoury flavour.
pub fn savoury_crust_pizza() -> Dish {
  savoury = numbered("Savoury", 5, List.filled(25, 4000))
  Dish {
    name: "Pizza",
    groups: [
      Group {
        id: 0,
        name: "Flavours",
        limits: Limits { least: 1, most: 2 },
        pricing: :dearest,
        options: numbered("Sweet", 0, List.filled(5, 3000)) + savoury,
      },
      Group {
        id: 1,
        name: "Crust",
        limits: Limits { least: 1, most: 1 },
        options: numbered("Crust", 30, [800, 900]),
      },
      Group {
        id: 2,
        name: "Toppings",
        limits: Limits { least: 4, most: 8 },
        options: numbered("Topping", 32, stepped(20, 200, 25)),
      },
    ],
    clauses: [Clause { subjects: [30, 31], demand: :one_of(savoury.map(flavour => flavour.id)) }],
  }
}
