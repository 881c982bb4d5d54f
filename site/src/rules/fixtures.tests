// A small pizza for the tests of the rules.
import ./dish { Clause, Dish, Group, Limits, Option, Pricing, SpecialPrice }
import ./order { OptionId }

pub const small: OptionId = 0
pub const large: OptionId = 1
pub const cheese: OptionId = 2
pub const ham: OptionId = 3
pub const shrimp: OptionId = 4
pub const stuffed: OptionId = 5

// A stuffed crust needs a large pizza, a small one has one flavour, and ham never goes with shrimp.
pub fn pizza(pricing: Pricing = :dearest) -> Dish {
  sizes: List<Option> = [
    Option { id: small, name: "Small" },
    Option { id: large, name: "Large", price: 500 },
  ]
  flavours: List<Option> = [
    Option {
      id: cheese,
      name: "Cheese",
      price: 2000,
      special_prices: [SpecialPrice { partner: large, price: 3000 }],
    },
    Option {
      id: ham,
      name: "Ham",
      price: 2500,
      special_prices: [SpecialPrice { partner: large, price: 3501 }],
    },
    Option { id: shrimp, name: "Shrimp", price: 6000 },
  ]

  Dish {
    name: "Pizza",
    base_price: 100,
    groups: [
      Group { id: 0, name: "Size", limits: Limits { least: 1, most: 1 }, options: sizes },
      Group {
        id: 1,
        name: "Flavours",
        limits: Limits { least: 1, most: 2 },
        pricing,
        options: flavours,
      },
      Group {
        id: 2,
        name: "Crust",
        options: [Option { id: stuffed, name: "Stuffed", price: 900 }],
      },
    ],
    clauses: [
      Clause { subjects: [stuffed], demand: :one_of([large]) },
      Clause { subjects: [small], demand: :limit(1, Limits { least: 1, most: 1 }) },
      Clause { subjects: [ham], demand: :none_of([shrimp]) },
    ],
  }
}
