import ./dish { SpecialPrice }
import ./fixtures { cheese, ham, large, pizza, shrimp, small, stuffed }

test "half and half is priced by the dearer half, the average or both in full" {
  order = Order.of([large, cheese, ham, stuffed])
  expect total(pizza(pricing: :dearest), order) == 100 + 500 + 3501 + 900
  expect total(pizza(pricing: :average), order) == 100 + 500 + 3250 + 900
  expect total(pizza(pricing: :each), order) == 100 + 500 + 6501 + 900
}

test "a flavour has its usual price unless the size has a special one" {
  expect total(pizza(), Order.of([small, cheese])) == 2100
  expect total(pizza(), Order.of([large, cheese])) == 3600
  expect total(pizza(), Order.of([large, shrimp])) == 6600
}

test "of several partners' prices the dearest applies, and that's the usual one only for a blank" {
  special_prices: List<SpecialPrice> = [
    SpecialPrice { partner: 1, price: 300 },
    SpecialPrice { partner: 2, price: 700 },
    SpecialPrice { partner: 3, price: 500 },
  ]
  option = Option { id: 0, name: "Bacon", price: 900, special_prices }
  partners = List.filled_by(4, n => Option { id: n + 1, name: "Flavour {n}" })
  expect unit_price(option, partners, Order.of([1, 2, 3])) == 700
  expect unit_price(option, partners, Order.of([1, 4])) == 900
}

test "the free options are the cheapest, wherever they come" {
  expect charge(:cheapest_free(3), [600, 150, 500, 200, 250]) == 1100
  expect charge(:cheapest_free(3), [600, 500]) == 0
  expect charge(:cheapest_free(0), [600, 500]) == 1100
}

test "a group with nothing chosen is free" (pricing: Pricing) { expect charge(pricing, []) == 0 }
