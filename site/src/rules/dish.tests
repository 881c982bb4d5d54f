import ./fixtures { cheese, ham, large, pizza, shrimp, small, stuffed }

test "an order has to keep each group's limits" {
  expect pizza().accepts(Order.of([large, cheese, ham]))
  expect not pizza().accepts(Order.of([large]))
  expect not pizza().accepts(Order.of([small, large, cheese]))
}

test "each kind of clause refuses an order, until it's switched off" {
  refused = [
    Order.of([small, cheese, stuffed]),
    Order.of([small, cheese, ham]),
    Order.of([large, ham, shrimp]),
  ]
  for position, order in refused {
    var dish = pizza()
    expect not dish.accepts(order)
    dish.clauses[position].is_on = false
    expect dish.accepts(order)
  }
}

test "an order can't have what's sold out, or isn't on the menu" {
  var dish = pizza()
  expect dish.accepts(Order.of([large, cheese, stuffed]))
  dish.groups[2].options[0].is_sold_out = true
  expect not dish.accepts(Order.of([large, cheese, stuffed]))
  expect not dish.accepts(Order.of([large, cheese, 99]))
}

test "an order can't have an option with a size in which it has a dash, even beside another size" {
  var dish = pizza()
  dish.groups[0].limits.most = 2
  expect dish.accepts(Order.of([small, large, shrimp]))
  dish.groups[1].options[2].not_sold_with = [large]
  expect dish.accepts(Order.of([small, shrimp])) and dish.accepts(Order.of([large, ham]))
  expect not dish.accepts(Order.of([large, shrimp]))
  expect not dish.accepts(Order.of([small, large, shrimp]))
}

test "a cell is read as a price, nothing, or one hyphen, en dash or em dash" {
  for typed in ["-", "–", "—", " - ", "\u{a0}–\t", "\u{2010}", "\u{2011}"] {
    expect read_cell(typed) == :dash
  }

  expect read_cell("") == :blank and read_cell("  ") == :blank
  expect read_cell("0") == :price(0) and read_cell("R$ 84,90") == :price(8490)
  for typed in ["--", "- -", "-5", "5-", "—84,90", "R$ -", "_", "x"] {
    expect read_cell(typed) is none
  }
}
