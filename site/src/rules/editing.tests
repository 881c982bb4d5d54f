import json
import random
import ./fixtures { cheese, ham, large, pizza, shrimp, small, stuffed }
import ./menu { Menu }
import ./model

test "one limit pushes the other along" {
  expect edited(pizza(), :group(1, :least(3))).groups[1].limits == Limits { least: 3, most: 3 }
  expect edited(pizza(), :group(1, :most(0))).groups[1].limits == Limits { least: 0, most: 0 }
}

test "removing an option takes it out of the clauses and the special prices" {
  expect edited(pizza(), :remove_option(shrimp)).clauses == pizza().clauses[..2]
  dish = edited(pizza(), :remove_option(large))
  expect dish.clauses[0] == Clause { subjects: [stuffed], demand: :one_of([]) }
  expect dish.options().all(option => option.special_prices.is_empty())
}

test "removing a group removes the clauses that limit it, and the prices that go by it" {
  expect edited(pizza(), :remove_group(1)).clauses == pizza().clauses[..1]
  expect edited(pizza(), :remove_group(0)).groups.map(group => group.priced_by) == [none, none]
}

test "removing an option leaves just the orders that didn't have it" (seed: u64) {
  dish = each(model.random_dish(seed), model.dashed_dish(seed))
  var smaller = copy dish
  remove_option(edit smaller, 3)
  expect model.all_orders(smaller) == model.all_orders(dish).filter(order => not order.0.has(3))
}

test "a partner's dashes go when it does, or when the prices stop varying by its group" {
  dish =
    edited(edited(pizza(), :option(ham, :cell(small, :dash))), :option(ham, :cell(large, :dash)))
  expect dish.option(ham)?.not_sold_with == [small, large] and dish.clauses == pizza().clauses
  expect edited(dish, :remove_option(small)).option(ham)?.not_sold_with == [large]
  expect edited(dish, :group(1, :priced_by(0))) == dish

  change = each(Edit.remove_group(0), :group(1, :priced_by(none)), :group(1, :priced_by(2)))
  expect edited(dish, change) == edited(pizza(), change)
}

type Column = Int where 0 <= it < 2

test "a cell holds what was last put in it, and keeps that through a file" (
  steps: List<(Column, Cell)>,
) {
  var dish = pizza(), wanted: List<Cell> = [:blank, :price(3501)]
  for (partner, cell) in steps {
    next = edited(dish, :option(ham, :cell(partner, cell)))
    expect (next == dish) == (wanted[partner] == cell)
    (dish, wanted[partner]) = (next, cell)
    expect [small, large].map(id => dish.options()[ham].cell(id)) == wanted

    saved = Menu { dishes: [dish] }
    expect json.try_decode<Menu>(json.encode(saved)) == saved
  }
}

test "groups and options can be moved" {
  expect edited(pizza(), :move_group(0, false)).groups.map(group => group.id) == [1, 0, 2]
  expect edited(pizza(), :move_group(2, true)).groups.map(group => group.id) == [0, 2, 1]
  moved = edited(pizza(), :group(1, :move_option(shrimp, 0)))
  expect moved.groups[1].options.map(option => option.id) == [shrimp, cheese, ham]
}

test "a change that makes no sense does nothing" {
  changes: List<Edit> = [
    :rename(" "),
    :option(small, :rename("")),
    :option(ham, :cell(stuffed, :price(100))),
    :option(ham, :cell(stuffed, :dash)),
    :option(stuffed, :cell(large, :dash)),
    :group(1, :priced_by(1)),
    :add_clause(Clause { subjects: [99], demand: :one_of([ham]) }),
    :remove_clause(3),
  ]

  for change in changes { expect edited(pizza(), change) == pizza() }
}

test "a dish stops growing when it has no ids left" {
  var dish = pizza()
  for n in 0..max_options {
    dish = edited(edited(dish, :add_option(2, "Crust {n}", 0)), :add_group("More"))
  }

  expect dish.options().size == max_options and dish.groups.size == max_groups
}

test "no run of changes panics or spoils a dish" (changes: List<Edit>) {
  var dish = pizza()
  for change in changes { dish = edited(dish, change) }
  expect is_well_formed(dish)
}

type Name = ham | spaced_ham | shrimp | corn
type Slot = Int where 0 <= it < 8

// The dish starts with twins, which no edit may add to, and which hold up no other edit.
test "an option takes a name just if no other in its group has it" (steps: List<(Slot, Name)>) {
  var dish = pizza()
  dish.groups[1].options[0].name = "Ham"
  for (slot, name) in steps {
    typed = ["Ham", " Ham ", "Shrimp", "Corn"][Int(name)]
    var wanted = dish.groups.map(group => group.options.map(option => option.name))
    (at, place) = [(0, 0), (0, 1), (1, 0), (1, 1), (1, 2), (2, 0), (1, -1), (2, -1)][slot]
    is_free = not wanted[at].has(typed.trim())
    if place < 0 {
      dish = edited(dish, :add_option(at, typed, 0))
      if is_free { wanted[at].push(typed.trim()) }
    } else {
      dish = edited(dish, :option(slot, :rename(typed)))
      if is_free { wanted[at][place] = typed.trim() }
    }

    expect dish.groups.map(group => group.options.map(option => option.name)) == wanted
  }
}

// Each row is one name, in the ways that it can be encoded.
const spellings: List<List<Text>> = [
  ["Camarão", "Camara\u{303}o"],
  ["camarão", "camara\u{303}o"],
  ["Camarao"],
  ["Açaí", "Ac\u{327}aí", "Ac\u{327}ai\u{301}"],
  ["Ph\u{1edf}", "Pho\u{31b}\u{309}", "Pho\u{309}\u{31b}"],
]

const spaces: List<Text> = [
  "", "", " ", "\t", "\u{a0}", "\u{2007}", "\u{2009}", "\u{202f}", "\u{3000}", "\u{200b}",
  "\u{2060}", "\u{feff}", "\u{a0} \u{200b}",
]

fn pasted(row: Int, edit rng: random.Rng) -> Text {
  (before, after) = (spaces[rng.below(spaces.size)], spaces[rng.below(spaces.size)])
  before + spellings[row][rng.below(spellings[row].size)] + after
}

// The group starts with twins that were saved as they were pasted.
test "however a name is pasted, an option takes it just if no other in its group has it" (
  seed: u64,
) {
  var dish = pizza(), rng = random.new(seed), rows: List<Int> = [0, 0, 3]
  for at, row in rows { dish.groups[1].options[at].name = pasted(row, edit rng) }
  for _ in 0..8 {
    (at, row) = (rng.below(rows.size + 1), rng.below(spellings.size))
    typed = pasted(row, edit rng)
    next = if dish.groups[1].options.get(at) is some(option) {
      edited(dish, :option(option.id, :rename(typed)))
    } else {
      edited(dish, :add_option(1, typed, 0))
    }

    if rows.count(other => other == row) > if rows.get(at) == row { 1 } else { 0 } {
      expect next == dish
    } else {
      expect next.groups[1].options.get(at)?.name == spellings[row][0]
      if at < rows.size { rows[at] = row } else { rows.push(row) }
    }

    dish = next
  }
}

test "a dish's or a group's name loses the spaces at its ends too" (seed: u64) {
  var rng = random.new(seed)
  typed = pasted(0, edit rng)
  expect edited(pizza(), :rename(typed)).name == "Camarão"
  expect edited(pizza(), :group(0, :rename(typed))).groups[0].name == "Camarão"
  expect edited(pizza(), :add_group(typed)).groups[3].name == "Camarão"
}

test "anything can be removed" {
  dish = pizza()
  for option in dish.options() {
    expect edited(dish, :remove_option(option.id)).option(option.id) is none
  }

  for group in dish.groups {
    expect edited(dish, :remove_group(group.id)).group(group.id) is none
  }
}

// `edited` drops a change that would spoil the dish, which could hide a reference left behind.
test "on any dish, a removal takes effect and leaves the other options where they were" (
  seed: u64,
) {
  dish = each(model.random_dish(seed), model.dashed_dish(seed))
  ids = dish.options().map(option => option.id)
  for id in ids {
    left = edited(dish, :remove_option(id)).options().map(option => option.id)
    expect left == ids.filter(other => other != id)
  }

  for group in dish.groups {
    left = edited(dish, :remove_group(group.id)).options().map(option => option.id)
    expect left == ids.filter(id => not group.options.any(option => option.id == id))
  }
}
