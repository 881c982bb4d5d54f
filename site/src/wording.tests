import ./rules/dish { Limits }
import ./rules/fixtures { pizza }

test "each kind of clause reads as a sentence" {
  expect pizza().clauses.map(clause => clause_text(pizza(), clause)) == [
    "Stuffed only comes with Large",
    "Small limits Flavours to exactly 1",
    "Ham never comes with Shrimp",
  ]
}

test "two options with one name are told apart by their groups" {
  var dish = pizza()
  dish.groups[2].options[0].name = "Cheese"
  expect option_list(dish, [2, 3, 5], "or") == "Cheese (Flavours), Ham or Cheese (Crust)"
}

test "a minimum that a group has too few options for says so" {
  var dish = pizza()
  dish.groups[2].limits = Limits { least: 2, most: 2 }
  expect cause_text(dish, :minimum(2)) == "Crust needs at least 2, and has 1 option"
  expect cause_text(dish, :minimum(1)) == "Flavours needs at least 1"
}

test "a minimum is held against the portions that a group offers" {
  var dish = pizza()
  dish.groups[2].limits = Limits { least: 3, most: 3 }
  dish.groups[2].options[0].up_to = 2
  expect cause_text(dish, :minimum(2)) == "Crust needs at least 3, and offers 2 portions"
  dish.groups[2].options[0].up_to = 3
  expect cause_text(dish, :minimum(2)) == "Crust needs at least 3"
}

test "an option's dashes read as one rule, in the order of the sizes" {
  var dish = pizza()
  dish.groups[1].options[2].not_sold_with = [1, 0]
  expect cause_text(dish, :dashes(4)) == "Shrimp isn't sold with Small or Large"
}
