import ./fixtures { pizza }

test "a menu reads back as it was saved" {
  saved = Menu { dishes: [pizza(pricing: :cheapest_free(2)), pizza()] }
  expect json.try_decode<Menu>(json.encode(saved)) == saved
}

test "a menu that's been damaged by hand isn't read" {
  text = json.encode(Menu { dishes: [pizza()] })
  damage = [
    (`"id":5`, `"id":4`),
    (`"id":5`, `"id":200`),
    (`"subjects":[5]`, `"subjects":[9]`),
    (`"price":900`, `"price":-900`),
    (`"least":0`, `"least":2`),
    (`"priced_by":0`, `"priced_by":2`),
    (`"Crust"`, `""`),
  ]

  for (was, now) in damage { expect json.try_decode<Menu>(text.replace(was, now)) is none }
}

test "a dash has to be for one of the option's partners, and one for which it has no price" {
  var dish = pizza()
  dish.groups[1].options[0].not_sold_with = [fixtures.small]
  text = json.encode(Menu { dishes: [dish] })
  expect json.try_decode<Menu>(text) == Menu { dishes: [dish] }

  // Cheese is 2, and has a price with 1. The stuffed crust is 5.
  for ids in ["[1]", "[0,1]", "[2]", "[5]", "[99]", "[-1]", "[0,0]", `["Small"]`, "[null]", "0"] {
    damaged = text.replace(`"not_sold_with":[0]`, `"not_sold_with":` + ids)
    expect json.try_decode<Menu>(damaged) is none
  }
}

test "an option whose prices vary by nothing can't have a dash" {
  var dish = pizza()
  dish.groups[2].options[0].not_sold_with = [fixtures.small]
  expect not is_well_formed(dish)
}

test "a menu from before there were dashes opens as it was, with none" {
  text = json.encode(Menu { dishes: [pizza()] })
  older = text.replace(`"not_sold_with":[],`, "")
  expect older != text and json.try_decode<Menu>(older) == Menu { dishes: [pizza()] }
}
