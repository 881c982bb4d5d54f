import ./fixtures { pizza }

test "a menu reads back as it was saved" {
  saved = Menu { dishes: [pizza(pricing: :cheapest_free(2)), pizza()] }
  expect json.try_decode<Menu>(json.encode(saved)) == saved
}

test "a menu that's been damaged by hand isn't read" {
  text = json.encode(Menu { dishes: [pizza()] })
  damage = [
    (`"id":5`, `"id":4`),
    (`"id":5`, `"id":200`),
    (`"subjects":[5]`, `"subjects":[9]`),
    (`"price":900`, `"price":-900`),
    (`"least":0`, `"least":2`),
    (`"priced_by":0`, `"priced_by":2`),
    (`"Crust"`, `""`),
  ]

  for (was, now) in damage { expect json.try_decode<Menu>(text.replace(was, now)) is none }
}
