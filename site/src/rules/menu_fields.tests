import ./dish { Dish }
import ./menu { Menu }
import ./model

fn unknown_in(text: Str) -> Text? { unknown_field(json.parse(text).root()) }

// This fails if a type gets a field that the table hasn't.
test "every field that a dish can be written with is known" (dish: Dish) {
  expect unknown_in(`{"dishes":[` + json.encode(dish) + "]}") is none
}

test "a field that's put in any object is found, whatever it holds" (seed: u64) {
  text = json.encode(Menu { dishes: [model.random_dish(seed)] })
  expect unknown_in(text) is none
  for at in 0..text.size {
    if text[at] != '{' { continue }
    value = ["900", "null", "[]", `{"name":"a"}`][at % 4]
    expect unknown_in(text[..at + 1] + `"prise":` + value + "," + text[at + 1..]) == "prise"
  }
}

test "a field is unknown outside the object that it belongs in" {
  expect unknown_in(`{"dishes":[{"name":"Pastel","price":900}]}`) == "price"
  expect unknown_in(`{"dishes":[{"groups":[{"least":1}]}]}`) == "least"
}
