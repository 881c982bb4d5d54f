// Guesses how an order looks from above, going by its names. It's decoration, and no rule uses it.
import text_search
import ./rules/dish { Dish, Group }
import ./rules/order { Order }

pub type Shape = disc | ring | leaf | strip | crumb

// `ground` is a food's colour when it's spread, and `bits` that of its pieces. The first row that
// has a word of an option's name is used, and the rows with no words are for other names.
pub table Food | words: Str                                 | ground: Literal | bits: Literal | shape: Shape {
  chocolate    | "chocolate brigadeiro nutella"             | "#5a3220"       | "#2e170d"     | :strip
  sausage      | "calabresa pepperoni sausage"              | "#f2bd5c"       | "#b5301c"     | :disc
  basil        | "margherita basil manjericao couve greens" | "#f6dc94"       | "#3d8a3a"     | :leaf
  ham          | "portuguesa presunto ham"                  | "#f3cd6b"       | "#e58a86"     | :strip
  shrimp       | "camarao shrimp"                           | "#fae6bd"       | "#f0784a"     | :ring
  cheddar      | "cheddar"                                  | "#f39c1f"       | "#f39c1f"     | :strip
  cream        | "catupiry palm banana cupuacu"             | "#fbf0d2"       | "#fffbe8"     | :disc
  cheese       | "mucarela mozzarella cheese queijo"        | "#f8d878"       | "#e5a73e"     | :crumb
  olive        | "olive azeitona"                           | "#6b7434"       | "#2f3320"     | :ring
  onion        | "onion cebola"                             | "#e9d3e6"       | "#a65c9c"     | :ring
  corn         | "corn milho"                               | "#ffd93b"       | "#ffc800"     | :crumb
  meat         | "bacon steak carne"                        | "#9a5636"       | "#7d2f1c"     | :strip
  chicken      | "chicken frango"                           | "#e2ac62"       | "#b9772f"     | :strip
  fries        | "fries batata"                             | "#f5cf62"       | "#ffd95a"     | :strip
  beans        | "beans feijao feijoada"                    | "#43281f"       | "#75402c"     | :crumb
  acai         | "acai"                                     | "#4b1d52"       | "#662b70"     | :crumb
  berry        | "pitaya strawberry morango"                | "#d9307f"       | "#e8384a"     | :disc
  kiwi         | "kiwi"                                     | "#9cc653"       | "#86bd3a"     | :disc
  grain        | "granola pacoca farofa"                    | "#d9b36a"       | "#d2a253"     | :crumb
  white        | "rice arroz milk leite"                    | "#fbf7ec"       | "#ffffff"     | :crumb
  other_red    | ""                                         | "#f0b867"       | "#c9482c"     | :disc
  other_green  | ""                                         | "#ecd98a"       | "#5d9441"     | :leaf
  other_brown  | ""                                         | "#e3a85c"       | "#8a5130"     | :strip
}

// `fullness` goes from 0 for the first size to 100 for the last.
pub data Sketch {
  is_pizza: Bool,
  fullness: Int = 50,
  slices: List<Food> = [],
  rim: Food? = none,
  scattered: List<Food> = [],
}

pub fn sketch(dish: Dish, order: Order) -> Sketch {
  var found = Sketch { is_pizza: mentions(dish.name, "pizza") }
  for group in dish.groups {
    chosen = group.options.filter(option => order.has(option.id))
    foods = chosen.map(option => food_named(option.name))
    if mentions(group.name, "size tamanho bowl") {
      at = group.options.find_where(option => order.has(option.id)) else continue
      found.fullness = at * 100 / max(group.options.size - 1, 1)
    } else if mentions(group.name, "crust borda") {
      found.rim = foods.first()
    } else if is_shared_out(group) {
      for at, option in chosen { found.slices.grow_by(order.portions(option.id), foods[at]) }
    } else if not mentions(group.name, "drink bebida") {
      found.scattered.extend(foods)
    }
  }

  found
}

fn is_shared_out(group: Group) -> Bool {
  group.pricing is :dearest | :average or mentions(group.name, "flavo sabor")
}

fn food_named(name: Str) -> Food {
  others = [Food.other_red, :other_green, :other_brown]
  Food.all.first_where(food => mentions(name, food.words)) else others[name.size % 3]
}

fn mentions(name: Str, words: Str) -> Bool {
  words.words().any(word => text_search.contains(name, word))
}
