// However much the trial form has to say below its options, there's room to use it.
import test_tabs { BoundingBox, BrowserTab, becomes_true, css }
import ./app
import ./helpers { enter, open_with, order, picked, sum }
import ./rules/dish { Clause, Dish, Group, Limits, Option }
import ./samples

with test_tabs

const line_height = 19.4

fn special(number: Int) -> Text { "Calabresa especial {number}" }

fn specials(from: Int, to: Int) -> List<Text> {
  List.filled_by(to - from + 1, n => special(from + n))
}

fn pizza_with(flavours: [Text]) -> Dish {
  var dish = samples.pizza()
  for name in flavours {
    id = dish.options().size
    dish.groups[1].options.push(Option { id, name, price: 4000 })
  }

  dish
}

fn needing_one_of(take dish: Dish, subject: Str, flavours: [Text]) -> Dish {
  needed = dish.options().filter(option => flavours.has(option.name)).map(option => option.id)
  dish.clauses.push(Clause { subjects: samples.ids(dish, [subject]), demand: :one_of(needed) })
  dish
}

fn bottom(box: BoundingBox) -> F64 { box.y + box.height }

// Brings the options to the top of a narrow window, where the form is below the editor.
fn go_to_options(tab: BrowserTab) {
  if not tab.is_visible("Go to the trial order") { return }
  tab.click("Go to the trial order")
}

fn expect_room(tab: BrowserTab, height: Int) {
  go_to_options(tab)
  list = tab.bounding_box(css(".questions"))
  footer = tab.bounding_box(css("#trial > footer"))
  row = tab.bounding_boxes(css(".choice"))[0]
  expect min(bottom(list), footer.y) - max(list.y, 0.0) >= 3.0 * row.height

  for target in ["Start over", css(".sum"), "Finish cheaply", "Place order"] {
    box = tab.bounding_box(target)
    expect 0.0 <= box.y and bottom(box) <= min(F64(height), bottom(tab.bounding_box(css("#trial"))))
  }
}

test "a crust that needs one of sixty flavours leaves room to choose one" {
  set_time_limit(120s)
  (width, height) = each((1366, 650), (390, 664))
  tab = open_with(needing_one_of(pizza_with(specials(1, 60)), "Cheddar crust", specials(1, 60)))
  tab.resize(width, height)
  order(tab, ["Cheddar crust"])
  expect_room(tab, height)
  expect tab.has_text(css(".needs"), "{specials(1, 59).join(", ")} or {special(60)}")

  order(tab, ["Cheddar crust"])
  expect picked(tab).is_empty()
  order(tab, ["Cheddar crust", special(60)])
  expect picked(tab) == [special(60), "Cheddar crust"] and sum(tab) == "From R$ 48,00"
  tab.click("Start over")
  expect picked(tab).is_empty()
}

test "an order that lost 36 flavours still has room for its options" {
  set_time_limit(120s)
  tab = open_with(pizza_with(specials(1, 40)))
  tab.resize(1366, 650)
  enter(tab, "Maximum for Flavours", "40")
  for name in specials(1, 40) { order(tab, [name]) }
  enter(tab, "Maximum for Flavours", "4")
  expect_room(tab, 650)
  expect tab.texts(css(".dropped"))
    == ["The rules changed, so this order lost {specials(5, 39).join(", ")} and {special(40)}."]
}

// Names that are nearly as long as a field allows.
fn long_names(word: Str, count: Int) -> List<Text> {
  List.filled_by(count, n => "{"{word} ".repeat(6)}{n}")
}

// The crust needs one of some flavours, and the order loses some extras.
fn open_with_messages(needed: Int, lost: Int) -> BrowserTab {
  flavours = long_names("Calabresa", needed)
  var dish = Dish { ..pizza_with(flavours), name: long_names("Especial", 1)[0] }
  if needed > 0 { dish = needing_one_of(dish, "Cheddar crust", flavours) }
  first_id = dish.options().size
  names = long_names("Azeitona", lost)
  extras = List.filled_by(lost, n => Option { id: first_id + n, name: names[n] })
  all = Limits { least: lost, most: lost }
  dish.groups.push(Group { id: 4, name: "Extras", limits: all, options: extras })

  tab = open_with(dish)
  tab.click("Try this order")
  order(tab, ["Margherita", "Média", "Cheddar crust"])
  enter(tab, "Maximum for Extras", "0")
  expect tab.count(css(".needs")) == 1 and tab.count(css(".dropped")) == min(lost, 1)
  tab
}

// A message fits the space that it has, or its last line can be scrolled into that.
fn expect_readable(tab: BrowserTab, message: Str) {
  frame = css("footer > :is({message}, :has({message}))")
  space = tab.bounding_box(frame)
  expect space.height >= line_height
  if tab.bounding_box(css(message)).height <= space.height { return }

  tab.scroll_by(frame, 0.0, 9000.0)
  expect becomes_true(
    2s,
    () => bottom(tab.bounding_box(css(message))) <= bottom(tab.bounding_box(frame)) + 1.0,
  )
}

test "whatever the messages say, alone or together, the form has room in any window" {
  set_time_limit(120s)
  (needed, lost) = each((3, 0), (40, 0), (0, 40), (4, 4), (40, 40))
  tab = open_with_messages(needed, lost)
  for (width, height) in [(1366, 650), (1100, 620), (1920, 950), (390, 664), (320, 640)] {
    tab.resize(width, height)
    expect_room(tab, height)
    expect_readable(tab, ".needs")
    if lost > 0 { expect_readable(tab, ".dropped") }
  }
}
