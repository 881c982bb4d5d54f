// What becomes of the trial order as its dish is edited, even if that closes the form for a while.
import json
import random
import test_tabs { BrowserTab, css, open_tab }
import ./app
import ./helpers { add, counts, enter, note, open_box, order, picked, starting_price, sum }
import ./rules/menu { Menu }

with test_tabs

// The form closes, since Dough needs an option and has none.
fn open_with_closed_order() -> BrowserTab {
  tab = open_tab("/")
  order(tab, ["Grande", "Camarão", "Bacon"])
  enter(tab, "New group", "Dough")
  enter(tab, "Minimum for Dough", "1")
  expect tab.count(css(".choice")) == 0
  tab
}

test "the order waits while the form is closed" {
  tab = open_with_closed_order()
  enter(tab, "New option in Dough", "Thin")
  expect picked(tab) == ["Grande", "Camarão", "Bacon"] and sum(tab) == "From R$ 79,90"
  expect tab.texts(css(".dropped, .needs")) == ["Still to choose: 1 from Dough"]

  order(tab, ["Thin"])
  for _ in 0..2 { tab.click("Thin is on sale") }
  expect picked(tab) == ["Grande", "Camarão", "Bacon", "Thin"] and sum(tab) == "Total R$ 79,90"
}

test "the order comes through an Undo that reopens the form, and a Redo that closes it again" {
  tab = open_with_closed_order()
  tab.click("Undo")
  expect picked(tab) == ["Grande", "Camarão", "Bacon"] and sum(tab) == "Total R$ 79,90"
  expect tab.count(css(".dropped")) == 0
  tab.click("Redo")
  expect tab.count(css(".choice")) == 0
  enter(tab, "New option in Dough", "Thin")
  expect picked(tab) == ["Grande", "Camarão", "Bacon"] and sum(tab) == "From R$ 79,90"
}

// Thin takes the id that Bacon had.
test "when the form reopens, it names what the order lost meanwhile" {
  tab = open_with_closed_order()
  tab.click("Camarão is on sale")
  tab.click("Remove Bacon")
  enter(tab, "New option in Dough", "Thin")
  expect picked(tab) == ["Grande"] and sum(tab) == "From R$ 44,90"
  expect tab.texts(css(".dropped")) == ["The rules changed, so this order lost Camarão."]
}

// Each new option has a name of its own, so picks can be followed by name while ids are reused.
test "no edit takes a pick without naming it, or ticks one that wasn't" {
  set_time_limit(120s)
  var rng = random.new(u64(each(0..20)))
  tab = open_with_closed_order()
  var waiting: List<Text> = ["Grande", "Camarão", "Bacon"]
  for step in 0..25 {
    menu = names_on_menu(tab)
    name = menu[rng.below(menu.size)]
    target = if waiting.is_empty() or rng.below(2) == 0 {
      name
    } else {
      waiting[rng.below(waiting.size)]
    }

    is_open = tab.count(css(".choice")) > 0
    match rng.below(8) {
      0 => tab.click("{target} is on sale")
      1 => tab.click("Remove {target}")
      2 => enter(tab, "New option in {["Dough", "Toppings"][rng.below(2)]}", "New {step}!")
      3 | 4 => enter(tab, "Minimum for Dough", if is_open { "9" } else { "0" })
      5 => enter(tab, "Maximum for Toppings", "{rng.below(4)}")
      _ if is_open and tab.is_enabled("Order {name}") => {
        order(tab, [name])
        waiting = picked(tab)
      }
      else => enter(tab, "Base price", "{step + 1}")
    }

    left = names_on_menu(tab)
    waiting.retain(pick => left.has(pick))
    if tab.count(css(".choice")) == 0 { continue }

    (ticked, message) = (picked(tab), tab.texts(css(".dropped")).join(""))
    expect ticked.all(pick => waiting.has(pick))
    expect waiting.all(pick => ticked.has(pick) != message.contains(pick))
    waiting = ticked
  }
}

fn names_on_menu(tab: BrowserTab) -> List<Text> {
  saved = json.try_decode<Menu>(tab.stored(:local, "menu") else "") else panic("a menu is saved")
  saved.dishes[0].options().map(option => option.name)
}

test "a sold-out option leaves the starting price and the trial order" {
  tab = open_tab("/")
  order(tab, ["Broto", "Margherita"])
  tab.click("Margherita is on sale")
  expect starting_price(tab) == "R$ 31,90" and note(tab, "Margherita") == "Sold out"
  expect picked(tab) == ["Broto"]
  expect tab.is_visible("The rules changed, so this order lost Margherita.")
  tab.click("Undo")
  expect picked(tab) == ["Broto", "Margherita"]
}

test "a new option doesn't take over the tick of a removed one" {
  tab = open_tab("/")
  order(tab, ["Bacon"])
  tab.click("Remove Bacon")
  enter(tab, "New option in Toppings", "Egg")
  expect picked(tab).is_empty()
  order(tab, ["Egg", "Corn"])
  tab.click("Undo")
  tab.click("Undo")
  expect picked(tab) == ["Corn"] and tab.is_visible("Order Bacon")
}

test "an option that Undo takes away loses its tick, and Redo doesn't tick it again" {
  tab = open_tab("/")
  enter(tab, "New option in Toppings", "Egg")
  order(tab, ["Egg", "Corn"])
  for button in ["Undo", "Redo"] { tab.click(button) }
  expect picked(tab) == ["Corn"] and tab.is_visible("Order Egg")
}

test "a lower Up to leaves the order as many portions as it can have, and it says what it lost" {
  tab = open_box()
  tab.click("Try this order")
  enter(tab, "Up to for Carne", "3")
  expect counts(tab) == "3 4 0" and sum(tab) == "From R$ 52,50"
  expect tab.texts(css(".dropped, .needs"))
    == ["The rules changed, so this order lost 3 × Carne.", "Still to choose: 3 from Esfihas"]

  tab.click("Undo")
  expect counts(tab) == "6 4 0" and tab.count(css(".dropped")) == 0
  tab.click("Redo")
  tab.reload()
  tab.click("Caixa de esfihas")
  expect tab.value("Up to for Carne") == "3"
}

test "a smaller box is filled from the top down" {
  tab = open_box()
  add(tab, "Camarão", times: 2)
  tab.click("Finish cheaply")
  enter(tab, "Maximum for Esfihas", "7")
  expect counts(tab) == "6 1 0"
  expect tab.texts(css(".dropped"))
    == ["The rules changed, so this order lost 1 × Queijo and 2 × Camarão."]
}

test "another dish starts with an empty order" {
  tab = open_tab("/")
  order(tab, ["Grande"])
  tab.click("Açaí na tigela")
  expect picked(tab).is_empty()
}
