// A double click may do no more to the menu than a single one. The first test finds the buttons on
// the screen, so it also tries any that are added later.
import test_tabs { BrowserTab, css, open_blank_tab, open_tab, role }
import ./app
import ./helpers {
  dead, dish_names, load_saved, menu_text, open_clauses, open_with, starting_price,
}
import ./rules/dish { Dish }
import ./rules/model
import ./samples

with test_tabs

// The screen has each control in square brackets, as in "[Remove clause 1]".
fn buttons(tab: BrowserTab) -> List<Text> {
  screen = tab.screen()
  labels: List<Text> = screen.split('[').list()[1..].map(piece => piece.cut(']').0)
  labels.filter(label => tab.count(role(:button, label)) == 1)
}

fn load_at_part(tab: BrowserTab, dish: Dish, part: Str) {
  load_saved(tab, menu_text(dish))
  tab.click(css("[role=tab]", showing: part))
}

// Each of these dishes has a dead option. With each clause written twice, the row that moves up
// looks just like the one that went.
test "a double click on any button leaves the menu as one click does" {
  set_time_limit(5m)
  (plain, part) = each(
    (samples.pizza(), "Clauses"),
    (model.random_dish(10), "Clauses"),
    (model.random_dish(10), "Choices"),
  )
  dish = Dish { ..plain, clauses: plain.clauses.flat_map(clause => [clause, clause]) }
  tab = open_blank_tab()
  load_at_part(tab, dish, part)
  labels = buttons(tab)
  expect labels.has(if part == "Choices" { "Remove O0" } else { "Remove clause 1" })
  expect labels.any(label => label.starts_with("Switch off"))

  var overdone = List<Text>()
  for label in labels {
    load_at_part(tab, dish, part)
    tab.click(role(:button, label))
    after_one = tab.stored(:local, "menu")
    load_at_part(tab, dish, part)
    tab.double_click(role(:button, label))
    if tab.stored(:local, "menu") != after_one { overdone.push(label) }
  }

  expect overdone == []
}

test "a double click in a menu or a dialog removes one thing too" {
  tab = open_tab("/")
  tab.click("More for Flavours")
  tab.double_click("Remove group")
  expect tab.texts(css("legend strong")) == ["Size", "Stuffed crust", "Toppings"]
  tab.click("Undo")
  expect tab.is_disabled("Undo")

  tab.click("Clauses 6")
  tab.click("Edit clause 6")
  tab.double_click("Remove: Olives")
  expect tab.texts(css(".sentence")) == ["Brigadeiro never comes with Onion, Corn or Palm heart"]
}

test "a double click switches off one of the rules in the way of another portion" {
  var dish = samples.pizza()
  dish.groups[1].options[5].up_to = 2
  dish.clauses.push(copy dish.clauses[0])
  tab = open_with(dish)
  tab.double_click("Switch off clause 7")
  expect tab.is_visible("Switch off clause 1")
  tab.click("Undo")
  expect tab.is_disabled("Undo")
}

test "a double click on Remove removes one clause" {
  tab = open_clauses()
  before = tab.texts(css(".clause p"))
  tab.double_click("Remove clause 1")
  expect tab.texts(css(".clause p")) == before[1..]
  expect before[1]
    == "Catupiry crust, Cheddar crust and Chocolate crust only come with Média or Grande"
  expect dead(tab) == ["Chocolate crust"] and starting_price(tab) == "R$ 29,90"
  tab.click("Undo")
  expect tab.texts(css(".clause p")) == before and tab.is_disabled("Undo")
}

test "two separate clicks on Remove, or two presses of Enter, remove two clauses" {
  tab = open_clauses()
  before = tab.texts(css(".clause p"))
  for _ in 0..2 { tab.click("Remove clause 1") }
  expect tab.texts(css(".clause p")) == before[2..]
  tab.press_in("Remove clause 1", "enter")
  tab.press("enter")
  expect tab.texts(css(".clause p")) == before[4..]
}

test "a double click neither answers the question nor removes two dishes" {
  tab = open_tab("/")
  tab.click("More")
  tab.double_click("Remove this dish")
  expect tab.is_visible("Remove Pizza meio a meio?")
  tab.double_click("Remove")
  expect dish_names(tab) == ["Açaí na tigela", "Marmita do dia"]
  tab.click("Undo")
  expect tab.is_disabled("Undo")
}
