// Editing a dish's groups and options under Choices.
import test_tabs { css, open_tab }
import ./app
import ./helpers { disabled, enter, order, picked, starting_price, sum }

with test_tabs

test "nonsense in a field is refused, and the field goes back" {
  tab = open_tab("/")
  enter(tab, "Price of Margherita", "-3")
  enter(tab, "Maximum for Flavours", "two")
  enter(tab, "Name of Broto", " ")
  expect tab.value("Price of Margherita") == "29,90" and tab.value("Maximum for Flavours") == "2"
  expect tab.value("Name of Broto") == "Broto" and tab.is_disabled("Undo")
  expect tab.is_visible("Write a price such as 12,50, up to R$ 9.999,99.")
}

test "a blank name, or a count that isn't from 0 to 200, is refused with its own advice" {
  tab = open_tab("/")
  (field, typed, advice, kept) = each(
    ("Dish name", " ", "A name can't be blank.", "Pizza meio a meio"),
    ("Minimum for Toppings", "201", "Write a whole number from 0 to 200.", "0"),
    ("Free options in Toppings", "1,5", "Write a whole number from 0 to 200.", "3"),
  )
  enter(tab, field, typed)
  expect tab.is_visible(advice) and tab.value(field) == kept and tab.is_disabled("Undo")
}

test "a renamed option keeps its tick, and has its new name everywhere" {
  tab = open_tab("/")
  order(tab, ["Broto", "Margherita"])
  enter(tab, "Name of Broto", "Pequena")
  expect picked(tab) == ["Pequena", "Margherita"] and sum(tab) == "Total R$ 29,90"
  expect tab.texts(css(".cheapest")) == ["Pequena + Margherita"]
  tab.click("Clauses 6")
  expect tab.texts(css(".clause p"))[0] == "Pequena limits Flavours to exactly 1"
}

test "a twentieth group is the last, and empty groups stay off the form" {
  tab = open_tab("/")
  for n in 1..=16 { enter(tab, "New group", "Extra {n}") }
  expect tab.is_visible("A dish can have up to 20 groups.") and not tab.is_visible("New group")
  expect starting_price(tab) == "R$ 29,90"
  expect tab.texts(css("legend strong")) == ["Size", "Flavours", "Stuffed crust", "Toppings"]
  tab.click("Undo")
  expect tab.is_visible("New group") and not tab.is_visible("A dish can have up to 20 groups.")
}

test "groups can be moved and removed" {
  tab = open_tab("/")
  tab.click("More for Toppings")
  tab.click("Move up")
  tab.click("More for Size")
  tab.click("Move down")
  tab.click("More for Stuffed crust")
  tab.click("Remove group")
  expect tab.texts(css("legend strong")) == ["Flavours", "Size", "Toppings"]
  expect disabled(tab).is_empty()
}

test "an option can be moved with the keys" {
  tab = open_tab("/")
  tab.focus(css("[aria-label='Options in Size'] li:first-of-type button:not(.remove)"))
  for key in ["space", "down", "space"] { tab.press(key) }
  expect tab.texts(css(".choice .name"))[..3] == ["Média", "Broto", "Grande"]
}
