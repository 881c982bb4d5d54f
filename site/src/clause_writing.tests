// Writing and editing a clause, and the preview of what it would do.
import test_tabs { BrowserTab, css, open_tab }
import ./app
import ./helpers { choose, dead, disabled, enter, note, open_clauses, order, starting_price }

with test_tabs

fn preview(tab: BrowserTab) -> List<Text> { tab.texts(css(".preview p")) }

test "a new clause shows what it would do, and then does it" {
  tab = open_clauses()
  tab.click("Add clause")
  choose(tab, "Each of these options", "Broto")
  tab.click("Never comes with")
  expect preview(tab) == ["Choose the other options."] and tab.is_disabled("Save clause")
  choose(tab, "Any of these", "Margherita")
  choose(tab, "Any of these", "Brigadeiro")
  expect preview(tab) == [
    "Broto never comes with Margherita or Brigadeiro",
    "Nobody could order Brigadeiro.",
    "The starting price would become R$ 31,90.",
  ]
  expect starting_price(tab) == "R$ 29,90"

  tab.click("Save clause")
  expect starting_price(tab) == "R$ 31,90" and dead(tab) == ["Brigadeiro", "Chocolate crust"]
  expect tab.texts(css(".clause p")).last() == "Broto never comes with Margherita or Brigadeiro"
}

test "a clause can be edited in place" {
  tab = open_clauses()
  tab.click("Edit clause 4")
  enter(tab, "At least one of these", "no such option")
  enter(tab, "At least one of these", "med")
  expect preview(tab) == [
    "Brigadeiro only comes with Broto or Média",
    "No option would become dead.",
    "Chocolate crust could be ordered again.",
    "The starting price would stay at R$ 29,90.",
  ]
  tab.click("Save clause")
  expect dead(tab).is_empty() and tab.count(css(".clause")) == 6
}

test "the preview warns of an option that the clause would leave short of its Up to" {
  tab = open_tab("/")
  up_to = each("5", "4")
  enter(tab, "Up to for Bacon", up_to)
  tab.click("Clauses 6")
  tab.click("Add clause")
  choose(tab, "Each of these options", "Bacon")
  choose(tab, "At least one of these", "Onion")

  warnings: List<Text> = if up_to == "5" {
    ["No order could have more than 4 of Bacon."]
  } else {
    []
  }

  expect preview(tab)
    == ["Bacon only comes with Onion", "No option would become dead."]
      + warnings
      + ["The starting price would stay at R$ 29,90."]
  expect tab.texts(css(".preview .harmful")) == warnings
}

test "the preview warns of each option that's newly short, and not of one that's short already" {
  tab = open_tab("/")
  enter(tab, "Up to for all of Toppings", "5")
  enter(tab, "Up to for Corn", "6")
  enter(tab, "Up to for Basil", "2")
  tab.click("Clauses 6")
  tab.click("Add clause")
  for size in ["Broto", "Média", "Grande"] { choose(tab, "Each of these options", size) }
  tab.click("Limits a group")
  tab.type("Group", "Toppings")
  tab.type("At most", "2")
  expect tab.texts(css(".preview .harmful")) == ["Olives", "Onion", "Palm heart", "Bacon"].map(
    name => "No order could have more than 2 of {name}."
  )
}

test "the preview warns that a dead option would come back, but not in full" {
  tab = open_tab("/")
  enter(tab, "Up to for Chocolate crust", "2")
  tab.click("Clauses 6")
  tab.click("Edit clause 4")
  choose(tab, "At least one of these", "Média")
  expect preview(tab)[2..4] == [
    "Chocolate crust could be ordered again.",
    "No order could have more than 1 of Chocolate crust.",
  ]
}

test "a limit has to make sense before it can be saved" {
  tab = open_clauses()
  tab.click("Add clause")
  choose(tab, "Each of these options", "Broto")
  tab.click("Limits a group")
  expect preview(tab) == ["Choose the group to limit."]
  tab.type("Group", "Toppings")
  for (least, most, advice) in [
    ("", "1", "The limits have to be whole numbers from 0 to 200."),
    ("3", "2", "The minimum can't be above the maximum."),
    ("0", "6", "A clause can only narrow a group, and Toppings allows at most 5."),
  ] {
    tab.type("At least", least)
    tab.type("At most", most)
    expect preview(tab) == [advice] and tab.is_disabled("Save clause")
  }

  enter(tab, "At most", "1")
  order(tab, ["Corn", "Bacon"])
  expect disabled(tab) == ["Broto", "Brigadeiro", "Chocolate crust"]
}

test "a clause can limit a group to none" {
  tab = open_clauses()
  tab.click("Add clause")
  choose(tab, "Each of these options", "Broto")
  tab.click("Limits a group")
  tab.type("Group", "Toppings")
  for field in ["At least", "At most"] { tab.type(field, "0") }
  expect preview(tab) == [
    "Broto limits Toppings to none",
    "No option would become dead.",
    "The starting price would stay at R$ 29,90.",
  ]

  tab.click("Save clause")
  expect note(tab, "Bacon") == "+ R$ 7,00"
  order(tab, ["Broto"])
  expect note(tab, "Bacon") == "Not with Broto"
}

test "a clause that its group has become too narrow for is blamed, and can't be saved as it is" {
  tab = open_tab("/")
  tab.click("Marmita do dia")
  enter(tab, "Maximum for Sides", "2")
  expect starting_price(tab) == "R$ 19,00" and dead(tab) == ["Feijoada"]
  expect tab.texts(css(".causes span"))
    == ["Sides allows at most 2", "Feijoada limits Sides to 3–4"]

  tab.click("Clauses 3")
  tab.click("Edit clause 2")
  expect preview(tab) == ["A clause can only narrow a group, and Sides allows at most 2."]
  expect tab.is_disabled("Save clause")
}

test "a clause that would close the dish says so, and Cancel forgets it" {
  tab = open_clauses()
  tab.click("Add clause")
  for size in ["Broto", "Média", "Grande"] { choose(tab, "Each of these options", size) }
  choose(tab, "At least one of these", "Chocolate crust")
  expect preview(tab)[1] == "Nobody could order this dish."
  choose(tab, "Each of these options", "Chocolate crust")
  expect preview(tab) == ["An option can't be on both sides of a clause."]

  tab.click("Cancel")
  expect tab.is_disabled("Undo")
  tab.click("Add clause")
  expect preview(tab) == ["Choose the options that the clause is about."]
}

test "an open clause is closed if another tab changes the menu under it" {
  tab = open_clauses()
  tab.click("Edit clause 6")
  expect tab.is_visible("Save clause")
  open_clauses().click("Remove clause 3")
  expect not tab.is_visible("Save clause") and starting_price(tab) == "R$ 24,90"
}

test "opening a clause and saving it changes nothing, even if it's switched off" {
  tab = open_clauses()
  tab.click("Clause 1 is on")
  before = tab.stored(:local, "menu")
  for number in [1, 2, 6] {
    tab.click("Edit clause {number}")
    expect tab.is_visible("This clause is switched off, so it changes nothing yet.")
      == (number == 1)
    tab.click("Save clause")
  }

  expect tab.stored(:local, "menu") == before
}
