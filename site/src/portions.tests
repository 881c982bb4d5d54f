// Ordering an option more than once on the trial form.
import test_tabs { css, open_tab }
import ./app
import ./helpers {
  add, counts, disabled, enter, note, open_box, open_box_with_clause, order, picked, starting_price,
  sum,
}

with test_tabs

test "a second bacon is priced like another topping, and there's no third" {
  tab = open_tab("/")
  enter(tab, "Up to for Bacon", "2")
  expect starting_price(tab) == "R$ 29,90" and tab.is_disabled("One less Bacon")
  order(tab, ["Média", "Muçarela", "Olives", "Onion"])
  add(tab, "Bacon")
  expect sum(tab) == "Total R$ 36,90" and note(tab, "Bacon") == "+ R$ 6,00"
  add(tab, "Bacon")
  expect sum(tab) == "Total R$ 42,90" and tab.texts(css("legend .badge")).last() == "4/5"
  expect tab.is_disabled("One more Bacon") and note(tab, "Bacon") == "No more than 2"

  tab.click("Place order")
  expect tab.texts(css(".item:has(s) > *")) == ["Olives", "2,00", "Onion", "1,50", "Bacon", "6,00"]
  expect tab.texts(css(".item:not(:has(s)) > *"))
    == ["Média", "0,00", "Muçarela", "36,90", "Bacon", "6,00"]
  tab.click("Close")

  tab.click("One less Bacon")
  expect counts(tab) == "1" and sum(tab) == "Total R$ 36,90"
}

test "where there's room for one, + replaces another option, and can't add to its own" {
  tab = open_tab("/")
  enter(tab, "Up to for Calabresa", "2")
  enter(tab, "Up to for Brigadeiro", "2")
  order(tab, ["Broto"])
  add(tab, "Calabresa")
  expect tab.is_disabled("One more Calabresa") and note(tab, "Calabresa") == "Limit of 1 reached"
  order(tab, ["Margherita"])
  expect picked(tab) == ["Broto", "Margherita"] and sum(tab) == "Total R$ 29,90"

  add(tab, "Brigadeiro")
  expect picked(tab) == ["Broto", "Brigadeiro"] and note(tab, "Brigadeiro") == "No more than 1"
}

test "both halves of a double click count, and Finish cheaply uses repeats" {
  tab = open_box()
  tab.double_click("One more Camarão")
  expect counts(tab) == "0 0 2"
  tab.click("Finish cheaply")
  expect counts(tab) == "6 2 2" and sum(tab) == "Total R$ 55,00"
  tab.double_click("One less Carne")
  expect counts(tab) == "4 2 2"
}

test "− and + work from the keyboard, and a key too many does nothing" {
  tab = open_box()
  tab.focus("One more Camarão")
  for key in ["enter", "space", "enter"] { tab.press(key) }
  expect counts(tab) == "0 0 2" and tab.is_focused("Portions of Camarão")
  for key in ["shift+tab", "space"] { tab.press(key) }
  expect counts(tab) == "0 0 1" and tab.is_focused("One less Camarão")
  for key in ["enter", "enter", "tab"] { tab.press(key) }
  expect counts(tab) == "0 0 0" and tab.is_focused("One more Camarão")
}

test "a disabled + names what's in the way of that next portion" {
  tab = open_box_with_clause()
  add(tab, "Carne", times: 8)
  add(tab, "Camarão")
  expect sum(tab) == "From R$ 50,00" and disabled(tab) == ["Carne", "Camarão"]
  expect note(tab, "Carne") == "Not with Camarão" and note(tab, "Camarão") == "Not with 8 × Carne"
  expect note(tab, "Queijo") == "no extra"

  tab.click("One less Camarão")
  add(tab, "Carne")
  expect note(tab, "Carne") == "No more than 9"
}

test "a twentieth portion is the last" {
  tab = open_box()
  enter(tab, "Maximum for Esfihas", "30")
  enter(tab, "Up to for Carne", "20")
  add(tab, "Carne", times: 20)
  expect sum(tab) == "Total R$ 90,00" and disabled(tab) == ["Carne"]
  expect note(tab, "Carne") == "No more than 20"
}
