// The page in a window as narrow as a phone, where the trial form is below the editor.
import test_tabs { css, open_tab }
import ./app

with test_tabs

test "every part fits a phone, and the trial order is a tap away" {
  tab = open_tab("/")
  tab.resize(375, 800)
  for name in ["Clauses 6", "Price check", "Choices"] {
    tab.click(name)
    expect not tab.overflows_horizontally(css("html"))
  }

  tab.click("Go to the trial order")
  expect tab.is_focused(css("#trial"))
}

test "on a phone, every field of an option can be reached without scrolling sideways" {
  tab = open_tab("/")
  width = each(320, 390)
  tab.resize(width, 800)
  tab.type("Prices in Toppings vary by", "Flavours")
  for field in [
    "Price of Camarão with Grande",
    "Up to for Camarão",
    "Camarão is on sale",
    "Remove Camarão",
    "Price of Bacon with Brigadeiro",
    "Up to for all of Toppings",
  ] {
    box = tab.bounding_box(field)
    expect box.width > 20.0 and 0.0 <= box.x and box.x + box.width <= F64(width)
  }

  for group in ["Size", "Flavours", "Toppings"] {
    expect not tab.overflows_horizontally(css("[aria-label='Group {group}'] .options"))
  }

  expect not tab.overflows_horizontally(css("html"))
}

test "on a phone, each way to the trial order lands on its header" {
  tab = open_tab("/")
  tab.resize(390, 800)
  tab.click(each("Go to the trial order", "Try this order"))
  header = tab.bounding_box(css("#trial > header"))
  expect 0.0 <= header.y and header.y + header.height <= 800.0
  expect tab.has_text(css("#trial > header"), "Pizza meio a meio")
  expect tab.has_text(css("#trial > header"), "Start over")
}

test "on a wide screen, where the form is in sight already, trying an order doesn't scroll" {
  tab = open_tab("/")
  before = tab.bounding_box(css("#trial"))
  tab.click("Try this order")
  expect tab.bounding_box(css("#trial")).y == before.y
}
