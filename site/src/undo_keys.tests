// Ctrl+Z and Ctrl+Shift+Z while the focus is in one of the dish's fields.
import test_tabs { BrowserTab, css, open_tab }
import ./app
import ./helpers { enter, order, starting_price, sum }

with test_tabs

// A question about layout moves a test to Chromium, which has an undo of its own for typing.
fn open_in_chromium() -> BrowserTab {
  tab = open_tab("/")
  _ = tab.bounding_box("Undo")
  tab
}

test "Ctrl+Z in a field that's been saved undoes the change" {
  tab = open_in_chromium()
  enter(tab, "Price of Margherita", "20,00")
  tab.press("ctrl+z")
  expect tab.value("Price of Margherita") == "29,90" and starting_price(tab) == "R$ 29,90"
  expect tab.is_disabled("Undo") and tab.is_enabled("Redo")
  tab.reload()
  expect tab.value("Price of Margherita") == "29,90" and starting_price(tab) == "R$ 29,90"

  enter(tab, "Price of Camarão with Grande", "-")
  tab.press("ctrl+z")
  expect tab.value("Price of Camarão with Grande") == "79,90"
  order(tab, ["Grande", "Camarão"])
  expect sum(tab) == "Total R$ 79,90"
}
