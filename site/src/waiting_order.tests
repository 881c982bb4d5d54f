// What becomes of the trial order as its dish is edited, even if that closes the form for a while.
import test_tabs { BrowserTab, css, open_tab }
import ./app
import ./helpers { enter, order, picked, sum }

with test_tabs

// The form closes, since Dough needs an option and has none.
fn open_with_closed_order() -> BrowserTab {
  tab = open_tab("/")
  order(tab, ["Grande", "Camarão", "Bacon"])
  enter(tab, "New group", "Dough")
  enter(tab, "Minimum for Dough", "1")
  expect tab.count(css(".choice")) == 0
  tab
}

test "the order waits while the form is closed" {
  tab = open_with_closed_order()
  enter(tab, "New option in Dough", "Thin")
  expect picked(tab) == ["Grande", "Camarão", "Bacon"] and sum(tab) == "From R$ 79,90"
  expect tab.texts(css(".dropped, .needs")) == ["Still to choose: 1 from Dough"]

  order(tab, ["Thin"])
  for _ in 0..2 { tab.click("Thin is on sale") }
  expect picked(tab) == ["Grande", "Camarão", "Bacon", "Thin"] and sum(tab) == "Total R$ 79,90"
}

// Thin takes the id that Bacon had.
test "when the form reopens, it names what the order lost meanwhile" {
  tab = open_with_closed_order()
  tab.click("Camarão is on sale")
  tab.click("Remove Bacon")
  enter(tab, "New option in Dough", "Thin")
  expect picked(tab) == ["Grande"] and sum(tab) == "From R$ 44,90"
  expect tab.texts(css(".dropped")) == ["The rules changed, so this order lost Camarão."]
}
