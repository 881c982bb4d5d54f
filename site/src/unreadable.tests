// A saved menu that can't be read is offered as a download until it's discarded.
import test_tabs { BrowserTab, css, open_tab }
import ./helpers { enter, open_saved, order, picked, starting_price }

with test_tabs

const cut_off = `{"dishes":[{"name":"Pastel","gro`

// Presses each warning's Download, and returns what's in the files.
fn offered(tab: BrowserTab) -> List<Text> {
  before = tab.downloads().size
  for number in 1..=tab.count(css(".alert")) {
    tab.click(css(".alert:nth-child({number}) button", text: "Download"))
  }

  tab.downloads()[before..].map(file => file.text())
}

fn discard_first(tab: BrowserTab) {
  tab.click(css(".alert:first-child button", text: "Discard"))
  tab.click("Discard it")
}

test "an unreadable menu is offered as it was stored, through edits and reloads, until it's discarded" {
  text = each(cut_off, "", " Açaí\r\n\t🍕 ", `{"dishes":[{"name":""}]}`)
  tab = open_saved(text)
  expect offered(tab) == [text]
  enter(tab, "Base price", "5")
  expect offered(tab) == [text]
  tab.reload()
  expect starting_price(tab) == "R$ 34,90" and offered(tab) == [text]

  discard_first(tab)
  expect tab.count(css(".alert")) == 0
  tab.reload()
  expect tab.count(css(".alert")) == 0 and starting_price(tab) == "R$ 34,90"
}

test "discarding asks first, and Escape or Cancel keeps the offer" {
  tab = open_saved(cut_off)
  for key in ["escape", "enter"] {
    tab.click("Discard")
    expect tab.is_focused("Cancel")
    tab.press(key)
    expect offered(tab) == [cut_off] and tab.stored(:local, "menu") == cut_off
  }
}

test "discarding before any edit leaves no copy, and no step to undo" {
  tab = open_saved(cut_off)
  order(tab, ["Grande"])
  discard_first(tab)
  expect tab.is_disabled("Undo") and picked(tab) == ["Grande"]
  enter(tab, "Base price", "5")
  tab.reload()
  expect tab.count(css(".alert")) == 0 and tab.stored_keys(:local) == ["menu"]
}

test "a second unreadable menu is offered beside the first, and each is discarded by itself" {
  tab = open_saved("first")
  enter(tab, "Base price", "5")
  tab.store(:local, "menu", "second")
  expect offered(tab).sorted() == ["first", "second"]
  if each(true, false) { enter(tab, "Base price", "6") }
  tab.reload()
  both = offered(tab)
  expect both.sorted() == ["first", "second"]
  discard_first(tab)
  tab.reload()
  expect offered(tab) == both[1..]
}

test "another tab's edit keeps the offer, and its discard ends it" {
  (tab, other) = (open_saved(cut_off), open_tab("/"))
  enter(other, "Base price", "5")
  expect offered(tab) == [cut_off]
  tab.click("Discard")
  discard_first(other)
  expect tab.count(css(".alert")) == 0
  tab.click("Discard it")
  tab.reload()
  expect starting_price(tab) == "R$ 34,90"
}

test "with no room to copy it, the text stays on offer, and discarding it keeps the edits" {
  tab = open_saved(cut_off)
  tab.set_storage_full(true)
  enter(tab, "Base price", "5")
  expect offered(tab) == [cut_off] and tab.stored(:local, "menu") == cut_off
  tab.set_storage_full(false)
  discard_first(tab)
  expect tab.is_enabled("Undo")
  tab.reload()
  expect tab.count(css(".alert")) == 0 and starting_price(tab) == "R$ 34,90"
}

test "a saved menu that can't be read is owned up to" {
  tab = open_saved("not a menu")
  expect tab.count(css(".alert")) == 1 and starting_price(tab) == "R$ 29,90"
}
