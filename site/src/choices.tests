// Editing a dish's groups and options under Choices.
import test_tabs { css, open_tab }
import ./app
import ./helpers { disabled, enter }

with test_tabs

test "nonsense in a field is refused, and the field goes back" {
  tab = open_tab("/")
  enter(tab, "Price of Margherita", "-3")
  enter(tab, "Maximum for Flavours", "two")
  enter(tab, "Name of Broto", " ")
  expect tab.value("Price of Margherita") == "29,90" and tab.value("Maximum for Flavours") == "2"
  expect tab.value("Name of Broto") == "Broto" and tab.is_disabled("Undo")
  expect tab.is_visible("Write a price such as 12,50, up to R$ 9.999,99.")
}

test "groups can be moved and removed" {
  tab = open_tab("/")
  tab.click("More for Toppings")
  tab.click("Move up")
  tab.click("More for Size")
  tab.click("Move down")
  tab.click("More for Stuffed crust")
  tab.click("Remove group")
  expect tab.texts(css("legend strong")) == ["Flavours", "Size", "Toppings"]
  expect disabled(tab).is_empty()
}

test "an option can be moved with the keys" {
  tab = open_tab("/")
  tab.focus(css("[aria-label='Options in Size'] li:first-of-type button:not(.remove)"))
  for key in ["space", "down", "space"] { tab.press(key) }
  expect tab.texts(css(".choice .name"))[..3] == ["Média", "Broto", "Grande"]
}
