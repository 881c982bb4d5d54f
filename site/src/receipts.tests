// The receipt for an order that's been placed.
import test_tabs { css, open_tab }
import ./app
import ./helpers { enter, open_box, order }

with test_tabs

test "the receipt shows each charge, and strikes out what was free" {
  tab = open_tab("/")
  tab.click("Marmita do dia")
  order(tab, ["Reforçada", "Steak", "Chicken", "Fries", "Rice", "Farofa"])
  tab.click("Place order")
  expect tab.texts(css(".charge > *"))
    == ["Base price", "16,00", "Size", "7,00", "Mains", "8,00", "Sides", "6,00"]
  expect tab.texts(css(".item:has(s) > *")) == ["Chicken", "3,00", "Rice", "3,00", "Farofa", "2,50"]
  expect tab.texts(css(".total > *")) == ["Total", "R$ 37,00"]
  tab.click("Close")
  expect tab.count(css("dialog")) == 0
}

test "the receipt has one line for an option's free portions, and one for its paid ones" {
  tab = open_box()
  tab.type("Pricing for Esfihas", "all but the cheapest")
  enter(tab, "Free options in Esfihas", "2")
  tab.click("Try this order")
  tab.click("Place order")
  expect tab.texts(css(".item > *"))
    == ["2 × Carne", "9,00", "4 × Carne", "18,00", "4 × Queijo", "20,00"]
  expect tab.texts(css(".item s")) == ["9,00"]
    and tab.texts(css(".total > *")) == ["Total", "R$ 38,00"]
}

test "the receipt says how each group is charged, and strikes out nothing in an average" {
  tab = open_tab("/")
  tab.click("Açaí na tigela")
  order(tab, ["500 ml", "Açaí", "Pitaya", "Banana", "Granola", "Kiwi"])
  tab.click("Place order")
  expect tab.texts(css(".charge > *")) == ["Bowl", "19,00", "Cream", "5,50", "Extras", "5,00"]
  expect tab.texts(css(".part:has(.remark) :is(.charge > :first-child, .remark)"))
    == ["Cream", "priced at the average", "Extras", "the 2 cheapest are free"]
  expect tab.texts(css(".item:has(s) > *")) == ["Banana", "2,00", "Granola", "2,50"]
  expect tab.texts(css(".total > *")) == ["Total", "R$ 29,50"]
}
