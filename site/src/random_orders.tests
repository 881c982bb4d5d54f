// Clicks through random dishes while their rules change, and compares the page with the slow model
// after every step.
import random
import test_tabs { BrowserTab, css }
import ./app
import ./helpers { dead, disabled, enter, open_with, picked, starting_price, sum }
import ./rules/dish { Dish, Limits }
import ./rules/model
import ./rules/money { reais }
import ./rules/order { OptionId }

type Orders = [(List<OptionId>, Int)]

// A random dish's options are numbered from 0, and named after their numbers.
fn names(ids: [OptionId]) -> List<Text> { ids.map(id => "O{id}") }

fn ids_of(dish: Dish) -> List<OptionId> { dish.options().map(option => option.id) }

fn expect_findings(tab: BrowserTab, dish: Dish, orders: Orders) {
  start = model.least_price(orders, []) else {
    expect starting_price(tab) == "None" and tab.is_visible("Nobody can order this dish")
    expect tab.count(css(".choice, .advertised")) == 0 and not tab.is_visible("Place order")
    return
  }

  expect starting_price(tab) == reais(start)
  expect tab.texts(css(".advertised")) == ["from {reais(start)}"]

  on_sale = dish.options().filter(option => not option.is_sold_out).map(option => option.id)
  unordered = names(on_sale.filter(id => model.least_price(orders, [id]) is none))
  expect dead(tab) == unordered[..min(unordered.size, 3)]
  expect tab.count(css(".option .badge")) == unordered.size
  expect tab.is_visible("No dead options") == unordered.is_empty()
}

fn expect_form(tab: BrowserTab, dish: Dish, orders: Orders, picks: [OptionId]) {
  price = model.quote(orders, picks) else panic("the picks can always be completed")
  is_complete = orders.any(order => order.0 == picks)
  expect picked(tab) == names(picks)
  expect sum(tab) == "{if is_complete { "Total" } else { "From" }} {reais(price)}"
  expect tab.is_disabled("Place order") == not is_complete

  notes = tab.texts(css(".choice small"))
  var dead_ends = List<OptionId>()
  for id in ids_of(dish).filter(id => not picks.has(id)) {
    if model.quote(orders, model.click(dish, picks, id)) is some(next) {
      sign = if next > price { "+" } else { "−" }
      expect notes[id]
        == if next == price { "no extra" } else { "{sign} {reais((next - price).abs())}" }
    } else {
      dead_ends.push(id)
      is_sold_out = dish.options()[id].is_sold_out
      expect (notes[id] == "Sold out") == is_sold_out
      expect (notes[id] == "Nobody can order this")
        == (not is_sold_out and model.least_price(orders, [id]) is none)
      if notes[id].starts_with("Not with") {
        expect_rivals(notes[id], orders, model.click(dish, picks, id), id)
      }
    }
  }

  expect disabled(tab) == names(dead_ends)
  if is_complete { expect_receipt(tab, picks, price) }
}

// `next` is the picks after a click on `id`.
fn expect_rivals(note: Str, orders: Orders, next: [OptionId], id: OptionId) {
  lone = names(model.lone_rivals(orders, next, id))
  if lone.size > 1 {
    expect note == "Not with {lone[..lone.size - 1].join(", ")} or {lone[lone.size - 1]}"
  } else {
    named = next.filter(pick => note.contains("O{pick}"))
    expect not note.contains(" or ") and model.least_price(orders, named + [id]) is none
  }
}

fn expect_receipt(tab: BrowserTab, picks: [OptionId], price: Int) {
  tab.click("Place order")
  expect tab.texts(css(".item > :first-child")) == names(picks)
  expect tab.texts(css(".total > *")) == ["Total", reais(price)]
  charges = tab.texts(css(".charge > :last-child"))
  expect charges.sum(charge => money.read(charge) else panic("a charge is an amount")) == price
  tab.click("Close")
}

// Presses a button that fills in an order, which has to keep `picks` and cost the least that it
// can.
fn fill_in(tab: BrowserTab, button: Str, orders: Orders, picks: [OptionId]) -> List<OptionId> {
  tab.click(button)
  shown = picked(tab)
  filled = orders.first_where(order => names(order.0) == shown)
    else panic("{button} left {shown.join(", ")}")
  expect picks.all(id => filled.0.has(id)) and filled.1 == model.least_price(orders, picks)
  filled.0
}

test "the page agrees with the model, whatever is clicked or changed" with test_tabs {
  set_time_limit(120s)
  seed = u64(each(0..40))
  var dish = model.random_dish(seed), picks = List<OptionId>(), rng = random.new(seed + 1000)
  var orders = model.all_orders(dish)
  tab = open_with(dish)

  for _ in 0..12 {
    expect_findings(tab, dish, orders)
    if not orders.is_empty() { expect_form(tab, dish, orders, picks) }

    group_at = rng.below(3)
    option_at = rng.below(dish.groups[group_at].options.size)
    id = dish.groups[group_at].options[option_at].id
    match rng.below(if orders.is_empty() { 2 } else { 9 }) {
      0 => {
        tab.click("O{id} is on sale")
        edit option = dish.groups[group_at].options[option_at]
        option.is_sold_out = not option.is_sold_out
      }
      1 => {
        edit limits = dish.groups[group_at].limits
        most = rng.below(4)
        enter(tab, "Maximum for G{group_at}", "{most}")
        limits = Limits { least: min(limits.least, most), most }
      }
      2 => picks = fill_in(tab, "Try this order", orders, [])
      3 if tab.is_visible("Finish cheaply") => picks = fill_in(tab, "Finish cheaply", orders, picks)
      else => if not tab.is_disabled("Order O{id}") {
        tab.click("Order O{id}")
        picks = model.click(dish, picks, id)
      }
    }

    orders = model.all_orders(dish)
    picks = model.keep(orders, picks)
  }
}

test "Price check gives each option the model's least price" with test_tabs {
  set_time_limit(120s)
  dish = model.random_dish(u64(each(0..8)))
  orders = model.all_orders(dish)
  tab = open_with(dish)
  tab.click("Price check")

  prices = ids_of(dish).map(id => model.least_price(orders, [id]))
  expect tab.texts(css(".amount")) == prices.filter_map(price => price.map(cents => reais(cents)))
  texts = tab.texts(css(".order"))
  for id, option in dish.options() {
    if prices[id] is some(price) {
      expect orders.any(
        order => order.0.has(option.id)
          and order.1 == price
          and names(order.0).join(" + ") == texts[id]
      )
    } else {
      expect texts[id] == if option.is_sold_out { "Sold out" } else { "Nobody can order this" }
    }
  }
}
