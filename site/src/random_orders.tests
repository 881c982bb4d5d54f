// Clicks through random dishes while their rules change, and compares the page with the slow model
// after every step.
import random
import test_tabs { BrowserTab, css }
import ./app
import ./helpers {
  counts, dead, disabled, enter, open_with, picked, shortfalls, starting_price, sum,
}
import ./rules/dish { Dish, Limits, Option }
import ./rules/model
import ./rules/money { reais }
import ./rules/order { OptionId }

type Orders = [(List<OptionId>, Int)]

// A random dish's options are numbered from 0, and named after their numbers.
fn names(ids: [OptionId]) -> List<Text> { distinct(ids).map(id => "O{id}") }

fn distinct(ids: [OptionId]) -> List<OptionId> {
  List.filled_by(9, id => OptionId(id)).filter(id => ids.has(id))
}

// The picks as the page should name them, as in "2 × O3".
fn pick_names(picks: [OptionId]) -> List<Text> {
  distinct(picks).map(id => match model.portions(picks, id) {
    1 => "O{id}"
    portions => "{portions} × O{id}"
  })
}

fn shown_picks(tab: BrowserTab, dish: Dish) -> List<OptionId> {
  ticked = picked(tab)
  var picks = List<OptionId>()
  for option in dish.options().filter(option => ticked.has(option.name)) {
    count = if option.up_to == 1 { "1" } else { tab.texts("Portions of {option.name}")[0] }
    picks.grow_by(count.to_int() else panic("a count is a number"), option.id)
  }

  picks
}

fn ids_of(dish: Dish) -> List<OptionId> { dish.options().map(option => option.id) }

fn expect_findings(tab: BrowserTab, dish: Dish, orders: Orders) {
  start = model.least_price(orders, []) else {
    expect starting_price(tab) == "None" and tab.is_visible("Nobody can order this dish")
    expect tab.count(css(".choice, .advertised")) == 0 and not tab.is_visible("Place order")
    return
  }

  expect starting_price(tab) == reais(start)
  expect tab.texts(css(".advertised")) == ["from {reais(start)}"]

  on_sale = dish.options().filter(option => not option.is_sold_out).map(option => option.id)
  unordered = names(on_sale.filter(id => model.least_price(orders, [id]) is none))
  expect dead(tab) == unordered[..min(unordered.size, 3)]
  expect tab.count(css(".option .badge")) == unordered.size
  expect tab.is_visible("No dead options") == unordered.is_empty()

  short = model.shortfalls(dish, orders).map(
    ((
      option,
      most,
    )) => "{option.name} is offered up to {option.up_to}, but no order can have more than {most}"
  )
  expect shortfalls(tab) == short[..min(short.size, 3)]
}

fn expect_form(tab: BrowserTab, dish: Dish, orders: Orders, picks: [OptionId]) {
  price = model.quote(orders, picks) else panic("the picks can always be completed")
  is_complete = orders.any(order => order.0 == picks)
  repeated = dish.options().filter(option => option.up_to > 1).map(option => option.id)
  expect picked(tab) == names(picks)
  expect counts(tab) == repeated.map(id => "{model.portions(picks, id)}").join(" ")
  expect sum(tab) == "{if is_complete { "Total" } else { "From" }} {reais(price)}"
  expect tab.is_disabled("Place order") == not is_complete

  notes = tab.texts(css(".choice small"))
  var dead_ends = List<OptionId>()
  for id in ids_of(dish).filter(id => not picks.has(id) or repeated.has(id)) {
    if model.quote(orders, model.click(dish, picks, id)) is some(next) {
      sign = if next > price { "+" } else { "−" }
      expect notes[id]
        == if next == price { "no extra" } else { "{sign} {reais((next - price).abs())}" }
    } else {
      dead_ends.push(id)
      is_sold_out = dish.options()[id].is_sold_out
      expect (notes[id] == "Sold out") == is_sold_out
      expect (notes[id] == "Nobody can order this")
        == (not is_sold_out and model.least_price(orders, [id]) is none)
      portions = model.portions(picks, id)
      expect (notes[id] == "No more than {portions}")
        == (portions > 0 and model.least_price(orders, List.filled(portions + 1, id)) is none)
      if notes[id].strip_prefix("Limit of ") is some(rest) {
        group = dish.groups.first_where(group => group.options.has(dish.options()[id]))
          else panic("it has a group")
        expect rest == "{group.options.sum(option => model.portions(picks, option.id))} reached"
      }

      if notes[id].starts_with("Not with") {
        expect_rivals(notes[id], orders, model.click(dish, picks, id), id)
      }
    }
  }

  expect disabled(tab) == names(dead_ends)
  if is_complete { expect_receipt(tab, picks, price) }
}

// `next` is the picks after a click on `id`.
fn expect_rivals(note: Str, orders: Orders, next: [OptionId], id: OptionId) {
  lone_ids = model.lone_rivals(orders, next, id)
  lone = pick_names(next.filter(pick => lone_ids.has(pick)))
  if lone.size > 1 {
    expect note == "Not with {lone[..lone.size - 1].join(", ")} or {lone[lone.size - 1]}"
  } else {
    named = next.filter(pick => note.contains("O{pick}"))
    expect note.replace(" and ", ", ") == "Not with {pick_names(named).join(", ")}"
    expect model.least_price(orders, named + next.filter(pick => pick == id)) is none
  }
}

fn expect_receipt(tab: BrowserTab, picks: [OptionId], price: Int) {
  tab.click("Place order")
  var listed = List<Text>()
  for line in tab.texts(css(".item > :first-child")) {
    (first, rest) = line.cut_text(" × ")
    if rest is some(name) {
      listed.grow_by(first.to_int() else panic("a count is a number"), name)
    } else {
      listed.push(line)
    }
  }

  expect listed == picks.map(id => "O{id}")
  expect tab.texts(css(".total > *")) == ["Total", reais(price)]
  charges = tab.texts(css(".charge > :last-child"))
  expect charges.sum(charge => money.read(charge) else panic("a charge is an amount")) == price
  tab.click("Close")
}

// Presses a button that fills in an order, which has to keep `picks` and cost the least that it
// can.
fn fill_in(
  tab: BrowserTab,
  button: Str,
  dish: Dish,
  orders: Orders,
  picks: [OptionId],
) -> List<OptionId> {
  tab.click(button)
  shown = shown_picks(tab, dish)
  filled = orders.first_where(order => order.0 == shown)
    else panic("{button} left {pick_names(shown).join(", ")}")
  expect model.includes(filled.0, picks) and filled.1 == model.least_price(orders, picks)
  filled.0
}

type Step =
  | flip_on_sale
  | set_maximum
  | set_up_to
  | flip_cell
  | try_starting_order
  | finish_cheaply
  | take_off_portion
  | click

// What a run draws its steps from. A step is listed once for each chance that it has. Where the
// option has cells, one step in `cell_odds` flips one of those instead.
data Mix { steps: List<Step>, cell_odds: Int? = none }

// These need no form, and may reopen one that's closed.
const edits: List<Step> = [:flip_on_sale, :set_maximum]

const plain = Mix { steps: edits + [Step.try_starting_order, :finish_cheaply] + clicks(5) }

const with_repeats = Mix {
  steps: plain.steps + [Step.set_up_to, :take_off_portion, :take_off_portion] + clicks(3),
}

const with_dashes = Mix { ..with_repeats, cell_odds: 4 }

fn clicks(count: Size) -> List<Step> { List.filled(count, Step.click) }

fn Mix.draw(self, is_form_open: Bool, has_cells: Bool, edit rng: random.Rng) -> Step {
  steps = if is_form_open { @steps } else { edits }
  step = steps[rng.below(steps.size)]
  if has_cells and @cell_odds is some(odds) and rng.below(odds) == 0 { :flip_cell } else { step }
}

test "the page agrees with the model, whatever is clicked or changed" with test_tabs {
  set_time_limit(120s)
  seed = u64(each(0..40))
  click_through(model.random_dish(seed), seed, plain)
}

test "with repeats, the page agrees with the model, whatever is pressed or changed" with test_tabs {
  set_time_limit(120s)
  seed = u64(each(0..30))
  click_through(model.repeating_dish(seed), seed, with_repeats)
}

test "with dashes, the page agrees with the model, whatever is pressed or typed" with test_tabs {
  set_time_limit(120s)
  seed = u64(each(0..24))
  click_through(model.dashed_dish(seed), seed, with_dashes)
}

// Puts a dash in one of an option's cells, or empties one that has a dash.
fn flip_cell(tab: BrowserTab, edit option: Option, partner: Option) {
  field = "Price of {option.name} with {partner.name}"
  if option.not_sold_with.find(partner.id) is some(at) {
    expect tab.value(field) == "—"
    enter(tab, field, "")
    _ = option.not_sold_with.remove(at)
  } else {
    enter(tab, field, "-")
    model.put_dash(edit option, partner.id)
  }
}

fn click_through(take dish: Dish, seed: u64, mix: Mix) {
  var picks = List<OptionId>(), rng = random.new(seed + 1000)
  var orders = model.all_orders(dish)
  tab = open_with(dish)

  for _ in 0..12 {
    expect_findings(tab, dish, orders)
    if not orders.is_empty() { expect_form(tab, dish, orders, picks) }

    group_at = rng.below(3)
    option_at = rng.below(dish.groups[group_at].options.size)
    id = dish.groups[group_at].options[option_at].id
    is_tick = dish.groups[group_at].options[option_at].up_to == 1
    partners = model.partners_of(dish, dish.groups[group_at])
    match mix.draw(not orders.is_empty(), not partners.is_empty(), edit rng) {
      :flip_cell => flip_cell(
        tab,
        edit dish.groups[group_at].options[option_at],
        partners[rng.below(partners.size)],
      )
      :flip_on_sale => {
        tab.click("O{id} is on sale")
        edit option = dish.groups[group_at].options[option_at]
        option.is_sold_out = not option.is_sold_out
      }
      :set_maximum => {
        edit limits = dish.groups[group_at].limits
        most = rng.below(4)
        enter(tab, "Maximum for G{group_at}", "{most}")
        limits = Limits { least: min(limits.least, most), most }
      }
      :try_starting_order => picks = fill_in(tab, "Try this order", dish, orders, [])
      :finish_cheaply if tab.is_visible("Finish cheaply") =>
        picks = fill_in(tab, "Finish cheaply", dish, orders, picks)
      :set_up_to => {
        up_to = 1 + rng.below(3)
        enter(tab, "Up to for O{id}", "{up_to}")
        dish.groups[group_at].options[option_at].up_to = up_to
      }
      :take_off_portion if not is_tick and picks.find(id) is some(at) => {
        tab.click("One less O{id}")
        _ = picks.remove(at)
      }
      // A click also stands in for a step that finds nothing to do.
      :click | :finish_cheaply | :take_off_portion => {
        control = if is_tick { "Order O{id}" } else { "One more O{id}" }
        if not tab.is_disabled(control) {
          tab.click(control)
          picks = model.click(dish, picks, id)
        }
      }
    }

    orders = model.all_orders(dish)
    if not orders.is_empty() { picks = model.keep(orders, picks) }
  }
}

test "Price check gives each option the model's least price" with test_tabs {
  set_time_limit(120s)
  seed = u64(each(0..12))
  dish = if seed < 8 { model.random_dish(seed) } else { model.repeating_dish(seed) }
  orders = model.all_orders(dish)
  tab = open_with(dish)
  tab.click("Price check")

  prices = ids_of(dish).map(id => model.least_price(orders, [id]))
  expect tab.texts(css(".amount")) == prices.filter_map(price => price.map(cents => reais(cents)))
  texts = tab.texts(css(".order"))
  for id, option in dish.options() {
    if prices[id] is some(price) {
      expect orders.any(
        order => order.0.has(option.id)
          and order.1 == price
          and pick_names(order.0).join(" + ") == texts[id]
      )
    } else {
      expect texts[id] == if option.is_sold_out { "Sold out" } else { "Nobody can order this" }
    }
  }
}
