// Places an order, and sets out its price a group at a time.
import ./dish { Dish, Group, Option, Pricing }
import ./money { Cents }
import ./order { OptionId, Order }
import ./pricing { chosen_prices, each_portion_has_a_price, group_charge, total }
import ./trial { Trial }

// One portion. `is_waived` says that its price adds nothing to its group's charge.
pub data Item { id: OptionId, name: Text, price: Cents, is_waived: Bool = false }

pub data Section { name: Text, pricing: Pricing, items: List<Item>, charge: Int }

// Portions of one option that are all paid for, or all waived.
pub data Line { item: Item, portions: Size }

pub fn Section.lines(self) -> List<Line> {
  // Every portion is on the receipt once, as what it is.
  claim result.sum(line => line.portions) == @items.size
  claim every item in @items {
    result.sum(line => if line.item == item { line.portions } else { 0 })
      == @items.count(other => other == item)
  }

  var lines = List<Line>()
  for at, item in @items {
    invariant every one in @items {
      lines.sum(line => if line.item == one { line.portions } else { 0 })
        == @items[..at].count(other => other == one)
    }

    if lines.last()?.item == item {
      lines[lines.size - 1].portions += 1
    } else {
      lines.push(Line { item, portions: 1 })
    }
  }

  lines
}

// Only `place` makes one, so a view can't have a receipt for an order that can't be placed. There's
// a section for every group, which has no items if nothing in the group is chosen.
pub type Receipt {
  pub readonly base_price: Cents,
  pub readonly sections: List<Section>,
  pub readonly total: Int,
}
  claim @base_price + @sections.sum(section => section.charge) == @total

pub fn place(dish: Dish, order: Order) -> Receipt? {
  claim (result is not none) == dish.accepts(order)
  claim if result is some(receipt) {
    receipt.total == total(dish, order)
      and receipt.base_price == dish.base_price
      and receipt.sections == sections(dish, order)
  }

  if not dish.accepts(order) { return none }
  Receipt {
    base_price: dish.base_price,
    sections: sections(dish, order),
    total: total(dish, order),
  }
}

// The form says "Total" just when its order can be placed, and the receipt has that very total.
pub proof fn receipt_matches_form(dish: Dish, trial: Trial) {
  require trial.is_honest(dish)

  claim trial.is_complete() == (place(dish, trial.picks) is not none)
  claim if place(dish, trial.picks) is some(receipt) { receipt.total == trial.quote.price }
}

fn sections(dish: Dish, order: Order) -> List<Section> {
  claim dish.base_price + result.sum(section => section.charge) == total(dish, order)

  // Each group's charge follows from the prices that are listed under it.
  claim result.size == dish.groups.size
  claim every at, section in result {
    section.items.map(item => item.price) == chosen_prices(dish, dish.groups[at], order)
      and section.charge == group_charge(dish, dish.groups[at], order)
  }

  dish.groups.map(group => Section {
    name: group.name,
    pricing: group.pricing,
    items: items(dish, group, order),
    charge: group_charge(dish, group, order),
  })
}

fn items(dish: Dish, group: Group, order: Order) -> List<Item> {
  claim result.map(item => item.price) == chosen_prices(dish, group, order)

  var chosen = List<Option>()
  for at, option in group.options {
    invariant chosen.size == group.options[..at].sum(seen => order.portions(seen.id))

    chosen.grow_by(order.portions(option.id), option)
  }

  proof each_portion_has_a_price(dish, group, order)
  prices = chosen_prices(dish, group, order)
  var found = List.filled_by(prices.size, at => Item {
    id: chosen[at].id,
    name: chosen[at].name,
    price: prices[at],
  })

  waived = match group.pricing {
    :each | :average => 0
    :dearest => found.size - 1
    :cheapest_free(count) => count
  }

  cheapest_first = List.filled_by(found.size, at => at).sorted_by(at => found[at].price)
  for rank, at in cheapest_first { found[at].is_waived = rank < waived }
  found
}
