// An order's price, set out a group at a time.
import ./dish { Dish, Group, Pricing }
import ./money { Cents }
import ./order { Order }
import ./pricing { group_charge, total, unit_price }

// `is_waived` says that the item's price adds nothing to its group's charge.
pub data Item { name: Text, price: Cents, is_waived: Bool = false }

pub data Section { name: Text, pricing: Pricing, items: List<Item>, charge: Int }

// There's a section for every group, which has no items if nothing in the group is chosen.
pub fn receipt(dish: Dish, order: Order) -> List<Section> {
  claim dish.base_price + result.sum(section => section.charge) == total(dish, order)

  dish.groups.map(group => Section {
    name: group.name,
    pricing: group.pricing,
    items: items(group, order),
    charge: group_charge(group, order),
  })
}

fn items(group: Group, order: Order) -> List<Item> {
  chosen = group.options.filter(option => order.has(option.id))
  var found = chosen.map(option => Item { name: option.name, price: unit_price(option, order) })
  waived = match group.pricing {
    :each | :average => 0
    :dearest => found.size - 1
    :cheapest_free(count) => count
  }

  cheapest_first = List.filled_by(found.size, at => at).sorted_by(at => found[at].price)
  for rank, at in cheapest_first { found[at].is_waived = rank < waived }
  found
}
