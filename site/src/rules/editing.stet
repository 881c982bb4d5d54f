// The changes that can be made to a dish. Each keeps it well formed, and one that can't be made,
// such as a change to an option that has gone, does nothing.
import unicode
import ./dish {
  Cell, Clause, Count, Dish, Group, GroupId, Limits, Option, Pricing, SpecialPrice, UpTo,
  max_groups,
}
import ./menu { is_well_formed }
import ./money { Cents }
import ./order { OptionId, max_options }

pub type Edit =
  | rename(Text)
  | base_price(Cents)
  | add_group(Text)
  | group(GroupId, GroupEdit)
  | move_group(GroupId, is_up: Bool)
  | remove_group(GroupId)
  | add_option(GroupId, name: Text, price: Cents)
  | option(OptionId, OptionEdit)
  | remove_option(OptionId)
  | add_clause(Clause)
  | replace_clause(Size, Clause)
  | switch_clause(Size, is_on: Bool)
  | remove_clause(Size)

pub type GroupEdit =
  | rename(Text)
  | least(Count)
  | most(Count)
  | pricing(Pricing)
  | priced_by(GroupId?)
  | up_to_for_all(UpTo)
  | move_option(OptionId, to: Size)

pub type OptionEdit =
  | rename(Text)
  | price(Cents)
  | cell(partner: OptionId, Cell)
  | sold_out(Bool)
  | up_to(UpTo)

pub fn edited(dish: Dish, change: Edit) -> Dish {
  if makes_twins(dish, change) { return dish }
  var next = copy dish
  apply(edit next, change)
  if is_well_formed(next) { next } else { dish }
}

// A name as it's saved and compared: with no kind of space at its ends, and with one encoding for
// each accented letter. `unicode.trim` would leave a zero-width space.
pub fn tidy_name(typed: Str) -> Text {
  unicode.nfc(unicode.trim_where(typed, char => "{char}".is_blank()))
}

// Whether the typed name would make a twin in the group, as a new option's name or as that of
// `renamed`. A name from a file or an older menu may not be tidy.
pub fn is_name_taken(group: Group, typed: Str, renamed: OptionId?) -> Bool {
  name = tidy_name(typed)

  // A menu may have come with twins. Retyping one's name changes nothing, so it isn't refused.
  if group.options.any(option => option.id == renamed and option.name == name) { return false }
  group.options.any(option => option.id != renamed and tidy_name(option.name) == name)
}

// This isn't part of `is_well_formed`, since a menu that already has twins has to open.
fn makes_twins(dish: Dish, change: Edit) -> Bool {
  dish.groups.any(group => match change {
    :add_option(id, name, _) => group.id == id and is_name_taken(group, name, none)
    :option(id, :rename(name)) =>
      group.options.any(option => option.id == id) and is_name_taken(group, name, id)
    else => false
  })
}

fn apply(edit dish: Dish, change: Edit) {
  match change {
    :rename(name) => dish.name = tidy_name(name)
    :base_price(price) => dish.base_price = price
    :add_group(name) => add_group(edit dish, name)
    :group(id, detail) => for edit group in dish.groups {
      if group.id == id { change_group(edit group, detail) }
    }
    :move_group(id, is_up) => {
      from = dish.groups.find_where(group => group.id == id) else return
      move(edit dish.groups, from, if is_up { max(from - 1, 0) } else { from + 1 })
    }
    :remove_group(id) => remove_group(edit dish, id)
    :add_option(group_id, name, price) => add_option(edit dish, group_id, name, price)
    :option(id, detail) => for edit group in dish.groups {
      for edit option in group.options {
        if option.id == id { change_option(edit option, detail) }
      }
    }
    :remove_option(id) => remove_option(edit dish, id)
    :add_clause(clause) => dish.clauses.push(clause)
    :replace_clause(at, clause) => if at < dish.clauses.size { dish.clauses[at] = clause }
    :switch_clause(at, is_on) => if at < dish.clauses.size { dish.clauses[at].is_on = is_on }
    :remove_clause(at) => if at < dish.clauses.size { _ = dish.clauses.remove(at) }
  }
}

// Moving one limit past the other takes that along.
fn change_group(edit group: Group, change: GroupEdit) {
  match change {
    :rename(name) => group.name = tidy_name(name)
    :least(least) => group.limits = Limits { least, most: max(least, group.limits.most) }
    :most(most) => group.limits = Limits { least: min(group.limits.least, most), most }
    :pricing(pricing) => group.pricing = pricing
    :priced_by(other_group) => if other_group != group.priced_by {
      group.priced_by = other_group
      for edit option in group.options { (option.special_prices, option.not_sold_with) = ([], []) }
    }
    :up_to_for_all(up_to) => for edit option in group.options { option.up_to = up_to }
    :move_option(id, to) => {
      from = group.options.find_where(option => option.id == id) else return
      move(edit group.options, from, to)
    }
  }
}

fn change_option(edit option: Option, change: OptionEdit) {
  match change {
    :rename(name) => option.name = tidy_name(name)
    :price(price) => option.price = price
    :cell(partner, wanted) => set_cell(edit option, partner, wanted)
    :sold_out(is_sold_out) => option.is_sold_out = is_sold_out
    :up_to(up_to) => option.up_to = up_to
  }
}

fn set_cell(edit option: Option, partner: OptionId, wanted: Cell) {
  claim option.cell(partner) == wanted
  claim every other: OptionId {
    other == partner or option.cell(other) == (old option).cell(other)
  }

  // Writing it again would reorder a list, and so add a step to Undo.
  if option.cell(partner) == wanted { return }

  option.special_prices.retain(special => special.partner != partner)
  option.not_sold_with.retain(other => other != partner)
  match wanted {
    :blank => {}
    :price(price) => option.special_prices.push(SpecialPrice { partner, price })
    :dash => option.not_sold_with.push(partner)
  }
}

fn move<T>(edit items: List<T>, from: Size, to: Size) {
  item = items.remove(from)
  items.insert(min(to, items.size), item)
}

fn add_group(edit dish: Dish, name: Str) {
  for id in 0..max_groups {
    if dish.group(id) is none { return dish.groups.push(Group { id, name: tidy_name(name) }) }
  }
}

fn add_option(edit dish: Dish, group_id: GroupId, name: Str, price: Cents) {
  at = dish.groups.find_where(group => group.id == group_id) else return
  used = dish.options().map(option => option.id)
  for id in 0..max_options {
    if not used.has(id) {
      return dish.groups[at].options.push(Option { id, name: tidy_name(name), price })
    }
  }
}

fn remove_group(edit dish: Dish, id: GroupId) {
  removed = dish.group(id) else return
  for option in removed.options { remove_option(edit dish, option.id) }
  dish.groups.retain(group => group.id != id)
  dish.clauses.retain(clause => not (clause.demand is :limit(limited, _) and limited == id))
  for edit group in dish.groups {
    if group.priced_by == id { group.priced_by = none }
  }
}

// A clause that needed the option stays, even with nothing left to meet it. Dropping it would
// quietly allow orders that it was there to stop, whereas this way its subjects are reported as
// dead.
fn remove_option(edit dish: Dish, id: OptionId) {
  for edit group in dish.groups {
    group.options.retain(option => option.id != id)
    for edit option in group.options { set_cell(edit option, id, :blank) }
  }

  for edit clause in dish.clauses {
    clause.subjects.retain(subject => subject != id)
    if edit clause.demand is :one_of(ids) | :none_of(ids) { ids.retain(other => other != id) }
  }

  dish.clauses.retain(clause => not clause.subjects.is_empty() and clause.demand != :none_of([]))
}
