// Puts a dish's rules and orders into words.
import ./rules/blame { Cause }
import ./rules/dish { Clause, Count, Dish, Group, GroupId, Option, Pricing }
import ./rules/editing { is_name_taken, tidy_name }
import ./rules/money { reais }
import ./rules/order { OptionId, Order }
import ./rules/report { Shortfall }

// An option's name, with its group's if another option is called the same.
pub fn option_name(dish: Dish, id: OptionId) -> Text {
  for group in dish.groups {
    option = group.options.first_where(option => option.id == id) else continue
    is_shared = dish.options().any(other => other.id != id and other.name == option.name)
    return if is_shared { "{option.name} ({group.name})" } else { option.name }
  }

  "a removed option"
}

pub fn group_name(dish: Dish, id: GroupId) -> Text { dish.group(id)?.name else "a removed group" }

// Lists options as in "Ham, Corn or Onion", where `last_joint` is "or".
pub fn option_list(dish: Dish, ids: [OptionId], last_joint: Str) -> Text {
  listed(ids.map(id => option_name(dish, id)), last_joint)
}

// Lists some of an order's picks, as in "2 × Ham or Corn".
fn pick_list(dish: Dish, picks: Order, ids: [OptionId], last_joint: Str) -> Text {
  listed(ids.map(id => portions_text(option_name(dish, id), picks.portions(id))), last_joint)
}

pub fn portions_text(name: Str, portions: Int) -> Text {
  if portions == 1 { name } else { "{portions} × {name}" }
}

fn listed(names: [Text], last_joint: Str) -> Text {
  last = names.last() else return "a removed option"
  if names.size == 1 { last } else { "{names[..names.size - 1].join(", ")} {last_joint} {last}" }
}

// Why an edit would refuse this name for an option, or none if it wouldn't.
pub fn twin_text(group: Group, typed: Str, renamed: OptionId? = none) -> Text? {
  if not is_name_taken(group, typed, renamed) { return none }
  "{group.name} already has {tidy_name(typed)}."
}

pub fn order_text(dish: Dish, order: Order) -> Text {
  chosen = dish.options().filter(option => order.has(option.id))
  if chosen.is_empty() { return "Nothing added" }
  chosen
    .map(option => portions_text(option_name(dish, option.id), order.portions(option.id)))
    .join(" + ")
}

// The portions that were wanted and not kept, or none if all were. Where an option is still in the
// order, even a single portion has its number.
pub fn lost_text(dish: Dish, wanted: Order, kept: Order) -> Text? {
  var lost = List<Text>()
  for option in dish.options() {
    portions = wanted.portions(option.id) - kept.portions(option.id)
    if portions <= 0 { continue }
    name = option_name(dish, option.id)
    lost.push(
      if kept.has(option.id) { "{portions} × {name}" } else { portions_text(name, portions) }
    )
  }

  if lost.is_empty() { none } else { listed(lost, "and") }
}

pub fn limits_text(least: Count, most: Count) -> Text {
  if most == 0 { return "none" }
  if least == most { return "exactly {least}" }
  if least == 0 { "at most {most}" } else { "{least}–{most}" }
}

// It's empty for the plainest pricing, which needs no remark.
pub fn pricing_text(pricing: Pricing) -> Text {
  match pricing {
    :each | :cheapest_free(0) => ""
    :dearest => "the dearest sets the price"
    :average => "priced at the average"
    :cheapest_free(1) => "the cheapest is free"
    :cheapest_free(count) => "the {count} cheapest are free"
  }
}

// A clause as a sentence in three parts, so that a view can stress the middle one.
pub fn clause_parts(dish: Dish, clause: Clause) -> (Text, Text, Text) {
  subjects =
    option_list(dish, clause.subjects, if clause.demand is :limit(_, _) { "or" } else { "and" })
  comes = if clause.subjects.size == 1 { "comes" } else { "come" }
  match clause.demand {
    :one_of(ids) => (subjects, "only {comes} with", option_list(dish, ids, "or"))
    :none_of(ids) => (subjects, "never {comes} with", option_list(dish, ids, "or"))
    :limit(id, limits) =>
      (subjects, "limits", "{group_name(dish, id)} to {limits_text(limits.least, limits.most)}")
  }
}

pub fn clause_text(dish: Dish, clause: Clause) -> Text {
  (subjects, verb, rest) = clause_parts(dish, clause)
  "{subjects} {verb} {rest}"
}

pub fn cause_text(dish: Dish, cause: Cause) -> Text {
  match cause {
    :clause(position) => clause_text(dish, dish.clauses[position])
    :sold_out(id) => "{option_name(dish, id)} is sold out"
    :dashes(id) => dashes_text(dish, id)
    :maximum(id) => "{group_name(dish, id)} allows at most {dish.group(id)?.limits.most else 0}"
    :minimum(id) => {
      group = dish.group(id) else return group_name(dish, id)
      offered = group.options.sum(option => option.up_to)
      shortfall = if offered >= group.limits.least {
        ""
      } else if offered == group.options.size {
        ", and has {offered.with_noun("option", "options")}"
      } else {
        ", and offers {offered} portions"
      }

      "{group.name} needs at least {group.limits.least}{shortfall}"
    }
  }
}

// The partners are in the order of their columns, whichever dash was typed first.
fn dashes_text(dish: Dish, id: OptionId) -> Text {
  dashed = dish.option(id)?.not_sold_with else []
  partners = dish.options().map(option => option.id).filter(partner => dashed.has(partner))
  "{option_name(dish, id)} isn't sold with {option_list(dish, partners, "or")}"
}

pub fn shortfall_text(dish: Dish, shortfall: Shortfall) -> Text {
  name = option_name(dish, shortfall.option.id)
  "{name} is offered up to {shortfall.option.up_to}, but no order can have more than {shortfall.most}"
}

// What an incomplete order still lacks, as in "1 from Size".
pub fn still_needed(dish: Dish, picks: Order) -> List<Text> {
  var needs = List<Text>()
  for group in dish.groups {
    missing = dish.limits_given(group, picks).0 - group.count_in(picks)
    if missing > 0 { needs.push("{missing} from {group.name}") }
  }

  for clause in dish.clauses {
    if clause.demand is :one_of(ids) and clause.applies_to(picks) and not picks.has_any(ids) {
      need = option_list(dish, ids, "or")
      if not needs.has(need) { needs.push(need) }
    }
  }

  needs
}

// Why an option's tick or + is disabled on the trial form. `next` is the order that a click on it
// would make.
pub fn obstacle_text(dish: Dish, group: Group, option: Option, next: Order) -> Text {
  if option.is_sold_out { return "Sold out" }
  rivals = blame.rivals(dish, next, option.id)
  before = next.minus(option.id)
  if rivals.is_empty() {
    picked = before.portions(option.id)
    return if picked > 0 { "No more than {picked}" } else { "Nobody can order this" }
  }

  most = dish.limits_given(group, before).1
  if most > 0 and group.count_in(next) > most { return "Limit of {most} reached" }

  lone = blame.lone_rivals(dish, next, option.id)
  if lone.size > 1 { return "Not with {pick_list(dish, next, lone, "or")}" }
  "Not with {pick_list(dish, next, rivals, "and")}"
}

pub fn change_text(cents: Int) -> Text {
  if cents == 0 { return "no extra" }
  if cents > 0 { "+ {reais(cents)}" } else { "− {reais(-cents)}" }
}
