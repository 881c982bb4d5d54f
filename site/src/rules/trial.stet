// The trial order: what it costs so far, and which options may be clicked next.
import ./dish { Dish, Group, Option, is_among }
import ./order { OptionId, Order, Portions, too_many }
import ./pricing { total }
import ./search {
  Budget, Quote, can_complete, cheapest_with, completes, full_budget, is_small, small_dish_steps,
  steps_needed, steps_per_option,
}

// `quote` is for the picks themselves once they're a complete order, and until then for the
// cheapest way to complete them.
pub data Trial { picks: Order, quote: Quote }

pub fn Trial.is_complete(self) -> Bool { @quote.order == @picks }

// The picks can be completed, and the price is a real one that follows from the picks alone.
pub spec fn Trial.is_honest(self, dish: Dish) -> Bool {
  completes(dish, @picks, @quote.order)
    and @quote.price == total(dish, @quote.order)
    and if dish.accepts(@picks) {
      @quote.order == @picks
    } else {
      every order: Order {
        not completes(dish, @picks, order) or @quote.price <= total(dish, order)
      }
    }
}

// What would come of some picks.
pub type Outlook = open(Trial) | dead_end | unsettled

pub spec fn Outlook.is_true_of(self, dish: Dish, picks: Order) -> Bool {
  match self {
    :open(trial) => trial.picks == picks and trial.is_honest(dish)
    :dead_end => every order: Order { not completes(dish, picks, order) }
    :unsettled => true
  }
}

// A complete order needs no search.
spec fn steps_for(dish: Dish, picks: Order) -> Int {
  if dish.accepts(picks) { 0 } else { steps_needed(dish, picks) }
}

fn outlook(dish: Dish, picks: Order, edit budget: Budget) -> Outlook {
  claim result.is_true_of(dish, picks)
  claim (result is :unsettled) == (steps_for(dish, picks) > old budget.steps)
  claim budget.steps == max(old budget.steps - steps_for(dish, picks), 0)

  if dish.accepts(picks) {
    return :open(Trial { picks, quote: Quote { order: picks, price: total(dish, picks) } })
  }

  match cheapest_with(dish, picks, edit budget) {
    :cheapest(quote) => :open(Trial { picks, quote })
    :impossible => :dead_end
    :unsettled => :unsettled
  }
}

// A pick gets this many steps even after a tangled one above it has used up the budget. They're
// enough for any search of a small dish, so there no pick is lost for want of steps.
const spare_steps = small_dish_steps

// Whether one more portion of the pick at this place on the menu can't join some picks that were
// kept above it, or it would take more than the spare steps to tell.
spec fn is_crowded_out(dish: Dish, at: Int, kept: Order) -> Bool {
  require 0 <= at < dish.options().size

  options = dish.options()
  id = options[at].id
  any tried: Order {
    tried.has(id)
      and tried.is_within(kept.plus(id))
      and is_among(tried, options[..at + 1])
      and (not can_complete(dish, tried) or steps_for(dish, tried) > spare_steps)
  }
}

// The trial that has what's wanted. If it can't have all of that, or that's too tangled to check,
// it keeps as many portions as it can, from the top of the menu down. It's none if no order at all
// could be found.
pub fn resume(dish: Dish, wanted: Order) -> Trial? {
  claim terminates
  claim never panics except ["deep recursion"]

  claim if result is some(trial) { trial.is_honest(dish) and trial.picks.is_within(wanted) }
  claim if dish.accepts(wanted) { result is some(trial) and trial.picks == wanted }

  // Picks that can be completed are all kept, unless a whole budget isn't enough to show that.
  claim if can_complete(dish, wanted) and steps_for(dish, wanted) <= full_budget {
    result is some(trial) and trial.picks == wanted
  }

  // The form closes only if nothing can be ordered, or the starting price is too tangled as well.
  claim if result is none {
    not can_complete(dish, Order.empty()) or steps_needed(dish, Order.empty()) > full_budget
  }

  // No portion is lost without a reason.
  claim if result is some(trial) {
    every at, option in dish.options() {
      if trial.picks.portions(option.id) < wanted.portions(option.id) {
        is_crowded_out(dish, at, trial.picks)
      }
    }
  }

  // So on a small dish, a portion that's lost is one that no order has together with those kept.
  claim if is_small(dish) and result is some(trial) {
    every option in dish.options() {
      if trial.picks.portions(option.id) < wanted.portions(option.id) {
        not can_complete(dish, trial.picks.plus(option.id))
      }
    }
  }

  var budget = Budget()
  if outlook(dish, wanted, edit budget) is :open(whole) { return whole }

  budget = Budget()
  :open(empty) = outlook(dish, Order.empty(), edit budget) else return none
  var kept = empty
  options = dish.options()
  for at, option in options {
    invariant is_among(kept.picks, options[..at])
    invariant every seen in 0..at {
      kept.picks.portions(options[seen].id) == wanted.portions(options[seen].id)
        or is_crowded_out(dish, seen, kept.picks)
    }

    kept = with_most(dish, kept, option.id, wanted.portions(option.id), edit budget)
  }

  kept
}

// Brings an option as near to the `wanted` portions as it can go.
fn with_most(
  dish: Dish,
  take kept: Trial,
  id: OptionId,
  wanted: Portions,
  edit budget: Budget,
) -> Trial {
  proved require kept.is_honest(dish)
  spec reached = result.picks.portions(id)
  claim result.is_honest(dish)
  claim result.picks == (old kept).picks.with_portions(id, reached)
  claim (old kept).picks.portions(id) <= reached <= max(wanted, (old kept).picks.portions(id))
  claim if reached < wanted {
    not can_complete(dish, result.picks.plus(id))
      or steps_for(dish, result.picks.plus(id)) > spare_steps
  }

  for portions in reverse kept.picks.portions(id) + 1..=wanted {
    invariant portions >= wanted
      or not can_complete(dish, kept.picks.with_portions(id, portions + 1))
      or steps_for(dish, kept.picks.with_portions(id, portions + 1)) > spare_steps

    budget.top_up_to(spare_steps)
    if outlook(dish, (copy kept.picks).with_portions(id, portions), edit budget) is :open(more) {
      return more
    }
  }

  kept
}

// The picks without those whose options have gone, whether by an edit, Undo or Redo.
pub fn still_on_menu(dish: Dish, wanted: Order) -> Order {
  claim every option in dish.options() { result.portions(option.id) == wanted.portions(option.id) }

  // So a new option can't take over the pick of one that had its id.
  claim result.is_within(wanted) and is_among(result, dish.options())

  wanted.only(dish.options().map(option => option.id))
}

// The picks that go through an edit to the dish. `shown` is what the form has made of `wanted`.
// While the form is closed, all that are still on the menu wait for it.
pub fn carried_over(dish: Dish, wanted: Order, shown: Trial?) -> Order {
  shown?.picks else still_on_menu(dish, wanted)
}

pub proof fn edit_takes_no_pick_unseen(dish: Dish, wanted: Order) {
  spec shown = resume(dish, wanted)
  spec carried = carried_over(dish, wanted, shown)

  // A portion that's on the menu is only let go if the form is open without it, and so names it.
  claim every option in dish.options() {
    if carried.portions(option.id) < wanted.portions(option.id) {
      shown is some(trial) and trial.picks.portions(option.id) == carried.portions(option.id)
    }
  }

  // Nothing is added, and a new option can't take over the pick of one that had its id.
  claim carried.is_within(wanted) and is_among(carried, dish.options())
}

// Whether `resume` can't tell if these picks can be completed.
pub fn is_too_tangled(dish: Dish, picks: Order) -> Bool {
  claim result == (steps_for(dish, picks) > full_budget)

  var budget = Budget()
  outlook(dish, picks, edit budget) is :unsettled
}

// Whether `resume` would keep all of these picks at once.
pub fn can_keep(dish: Dish, picks: Order) -> Bool {
  claim result == (can_complete(dish, picks) and steps_for(dish, picks) <= full_budget)

  var budget = Budget()
  outlook(dish, picks, edit budget) is :open(_)
}

// An option that's offered once has a tick, and any other has a count.
pub fn is_untick(picks: Order, option: Option) -> Bool {
  option.up_to == 1 and picks.has(option.id)
}

// A click on a tick flips it, and one on + adds a portion. Where the group has room for only one, a
// click on another option also replaces the old choice.
pub fn after_click(dish: Dish, group: Group, picks: Order, option: Option) -> Order {
  spec id = option.id
  spec replaces = not picks.has(id) and dish.limits_given(group, picks).1 == 1
  claim result.portions(id)
    == if option.up_to == 1 and picks.has(id) { 0 } else { min(picks.portions(id) + 1, too_many) }
  claim every other: OptionId {
    if other != id {
      result.portions(other)
        == if replaces and group.has(other) { 0 } else { picks.portions(other) }
    }
  }

  // A click never takes off another pick if some order could have had them all.
  claim if dish.groups.has(group) and group.has(id) and can_complete(dish, picks.plus(id)) {
    picks.without(id).is_within(result)
  }

  // Unticking never leads to a dead end.
  claim if is_untick(picks, option) and can_complete(dish, picks) { can_complete(dish, result) }

  if is_untick(picks, option) { return picks.without(option.id) }
  var next = copy picks
  if not picks.has(option.id) and dish.limits_given(group, picks).1 == 1 {
    for replaced in group.options { next = next.without(replaced.id) }
  }

  next.plus(option.id)
}

// Nor does taking off a portion, so − can be enabled whenever there is one.
pub proof fn one_less_can_be_completed(dish: Dish, picks: Order, id: OptionId) {
  require can_complete(dish, picks)

  claim can_complete(dish, picks.minus(id))
}

// An option on the form, and where a click on it would lead.
pub data Offer { option: Option, outlook: Outlook }

pub fn Offer.is_enabled(self) -> Bool { @outlook is :open(_) }

// The steps that it takes to settle a click on each of `options`.
spec fn steps_to_offer(dish: Dish, group: Group, picks: Order, options: [Option]) -> Int {
  options.sum(option => steps_for(dish, after_click(dish, group, picks, option)))
}

pub fn offers(dish: Dish, group: Group, picks: Order) -> List<Offer> {
  claim terminates
  claim never panics except ["deep recursion"]

  claim result.map(offer => offer.option) == group.options
  claim every offer in result {
    offer.outlook.is_true_of(dish, after_click(dish, group, picks, offer.option))
  }

  // An option is enabled only if the order can still be completed after a click on it.
  claim every offer in result {
    if offer.is_enabled() {
      any order: Order {
        completes(dish, after_click(dish, group, picks, offer.option), order)
      }
    }
  }

  // And it's called a dead end only if the order can't be.
  claim every offer in result {
    if offer.outlook is :dead_end {
      every order: Order {
        not completes(dish, after_click(dish, group, picks, offer.option), order)
      }
    }
  }

  // It gives up on no option until a whole budget has gone on this group, from the top down.
  claim every at, offer in result {
    if offer.outlook is :unsettled {
      steps_to_offer(dish, group, picks, group.options[..at + 1]) > full_budget
    }
  }

  // An option that's easy to settle is settled, whatever is above it.
  claim every offer in result {
    if offer.outlook is :unsettled {
      steps_for(dish, after_click(dish, group, picks, offer.option)) > steps_per_option
    }
  }

  // What it did settle, `resume` will settle too.
  claim every offer in result {
    if offer.is_enabled() {
      steps_for(dish, after_click(dish, group, picks, offer.option)) <= full_budget
    }
  }

  claim if is_small(dish) and dish.groups.has(group) {
    every offer in result { offer.outlook is not :unsettled }
  }

  // On a small dish, a group has no more options than `small_dish_portions`.
  prove if dish.groups.has(group) { group.options.size <= dish.options().size }
  prove dish.options().size <= dish.options().sum(option => option.up_to)
  var budget = Budget(), found = List<Offer>()
  for at, option in group.options {
    invariant budget.steps >= full_budget - steps_to_offer(dish, group, picks, group.options[..at])
    invariant budget.steps <= full_budget
    invariant if is_small(dish) { budget.steps >= full_budget - small_dish_steps * at }

    budget.top_up_to(steps_per_option)
    next = after_click(dish, group, picks, option)
    found.push(Offer { option, outlook: outlook(dish, next, edit budget) })
  }

  found
}

// A click on an enabled option leads to just the picks and the price that the form promised.
pub proof fn offer_is_kept(dish: Dish, group: Group, picks: Order, at: Int) {
  require 0 <= at < group.options.size

  spec offer = offers(dish, group, picks)[at]
  claim if offer.outlook is :open(promised) {
    resume(dish, after_click(dish, group, picks, offer.option)) is some(trial)
      and trial.picks == promised.picks
      and trial.quote.price == promised.quote.price
  }
}

// Once a partner is picked, neither a tick nor a + can add an option that has a dash for it.
pub proof fn dashed_option_is_disabled(
  dish: Dish,
  group: Group,
  picks: Order,
  at: Int,
  partner: OptionId,
) {
  require dish.groups.has(group) and 0 <= at < group.options.size
  require group.options[at].cell(partner) == :dash and not group.has(partner)
  require picks.has(partner) and not picks.has(group.options[at].id)

  claim not offers(dish, group, picks)[at].is_enabled()
}

// However the picks were reached, the form shows one price for them.
pub proof fn same_picks_have_one_price(dish: Dish, first: Trial, second: Trial) {
  require first.is_honest(dish) and second.is_honest(dish) and first.picks == second.picks

  claim first.quote.price == second.quote.price
}
