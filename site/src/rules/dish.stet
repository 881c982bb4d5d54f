// What a dish is made of, and which orders of it can be placed. Everything else in this folder is
// held to `Dish.accepts`.
import json { Json }
import unicode
import ./money { Cents }
import ./order { OptionId, Order, Portions, max_options, max_up_to }

pub const max_groups = 20

pub type GroupId = Int where 0 <= it < max_groups
pub type Count = Int where 0 <= it <= max_options
pub type UpTo = Int where 1 <= it <= max_up_to

pub data Dish is Json {
  name: Text,
  base_price: Cents = 0,
  groups: List<Group> = [],
  clauses: List<Clause> = [],
} where groups.size <= max_groups

// One question that the customer answers, such as "Size" or "Toppings".
pub data Group is Json {
  key id: GroupId,
  name: Text,
  limits: Limits = Limits { least: 0, most: 1 },
  pricing: Pricing = :each,
  // The group whose options are the partners in this one's special prices and dashes.
  priced_by: GroupId? = none,
  options: List<Option> = [],
} where options.size <= max_options

// How many portions from a group an order may have.
pub data Limits is Json { least: Count, most: Count } where least <= most

// How the prices of a group's chosen portions make the group's charge.
pub type Pricing = each | dearest | average | cheapest_free(Count)
pub Pricing is Json

pub data Option is Json {
  key id: OptionId,
  name: Text,
  price: Cents = 0,
  special_prices: List<SpecialPrice> = [],
  // The partners in whose columns it has a dash. No order has it together with any of them.
  not_sold_with: List<OptionId> = [],
  is_sold_out: Bool = false,
  // The most portions of it in one order.
  up_to: UpTo = 1,
}

// What an option costs in an order that also has `partner`, as a flavour does in a large pizza.
pub data SpecialPrice is Json { partner: OptionId, price: Cents }

// What an option has in a partner's column. A blank stands for the usual price, and a dash says
// that the two aren't sold together.
pub type Cell = blank | price(Cents) | dash

// A clause applies to an order that has any of its subjects.
pub data Clause is Json { subjects: List<OptionId>, demand: Demand, is_on: Bool = true }

pub type Demand =
  | one_of(List<OptionId>)
  | none_of(List<OptionId>)
  // These limits hold as well as the group's own, so they can only narrow those.
  | limit(GroupId, Limits)

pub Demand is Json

pub fn read_count(typed: Str) -> Count? { Count.of(try unicode.trim(typed).to_int()) }

pub fn read_up_to(typed: Str) -> UpTo? { UpTo.of(try read_count(typed)) }

// The keyboard's hyphen, the two that are pasted from documents, an en dash and an em dash.
const dashes: List<Text> = ["-", "\u{2010}", "\u{2011}", "–", "—"]

pub fn read_cell(typed: Str) -> Cell? {
  if typed.is_blank() { return :blank }
  if dashes.has(unicode.trim(typed)) { :dash } else { :price(try money.read(typed)) }
}

pub fn Limits.allow(self, count: Int) -> Bool { @least <= count <= @most }

pub spec fn Group.has(self, id: OptionId) -> Bool {
  any option in @options { option.id == id }
}

pub spec fn is_among(picks: Order, options: [Option]) -> Bool {
  every id: OptionId {
    not picks.has(id) or any option in options { option.id == id }
  }
}

pub fn Option.special_price(self, partner: OptionId) -> Cents? {
  @special_prices.first_where(special => special.partner == partner)?.price
}

pub fn Option.cell(self, partner: OptionId) -> Cell {
  if @not_sold_with.has(partner) { return :dash }
  if @special_price(partner) is some(price) { :price(price) } else { :blank }
}

// The price in the partner's column, or the usual one if there's none.
pub fn Option.price_with(self, partner: OptionId) -> Cents { @special_price(partner) else @price }

pub fn Group.count_in(self, order: Order) -> Size {
  @options.sum(option => order.portions(option.id))
}

// Whether the option is on sale, and is offered that many times.
pub fn Dish.sells(self, id: OptionId, portions: Portions) -> Bool {
  @groups.any(
    group => group.options.any(
      option => option.id == id and not option.is_sold_out and portions <= option.up_to
    )
  )
}

pub fn Clause.applies_to(self, order: Order) -> Bool { @is_on and order.has_any(@subjects) }

pub fn Demand.is_met(self, groups: [Group], order: Order) -> Bool {
  match self {
    :one_of(ids) => order.has_any(ids)
    :none_of(ids) => not order.has_any(ids)
    :limit(id, limits) => groups.all(group => group.id != id or limits.allow(group.count_in(order)))
  }
}

// Whether the order has the option together with a partner that it isn't sold with.
pub fn Option.breaks_a_dash(self, order: Order) -> Bool {
  order.has(@id) and order.has_any(@not_sold_with)
}

pub fn Dish.keeps_dashes(self, order: Order) -> Bool {
  @groups.all(group => group.options.all(option => not option.breaks_a_dash(order)))
}

// Whether the order keeps every group's limits, every clause and every dash.
pub fn Dish.is_satisfied_by(self, order: Order) -> Bool {
  @groups.all(group => group.limits.allow(group.count_in(order)))
    and @clauses.all(clause => not clause.applies_to(order) or clause.demand.is_met(@groups, order))
    and @keeps_dashes(order)
}

// Whether the order can really be placed.
pub fn Dish.accepts(self, order: Order) -> Bool {
  @is_satisfied_by(order)
    and every id in 0..max_options { not order.has(id) or @sells(id, order.portions(id)) }
}

// Nobody can place an order for an option with a partner for which its cell shows a dash.
pub proof fn dash_is_never_sold(dish: Dish, option: Option, partner: OptionId, order: Order) {
  require dish.options().has(option) and option.cell(partner) == :dash

  claim not (dish.accepts(order) and order.has(option.id) and order.has(partner))
}

// And a dash stops no order but one that has both its option and its partner.
pub proof fn dashes_stop_nothing_else(dish: Dish, order: Order) {
  require not dish.keeps_dashes(order)

  claim any option in dish.options() {
    any partner: OptionId {
      option.cell(partner) == :dash and order.has(option.id) and order.has(partner)
    }
  }
}

// Whether `limits` are the group's own, or those of a clause that `picks` sets off.
spec fn Dish.sets_limits(self, group: Group, picks: Order, limits: Limits) -> Bool {
  limits == group.limits or any clause in @clauses {
    clause.applies_to(picks) and clause.demand == :limit(group.id, limits)
  }
}

// The fewest and the most portions that a group may have, once the clauses that `picks` sets off
// are counted. The two cross if those clauses contradict each other.
pub fn Dish.limits_given(self, group: Group, picks: Order) -> (Count, Count) {
  claim every order: Order {
    if picks.is_within(order) and @groups.has(group) and @is_satisfied_by(order) {
      result.0 <= group.count_in(order) <= result.1
    }
  }

  // They're the tightest of the limits that apply.
  claim every limits: Limits {
    if @sets_limits(group, picks, limits) { limits.least <= result.0 and result.1 <= limits.most }
  }

  claim any limits: Limits {
    @sets_limits(group, picks, limits) and limits.least == result.0
  }

  claim any limits: Limits {
    @sets_limits(group, picks, limits) and limits.most == result.1
  }

  var least = group.limits.least, most = group.limits.most
  for clause in @clauses {
    if clause.demand is :limit(id, limits) and id == group.id and clause.applies_to(picks) {
      (least, most) = (max(least, limits.least), min(most, limits.most))
    }
  }

  (least, most)
}

pub fn Dish.options(self) -> List<Option> { @groups.flat_map(group => group.options) }

pub fn Dish.option(self, id: OptionId) -> Option? {
  @options().first_where(option => option.id == id)
}

pub fn Dish.group(self, id: GroupId) -> Group? { @groups.first_where(group => group.id == id) }

// A group's partners are the options that its prices vary by. They're often sizes, but may be any
// other group's options.
pub fn Dish.partners(self, group: Group) -> [Option] {
  id = group.priced_by else return []
  at = @groups.find_where(other => other.id == id) else return []
  @groups[at].options
}
