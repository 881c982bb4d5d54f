// A clause while it's being written, and what saving it would do to the dish.
import ./rules/dish { Clause, Demand, Dish, GroupId, Limits, read_count }
import ./rules/money { reais }
import ./rules/order { OptionId, max_options }
import ./rules/report { Report }
import ./wording

pub table Kind | label: Str {
  one_of       | "Only comes with"
  none_of      | "Never comes with"
  limit        | "Limits a group"
}

// It keeps the fields of every kind, so that trying another kind loses nothing.
pub data Draft {
  subjects: List<OptionId> = [],
  kind: Kind = :one_of,
  others: List<OptionId> = [],
  group: GroupId? = none,
  least: Text = "0",
  most: Text = "1",
  is_on: Bool = true,
}

pub data Unfinished { advice: Text }

pub fn Draft.from_clause(clause: Clause) -> Draft {
  draft = Draft { subjects: clause.subjects, is_on: clause.is_on }
  match clause.demand {
    :one_of(ids) => Draft { ..draft, kind: :one_of, others: ids }
    :none_of(ids) => Draft { ..draft, kind: :none_of, others: ids }
    :limit(group, limits) => Draft {
      ..draft,
      kind: :limit,
      group,
      least: "{limits.least}",
      most: "{limits.most}",
    }
  }
}

pub fn Draft.clause(self, dish: Dish) -> Clause fails Unfinished {
  if @subjects.is_empty() { unfinished("Choose the options that the clause is about.") }
  if @kind != :limit {
    if @others.is_empty() { unfinished("Choose the other options.") }
    if @others.any(id => @subjects.has(id)) {
      unfinished("An option can't be on both sides of a clause.")
    }
  }

  Clause {
    subjects: @subjects,
    is_on: @is_on,
    demand: match @kind {
      :one_of => :one_of(@others)
      :none_of => :none_of(@others)
      :limit => @limit(dish)
    },
  }
}

fn Draft.limit(self, dish: Dish) -> Demand fails Unfinished {
  group = dish.groups.first_where(group => group.id == @group)
    else unfinished("Choose the group to limit.")
  (some(least), some(most)) = (read_count(@least), read_count(@most)) else {
    unfinished("The limits have to be whole numbers from 0 to {max_options}.")
  }

  if least > most { unfinished("The minimum can't be above the maximum.") }
  if most > group.limits.most {
    unfinished(
      "A clause can only narrow a group, and {group.name} allows at most {group.limits.most}."
    )
  }

  :limit(group.id, Limits { least, most })
}

fn unfinished(advice: Str) -> never fails Unfinished { fail Unfinished { advice } }

pub data Effect { text: Text, is_harmful: Bool = false }

// How the findings for `dish` differ from the earlier ones.
pub fn effects(dish: Dish, before: Report, after: Report) -> List<Effect> {
  if after.start is :impossible {
    return [Effect { text: "Nobody could order this dish.", is_harmful: true }]
  }

  if not after.is_settled() or not before.is_settled() {
    return [
      Effect { text: "The rules are too tangled to tell what would change.", is_harmful: true },
    ]
  }

  var found = List<Effect>()
  (was_dead, is_dead) = (before.dead_ids(), after.dead_ids())
  killed = is_dead.filter(id => not was_dead.has(id))
  revived = was_dead.filter(id => not is_dead.has(id))
  if killed.is_empty() {
    found.push(Effect { text: "No option would become dead." })
  } else {
    found.push(Effect {
      text: "Nobody could order {wording.option_list(dish, killed, "or")}.",
      is_harmful: true,
    })
  }

  if not revived.is_empty() {
    found.push(Effect {
      text: "{wording.option_list(dish, revived, "and")} could be ordered again.",
    })
  }

  for shortfall in after.new_shortfalls(before) {
    name = wording.option_name(dish, shortfall.option.id)
    found.push(Effect {
      text: "No order could have more than {shortfall.most} of {name}.",
      is_harmful: true,
    })
  }

  if after.start is :cheapest(quote) {
    verb = if before.start.quote()?.price == quote.price { "stay at" } else { "become" }
    found.push(Effect { text: "The starting price would {verb} {reais(quote.price)}." })
  }

  found
}
