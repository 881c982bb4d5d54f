// The dishes as they're saved, and what has to be true of each for the page to edit it.
import json { Json }
import ./dish { Clause, Dish, Group, Option }
import ./order { OptionId }

// The `where` is tested whenever a menu is made, whether by an edit or from a file.
pub data Menu is Json { dishes: List<Dish> } where dishes.all(dish => is_well_formed(dish))

// Everything has a name and an id of its own, and nothing refers to what isn't there.
pub fn is_well_formed(dish: Dish) -> Bool {
  options = dish.options()
  ids = options.map(option => option.id)

  not dish.name.is_blank()
    and options.all(option => not option.name.is_blank())
    and are_distinct(ids)
    and are_distinct(dish.groups.map(group => group.id))
    and dish.groups.all(group => is_sound_group(dish, group))
    and dish.clauses.all(clause => is_sound_clause(dish, clause, ids))
}

fn is_sound_group(dish: Dish, group: Group) -> Bool {
  var partners = List<OptionId>()
  if group.priced_by is some(id) {
    other_group = dish.group(id) else return false
    partners = other_group.options.map(option => option.id)
  }

  not group.name.is_blank()
    and group.priced_by != group.id
    and group.options.all(option => are_among(filled_columns(option), partners))
}

// A column that had both a price and a dash would be here twice.
fn filled_columns(option: Option) -> List<OptionId> {
  option.special_prices.map(special => special.partner) + option.not_sold_with
}

fn is_sound_clause(dish: Dish, clause: Clause, known: [OptionId]) -> Bool {
  if clause.subjects.is_empty() or not are_among(clause.subjects, known) { return false }
  match clause.demand {
    :one_of(ids) => are_among(ids, known)
    :none_of(ids) => are_among(ids, known) and not ids.is_empty()
    :limit(id, _) => dish.group(id) is not none
  }
}

fn are_among(ids: [OptionId], known: [OptionId]) -> Bool {
  are_distinct(ids) and ids.all(id => known.has(id))
}

fn are_distinct<T: Key + Copy>(ids: [T]) -> Bool { Set.of(ids).size == ids.size }
