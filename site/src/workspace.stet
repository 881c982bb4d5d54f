// The saved menu with its history, which dish is open, and that dish's trial order.
import storage
import extra/undo
import widgets/dialog
import widgets/toasts
import ./rules/dish { Dish, Group, Option }
import ./rules/editing { Edit, edited }
import ./rules/menu { Menu }
import ./rules/order { OptionId, Order }
import ./rules/trial { after_click, can_keep, carried_over, is_untick, resume, still_on_menu }
import ./samples

pub const storage_key = "menu"

live store =
  storage.slot(storage_key, Menu { dishes: samples.all() }, on.outside_change: start_afresh())

var history = undo.History<Menu>.new(max_steps: 200)
var chosen_position: Size = 0

// What was last picked on the trial form. The form itself shows `trial_order`, which is worked out
// from this and the current rules, so no handler can leave it at a dead end.
pub var wanted = Order.empty()

// It goes up when the open dish is swapped for another, so that half-filled forms start over.
pub var sitting = 0

pub live dishes = @store.value.dishes
pub live position = max(min(@chosen_position, @dishes.size - 1), 0)
pub live open_dish = @dishes.get(@position)
pub live trial_order = if @open_dish is some(open) { resume(open, @wanted) } else { none }
pub live can_undo = @history.can_undo()
pub live can_redo = @history.can_redo()

pub fn open(at: Size) {
  if at != @position { switch_to(at) }
}

fn switch_to(at: Size) {
  (@chosen_position, @wanted) = (at, Order.empty())
  @sitting += 1

  // The question was about the dish that was open, so it closes unanswered.
  ask_to_remove_dish.stop()
}

// Another tab has changed the menu, and Undo here would erase that.
fn start_afresh() {
  @history.clear()
  switch_to(@chosen_position)
}

pub fn pick(picks: Order) { @wanted = picks }

// Where a click on a tick or a + would lead, if it's allowed. A quick one may come before the last
// has been drawn, so this starts from the picks as they are now.
pub fn clicked(dish: Dish, group: Group, option: Option) -> Order? {
  picks = try @trial_order?.picks
  next = after_click(dish, group, picks, option)
  if is_untick(picks, option) or can_keep(dish, next) { next } else { none }
}

pub fn click(dish: Dish, group: Group, option: Option) {
  pick(clicked(dish, group, option) else return)
}

pub fn take_off_portion(id: OptionId) { pick((@trial_order?.picks else return).minus(id)) }

pub fn try_out(picks: Order) {
  pick(picks)
  go_to_trial()
}

// On a phone the trial form is further down the page, and the focus alone would bring its middle
// into sight.
pub fn go_to_trial() {
  Window.focus("trial")
  Window.scroll_into_view("trial-header")
}

pub fn change(how: Edit) {
  var next = copy @dishes
  @wanted = carried_over(next[@position], @wanted, @trial_order)
  next[@position] = edited(next[@position], how)
  save(next)
}

// Adds dishes at the end of the menu, and opens the first of them.
pub fn add(added: [Dish]) {
  var next = copy @dishes
  for one in added { next.push(Dish { ..one, name: unused_name(one.name, next) }) }
  first_added = @dishes.size
  save(next)
  switch_to(first_added)
}

fn unused_name(name: Str, taken: [Dish]) -> Text {
  var candidate: Text = name, number = 1
  while taken.any(other => other.name == candidate) {
    number += 1
    candidate = "{name} {number}"
  }

  candidate
}

pub action ask_to_remove_dish() {
  skip if running

  name = copy (@open_dish else return).name
  detail = "Undo can bring it back, until you reload or another tab changes the menu."
  if await dialog.confirm("Remove {name}?", detail, accept: "Remove", is_destructive: true) {
    remove_open_dish()
    toasts.show("Removed {name}. Undo brings it back.")
  }
}

pub fn remove_open_dish() {
  var next = copy @dishes
  _ = next.remove(@position)
  save(next)
  switch_to(@position)
}

fn save(take next: List<Dish>) {
  if next == @dishes { return }
  @history.record(@store.value)
  @store.set(Menu { dishes: next })
}

// Saves the dishes in place of a text that can't be read, without the slot's keeping a copy of
// that.
pub fn save_over_unreadable() {
  shown = copy @store.value
  _ = Storage.set(:local, storage_key, none)
  @store.set(shown)
}

pub fn go_back() {
  var menu = copy @store.value
  if @history.undo(edit menu) { restore(menu) }
}

pub fn go_forward() {
  var menu = copy @store.value
  if @history.redo(edit menu) { restore(menu) }
}

// It opens the dish that's affected, so that nothing is undone out of sight. Unlike an edit, it
// keeps the picks that the form has lost, so that going back can bring them back.
fn restore(menu: Menu) {
  var first_changed = 0
  while first_changed < menu.dishes.size
      and menu.dishes[first_changed] == @dishes.get(first_changed) {
    first_changed += 1
  }

  if first_changed != @position or menu.dishes.size != @dishes.size { switch_to(first_changed) }
  @store.set(menu)
  @wanted = still_on_menu(@open_dish else return, @wanted)
}
