// The dishes that are being worked on, which of them is open, and its trial order.
import ./rules/dish { Dish }
import ./rules/order { Order }
import ./rules/trial { resume }
import ./samples

pub var dishes: List<Dish> = samples.all()
pub var position: Size = 0

// What was last picked on the trial form. The form itself shows `trial_order`, which is worked out
// from this and the current rules, so no handler can leave it at a dead end.
pub var wanted = Order.empty()

pub live open_dish = @dishes.get(@position)
pub live trial_order = if @open_dish is some(open) { resume(open, @wanted) } else { none }

pub fn open(at: Size) {
  if at != @position { (@position, @wanted) = (at, Order.empty()) }
}

pub fn pick(picks: Order) { @wanted = picks }
