// The dishes that are being worked on, and which of them is open.
import ./rules/dish { Dish }
import ./samples

pub var dishes: List<Dish> = samples.all()
pub var position: Size = 0

pub live open_dish = @dishes.get(@position)

pub fn open(at: Size) { @position = at }
