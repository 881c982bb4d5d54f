import ./rules/dish { Clause, Dish }
import ./rules/fixtures { cake, rainbow }
import ./rules/model
import ./rules/report

test "a preview promises nothing if the dish is tangled before the change, or after it" {
  tangled = cake()
  var easy = cake()
  easy.clauses.push(Clause { subjects: [rainbow], demand: :one_of([]) })
  (unsettled, settled) = (report.report(tangled), report.report(easy))

  warning = Effect {
    text: "The rules are too tangled to tell what would change.",
    is_harmful: true,
  }

  expect settled.is_settled()
  expect effects(easy, unsettled, settled) == [warning]
  expect effects(tangled, settled, unsettled) == [warning]
}

test "a preview's warnings of falling short are the model's" (seed: u64) {
  set_time_limit(120s)
  after = model.dashed_dish(seed | 1)
  before = Dish { ..after, clauses: after.clauses[..after.clauses.size / 2] }
  was_short = model.shortfalls(before, model.all_orders(before)).map(found => found.0)
  wanted = model.shortfalls(after, model.all_orders(after))
    .filter(found => not was_short.has(found.0))
    .map(found => "No order could have more than {found.1} of {found.0.name}.")

  texts = effects(after, report.report(before), report.report(after)).map(effect => effect.text)
  expect texts.filter(text => text.starts_with("No order")) == wanted
}
