import ./rules/dish { Clause }
import ./rules/fixtures { cake, rainbow }
import ./rules/report

test "a preview promises nothing if the dish is tangled before the change, or after it" {
  tangled = cake()
  var easy = cake()
  easy.clauses.push(Clause { subjects: [rainbow], demand: :one_of([]) })
  (unsettled, settled) = (report.report(tangled), report.report(easy))

  warning = Effect {
    text: "The rules are too tangled to tell what would change.",
    is_harmful: true,
  }

  expect settled.is_settled()
  expect effects(easy, unsettled, settled) == [warning]
  expect effects(tangled, settled, unsettled) == [warning]
}
