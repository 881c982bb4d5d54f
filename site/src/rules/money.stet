// Sums of Brazilian reais, which are counted in centavos so that nothing is lost to rounding.
import unicode

// The most that one option or a dish's base can cost, which is R$ 9.999,99.
pub const max_cents = 999_999

pub type Cents = Int where 0 <= it <= max_cents

// Writes an amount as a Brazilian menu does, as in "1.234,50".
pub fn amount(cents: Int) -> Text {
  require cents >= 0

  "{(cents / 100).with_commas().replace(",", ".")},{(cents % 100).zero_pad(2)}"
}

pub fn reais(cents: Int) -> Text { "R$ {amount(cents)}" }

// Reads a price with either decimal mark, as in "42,90", "42.9" or "R$ 1.234,50". It refuses
// "1.234", which could be two very different prices.
pub fn read(typed: Str) -> Cents? {
  number = unicode.trim(unicode.trim(typed).strip_prefix("R$") else typed)
  (whole, fraction) = number.cut(if number.has(',') { ',' } else { '.' })
  decimals = fraction else ""
  if whole.is_empty() or decimals.size > 2 { return none }

  digits = without_thousands_mark(whole) + decimals + "0".repeat(2 - decimals.size)
  Cents.of(try digits.parse_digits(10))
}

fn without_thousands_mark(whole: Str) -> Text {
  (thousands, some(rest)) = whole.cut('.') else return whole
  if rest.size == 3 and not thousands.is_empty() { thousands + rest } else { whole }
}

expect reais(5) == "R$ 0,05"
expect reais(123_450) == "R$ 1.234,50"

test "a price can be typed with a comma or a point" {
  for typed in ["42,90", "42.90", "42,9", " R$ 42,90 "] { expect read(typed) == 4290 }
  expect read("42") == 4200 and read("0,05") == 5 and read("9.999,99") == max_cents
}

test "a price can be pasted with the no-break space that sites and spreadsheets put after R$" {
  expect read("R$\u{a0}42,90") == 4290 and read("R$\u{a0}1.234,50\u{a0}") == 123_450
}

test "what isn't plainly a price is refused" {
  for typed in ["", "abc", "-1", "1.234", "4,999", "1,2,3", "1.2,50", "10000", "1,-5", "1e3"] {
    expect read(typed) is none
  }
}

test "a price reads back as it's shown" (cents: Cents) { expect read(amount(cents)) == cents }
