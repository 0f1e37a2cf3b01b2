// Amounts are whole dollars, euros and so on, since nobody paints a band for the cents.
import json { Json }

pub const max_money = 1_000_000_000

pub type Money = Int where 0 <= it <= max_money
pub type Amount = Int where 1 <= it <= max_money

pub table Currency | symbol: Str | label: Str {
  dollar           | "$"         | "$ Dollars"
  euro             | "€"         | "€ Euros"
  pound            | "£"         | "£ Pounds"
  yen              | "¥"         | "¥ Yen"
  rupee            | "₹"         | "₹ Rupees"
  franc            | "CHF "      | "CHF Francs"
  krona            | "kr "       | "kr Kronor"
}

pub Currency is Json

pub fn Currency.write(self, amount: Int) -> Text { "{@symbol}{amount.with_commas()}" }

type Exact = Decimal(6)

// Reads "25000", "$25,000", "25k" or "1.5m". It refuses "25.000" and "25,00", which mean different
// things in different countries.
pub fn Currency.read(self, typed: Str) -> Amount? {
  text = (typed.trim().strip_prefix(@symbol.trim()) else typed).trim().lower_ascii()
  if text.strip_suffix("k") is some(number) { return multiple_of(number, 1000) }
  if text.strip_suffix("m") is some(number) { return multiple_of(number, 1_000_000) }

  digits = text.strip_suffix(".00") else text
  separator = if digits.has(',') { "," } else { " " }
  groups = digits.split_text(separator).list()
  if groups.size > 1 and not are_thousands(groups) { return none }
  Amount.of(try groups.join("").to_int())
}

// A mark anywhere else is a slip, or stands for the cents. In India, all but the last group are
// pairs.
fn are_thousands(groups: [Str]) -> Bool {
  require groups.size >= 2

  (first, middle, last) = (groups[0], groups[1..groups.size - 1], groups[groups.size - 1])
  size = middle.first()?.size else 3
  size is 2 | 3
    and 1 <= first.size <= size
    and first[0] is '1'..='9'
    and middle.all(group => group.size == size)
    and last.size == 3
}

fn multiple_of(number: Str, factor: Int) -> Amount? {
  millionths = try (try Exact.read(number.trim())).units.checked_mul(factor)
  if millionths % 1_000_000 != 0 { return none }
  Amount.of(millionths / 1_000_000)
}
