test "amounts are read as people write them" {
  typed =
    each("25000", " 25,000 ", "$25,000", "$ 25 000", "25,000.00", "25k", "25K", "25 k", "0.025m")
  expect Currency.dollar.read(typed) == 25_000
}

test "anything doubtful is refused" {
  typed =
    each("", "0", "-5", "k", "25.000", "25,00", "2.50", "1.2345k", "1,5m", "1001m", "€5", "ten")
  expect Currency.dollar.read(typed) is none
}

test "a space or a comma that doesn't mark off thousands is refused" {
  typed = each("12 50", "1 5k", "0,500", ",500", "1,2,345", "2500,000", "1,000 250")
  expect Currency.dollar.read(typed) is none
}

// How the digits of a whole number are written in India: 12,34,567.
fn in_lakhs(digits: Str) -> Text {
  var written = ""
  for i, digit in digits.bytes {
    left = digits.size - i
    if i > 0 and left >= 3 and left % 2 == 1 { written.add(",") }
    written.push(digit)
  }

  written
}

test "however marks are put among digits, they're read just if that's how the number is written" {
  digits = "1020304".first_bytes(each(1..=7))
  number = digits.to_int() else panic("it's all digits")
  commas = [number.with_commas(), in_lakhs(digits)]
  spellings = commas.list() + commas.map(it => it.replace(",", " ")) + [digits]

  // Each gap between two digits gets nothing, a comma or a space.
  for choices in 0..3.pow(digits.size - 1) {
    var typed = "", left = choices
    for i, digit in digits.bytes {
      if i > 0 {
        typed.add(["", ",", " "][left % 3])
        left /= 3
      }

      typed.push(digit)
    }

    read_as = Currency.dollar.read(typed).map(amount => Int(amount))
    expect (typed, read_as) == (typed, if spellings.has(typed) { number } else { none })
    expect (Currency.dollar.read("{typed}k") is none) == (typed != digits or number > 1_000_000)
  }
}

test "whatever is written reads back" (currency: Currency, amount: Amount) {
  expect currency.read(currency.write(amount)) == amount
}

test "no entry makes it panic" (typed: Text) { _ = Currency.euro.read(typed) }
