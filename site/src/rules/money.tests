test "amounts are read as people write them" {
  typed = each("25000", " 25,000 ", "$25,000", "$ 25 000", "25,000.00", "25k", "25K", "0.025m")
  expect Currency.dollar.read(typed) == 25_000
}

test "anything doubtful is refused" {
  typed =
    each("", "0", "-5", "k", "25.000", "25,00", "2.50", "1.2345k", "1,5m", "1001m", "€5", "ten")
  expect Currency.dollar.read(typed) is none
}

test "a space or a comma that doesn't mark off thousands is refused" {
  typed = each("12 50", "1 5k", "0,500", ",500", "1,2,345", "2500,000", "1,000 250")
  expect Currency.dollar.read(typed) is none
}

test "whatever is written reads back" (currency: Currency, amount: Amount) {
  expect currency.read(currency.write(amount)) == amount
}

test "no entry makes it panic" (typed: Text) { _ = Currency.euro.read(typed) }
