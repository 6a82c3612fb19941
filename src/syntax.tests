fn amount_in(text: Str) -> Amount {
  var line = Line(text)
  line.amount("a value")
}

expect amount_in("-0.000000001") == -0.000000001
expect amount_in("1.5e3") == 1_500
expect amount_in("1000000000.0000000000") == 1_000_000_000

test "a number is refused, and never rounded, if it can't be held exactly" {
  text = each("0.0000000001", "1000000000.000000001", "1e99", "1,5", "NaN", "inf", "-", "")
  expect amount_in(text) fails SyntaxError { .. }
}

test "any amount reads back as it's shown" (amount: Amount) {
  expect amount_in(limits.show(amount)) == amount
}
