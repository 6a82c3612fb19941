const flow = Limits { low: 95, high: 105 }

test "both narrowed limits are included, to the last place" {
  expect flow.judge(each(95.5, 100, 104.5), 0.5) == :passed
  expect flow.judge(each(95, 95.499999999, 104.500000001, 105), 0.5) == :marginal
  expect flow.judge(each(94.999999999, 105.000000001), 0.5) == :failed
}

// In binary floating point, 0.1 + 0.2 is more than 0.3.
expect Limits { low: 0.1, high: none }.judge(0.3, 0.2) == :passed
expect Limits { low: none, high: -2 }.judge(-1_000_000_000, 1) == :passed
expect Limits { low: none, high: -2 }.judge(-2.5, 1) == :marginal

test "an instrument can be too coarse for any reading to pass" {
  expect not flow.narrowed(5).is_empty()
  expect flow.narrowed(5.000000001).is_empty()
  expect flow.judge(100, 5.000000001) == :marginal
}

expect flow.narrowed(0.25).text() == "95.25 to 104.75"
expect Limits { low: 100, high: none }.narrowed(0).text() == "at least 100"
expect Limits { low: none, high: 0.5 }.narrowed(0.5).text() == "at most 0"
