fn is_same(a: Cap, b: Cap, fees: Money) -> Bool { a.is_at_most(b, fees) and b.is_at_most(a, fees) }

test "one cent decides, however large the caps are" {
  expect not Cap.amount(500_000.00).is_at_most(:amount(499_999.99), 0)

  // A float can't tell these two apart.
  expect not Cap.amount(90_000_000_000_000_000.01).is_at_most(:amount(90_000_000_000_000_000), 0)
}

test "caps that are worded differently can be worth the same" {
  expect is_same(:months_of_fees(18), :amount(180_000), 120_000)
  expect is_same(:months_of_fees(18), :percent_of_fees(150), 100_000.01)
}

test "a fraction of a cent is rounded neither up nor down" {
  month = Cap.months_of_fees(1)  // 8.333…
  expect not month.is_at_most(:amount(8.33), 100)
  expect not Cap.amount(8.34).is_at_most(month, 100)
}

test "which side of a greater-of or lesser-of counts depends on the fees" {
  greater = Cap.greater_of(:amount(50_000), :months_of_fees(12))
  expect is_same(greater, :amount(50_000), 20_000)
  expect is_same(greater, :amount(80_000), 80_000)
  expect is_same(:lesser_of(greater, :amount(60_000)), :amount(60_000), 80_000)
  expect is_same(:lesser_of(:unlimited, greater), greater, 80_000)
}

test "the largest cap on the largest fees is less than unlimited" {
  fees: Money = Amount.units(Int.max_value())
  largest = Cap.months_of_fees(u32.max_value())
  expect largest.is_at_most(:unlimited, fees) and not Cap.unlimited.is_at_most(largest, fees)
}

test "a cap lies between two round figures, and the nearer comes first" {
  expect Cap.months_of_fees(24).round_figures(1000, 123_456.78) == [247_000, 246_000]
  expect Cap.percent_of_fees(200).round_figures(1, 123_456.72) == [246_913, 246_914]
  expect Cap.lesser_of(:unlimited, :amount(400)).round_figures(1000, 0) == [0, 1000]
}

test "a cap that's worth a round figure has no other" {
  expect Cap.greater_of(:amount(5), :months_of_fees(18)).round_figures(10_000, 120_000) == [180_000]
  expect Cap.amount(0).round_figures(1_000_000_000, 0) == [0]
}

test "halfway goes up, and a fraction of a cent less goes down" {
  expect Cap.amount(2500).round_figures(1000, 0) == [3000, 2000]
  expect Cap.amount(1.50).round_figures(3, 0) == [3, 0]
  expect Cap.months_of_fees(1).round_figures(1000, 18_000) == [2000, 1000]
  expect Cap.months_of_fees(1).round_figures(1000, 17_999.99) == [1000, 2000]
}

test "a cap that comes to unlimited has no round figure" {
  cap = each(Cap.unlimited, :greater_of(:amount(5), :unlimited))
  expect cap.round_figures(each(1, 1_000_000_000), 100).is_empty()
}

test "no round figure is too large for an amount" {
  largest: Money = 92_233_720_368_547_758.07
  expect Cap.amount(largest).round_figures(1, 0) == [92_233_720_368_547_758]
  expect Cap.amount(largest).round_figures(10, 0).is_empty()
  expect Cap.months_of_fees(u32.max_value()).round_figures(1, largest).is_empty()

  // This cap is itself too large for an amount, but its nearest multiple isn't.
  expect Cap.percent_of_fees(200).round_figures(1, 46_116_860_184_273_879.10)
    == [92_233_720_368_547_758]
}
