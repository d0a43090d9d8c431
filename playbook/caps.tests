fn is_same(a: Cap, b: Cap, fees: Money) -> Bool { a.is_at_most(b, fees) and b.is_at_most(a, fees) }

test "one cent decides, however large the caps are" {
  expect not Cap.amount(500_000.00).is_at_most(:amount(499_999.99), 0)

  // A float can't tell these two apart.
  expect not Cap.amount(90_000_000_000_000_000.01).is_at_most(:amount(90_000_000_000_000_000), 0)
}

test "caps that are worded differently can be worth the same" {
  expect is_same(:months_of_fees(18), :amount(180_000), 120_000)
  expect is_same(:months_of_fees(18), :percent_of_fees(150), 100_000.01)
}

test "a fraction of a cent is rounded neither up nor down" {
  month = Cap.months_of_fees(1)  // 8.333…
  expect not month.is_at_most(:amount(8.33), 100)
  expect not Cap.amount(8.34).is_at_most(month, 100)
}

test "which side of a greater-of or lesser-of counts depends on the fees" {
  greater = Cap.greater_of(:amount(50_000), :months_of_fees(12))
  expect is_same(greater, :amount(50_000), 20_000)
  expect is_same(greater, :amount(80_000), 80_000)
  expect is_same(:lesser_of(greater, :amount(60_000)), :amount(60_000), 80_000)
  expect is_same(:lesser_of(:unlimited, greater), greater, 80_000)
}

test "the largest cap on the largest fees is less than unlimited" {
  fees: Money = Amount.units(Int.max_value())
  largest = Cap.months_of_fees(u32.max_value())
  expect largest.is_at_most(:unlimited, fees) and not Cap.unlimited.is_at_most(largest, fees)
}
