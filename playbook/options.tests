import ./limits { CapRange, PeriodRange }
import ./samples { at_least_days, at_least_fees, days, months_of_fees }

const basis = Basis { annual_fees: 120_000, holidays: 0 }

test "only the playbook's figures that gain something are offered, nearest first" {
  tests = [at_least_days(90), at_least_days(10), at_least_days(30), at_least_days(30)]
  expect nearest_first(:stated(days(20)), tests, basis) == [days(30), days(90)]
  expect nearest_first(:stated(days(90)), tests, basis).is_empty()
}

test "with no figure to start from, the smallest request comes first" {
  present: Effective = each(:unstated, :disputed, :stated(:choice("to be agreed")))
  expect nearest_first(present, [at_least_fees(24), at_least_fees(12)], basis)
    == [months_of_fees(12), months_of_fees(24)]
}

test "an unlimited cap comes down to the highest that's allowed, before it's struck" {
  tests = [
    Limits { absent: true },
    Limits { cap: CapRange { at_least: :amount(1), at_most: :amount(500_000) } },
  ]
  expect nearest_first(:stated(:cap(:unlimited)), tests, basis) == [:cap(:amount(500_000)), :struck]
}

test "of two choices that ask as much, the preferred one comes first" {
  tests = [Limits { one_of: ["Ohio", "Iowa"] }, Limits { one_of: ["Utah"] }]
  expect nearest_first(:stated(:choice("Texas")), tests, basis)
    == [:choice("Ohio"), :choice("Utah")]
}

test "limits on two scales can be met together" {
  tests = [at_least_days(30), Limits { period: PeriodRange { at_least: :months(1) } }]
  expect nearest_first(:stated(days(7)), tests, basis) == [:period(:months(1)), days(30), days(31)]
}
