import ./limits { CapRange, PeriodRange }
import ./samples { at_least_days, at_least_fees, days, months_of_fees }

const basis = Basis { annual_fees: 120_000, holidays: 0 }

fn offers(present: Effective, tests: [Limits]) -> List<Term> {
  written: List<Term> = if present is :stated(term) { [term] } else { [] }
  nearest_first(present, written, tests, basis)
}

test "only the playbook's figures that gain something are offered, nearest first" {
  tests = [at_least_days(90), at_least_days(10), at_least_days(30), at_least_days(30)]
  expect offers(:stated(days(20)), tests) == [days(30), days(90)]
  expect offers(:stated(days(90)), tests).is_empty()
}

test "with no figure to start from, the smallest request comes first" {
  present: Effective = each(:unstated, :disputed, :stated(:choice("to be agreed")))
  expect offers(present, [at_least_fees(24), at_least_fees(12)])
    == [months_of_fees(12), months_of_fees(24)]
}

test "an unlimited cap comes down to the highest that's allowed, before it's struck" {
  tests = [
    Limits { absent: true },
    Limits { cap: CapRange { at_least: :amount(1), at_most: :amount(500_000) } },
  ]
  expect offers(:stated(:cap(:unlimited)), tests) == [:cap(:amount(500_000)), :struck]
}

test "of two choices that ask as much, the preferred one comes first" {
  tests = [Limits { one_of: ["Ohio", "Iowa"] }, Limits { one_of: ["Utah"] }]
  expect offers(:stated(:choice("Texas")), tests) == [:choice("Ohio"), :choice("Utah")]
}

test "limits on two scales can be met together" {
  tests = [at_least_days(30), Limits { period: PeriodRange { at_least: :months(1) } }]
  expect offers(:stated(days(7)), tests) == [:period(:months(1)), days(30), days(31)]
}

test "a dispute is settled by what a document already offers, and not by giving more away" {
  tests = [at_least_days(90), at_least_days(30)]
  expect nearest_first(:disputed, [days(100), days(120)], tests, basis) == [days(100)]
  expect nearest_first(:disputed, [days(10), days(45)], tests, basis) == [days(45), days(90)]
}
