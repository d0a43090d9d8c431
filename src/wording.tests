import playbook { CapRange, PeriodRange }

const wording = Wording { currency: "USD", basis: Basis { annual_fees: 100_000, holidays: 1 } }

test "a cap is shown with what it comes to" {
  expect wording.term(:cap(:amount(1234.05))) == "USD 1,234.05"
  expect wording.term(:cap(:months_of_fees(1))) == "1 month of fees (just over USD 8,333.33)"
  expect wording.term(:cap(:lesser_of(:percent_of_fees(150), :unlimited)))
    == "the lesser of 150% of annual fees and unlimited (USD 150,000.00)"
  expect wording.term(:cap(:greater_of(:amount(0), :unlimited)))
    == "the greater of USD 0.00 and unlimited (unlimited)"
}

test "a period is shown with how many days it can last" {
  expect wording.term(:period(:hours(1))) == "1 hour"
  expect wording.term(:period(:weeks(2))) == "2 weeks (14 days)"
  expect wording.term(:period(:months(3))) == "3 months (89 to 92 days)"
  expect wording.term(:period(:business_days(5))) == "5 business days (5 to 10 days)"
}

test "limits list all that they allow" {
  limits = Limits {
    cap: CapRange { at_most: :amount(5) },
    period: PeriodRange { at_least: :days(1), at_most: :days(9) },
    one_of: ["Ohio"],
    absent: true,
  }

  expect wording.limits(limits)
    == `at most USD 5.00 or at least 1 day and at most 9 days or "Ohio" or no such clause`
}

test "any term can be worded" (term: Term, basis: Basis) {
  expect not Wording { currency: "USD", basis }.term(term).is_empty()
}
