import ./samples { at_least, at_most, days, periods_between }

const basis = Basis { annual_fees: 120_000, holidays: 0 }

test "a cap range includes its ends, and not a cent more" {
  limits = Limits {
    cap: CapRange { at_least: :months_of_fees(12), at_most: :percent_of_fees(200) },
  }

  expect limits.allow(:stated(:cap(:amount(each(120_000, 240_000)))), basis)
  expect not limits.allow(:stated(:cap(:amount(119_999.99))), basis)
  expect not limits.allow(:stated(:cap(:amount(240_000.01))), basis)
  expect not limits.allow(:stated(:cap(:unlimited)), basis)
}

test "a period has to be in range on every day" {
  limits = periods_between(:days(30), :days(90))
  expect limits.allow(:stated(days(30)), basis) and limits.allow(:stated(days(90)), basis)
  expect limits.allow(:stated(:period(:months(2))), basis)
  expect not limits.allow(:stated(:period(:months(each(1, 3)))), basis)
}

test "both ends of a period's range allow for holidays" {
  holidays = each(0, 1, 2)
  with_holidays = Basis { ..basis, holidays: u8(holidays) }

  // From a Friday, a business day lasts 3 days and one more for each holiday.
  longest = u32(3 + holidays)
  expect at_least(:business_days(1)).allow(:stated(days(longest)), with_holidays)
  expect not at_least(:business_days(1)).allow(:stated(days(longest - 1)), with_holidays)
  expect at_most(:days(longest)).allow(:stated(:period(:business_days(1))), with_holidays)
  expect not at_most(:days(longest - 1)).allow(:stated(:period(:business_days(1))), with_holidays)
}

test "only the kinds of term that are named are allowed" {
  limits = Limits { one_of: ["Ohio", "Utah"] }
  expect limits.allow(:stated(:choice("Utah")), basis)
  other: Effective = each(
    :stated(:choice("utah")),
    :stated(days(1)),
    :stated(:cap(:unlimited)),
    :stated(:struck),
    :unstated,
  )
  expect not limits.allow(other, basis)
}

test "a struck or unstated term is absent, but a disputed one isn't" {
  limits = Limits { absent: true }
  expect limits.allow(:stated(:struck), basis) and limits.allow(:unstated, basis)
  expect not limits.allow(:disputed, basis)
}
