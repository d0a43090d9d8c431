import random
import ./deals { Term }
import ./models/maker { Maker, all_caps, annual_fees, long_periods, short_periods }
import ./models/measures { Measures, known_periods }
import ./samples { at_least, at_most, days, periods_between }

const basis = Basis { annual_fees: 120_000, holidays: 0 }

test "a cap range includes its ends, and not a cent more" {
  limits = Limits {
    cap: CapRange { at_least: :months_of_fees(12), at_most: :percent_of_fees(200) },
  }

  expect limits.allow(:stated(:cap(:amount(each(120_000, 240_000)))), basis)
  expect not limits.allow(:stated(:cap(:amount(119_999.99))), basis)
  expect not limits.allow(:stated(:cap(:amount(240_000.01))), basis)
  expect not limits.allow(:stated(:cap(:unlimited)), basis)
}

test "a period has to be in range on every day" {
  limits = periods_between(:days(30), :days(90))
  expect limits.allow(:stated(days(30)), basis) and limits.allow(:stated(days(90)), basis)
  expect limits.allow(:stated(:period(:months(2))), basis)
  expect not limits.allow(:stated(:period(:months(each(1, 3)))), basis)
}

test "both ends of a period's range allow for holidays" {
  holidays = each(0, 1, 2)
  with_holidays = Basis { ..basis, holidays: u8(holidays) }

  // From a Friday, a business day lasts 3 days and one more for each holiday.
  longest = u32(3 + holidays)
  expect at_least(:business_days(1)).allow(:stated(days(longest)), with_holidays)
  expect not at_least(:business_days(1)).allow(:stated(days(longest - 1)), with_holidays)
  expect at_most(:days(longest)).allow(:stated(:period(:business_days(1))), with_holidays)
  expect not at_most(:days(longest - 1)).allow(:stated(:period(:business_days(1))), with_holidays)
}

test "only the kinds of term that are named are allowed" {
  limits = Limits { one_of: ["Ohio", "Utah"] }
  expect limits.allow(:stated(:choice("Utah")), basis)
  other: Effective = each(
    :stated(:choice("utah")),
    :stated(days(1)),
    :stated(:cap(:unlimited)),
    :stated(:struck),
    :unstated,
  )
  expect not limits.allow(other, basis)
}

test "a struck or unstated term is absent, but a disputed one isn't" {
  limits = Limits { absent: true }
  expect limits.allow(:stated(:struck), basis) and limits.allow(:unstated, basis)
  expect not limits.allow(:disputed, basis)
}

test "limits cover others as the model says, and then allow every term that the others do" {
  holidays = each(0..3)
  measures = Measures.new(annual_fees, holidays)
  with_holidays = Basis { annual_fees, holidays: u8(holidays) }
  var maker = Maker { rng: random.new(u64(holidays)), periods: each(short_periods, long_periods) }
  terms = all_caps.map(cap => Term.cap(cap))
    + known_periods().map(period => Term.period(period))
    + [:struck, :choice("mutual")]
  for _ in 0..2000 {
    (wide, narrow) = (maker.any_limits(), maker.any_limits())
    expect wide.covers(narrow, with_holidays) == measures.covers(wide, narrow)
    if not wide.covers(narrow, with_holidays) { continue }

    for term in terms {
      expect measures.allows(wide, :stated(term)) or not measures.allows(narrow, :stated(term))
    }
  }
}
