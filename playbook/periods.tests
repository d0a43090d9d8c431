import time { Date }
import ./models/measures { days_until }

fn date(year: Int, month: Int, day: Int) -> Date {
  Date.of(year, month, day) else panic("that's a date")
}

fn later(day: Date, days: Int) -> Date { day.plus_days(days) else panic("that's a date") }

fn span_of(lengths_in_days: [Int]) -> Span? {
  Span { shortest: 24 * (try lengths_in_days.min()), longest: 24 * (try lengths_in_days.max()) }
}

test "units on the same scale convert exactly" {
  pairs: List<(Period, Period)> = [
    (:hours(72), :days(3)),
    (:days(14), :weeks(2)),
    (:months(24), :years(2)),
    (:business_days(5), :business_days(5)),
  ]
  for (a, b) in pairs { expect a.is_at_most(b, 3) and b.is_at_most(a, 3) }
  expect not Period.hours(73).is_at_most(:days(3), 0)
  expect not Period.months(13).is_at_most(:years(1), 0)
}

test "a month may be shorter or longer than 30 days" {
  month = Period.months(1)
  expect not month.is_at_most(:days(30), 0) and not Period.days(30).is_at_most(month, 0)
  expect month.is_at_most(:days(31), 0) and Period.days(28).is_at_most(month, 0)
}

test "a weekend or a holiday can push business days past a deadline" {
  expect not Period.business_days(3).is_at_most(:hours(72), 0)
  expect Period.business_days(1).is_at_most(:hours(72), 0)
  expect not Period.business_days(1).is_at_most(:hours(72), 1)
}

test "months last as long as the calendar says" {
  count = each(0, 1, 2, 3, 6, 11, 12, 13, 18, 48, 60, 96, 1200, 4800, 4801)

  // These years have every kind of February, including that of 2100, which has no leap day.
  var lengths = List<Int>()
  for year in [1999, 2000, 2001, 2094, 2095, 2096, 2097, 2098, 2099, 2100, 2101, 2103, 2104, 2350] {
    for offset in 0..366 {
      start = later(date(year, 1, 1), offset)
      end = start.plus_months(count) else panic("that's a date")
      lengths.push(time.days_between(start, end))
    }
  }

  expect Period.months(u32(count)).span(0) == span_of(lengths)
}

test "business days last as long as counting them off says" {
  count = each(0..23)
  holidays = each(0..7)

  var lengths = List<Int>()
  for day in 1..=7 {
    for taken in 0..=holidays { lengths.push(days_until(date(2027, 3, day), count, taken)) }
  }

  expect Period.business_days(u32(count)).span(u8(holidays)) == span_of(lengths)
}

test "a length has a nearest number of business days on each side" {
  holidays = u8(each(0..4))
  counts = List<Period>.filled_by(40, count => :business_days(u32(count)))
  for hours in 0..40 * 24 {
    expect business_days_at_least(hours)
      == counts.first_where(period => period.span(holidays).shortest >= hours)
    expect business_days_at_most(hours, holidays)
      == counts.last_where(period => period.span(holidays).longest <= hours)
  }
}

test "the longest periods can be compared" {
  most = u32.max_value()
  expect Period.business_days(most).is_at_most(:weeks(most), 255)
  expect Period.weeks(most).is_at_most(:years(most), 255)
}
