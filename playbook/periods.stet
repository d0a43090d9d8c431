// Notice periods, and how they compare.

part proofs/periods

import json { Json }
import ./calendar {
  Notice, business_days_last, business_days_within, day_of, days_in, days_of_months, first_of,
  holidays_within, is_dated, is_weekday, lasts, month_of,
}

pub type Period =
  | hours(u32)
  | days(u32)
  | weeks(u32)
  | business_days(u32)  // Monday to Friday
  | months(u32)
  | years(u32)

pub Period is Json

// Periods on the same scale convert exactly. Between scales, it depends on the day of the notice.
type Scale = hours | business_days | months

table on_scale(period: Period) -> (Scale, Int) {
  :hours(count)         => (:hours, Int(count))
  :days(count)          => (:hours, Int(count) * 24)
  :weeks(count)         => (:hours, Int(count) * 24 * 7)
  :business_days(count) => (:business_days, Int(count))
  :months(count)        => (:months, Int(count))
  :years(count)         => (:months, Int(count) * 12)
}

// The fewest and the most hours that a period can last, over every day on which it might start.
pub data Span { shortest: Int, longest: Int }

// `holidays` is the most public holidays that may fall within a period of business days.
pub fn Period.span(self, holidays: u8) -> Span {
  (scale, count) = on_scale(self)
  match scale {
    :hours => Span { shortest: count, longest: count }
    :business_days => span_of_business_days(count, holidays)
    :months => span_of_months(count)
  }
}

// Says whether this period ends no later than the other, whichever day they start on. It can be
// false both ways, as for 30 days and 1 month.
pub fn Period.is_at_most(self, other: Period, holidays: u8) -> Bool {
  (scale, count) = on_scale(self)
  (other_scale, other_count) = on_scale(other)
  if scale == other_scale { return count <= other_count }

  @span(holidays).longest <= other.span(holidays).shortest
}

// The day of the notice, and where its holidays fall, can never undo a comparison. On one scale,
// the comparison is exact.
pub proof fn comparisons_hold_on_every_day(
  a: Period,
  b: Period,
  holidays: u8,
  notice: Notice,
  a_hours: Int,
  b_hours: Int,
) {
  require lasts(a, notice, holidays, a_hours), lasts(b, notice, holidays, b_hours)

  claim if a.is_at_most(b, holidays) { a_hours <= b_hours }
  claim if share_a_scale(a, b) and a_hours <= b_hours { a.is_at_most(b, holidays) }

  if share_a_scale(a, b) {
    one_scale_is_exact(a, b, holidays, notice, a_hours, b_hours)
  } else {
    the_span_covers_every_day(a, holidays, notice, a_hours)
    the_span_covers_every_day(b, holidays, notice, b_hours)
  }
}

pub spec fn share_a_scale(a: Period, b: Period) -> Bool {
  match a {
    :hours(_) | :days(_) | :weeks(_) => b is :hours(_) | :days(_) | :weeks(_)
    :business_days(_) => b is :business_days(_)
    :months(_) | :years(_) => b is :months(_) | :years(_)
  }
}

fn span_of_business_days(count: Int, holidays: u8) -> Span {
  if count == 0 { return Span { shortest: 0, longest: 0 } }

  // Notice on a Sunday crosses the fewest weekends, and notice on a Friday the most.
  weekdays = count + holidays
  Span {
    shortest: 24 * (count + 2 * ((count - 1) / 5)),
    longest: 24 * (weekdays + 2 * weekdays.ceil_div(5)),
  }
}

// Returns the fewest business days that always last at least this long.
pub fn business_days_at_least(hours: Size) -> Period? {
  if hours == 0 { return :business_days(0) }

  days_before = hours.ceil_div(24) - 1
  :business_days(try u32.of(5 * (days_before / 7) + min(days_before % 7, 5) + 1))
}

// Returns the most business days that never last longer than this.
pub fn business_days_at_most(hours: Size, holidays: u8) -> Period? {
  days = hours / 24
  weekdays = 5 * (days / 7) + max(days % 7 - 2, 0)
  :business_days(try u32.of(max(weekdays - holidays, 0)))
}

// The calendar repeats every 400 years.
const months_per_cycle = 4800
const days_per_cycle = 146_097

// The day on which each month starts, for two cycles.
type MonthStarts { days: List<Int> }
  claim @days.size == 2 * months_per_cycle and every month, day in @days { day == first_of(month) }

fn MonthStarts.new() -> MonthStarts {
  MonthStarts { days: List.filled_by(2 * months_per_cycle, month => days_before_month(month)) }
}

const month_starts = MonthStarts.new()

// Years are counted from March, so that a leap day comes last.
fn days_before_month(month: Size) -> Int {
  claim result == first_of(month) by { months_start_by_formula(month) }

  year = month / 12
  365 * year + year / 4 - year / 100 + year / 400 + (153 * (month % 12) + 2) / 5
}

// Trying the first of each month is enough. A period from any other day lasts no less than the
// shorter, and no more than the longer, of those from the two firsts around it.
fn span_of_months(count: Int) -> Span {
  claim if count >= 0 {
    every start in 0..months_per_cycle { covers_months_from(start, count, result) }
  }

  rest = count % months_per_cycle
  var fewest_days = month_starts.days[rest], most_days = month_starts.days[rest]
  for start in 1..months_per_cycle {
    invariant every done in 0..start {
      fewest_days <= first_of(done + rest) - first_of(done) <= most_days
    }

    days = month_starts.days[start + rest] - month_starts.days[start]
    fewest_days = min(fewest_days, days)
    most_days = max(most_days, days)
  }

  prove every start in 0..months_per_cycle {
    if count >= 0 {
      first_of(start + count) == first_of(start + rest) + count / months_per_cycle * days_per_cycle
    }
  } by {
    the_calendar_repeats(start + rest, count / months_per_cycle)
  }

  cycle_days = count / months_per_cycle * days_per_cycle
  Span { shortest: 24 * (cycle_days + fewest_days), longest: 24 * (cycle_days + most_days) }
}
