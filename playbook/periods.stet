// Notice periods, and how they compare.

import json { Json }

pub type Period =
  | hours(u32)
  | days(u32)
  | weeks(u32)
  | business_days(u32)  // Monday to Friday
  | months(u32)
  | years(u32)

pub Period is Json

// Periods on the same scale convert exactly. Between scales, it depends on the day of the notice.
type Scale = hours | business_days | months

table on_scale(period: Period) -> (Scale, Int) {
  :hours(count)         => (:hours, Int(count))
  :days(count)          => (:hours, Int(count) * 24)
  :weeks(count)         => (:hours, Int(count) * 24 * 7)
  :business_days(count) => (:business_days, Int(count))
  :months(count)        => (:months, Int(count))
  :years(count)         => (:months, Int(count) * 12)
}

// The fewest and the most hours that a period can last, over every day on which it might start.
pub data Span { shortest: Int, longest: Int }

// `holidays` is the most public holidays that may fall within a period of business days.
pub fn Period.span(self, holidays: u8) -> Span {
  (scale, count) = on_scale(self)
  match scale {
    :hours => Span { shortest: count, longest: count }
    :business_days => span_of_business_days(count, holidays)
    :months => span_of_months(count)
  }
}

// Says whether this period ends no later than the other, whichever day they start on. It can be
// false both ways, as for 30 days and 1 month.
pub fn Period.is_at_most(self, other: Period, holidays: u8) -> Bool {
  (scale, count) = on_scale(self)
  (other_scale, other_count) = on_scale(other)
  if scale == other_scale { return count <= other_count }

  @span(holidays).longest <= other.span(holidays).shortest
}

fn span_of_business_days(count: Int, holidays: u8) -> Span {
  if count == 0 { return Span { shortest: 0, longest: 0 } }

  // Notice on a Sunday crosses the fewest weekends, and notice on a Friday the most.
  weekdays = count + holidays
  Span {
    shortest: 24 * (count + 2 * ((count - 1) / 5)),
    longest: 24 * (weekdays + 2 * weekdays.ceil_div(5)),
  }
}

// The calendar repeats every 400 years.
const months_per_cycle = 4800
const days_per_cycle = 146_097

// The day on which each month starts, for two cycles.
const month_starts: List<Int> = List.filled_by(2 * months_per_cycle, days_before_month)

// Years are counted from March, so that a leap day comes last.
fn days_before_month(month: Int) -> Int {
  year = month / 12
  365 * year + year / 4 - year / 100 + year / 400 + (153 * (month % 12) + 2) / 5
}

// Trying the first of each month is enough. A period from any other day lasts no less than the
// shorter, and no more than the longer, of those from the two firsts around it.
fn span_of_months(count: Int) -> Span {
  rest = count % months_per_cycle
  var fewest_days = month_starts[rest], most_days = month_starts[rest]
  for start in 1..months_per_cycle {
    days = month_starts[start + rest] - month_starts[start]
    fewest_days = min(fewest_days, days)
    most_days = max(most_days, days)
  }

  cycle_days = count / months_per_cycle * days_per_cycle
  Span { shortest: 24 * (cycle_days + fewest_days), longest: 24 * (cycle_days + most_days) }
}
