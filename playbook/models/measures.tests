// A slow model of what limits allow, for tests. It counts periods off on the calendar, and calls
// none of the library's logic.

import time { Date }
import ../caps { Cap, Money }
import ../deals { Effective, Term }
import ../limits { Limits }
import ../periods { Period }

// `lengths` has each period's hours from every one of the same notices, in the same order.
pub type Measures { annual_fees: Money, lengths: Map<Period, List<Int>> }

// Only these periods can be measured.
pub fn known_periods() -> List<Period> {
  others: List<Period> = [:hours(36), :hours(72), :weeks(1), :weeks(4), :months(1), :months(2)]
  others
    + List<Period>.filled_by(64, count => :days(u32(count)))
    + List<Period>.filled_by(46, count => :business_days(u32(count)))
}

// Notice is given on each day of the week in the shortest and the longest months, and is followed
// by any number of holidays up to the limit.
pub fn Measures.new(annual_fees: Money, max_holidays: Int) -> Measures {
  var lengths = Map<Period, List<Int>>()
  for period in known_periods() {
    for month in [2, 7] {
      for day in 1..=7 {
        start = Date.of(2027, month, day) else panic("that's a date")
        for holidays in 0..=max_holidays {
          lengths.get_or_insert(period, []).push(hours_from(start, period, holidays))
        }
      }
    }
  }

  Measures { annual_fees, lengths }
}

fn hours_from(start: Date, period: Period, holidays: Int) -> Int {
  match period {
    :hours(count) => Int(count)
    :days(count) => 24 * Int(count)
    :weeks(count) => 24 * 7 * Int(count)
    :business_days(count) => 24 * days_until(start, count, holidays)
    :months(count) => 24 * days_of_months(start, count)
    :years(count) => 24 * days_of_months(start, 12 * Int(count))
  }
}

fn days_of_months(start: Date, count: Int) -> Int {
  time.days_between(start, start.plus_months(count) else panic("that's a date"))
}

// Counts the days until the last of `count` business days, if the first weekdays are holidays.
pub fn days_until(start: Date, count: Int, holidays: Int) -> Int {
  var days = 0, worked = 0, holidays_left = holidays
  while worked < count {
    days += 1
    if (start.plus_days(days) else panic("that's a date")).weekday() > 5 { continue }
    if holidays_left > 0 { holidays_left -= 1 } else { worked += 1 }
  }

  days
}

pub fn Measures.shortest(self, period: Period) -> Int {
  @lengths[period].min() else panic("there are notices")
}

pub fn Measures.longest(self, period: Period) -> Int {
  @lengths[period].max() else panic("there are notices")
}

fn Measures.never_outlasts(self, a: Period, b: Period) -> Bool {
  b_lengths = @lengths[b]
  for notice, length in @lengths[a] {
    if length > b_lengths[notice] { return false }
  }

  true
}

// This is in 1,200ths of a cent.
fn Measures.size(self, cap: Cap) -> Int {
  match cap {
    :amount(money) => 1200 * money.units
    :months_of_fees(months) => 100 * @annual_fees.units * months
    :percent_of_fees(percent) => 12 * @annual_fees.units * percent
    :greater_of(a, b) => max(@size(a), @size(b))
    :lesser_of(a, b) => min(@size(a), @size(b))
    :unlimited => Int.max_value()
  }
}

pub fn Measures.allows(self, limits: Limits, effective: Effective) -> Bool {
  match effective {
    :disputed => false
    :unstated | :stated(:struck) => limits.absent
    :stated(:choice(choice)) => limits.one_of.has(choice)
    :stated(:cap(cap)) => {
      range = limits.cap else return false
      not (range.at_least is some(low) and @size(cap) < @size(low))
        and not (range.at_most is some(high) and @size(cap) > @size(high))
    }
    :stated(:period(period)) => {
      range = limits.period else return false
      not (range.at_least is some(low) and not @never_outlasts(low, period))
        and not (range.at_most is some(high) and not @never_outlasts(period, high))
    }
  }
}

// Says whether `wide` allows each kind of term that `narrow` does, with ends that are no stricter.
pub fn Measures.covers(self, wide: Limits, narrow: Limits) -> Bool {
  if narrow.absent and not wide.absent { return false }
  if narrow.one_of.any(choice => not wide.one_of.has(choice)) { return false }

  if narrow.cap is some(inner) {
    outer = wide.cap else return false
    if outer.at_least is some(low) and @size(inner.at_least else return false) < @size(low) {
      return false
    }

    if outer.at_most is some(high) and @size(inner.at_most else return false) > @size(high) {
      return false
    }
  }

  if narrow.period is some(inner) {
    outer = wide.period else return false
    if outer.at_least is some(low) and not @never_outlasts(low, inner.at_least else return false) {
      return false
    }

    if outer.at_most is some(high) and not @never_outlasts(inner.at_most else return false, high) {
      return false
    }
  }

  true
}

// Returns how far apart two caps or two periods are, and none for any other terms.
pub fn Measures.gap(self, from: Term, to: Term) -> Int? {
  match (from, to) {
    (:cap(a), :cap(b)) => (@size(a) - @size(b)).abs()
    (:period(a), :period(b)) => (@shortest(a) + @longest(a) - @shortest(b) - @longest(b)).abs()
    else => none
  }
}

test "any two periods compare as they do on the calendar" {
  holidays = each(0..3)
  measures = Measures.new(0, holidays)
  for a in known_periods() {
    for b in known_periods() {
      expect a.is_at_most(b, u8(holidays)) == measures.never_outlasts(a, b)
    }
  }
}
