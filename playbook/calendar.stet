// How long a period really lasts, from the day that its notice is given. Only claims use this, and
// it's kept apart from the code that it judges.
//
// Days and months are numbered from Wednesday, 1 March of the year 0, in the Gregorian calendar.

import ./periods { Period }

// `holidays` has the numbers of the days that are public holidays.
pub spec data Notice { year: Int, month: Int, day: Int, holidays: List<Int> }

// A period from this notice lasts this many hours. Business days may meet up to `max_holidays`.
pub spec fn lasts(period: Period, notice: Notice, max_holidays: Int, hours: Int) -> Bool {
  is_dated(notice) and match period {
    :hours(count) => hours == count
    :days(count) => hours == 24 * count
    :weeks(count) => hours == 24 * 7 * count
    :months(count) => hours == 24 * days_of_months(notice, count)
    :years(count) => hours == 24 * days_of_months(notice, 12 * count)
    :business_days(count) => hours % 24 == 0
      and business_days_last(count, notice, hours / 24)
      and holidays_within(notice, hours / 24) <= max_holidays
  }
}

pub spec fn is_dated(notice: Notice) -> Bool {
  notice.year >= 1 and 1 <= notice.month <= 12 and 1 <= notice.day <= days_in(month_of(notice))
}

pub spec fn month_of(notice: Notice) -> Int { 12 * notice.year + notice.month - 3 }

pub spec fn day_of(notice: Notice) -> Int { first_of(month_of(notice)) + notice.day - 1 }

pub spec fn days_in(month: Int) -> Int {
  year = (month + 2) / 12
  match (month + 2) % 12 + 1 {
    2 => if year % 4 == 0 and (year % 100 != 0 or year % 400 == 0) { 29 } else { 28 }
    4 | 6 | 9 | 11 => 30
    else => 31
  }
}

pub spec fn first_of(month: Int) -> Int {
  claim result >= 0

  if month <= 0 { 0 } else { first_of(month - 1) + days_in(month - 1) }
}

// Months end on the notice's day of the month, or on the last day of a month that's too short.
pub spec fn days_of_months(notice: Notice, count: Int) -> Int {
  last = month_of(notice) + count
  first_of(last) + min(notice.day, days_in(last)) - 1 - day_of(notice)
}

pub spec fn is_weekday(day: Int) -> Bool { (day + 2) % 7 < 5 }

pub spec fn is_business_day(day: Int, notice: Notice) -> Bool {
  is_weekday(day) and not notice.holidays.has(day)
}

// They're counted from the day after the notice, and end on the last one that's counted.
pub spec fn business_days_last(count: Int, notice: Notice, days: Int) -> Bool {
  business_days_within(notice, days) == count
    and (days == 0 or (days > 0 and is_business_day(day_of(notice) + days, notice)))
}

pub spec fn business_days_within(notice: Notice, days: Int) -> Int {
  claim result >= 0

  if days <= 0 { return 0 }
  business_days_within(notice, days - 1) + Int(is_business_day(day_of(notice) + days, notice))
}

// A holiday on a weekend costs nothing, so it isn't counted.
pub spec fn holidays_within(notice: Notice, days: Int) -> Int {
  claim result >= 0

  if days <= 0 { return 0 }
  day = day_of(notice) + days
  holidays_within(notice, days - 1) + Int(is_weekday(day) and notice.holidays.has(day))
}
