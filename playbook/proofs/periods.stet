// Why spans and comparisons agree with the calendar.

part of periods

// The weekdays that come before a day, counted from the Monday before day 0.
spec fn weekdays_before(day: Int) -> Int { 5 * ((day + 2) / 7) + min((day + 2) % 7, 5) }

proof fn each_weekday_is_worked_or_a_holiday(notice: Notice, days: Int) {
  require day_of(notice) >= 0, days >= 0

  claim business_days_within(notice, days) + holidays_within(notice, days)
    == weekdays_before(day_of(notice) + days + 1) - weekdays_before(day_of(notice) + 1)

  if days > 0 { each_weekday_is_worked_or_a_holiday(notice, days - 1) }
}

proof fn business_days_only_add_up(notice: Notice, earlier: Int, later: Int) {
  require earlier <= later

  claim business_days_within(notice, earlier) <= business_days_within(notice, later)
}

// The days that it takes to reach the `count`th weekday after `start`.
proof fn weekends_crossed(start: Int, days: Int, count: Int) {
  require start >= 0, days > 0, is_weekday(start + days)
  require count == weekdays_before(start + days + 1) - weekdays_before(start + 1)

  claim count + 2 * ((count - 1) / 5) <= days <= count + 2 * ((count + 4) / 5)
}

spec fn days_by_formula(month: Int) -> Int {
  year = month / 12
  365 * year + year / 4 - year / 100 + year / 400 + (153 * (month % 12) + 2) / 5
}

proof fn the_formula_adds_each_month(month: Int) {
  require month >= 0

  claim days_by_formula(month + 1) == days_by_formula(month) + days_in(month) by {
    cases month % 12
  }
}

proof fn months_start_by_formula(month: Int) {
  require month >= 0

  claim first_of(month) == days_by_formula(month)

  if month > 0 {
    months_start_by_formula(month - 1)
    the_formula_adds_each_month(month - 1)
  }
}

proof fn the_calendar_repeats(month: Int, cycles: Int) {
  require month >= 0, cycles >= 0

  claim first_of(month + months_per_cycle * cycles) == first_of(month) + days_per_cycle * cycles

  months_start_by_formula(month)
  months_start_by_formula(month + months_per_cycle * cycles)
}

spec fn covers_months_from(start: Int, count: Int, span: Span) -> Bool {
  span.shortest <= 24 * (first_of(start + count) - first_of(start)) <= span.longest
}

proof fn one_cycle_covers_every_month(start: Int, count: Int, span: Span) {
  require start >= 0, count >= 0
  require every early in 0..months_per_cycle { covers_months_from(early, count, span) }

  claim covers_months_from(start, count, span)

  prove covers_months_from(start % months_per_cycle, count, span)

  the_calendar_repeats(start % months_per_cycle, start / months_per_cycle)
  the_calendar_repeats(start % months_per_cycle + count, start / months_per_cycle)
}

proof fn the_firsts_cover_every_day(notice: Notice, count: Int, span: Span) {
  require is_dated(notice), count >= 0
  require every early in 0..months_per_cycle { covers_months_from(early, count, span) }

  claim span.shortest <= 24 * days_of_months(notice, count) <= span.longest

  one_cycle_covers_every_month(month_of(notice), count, span)
  one_cycle_covers_every_month(month_of(notice) + 1, count, span)
}

proof fn later_months_start_later(earlier: Int, later: Int) {
  require 0 <= earlier < later

  claim first_of(earlier) + days_in(earlier) <= first_of(later)
}

proof fn the_span_covers_every_day(period: Period, holidays: u8, notice: Notice, hours: Int) {
  require lasts(period, notice, holidays, hours)

  claim period.span(holidays).shortest <= hours <= period.span(holidays).longest

  match period {
    :months(count) => the_firsts_cover_every_day(notice, count, period.span(holidays))
    :years(count) => the_firsts_cover_every_day(notice, 12 * count, period.span(holidays))
    :business_days(count) => if hours > 0 {
      spec days = hours / 24
      each_weekday_is_worked_or_a_holiday(notice, days)
      weekends_crossed(day_of(notice), days, count + holidays_within(notice, days))
    }
    else => {}
  }
}

proof fn more_months_last_longer(notice: Notice, fewer: Int, more: Int) {
  require is_dated(notice), 0 <= fewer, 0 <= more

  claim (fewer <= more) == (days_of_months(notice, fewer) <= days_of_months(notice, more))

  if fewer != more {
    later_months_start_later(
      month_of(notice) + min(fewer, more),
      month_of(notice) + max(fewer, more),
    )
  }
}

proof fn more_business_days_last_longer(notice: Notice, a: Int, b: Int, a_days: Int, b_days: Int) {
  require business_days_last(a, notice, a_days), business_days_last(b, notice, b_days)

  claim (a <= b) == (a_days <= b_days)

  if a_days != b_days {
    business_days_only_add_up(notice, min(a_days, b_days), max(a_days, b_days) - 1)
  }
}

proof fn one_scale_is_exact(
  a: Period,
  b: Period,
  holidays: u8,
  notice: Notice,
  a_hours: Int,
  b_hours: Int,
) {
  require lasts(a, notice, holidays, a_hours), lasts(b, notice, holidays, b_hours)
  require share_a_scale(a, b)

  claim a.is_at_most(b, holidays) == (a_hours <= b_hours)

  spec a_count = on_scale(a).1
  spec b_count = on_scale(b).1
  match a {
    :months(_) | :years(_) => more_months_last_longer(notice, a_count, b_count)
    :business_days(_) =>
      more_business_days_last_longer(notice, a_count, b_count, a_hours / 24, b_hours / 24)
    else => {}
  }
}

// These known dates show that the calendar is the real one, and that `lasts` can be true.
pub proof fn the_calendar_knows_real_dates() {
  // This is a Friday, and the Monday after it is a holiday.
  spec friday = Notice { year: 2027, month: 1, day: 15, holidays: [740_304] }
  claim day_of(friday) == 740_301
  claim lasts(:business_days(1), friday, 1, 4 * 24)
  claim lasts(:months(1), Notice { year: 2028, month: 1, day: 31, holidays: [] }, 0, 29 * 24)
  claim lasts(:years(1), Notice { year: 2099, month: 3, day: 1, holidays: [] }, 0, 365 * 24)

  months_start_by_formula(month_of(friday))
  months_start_by_formula(12 * 2099)
  months_start_by_formula(12 * 2100)
}
