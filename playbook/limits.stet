// What a client accepts for one term.

import json { Json }
import ./caps { Cap, Money }
import ./deals { Effective }
import ./periods { Period }
import ./promises { has_share_of_nothing, limits_cover }

// The facts that it takes to compare caps and periods.
pub data Basis { annual_fees: Money, holidays: u8 }

// Both ends of a range are included in it.
pub data CapRange { at_least: Cap? = none, at_most: Cap? = none }
  where at_least is not none or at_most is not none, "needs at_least or at_most"

pub data PeriodRange { at_least: Period? = none, at_most: Period? = none }
  where at_least is not none or at_most is not none, "needs at_least or at_most"

// Each field allows one kind of term, and a kind that's left out isn't allowed.
pub data Limits {
  cap: CapRange? = none,
  period: PeriodRange? = none,
  one_of: List<Text> = [],
  absent: Bool = false,
}
  where cap is not none or period is not none or one_of.size > 0 or absent,
    "needs cap, period, one_of or absent"

pub CapRange is Json
pub PeriodRange is Json
pub Limits is Json

pub spec fn cap_is_within(cap: Cap, range: CapRange, annual_fees: Money) -> Bool {
  (if range.at_least is some(low) { cap.worth(annual_fees) >= low.worth(annual_fees) })
    and (if range.at_most is some(high) { cap.worth(annual_fees) <= high.worth(annual_fees) })
}

// Both ends allow for the same holidays.
pub spec fn period_is_within(period: Period, range: PeriodRange, holidays: u8) -> Bool {
  (if range.at_least is some(low) { low.is_at_most(period, holidays) })
    and (if range.at_most is some(high) { period.is_at_most(high, holidays) })
}

pub fn Limits.allow(self, effective: Effective, basis: Basis) -> Bool {
  claim if effective is :disputed { not result }
  claim if effective is :unstated | :stated(:struck) { result == @absent }
  claim if effective is :stated(:choice(offered)) {
    result == any named in @one_of { named == offered }
  }

  claim if effective is :stated(:cap(offered)) {
    result == (@cap is some(range) and cap_is_within(offered, range, basis.annual_fees))
  }

  claim if effective is :stated(:period(offered)) {
    result == (@period is some(range) and period_is_within(offered, range, basis.holidays))
  }

  match effective {
    :stated(:cap(cap)) => @cap is some(range) and range.has(cap, basis.annual_fees)
    :stated(:period(period)) => @period is some(range) and range.has(period, basis.holidays)
    :stated(:choice(choice)) => @one_of.has(choice)
    :stated(:struck) | :unstated => @absent
    :disputed => false
  }
}

fn CapRange.has(self, cap: Cap, annual_fees: Money) -> Bool {
  claim result == cap_is_within(cap, self, annual_fees)

  if @at_least is some(low) and not low.is_at_most(cap, annual_fees) { return false }
  if @at_most is some(high) and not cap.is_at_most(high, annual_fees) { return false }
  true
}

fn PeriodRange.has(self, period: Period, holidays: u8) -> Bool {
  claim result == period_is_within(period, self, holidays)

  if @at_least is some(low) and not low.is_at_most(period, holidays) { return false }
  if @at_most is some(high) and not period.is_at_most(high, holidays) { return false }
  true
}

// Says whether these limits allow each kind of term that the others do, with no stricter ends.
pub fn Limits.covers(self, other: Limits, basis: Basis) -> Bool {
  claim result == limits_cover(self, other, basis)

  if other.cap is some(inner) {
    outer = @cap else return false
    if not outer.covers(inner, basis.annual_fees) { return false }
  }

  if other.period is some(inner) {
    outer = @period else return false
    if not outer.covers(inner, basis.holidays) { return false }
  }

  choices = Set.of(@one_of)
  other.one_of.all(choice => choices.has(choice)) and (@absent or not other.absent)
}

fn CapRange.covers(self, other: CapRange, annual_fees: Money) -> Bool {
  if @at_least is some(low) {
    inner = other.at_least else return false
    if not low.is_at_most(inner, annual_fees) { return false }
  }

  high = @at_most else return true
  other.at_most is some(inner) and inner.is_at_most(high, annual_fees)
}

fn PeriodRange.covers(self, other: PeriodRange, holidays: u8) -> Bool {
  if @at_least is some(low) {
    inner = other.at_least else return false
    if not low.is_at_most(inner, holidays) { return false }
  }

  high = @at_most else return true
  other.at_most is some(inner) and inner.is_at_most(high, holidays)
}

pub fn Limits.need_fees(self) -> Bool {
  claim result == has_share_of_nothing(self)

  range = @cap else return false
  (range.at_least is some(low) and low.needs_fees())
    or (range.at_most is some(high) and high.needs_fees())
}
