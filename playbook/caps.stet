// Money caps, and how they compare.

import json { Json }
import ./promises { has_share_of_fees }

pub type Amount = Decimal(2)
pub type Money = Amount where it >= 0

pub type Cap =
  | amount(Money)
  | months_of_fees(u32)
  | percent_of_fees(u32)  // of a year's fees
  | greater_of(Cap, Cap)
  | lesser_of(Cap, Cap)
  | unlimited

pub Cap is Json

// A twelfth or a hundredth of a year's fees needn't be a whole number of cents, but it's always a
// whole number of 300ths of a cent. Caps are measured in those parts, so nothing is ever rounded.
const parts_per_cent = 300

// This is more than any other cap can be worth, which is under 2^100 parts.
const unlimited_worth: i128 = 1 << 100

pub type Worth = i128 where 0 <= it <= unlimited_worth

// The cap's words set no limit, whatever the fees are.
pub spec fn has_no_limit(cap: Cap) -> Bool {
  match cap {
    :amount(_) | :months_of_fees(_) | :percent_of_fees(_) => false
    :greater_of(a, b) => has_no_limit(a) or has_no_limit(b)
    :lesser_of(a, b) => has_no_limit(a) and has_no_limit(b)
    :unlimited => true
  }
}

// Returns the cap's size, in a form that can be compared with any other's.
pub fn Cap.worth(self, annual_fees: Money) -> Worth {
  // Each is stated by multiplying out, so a rounded answer wouldn't do.
  claim if self is :amount(money) { result == money.units * parts_per_cent }
  claim if self is :months_of_fees(months) {
    12 * result == months * annual_fees.units * parts_per_cent
  }

  claim if self is :percent_of_fees(percent) {
    100 * result == percent * annual_fees.units * parts_per_cent
  }

  claim if self is :greater_of(a, b) { result == max(a.worth(annual_fees), b.worth(annual_fees)) }
  claim if self is :lesser_of(a, b) { result == min(a.worth(annual_fees), b.worth(annual_fees)) }
  claim (result == unlimited_worth) == has_no_limit(self)

  fees = i128(annual_fees.units)
  match self {
    :amount(money) => i128(money.units) * parts_per_cent
    :months_of_fees(months) => fees * months * (parts_per_cent / 12)
    :percent_of_fees(percent) => fees * percent * (parts_per_cent / 100)
    :greater_of(a, b) => max(a.worth(annual_fees), b.worth(annual_fees))
    :lesser_of(a, b) => min(a.worth(annual_fees), b.worth(annual_fees))
    :unlimited => unlimited_worth
  }
}

pub fn Cap.is_at_most(self, other: Cap, annual_fees: Money) -> Bool {
  @worth(annual_fees) <= other.worth(annual_fees)
}

// Says whether the cap is measured by fees, and comes to nothing without them.
pub fn Cap.needs_fees(self) -> Bool { @mentions_fees() and @worth(0) == 0 }

fn Cap.mentions_fees(self) -> Bool {
  claim result == has_share_of_fees(self)

  match self {
    :months_of_fees(_) | :percent_of_fees(_) => true
    :greater_of(a, b) | :lesser_of(a, b) => a.mentions_fees() or b.mentions_fees()
    :amount(_) | :unlimited => false
  }
}

pub proof fn amounts_compare_to_the_cent(a: Money, b: Money, fees: Money) {
  claim Cap.amount(a).is_at_most(:amount(b), fees) == (a.units <= b.units)
}

pub proof fn shares_of_fees_are_never_rounded(count: u32, money: Money, fees: Money) {
  claim Cap.months_of_fees(count).is_at_most(:amount(money), fees)
    == (count * fees.units <= 12 * money.units)
  claim Cap.amount(money).is_at_most(:months_of_fees(count), fees)
    == (12 * money.units <= count * fees.units)
  claim Cap.percent_of_fees(count).is_at_most(:amount(money), fees)
    == (count * fees.units <= 100 * money.units)
  claim Cap.amount(money).is_at_most(:percent_of_fees(count), fees)
    == (100 * money.units <= count * fees.units)
}

// No figure, however large, passes for an unlimited cap, and none is more than one.
pub proof fn only_unlimited_is_unlimited(cap: Cap, fees: Money) {
  claim Cap.unlimited.is_at_most(cap, fees) == has_no_limit(cap)
  claim cap.is_at_most(:unlimited, fees)
}

pub proof fn either_or_caps_compare_by_their_parts(a: Cap, b: Cap, other: Cap, fees: Money) {
  claim Cap.greater_of(a, b).is_at_most(other, fees)
    == (a.is_at_most(other, fees) and b.is_at_most(other, fees))
  claim other.is_at_most(:greater_of(a, b), fees)
    == (other.is_at_most(a, fees) or other.is_at_most(b, fees))
  claim Cap.lesser_of(a, b).is_at_most(other, fees)
    == (a.is_at_most(other, fees) or b.is_at_most(other, fees))
  claim other.is_at_most(:lesser_of(a, b), fees)
    == (other.is_at_most(a, fees) and other.is_at_most(b, fees))
}

// What a cap comes to, for showing to a reader. `has_fraction` means a part of a cent more.
pub data Price { cents: i128, has_fraction: Bool }

// Returns none if the cap is unlimited.
pub fn Cap.price(self, annual_fees: Money) -> Price? {
  spec parts = @worth(annual_fees)
  claim (result is none) == has_no_limit(self)
  claim if result is some(price) {
    price.cents * parts_per_cent <= parts < (price.cents + 1) * parts_per_cent
      and price.has_fraction == (price.cents * parts_per_cent < parts)
  }

  worth = @worth(annual_fees)
  if worth == unlimited_worth { return none }
  Price { cents: worth / parts_per_cent, has_fraction: worth % parts_per_cent != 0 }
}

// Caps can be rounded to a multiple of this many whole units of their currency.
pub type RoundTo = Int where 1 <= it <= 1_000_000_000

// The amount is a multiple of `round_to`, and no other multiple lies between it and the cap.
pub spec fn is_round_figure(money: Money, cap: Cap, round_to: RoundTo, annual_fees: Money) -> Bool {
  step = round_to * 100 * parts_per_cent
  not has_no_limit(cap)
    and money.units % (round_to * 100) == 0
    and -step < money.units * parts_per_cent - cap.worth(annual_fees) < step
}

// Lists the multiples on either side of the cap's worth, nearest first, or just the one that it's
// equal to. Halfway goes up. The list stops short of one that's too large for an amount.
pub fn Cap.round_figures(self, round_to: RoundTo, annual_fees: Money) -> List<Money> {
  spec half_step = round_to * 50 * parts_per_cent
  spec last_multiple = Int.max_value() - Int.max_value() % (round_to * 100)
  claim every money in result { is_round_figure(money, self, round_to, annual_fees) }
  claim if result.first() is some(money) {
    -half_step < money.units * parts_per_cent - @worth(annual_fees) <= half_step
  }

  claim result.is_empty() == (@worth(annual_fees) >= last_multiple * parts_per_cent + half_step)

  worth = @worth(annual_fees)
  if worth == unlimited_worth { return [] }

  step_cents = i128(round_to) * 100
  step = step_cents * parts_per_cent
  below = worth / step * step_cents
  above = below + step_cents
  excess = worth % step
  (nearest, other) = if 2 * excess < step { (below, above) } else { (above, below) }

  var figures: List<Money> = [Amount.units(Int.of(nearest) else return [])]
  if excess > 0 and Int.of(other) is some(cents) { figures.push(Amount.units(cents)) }
  figures
}
