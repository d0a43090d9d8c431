// The terms that a counterproposal could offer on one topic, nearest first.

import ./deals { Effective, Term }
import ./limits { Basis, Limits }
import ./periods { Period, business_days_at_least, business_days_at_most }
import ./stances { Leeway }

// `written` has the terms of the documents that govern the topic, which are several if they
// disagree. `tests` has every set of limits that the playbook applies to it. The result leaves out
// a term if the present one, or a nearer one, passes all the tests that it does, and fits the
// other side's `leeway` as well as it does.
pub fn nearest_first(
  present: Effective,
  written: [Term],
  tests: [Limits],
  basis: Basis,
  leeway: read Leeway? = none,
) -> List<Term> {
  var candidates = without_stance(written, tests, basis)
  if leeway is some(:within(theirs)) {
    figures = edges_of(theirs, basis) + edges_in_business_days(tests + [theirs], basis.holidays)
    candidates += figures.filter(term => theirs.allow(:stated(term), basis))
  }

  var offers = candidates.map(term => Offer {
    term,
    distance: written.map(from => distance(from, term, basis)).min() else unmeasured,
    passed: passed_by(:stated(term), tests, basis),
    is_ruled_out: leeway is some(given) and not given.permits(term, basis),
  })

  // Where distance doesn't decide, the one that passes fewer tests asks for less. A tie after that
  // goes to one that fits, and then keeps the playbook's order, which has the client's preferred
  // term first. The other side's figures come last.
  offers.sort_by(offer => (offer.distance, offer.passed.size, offer.is_ruled_out))

  // Leaving the term as it stands always fits.
  passed_now = passed_by(present, tests, basis)
  var kept = List<Offer>()
  for offer in take offers {
    if passed_now.has_all(offer.passed) or kept.any(nearer => nearer.is_as_good_as(offer)) {
      continue
    }

    kept.push(offer)
  }

  kept.map(offer => offer.term)
}

// Lists the terms that could be offered if the other side had named no figures.
pub fn without_stance(written: [Term], tests: [Limits], basis: Basis) -> List<Term> {
  written
    + tests.flat_map(limits => edges_of(limits, basis))
    + edges_in_business_days(tests, basis.holidays)
}

type Offer { term: Term, distance: i128, passed: Set<Size>, is_ruled_out: Bool }

fn Offer.is_as_good_as(self, other: Offer) -> Bool {
  @passed.has_all(other.passed) and (other.is_ruled_out or not @is_ruled_out)
}

fn passed_by(effective: Effective, tests: [Limits], basis: Basis) -> Set<Size> {
  var passed = Set<Size>()
  for at, limits in tests {
    if limits.allow(effective, basis) { passed.add(at) }
  }

  passed
}

// The nearest term within any set of limits is on the edge of one of them.
fn edges_of(limits: Limits, basis: Basis) -> List<Term> {
  var terms = List<Term>()
  if limits.cap is some(range) {
    if range.at_least is some(low) { terms.push(:cap(low)) }
    if range.at_most is some(high) { terms.push(:cap(high)) }
  }

  // The edges are also given in days, since it takes 31 days to be at least both 30 days and a
  // month.
  if limits.period is some(range) {
    if range.at_least is some(low) {
      terms.push(:period(low))
      if in_days(low.span(basis.holidays).longest) is some(days) { terms.push(:period(days)) }
    }

    if range.at_most is some(high) {
      terms.push(:period(high))
      if in_days(high.span(basis.holidays).shortest) is some(days) { terms.push(:period(days)) }
    }
  }

  for choice in limits.one_of { terms.push(:choice(choice)) }
  if limits.absent { terms.push(:struck) }
  terms
}

// Limits in business days at both ends may leave no room for any number of days, and yet have room
// for some business days. So on such a topic, the edges are given in business days too.
fn edges_in_business_days(tests: [Limits], holidays: u8) -> List<Term> {
  lows = tests.filter_map(limits => limits.period?.at_least)
  highs = tests.filter_map(limits => limits.period?.at_most)
  if not lows.any(is_business_days) or not highs.any(is_business_days) { return [] }

  var terms = List<Term>()
  for low in lows {
    if is_business_days(low) { continue }
    edge = business_days_at_least(low.span(holidays).longest) else continue
    terms.push(:period(edge))
  }

  for high in highs {
    if is_business_days(high) { continue }
    edge = business_days_at_most(high.span(holidays).shortest, holidays) else continue
    terms.push(:period(edge))
  }

  terms
}

fn is_business_days(period: Period) -> Bool { period is :business_days(_) }

fn in_days(hours: Int) -> Period? {
  if hours % 24 == 0 { :days(try u32.of(hours / 24)) } else { none }
}

// Moving a cap or a period is nearer than any change that can't be measured.
const unmeasured = i128.max_value()

fn distance(written: Term, term: Term, basis: Basis) -> i128 {
  if written == term { return 0 }

  match (written, term) {
    (:cap(from), :cap(to)) =>
      (i128(from.worth(basis.annual_fees)) - to.worth(basis.annual_fees)).abs()
    (:period(from), :period(to)) => {
      (a, b) = (from.span(basis.holidays), to.span(basis.holidays))
      (a.shortest + a.longest - b.shortest - b.longest).abs()
    }
    else => unmeasured
  }
}
