// The terms that a counterproposal could offer on one topic, nearest first.

import ./deals { Effective, Term }
import ./limits { Basis, Limits }
import ./periods { Period, business_days_at_least, business_days_at_most }
import ./stances { Leeway }

pub data Offer {
  term: Term,
  is_their_figure: Bool,  // only the other side's stance suggests it
  is_ruled_out: Bool,     // their stance doesn't permit it
}

// `written` has the terms of the documents that govern the topic, which are several if they
// disagree. `limit_sets` has every set of limits that the playbook applies to it. The result leaves
// out a term if the present one, or a nearer one, meets all the limits that it does, and fits the
// other side's `leeway` as well as it does.
pub fn nearest_first(
  present: Effective,
  written: [Term],
  limit_sets: [Limits],
  basis: Basis,
  leeway: read Leeway? = none,
) -> List<Offer> {
  var candidates = possible_offers(written, limit_sets, basis, leeway).map(offer => Candidate {
    offer,
    distance: written.map(from => distance(from, offer.term, basis)).min() else unmeasured,
    met: met_by(:stated(offer.term), limit_sets, basis),
  })

  // Where distance doesn't decide, the one that meets fewer limits asks for less. A tie after that
  // goes to one that fits, and then keeps the playbook's order, which has the client's preferred
  // term first. The other side's figures come last, so one that the playbook has too is dropped.
  candidates.sort_by(one => (one.distance, one.met.size, one.offer.is_ruled_out))

  // Leaving the term as it stands always fits.
  met_now = met_by(present, limit_sets, basis)
  var kept = List<Candidate>()
  for candidate in take candidates {
    if met_now.has_all(candidate.met) or kept.any(nearer => nearer.is_as_good_as(candidate)) {
      continue
    }

    kept.push(candidate)
  }

  kept.map(candidate => candidate.offer)
}

// Lists the documents' terms, then the playbook's figures, and then the other side's.
fn possible_offers(
  written: [Term],
  limit_sets: [Limits],
  basis: Basis,
  leeway: read Leeway?,
) -> List<Offer> {
  own = written
    + limit_sets.flat_map(limits => edges_of(limits, basis))
    + edges_in_business_days(limit_sets, basis.holidays)
  var offers = own.map(term => Offer {
    term,
    is_their_figure: false,
    is_ruled_out: leeway is some(given) and not given.permits(term, basis),
  })

  if leeway is some(:within(theirs)) {
    figures =
      edges_of(theirs, basis) + edges_in_business_days(limit_sets + [theirs], basis.holidays)
    offers += figures
      .filter(term => theirs.allow(:stated(term), basis))
      .map(term => Offer { term, is_their_figure: true, is_ruled_out: false })
  }

  offers
}

// `met` has the places of the sets of limits that allow the offer.
type Candidate { offer: Offer, distance: i128, met: Set<Size> }

fn Candidate.is_as_good_as(self, other: Candidate) -> Bool {
  @met.has_all(other.met) and (other.offer.is_ruled_out or not @offer.is_ruled_out)
}

fn met_by(effective: Effective, limit_sets: [Limits], basis: Basis) -> Set<Size> {
  var met = Set<Size>()
  for at, limits in limit_sets {
    if limits.allow(effective, basis) { met.add(at) }
  }

  met
}

// The nearest term within any set of limits is on the edge of one of them.
fn edges_of(limits: Limits, basis: Basis) -> List<Term> {
  var terms = List<Term>()
  if limits.cap is some(range) {
    if range.at_least is some(low) { terms.push(:cap(low)) }
    if range.at_most is some(high) { terms.push(:cap(high)) }
  }

  // The edges are also given in days, since it takes 31 days to be at least both 30 days and a
  // month.
  if limits.period is some(range) {
    if range.at_least is some(low) {
      terms.push(:period(low))
      if in_days(low.span(basis.holidays).longest) is some(days) { terms.push(:period(days)) }
    }

    if range.at_most is some(high) {
      terms.push(:period(high))
      if in_days(high.span(basis.holidays).shortest) is some(days) { terms.push(:period(days)) }
    }
  }

  for choice in limits.one_of { terms.push(:choice(choice)) }
  if limits.absent { terms.push(:struck) }
  terms
}

// Limits in business days at both ends may leave no room for any number of days, and yet have room
// for some business days. So on such a topic, the edges are given in business days too.
fn edges_in_business_days(limit_sets: [Limits], holidays: u8) -> List<Term> {
  lows = limit_sets.filter_map(limits => limits.period?.at_least)
  highs = limit_sets.filter_map(limits => limits.period?.at_most)
  if not lows.any(is_business_days) or not highs.any(is_business_days) { return [] }

  var terms = List<Term>()
  for low in lows {
    if is_business_days(low) { continue }
    edge = business_days_at_least(low.span(holidays).longest) else continue
    terms.push(:period(edge))
  }

  for high in highs {
    if is_business_days(high) { continue }
    edge = business_days_at_most(high.span(holidays).shortest, holidays) else continue
    terms.push(:period(edge))
  }

  terms
}

fn is_business_days(period: Period) -> Bool { period is :business_days(_) }

fn in_days(hours: Int) -> Period? {
  if hours % 24 == 0 { :days(try u32.of(hours / 24)) } else { none }
}

// Moving a cap or a period is nearer than any change that can't be measured.
const unmeasured = i128.max_value()

fn distance(written: Term, term: Term, basis: Basis) -> i128 {
  if written == term { return 0 }

  match (written, term) {
    (:cap(from), :cap(to)) =>
      (i128(from.worth(basis.annual_fees)) - to.worth(basis.annual_fees)).abs()
    (:period(from), :period(to)) => {
      (a, b) = (from.span(basis.holidays), to.span(basis.holidays))
      (a.shortest + a.longest - b.shortest - b.longest).abs()
    }
    else => unmeasured
  }
}
