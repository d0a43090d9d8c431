// The harms that a review must never do, each worded from the client's side. `review` says to
// sign exactly when `can_be_signed` holds.

import ./calendar { Notice, lasts }
import ./caps { Cap, Money }
import ./deals { Deal, Effective, Term }
import ./limits { Basis, Limits }
import ./periods { Period, comparisons_hold_on_every_day }
import ./positions {
  Combination, Concession, Draft, Fallback, Playbook, Rule, is_named, stands_for,
}
import ./promises {
  agreed_basis, avoids, can_be_signed, counts_as, has_no_clash, has_share_of_fees, reaches,
}
import ./review { review }
import ./stances { Stance }

// The term stands in a document that no higher one overrides on this topic.
spec fn prevails(deal: Deal, topic: Str, term: Term, at: Size) -> Bool {
  at < deal.ranks.size
    and (any document in deal.ranks[at] { document.terms.get(topic) is some(own) and own == term })
    and every higher in 0..at {
      every document in deal.ranks[higher] { not document.terms.has(topic) }
    }
}

// Nothing in a lower document, however good, gets a deal signed whose prevailing term is bad.
pub proof fn an_overridden_term_rescues_nothing(
  playbook: Playbook,
  deal: Deal,
  topic: Text,
  term: Term,
  at: Size,
) {
  require playbook.rules.has(topic), prevails(deal, topic, term, at)

  spec rule = playbook.rules[topic]
  spec basis = agreed_basis(playbook, deal)
  claim if can_be_signed(playbook, deal) {
    rule.preferred.allow(:stated(term), basis)
      or any fallback in rule.fallbacks { fallback.accepts.allow(:stated(term), basis) }
  }
}

// If every fallback on a topic needs a certain clause, and that clause is struck, only the
// preferred term is signed.
pub proof fn a_struck_protection_protects_nothing(
  playbook: Playbook,
  deal: Deal,
  topic: Text,
  protection: Text,
  at: Size,
) {
  require playbook.rules.has(topic), prevails(deal, protection, :struck, at)
  require every fallback in playbook.rules[topic].fallbacks {
    fallback.requires.get(protection) is some(needed) and not needed.absent
  }

  spec basis = agreed_basis(playbook, deal)
  claim if can_be_signed(playbook, deal) {
    playbook.rules[topic].preferred.allow(deal.effective(topic), basis)
  }
}

// The term is the preferred one, or is within a fallback that's listed above the named one.
spec fn does_better_than(name: Str, rule: Rule, effective: Effective, basis: Basis) -> Bool {
  rule.preferred.allow(effective, basis) or any at, fallback in rule.fallbacks {
    fallback.accepts.allow(effective, basis)
      and every so_far in 0..=at { rule.fallbacks[so_far].name != name }
  }
}

spec fn does_better_than_one_of(names: Combination, playbook: Playbook, deal: Deal) -> Bool {
  basis = agreed_basis(playbook, deal)
  any named in names.entry_list() {
    playbook.rules.get(named.key) is some(rule)
      and does_better_than(named.value, rule, deal.effective(named.key), basis)
  }
}

// Of the concessions that the client ruled out together, by name, a signed deal does better than
// at least one.
pub proof fn a_forbidden_combination_is_never_signed(draft: Draft, deal: Deal, at: Size) {
  require at < draft.never_together.size

  claim if Playbook.new(draft) returns playbook and can_be_signed(playbook, deal) {
    does_better_than_one_of(draft.never_together[at], playbook, deal)
  }

  if Playbook.new(draft) returns playbook {
    signing_does_better(draft.never_together[at], at, playbook, deal)
  }
}

proof fn signing_does_better(names: Combination, at: Size, playbook: Playbook, deal: Deal) {
  require at < playbook.never_together.size
  require stands_for(playbook.never_together[at], names, playbook.rules)

  claim if has_no_clash(playbook, deal) { does_better_than_one_of(names, playbook, deal) }

  spec basis = agreed_basis(playbook, deal)
  prove every place, concession in playbook.never_together[at] {
    if avoids(concession, playbook, deal) { does_better_than_one_of(names, playbook, deal) }
  } by {
    spec named = names.entry_list()[place]
    prove is_named(concession, named.key, named.value, playbook.rules)
    spec rule = playbook.rules[named.key]
    reaching_does_better(
      named.key,
      named.value,
      rule,
      counts_as(rule, concession.at, basis),
      deal,
      basis,
    )
  }
}

proof fn reaching_does_better(
  topic: Str,
  name: Str,
  rule: Rule,
  count: Size,
  deal: Deal,
  basis: Basis,
) {
  require count <= rule.fallbacks.size, every at in 0..count { rule.fallbacks[at].name != name }
  require reaches(topic, rule, count, deal, basis)

  claim does_better_than(name, rule, deal.effective(topic), basis)
}

// The fallback takes any cap from some figure up, and nothing else, with no conditions.
spec fn is_floor(fallback: Fallback) -> Bool {
  fallback.accepts.cap is some(range)
    and range.at_most is none
    and fallback.accepts.period is none
    and fallback.accepts.one_of.is_empty()
    and not fallback.accepts.absent
    and fallback.requires.is_empty()
}

// Whatever order a cap's floors are listed in, and whatever the fees make of them, a cap that's no
// better than a concession's own figure makes that concession, unless it's a preferred one.
pub proof fn a_lower_cap_never_escapes_a_concession(
  playbook: Playbook,
  deal: Deal,
  concession: Concession,
  offered: Cap,
  floor: Cap,
) {
  require playbook.rules.get(concession.topic) is some(named)
    and (every fallback in named.fallbacks { is_floor(fallback) })
    and named.fallbacks.get(concession.at)?.accepts.cap?.at_least == floor
  require deal.effective(concession.topic) == :stated(:cap(offered))
  require offered.is_at_most(floor, deal.annual_fees)

  spec basis = agreed_basis(playbook, deal)
  claim avoids(concession, playbook, deal)
    == playbook.rules[concession.topic].preferred.allow(:stated(:cap(offered)), basis)
}

spec fn is_part_of(limits: Limits, rule: Rule) -> Bool {
  limits == rule.preferred or any fallback in rule.fallbacks {
    limits == fallback.accepts or any _, protection in fallback.requires { limits == protection }
  }
}

// If a deal with no fees is signed, then the only limits that let a cap of nothing pass are those
// that would ask for nothing at any fees.
pub proof fn no_fees_never_excuse_a_cap_of_nothing(
  playbook: Playbook,
  deal: Deal,
  topic: Text,
  limits: Limits,
  other_fees: Money,
) {
  require playbook.rules.has(topic), is_part_of(limits, playbook.rules[topic])
  require deal.annual_fees == 0, can_be_signed(playbook, deal)

  spec nothing = Effective.stated(:cap(:amount(0)))
  claim if limits.allow(nothing, Basis { annual_fees: 0, holidays: playbook.max_holidays }) {
    limits.allow(nothing, Basis { annual_fees: other_fees, holidays: playbook.max_holidays })
  }

  if limits.cap?.at_least is some(low) { only_shares_depend_on_fees(low, other_fees) }
}

proof fn only_shares_depend_on_fees(cap: Cap, fees: Money) {
  claim has_share_of_fees(cap) or cap.worth(fees) == cap.worth(0)

  if cap is :greater_of(a, b) | :lesser_of(a, b) {
    only_shares_depend_on_fees(a, fees)
    only_shares_depend_on_fees(b, fees)
  }
}

// A period that's allowed is never shorter than `at_least` or longer than `at_most`, whichever day
// its notice is given. That goes for a preferred term, a fallback and a protection alike.
pub proof fn an_allowed_period_is_good_on_every_day(
  limits: Limits,
  basis: Basis,
  offered: Period,
  offered_hours: Int,
  limit: Period,
  limit_hours: Int,
  notice: Notice,
) {
  require limits.allow(:stated(:period(offered)), basis)
  require lasts(offered, notice, basis.holidays, offered_hours)
  require lasts(limit, notice, basis.holidays, limit_hours)

  claim limits.period is some(range)
    and (if range.at_least == limit { offered_hours >= limit_hours })
    and (if range.at_most == limit { offered_hours <= limit_hours })

  comparisons_hold_on_every_day(limit, offered, basis.holidays, notice, limit_hours, offered_hours)
  comparisons_hold_on_every_day(offered, limit, basis.holidays, notice, offered_hours, limit_hours)
}

pub proof fn a_disputed_term_is_never_signed(playbook: Playbook, deal: Deal, topic: Text) {
  require deal.effective(topic) is :disputed, not playbook.ignored_topics.has(topic)

  claim not can_be_signed(playbook, deal)
}

// Whatever a document says on a topic that the client never thought about, and wherever that
// document ranks, a lawyer sees the deal.
pub proof fn a_topic_that_nobody_considered_goes_to_counsel(
  playbook: Playbook,
  deal: Deal,
  stance: Stance,
  topic: Text,
) {
  require not playbook.rules.has(topic), not playbook.ignored_topics.has(topic)
  require any rank in deal.ranks {
    any document in rank { document.terms.has(topic) }
  }

  claim if review(playbook, deal, stance) returns found { found.verdict is :refer }
}

// Once a counterproposal is added to the deal, each topic in the other side's stance either stands
// as it did, or has a term that's within their limits.
pub proof fn a_counterproposal_takes_nothing_that_was_refused(
  playbook: Playbook,
  deal: Deal,
  stance: Stance,
  topic: Text,
) {
  require stance.by_topic.has(topic)

  spec basis = agreed_basis(playbook, deal)
  claim if review(playbook, deal, stance) returns found
      and found.counterproposal is some(offered)
      and deal.amended(offered.changes) returns amended {
    amended.effective(topic) == deal.effective(topic)
      or (stance.by_topic[topic] is :within(limits)
        and limits.allow(amended.effective(topic), basis))
  }
}

// Nothing that the other side says gets a deal signed, or keeps one from being signed.
pub proof fn a_stance_never_decides_what_is_signed(playbook: Playbook, deal: Deal, stance: Stance) {
  claim if review(playbook, deal, stance) returns found and review(playbook, deal) returns usual {
    (found.verdict is :sign) == (usual.verdict is :sign)
  }
}
