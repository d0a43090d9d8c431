// What it means for a deal to be acceptable. Only claims use this, and it's kept apart from the
// code that it judges.

import ./caps { Cap, Money, RoundTo, is_round_figure }
import ./deals { Change, Deal }
import ./limits { Basis, CapRange, Limits, PeriodRange }
import ./positions { Concession, Fallback, Playbook, Rule }
import ./stances { Stance }

pub spec fn can_be_signed(playbook: Playbook, deal: Deal) -> Bool {
  can_be_judged(playbook, deal)
    and meets_every_rule(playbook, deal)
    and has_no_clash(playbook, deal)
    and provides_for_every_topic(playbook, deal)
}

// The playbook's amounts and shares of fees mean something in this deal.
pub spec fn can_be_judged(playbook: Playbook, deal: Deal) -> Bool {
  deal.currency == playbook.currency and not (deal.annual_fees == 0 and needs_fees(playbook))
}

// A position or a protection has a figure that would be a share of nothing, if there were no fees.
pub spec fn needs_fees(playbook: Playbook) -> Bool {
  opaque
  any _, rule in playbook.rules {
    has_share_of_nothing(rule.preferred) or any fallback in rule.fallbacks {
      has_share_of_nothing(fallback.accepts)
        or any _, limits in fallback.requires { has_share_of_nothing(limits) }
    }
  }
}

pub spec fn has_share_of_nothing(limits: Limits) -> Bool {
  limits.cap is some(range)
    and ((range.at_least is some(low) and has_share_of_fees(low) and low.worth(0) == 0)
      or (range.at_most is some(high) and has_share_of_fees(high) and high.worth(0) == 0))
}

pub spec fn has_share_of_fees(cap: Cap) -> Bool {
  match cap {
    :months_of_fees(_) | :percent_of_fees(_) => true
    :greater_of(a, b) | :lesser_of(a, b) => has_share_of_fees(a) or has_share_of_fees(b)
    :amount(_) | :unlimited => false
  }
}

// The playbook can't settle this deal, whatever is proposed.
pub spec fn needs_counsel(playbook: Playbook, deal: Deal) -> Bool {
  not can_be_judged(playbook, deal)
    or not provides_for_every_topic(playbook, deal)
    or any topic, rule in playbook.rules {
      is_for_counsel(topic, rule, deal, agreed_basis(playbook, deal))
    }
}

pub spec fn is_for_counsel(topic: Str, rule: Rule, deal: Deal, basis: Basis) -> Bool {
  deal.effective(topic) is :disputed or (rule.red_line and is_outside(topic, rule, deal, basis))
}

// No position accepts the term in force, even with every protection.
pub spec fn is_outside(topic: Str, rule: Rule, deal: Deal, basis: Basis) -> Bool {
  not rule.preferred.allow(deal.effective(topic), basis) and every fallback in rule.fallbacks {
    not fallback.accepts.allow(deal.effective(topic), basis)
  }
}

// A fallback holds if it accepts the term in force, and each of its protections is in force too.
pub spec fn holds(topic: Str, fallback: Fallback, deal: Deal, basis: Basis) -> Bool {
  fallback.accepts.allow(deal.effective(topic), basis)
    and every protection, limits in fallback.requires {
      limits.allow(deal.effective(protection), basis)
    }
}

// The term in force is the preferred one, or one of the first `count` fallbacks holds.
pub spec fn reaches(topic: Str, rule: Rule, count: Int, deal: Deal, basis: Basis) -> Bool {
  rule.preferred.allow(deal.effective(topic), basis)
    or any at, fallback in rule.fallbacks { at < count and holds(topic, fallback, deal, basis) }
}

pub spec fn agreed_basis(playbook: Playbook, deal: Deal) -> Basis {
  Basis { annual_fees: deal.annual_fees, holidays: playbook.max_holidays }
}

spec fn meets_every_rule(playbook: Playbook, deal: Deal) -> Bool {
  every topic, rule in playbook.rules {
    reaches(topic, rule, rule.fallbacks.size, deal, agreed_basis(playbook, deal))
  }
}

// Each end that `wide` sets is also set by `narrow`, at least as strictly.
pub spec fn cap_ends_cover(wide: CapRange, narrow: CapRange, basis: Basis) -> Bool {
  fees = basis.annual_fees
  (if wide.at_least is some(low) {
    narrow.at_least is some(other) and other.worth(fees) >= low.worth(fees)
  })
    and (if wide.at_most is some(high) {
      narrow.at_most is some(other) and other.worth(fees) <= high.worth(fees)
    })
}

pub spec fn period_ends_cover(wide: PeriodRange, narrow: PeriodRange, basis: Basis) -> Bool {
  (if wide.at_least is some(low) {
    narrow.at_least is some(other) and low.is_at_most(other, basis.holidays)
  })
    and (if wide.at_most is some(high) {
      narrow.at_most is some(other) and other.is_at_most(high, basis.holidays)
    })
}

pub spec fn limits_cover(wide: Limits, narrow: Limits, basis: Basis) -> Bool {
  (if narrow.cap is some(inner) {
    wide.cap is some(outer) and cap_ends_cover(outer, inner, basis)
  })
    and (if narrow.period is some(inner) {
      wide.period is some(outer) and period_ends_cover(outer, inner, basis)
    })
    and (every choice in narrow.one_of { wide.one_of.has(choice) })
    and (if narrow.absent { wide.absent })
}

// The earlier fallback accepts all that the later one does, and requires no more.
pub spec fn hides(earlier: Fallback, later: Fallback, basis: Basis) -> Bool {
  opaque
  limits_cover(earlier.accepts, later.accepts, basis)
    and every protection, limits in earlier.requires {
      later.requires.get(protection) is some(other) and limits_cover(limits, other, basis)
    }
}

// The place of the first fallback that hides the one at `named`, or `named` if none does.
pub spec fn counts_as(rule: Rule, named: Size, basis: Basis) -> Size {
  later = rule.fallbacks.get(named) else return named
  rule.fallbacks[..named].find_where(earlier => hides(earlier, later, basis)) else named
}

// The deal does better than this concession, and than any fallback that hides it.
pub spec fn avoids(concession: Concession, playbook: Playbook, deal: Deal) -> Bool {
  basis = agreed_basis(playbook, deal)
  playbook.rules.get(concession.topic) is some(rule)
    and reaches(concession.topic, rule, counts_as(rule, concession.at, basis), deal, basis)
}

pub spec fn has_no_clash(playbook: Playbook, deal: Deal) -> Bool {
  every combination in playbook.never_together {
    any concession in combination { avoids(concession, playbook, deal) }
  }
}

// Each topic that a document mentions has a rule, or is ignored on purpose.
pub spec fn provides_for_every_topic(playbook: Playbook, deal: Deal) -> Bool {
  every topic: Text { is_provided_for(topic, playbook, deal) }
}

pub spec fn is_provided_for(topic: Str, playbook: Playbook, deal: Deal) -> Bool {
  playbook.rules.has(topic)
    or playbook.ignored_topics.has(topic)
    or deal.effective(topic) is :unstated
}

// The change is on a free topic, or is to a term that the other side's limits allow.
pub spec fn fits(change: Change, stance: Stance, playbook: Playbook, deal: Deal) -> Bool {
  match stance.by_topic.get(change.topic) {
    none => true
    some(:firm) => false
    some(:within(limits)) => limits.allow(:stated(change.term), agreed_basis(playbook, deal))
  }
}

// The change is as it was offered, or has a round figure in place of its cap.
pub spec fn is_rounding_of(
  change: Change,
  offered: Change,
  round_to: RoundTo,
  fees: Money,
) -> Bool {
  change.topic == offered.topic
    and (change.term == offered.term
      or (offered.term is :cap(cap)
        and change.term is :cap(:amount(money))
        and is_round_figure(money, cap, round_to, fees)))
}
