// What it means for a deal to be acceptable. Only claims use this, and it's kept apart from the
// code that it judges.

import ./deals { Deal }
import ./limits { Basis }
import ./positions { Concession, Fallback, Playbook, Rule }

pub spec fn can_be_signed(playbook: Playbook, deal: Deal) -> Bool {
  deal.currency == playbook.currency
    and meets_every_rule(playbook, deal)
    and has_no_clash(playbook, deal)
    and is_covered(playbook, deal)
}

// The playbook can't settle this deal, whatever is proposed.
pub spec fn needs_counsel(playbook: Playbook, deal: Deal) -> Bool {
  deal.currency != playbook.currency
    or not is_covered(playbook, deal)
    or any topic, rule in playbook.rules {
      is_for_counsel(topic, rule, deal, agreed_basis(playbook, deal))
    }
}

pub spec fn is_for_counsel(topic: Str, rule: Rule, deal: Deal, basis: Basis) -> Bool {
  deal.effective(topic) is :disputed or (rule.red_line and is_outside(topic, rule, deal, basis))
}

// No position accepts the term in force, even with every protection.
pub spec fn is_outside(topic: Str, rule: Rule, deal: Deal, basis: Basis) -> Bool {
  not rule.preferred.allow(deal.effective(topic), basis) and every fallback in rule.fallbacks {
    not fallback.accepts.allow(deal.effective(topic), basis)
  }
}

// A fallback holds if it accepts the term in force, and each of its protections is in force too.
pub spec fn holds(topic: Str, fallback: Fallback, deal: Deal, basis: Basis) -> Bool {
  fallback.accepts.allow(deal.effective(topic), basis)
    and every protection, limits in fallback.requires {
      limits.allow(deal.effective(protection), basis)
    }
}

// The term in force is the preferred one, or one of the first `count` fallbacks holds.
pub spec fn reaches(topic: Str, rule: Rule, count: Int, deal: Deal, basis: Basis) -> Bool {
  rule.preferred.allow(deal.effective(topic), basis)
    or any at, fallback in rule.fallbacks { at < count and holds(topic, fallback, deal, basis) }
}

spec fn agreed_basis(playbook: Playbook, deal: Deal) -> Basis {
  Basis { annual_fees: deal.annual_fees, holidays: playbook.max_holidays }
}

spec fn meets_every_rule(playbook: Playbook, deal: Deal) -> Bool {
  every topic, rule in playbook.rules {
    reaches(topic, rule, rule.fallbacks.size, deal, agreed_basis(playbook, deal))
  }
}

// The deal does better than this concession.
pub spec fn avoids(concession: Concession, playbook: Playbook, deal: Deal) -> Bool {
  playbook.rules.get(concession.topic) is some(rule)
    and reaches(concession.topic, rule, concession.at, deal, agreed_basis(playbook, deal))
}

pub spec fn has_no_clash(playbook: Playbook, deal: Deal) -> Bool {
  every combination in playbook.never_together {
    any concession in combination { avoids(concession, playbook, deal) }
  }
}

// Each topic that a document mentions has a rule, is ignored on purpose, or has been struck.
pub spec fn is_covered(playbook: Playbook, deal: Deal) -> Bool {
  every topic: Text { covers(topic, playbook, deal) }
}

pub spec fn covers(topic: Str, playbook: Playbook, deal: Deal) -> Bool {
  playbook.rules.has(topic)
    or playbook.ignored_topics.has(topic)
    or deal.effective(topic) is :unstated | :stated(:struck)
}
