// The harms that a review must never do, each worded from the client's side. `review` says to
// sign exactly when `can_be_signed` holds.

import ./deals { Deal, Term }
import ./limits { Basis }
import ./positions { Playbook }
import ./promises { can_be_signed }

// The term stands in a document that no higher one overrides on this topic.
spec fn prevails(deal: Deal, topic: Str, term: Term, at: Size) -> Bool {
  at < deal.ranks.size
    and (any document in deal.ranks[at] { document.terms.get(topic) is some(own) and own == term })
    and every higher in 0..at {
      every document in deal.ranks[higher] { not document.terms.has(topic) }
    }
}

// Nothing in a lower document, however good, gets a deal signed whose prevailing term is bad.
pub proof fn an_overridden_term_rescues_nothing(
  playbook: Playbook,
  deal: Deal,
  topic: Text,
  term: Term,
  at: Size,
) {
  require playbook.rules.has(topic), prevails(deal, topic, term, at)

  spec rule = playbook.rules[topic]
  spec basis = Basis { annual_fees: deal.annual_fees, holidays: playbook.max_holidays }
  claim if can_be_signed(playbook, deal) {
    rule.preferred.allow(:stated(term), basis)
      or any fallback in rule.fallbacks { fallback.accepts.allow(:stated(term), basis) }
  }
}

// If every fallback on a topic needs a certain clause, and that clause is struck, only the
// preferred term is signed.
pub proof fn a_struck_protection_protects_nothing(
  playbook: Playbook,
  deal: Deal,
  topic: Text,
  protection: Text,
  at: Size,
) {
  require playbook.rules.has(topic), prevails(deal, protection, :struck, at)
  require every fallback in playbook.rules[topic].fallbacks {
    fallback.requires.get(protection) is some(needed) and not needed.absent
  }

  spec basis = Basis { annual_fees: deal.annual_fees, holidays: playbook.max_holidays }
  claim if can_be_signed(playbook, deal) {
    playbook.rules[topic].preferred.allow(deal.effective(topic), basis)
  }
}

pub proof fn a_disputed_term_is_never_signed(playbook: Playbook, deal: Deal, topic: Text) {
  require deal.effective(topic) is :disputed, not playbook.ignored_topics.has(topic)

  claim not can_be_signed(playbook, deal)
}
