// Tests a deal's effective terms against a playbook.

import ./deals { Deal, Effective }
import ./limits { Basis }
import ./promises {
  avoids, can_be_judged, can_be_signed, holds, is_for_counsel, is_outside, is_provided_for,
  needs_counsel, provides_for_every_topic, reaches,
}
import ./positions { Concession, Fallback, Playbook, Rule }

// The best position that a term reaches. `at` is a place among the rule's fallbacks.
pub type Standing =
  | preferred
  | fallback(at: Size)
  | unprotected(at: Size, lacking: List<Text>)  // it would, if these protections were in force
  | outside

pub fn Standing.is_acceptable(self) -> Bool { self is :preferred | :fallback(_) }

pub data Finding { topic: Text, effective: Effective, standing: Standing }

// A reason for a lawyer to look at the deal.
pub type Referral =
  | other_currency
  | no_fees  // the playbook measures a cap by the annual fees, and they're 0
  | disputed(topic: Text)
  | red_line(topic: Text)
  | uncovered(topic: Text)  // it has no rule, and isn't ignored
  | no_counterproposal
  | would_have_to_move(topic: Text)  // no counterproposal fits the other side's stance

pub data Assessment {
  findings: List<Finding>,          // one for each rule, unless the deal can't be judged
  clashes: List<List<Concession>>,  // the playbook's forbidden combinations that the deal has
  referrals: List<Referral>,
}

pub fn Assessment.passes(self) -> Bool {
  @referrals.is_empty()
    and @clashes.is_empty()
    and @findings.all(finding => finding.standing.is_acceptable())
}

pub fn assess(playbook: Playbook, deal: Deal) -> Assessment {
  claim result.passes() == can_be_signed(playbook, deal)
  claim result.referrals.is_empty() == not needs_counsel(playbook, deal)
  claim if not can_be_judged(playbook, deal) {
    result.findings.is_empty() and result.clashes.is_empty() and result.referrals.size == 1
  }

  if reason_not_to_judge(playbook, deal) is some(reason) {
    return Assessment { findings: [], clashes: [], referrals: [reason] }
  }

  basis = basis_of(playbook, deal)
  var findings = List<Finding>(), referrals = List<Referral>()
  for topic, rule in playbook.rules {
    invariant referrals.is_empty() == every done, its_rule in playbook.rules {
      _rest.has(done) or not is_for_counsel(done, its_rule, deal, basis)
    }

    invariant findings.all(finding => finding.standing.is_acceptable())
      == every done, its_rule in playbook.rules {
        _rest.has(done) or reaches(done, its_rule, its_rule.fallbacks.size, deal, basis)
      }

    effective = deal.effective(topic)
    standing = standing_of(topic, rule, deal, basis)
    if effective is :disputed {
      referrals.push(:disputed(topic))
    } else if rule.red_line and standing is :outside {
      referrals.push(:red_line(topic))
    }

    findings.push(Finding { topic, effective, standing })
  }

  for topic in topics_with_no_rule(playbook, deal) { referrals.push(:uncovered(topic)) }

  clashes = playbook.never_together.filter(
    combination => combination.all(concession => is_conceded(concession, playbook, deal))
  )
  Assessment { findings, clashes, referrals }
}

// There's no exchange rate to compare amounts by, and any cap is at least a share of no fees. So in
// either case, a finding would mislead.
pub fn reason_not_to_judge(playbook: Playbook, deal: Deal) -> Referral? {
  claim (result is none) == can_be_judged(playbook, deal)

  if deal.currency != playbook.currency { return :other_currency }
  if deal.annual_fees == 0 and playbook.needs_fees() { return :no_fees }
  none
}

pub fn basis_of(playbook: Playbook, deal: Deal) -> Basis {
  Basis { annual_fees: deal.annual_fees, holidays: playbook.max_holidays }
}

fn standing_of(topic: Str, rule: Rule, deal: Deal, basis: Basis) -> Standing {
  claim (result is :preferred) == rule.preferred.allow(deal.effective(topic), basis)
  claim result.is_acceptable() == reaches(topic, rule, rule.fallbacks.size, deal, basis)
  claim (result is :outside) == is_outside(topic, rule, deal, basis)
  claim if result is :fallback(at) {
    at < rule.fallbacks.size
      and holds(topic, rule.fallbacks[at], deal, basis)
      and not reaches(topic, rule, at, deal, basis)
  }

  effective = deal.effective(topic)
  if rule.preferred.allow(effective, basis) { return :preferred }

  held = rule.fallbacks.find_where(
    fallback => fallback.accepts.allow(effective, basis)
      and lacking(fallback, deal, basis).is_empty()
  )
  if held is some(at) { return :fallback(at) }

  at = rule.fallbacks.find_where(fallback => fallback.accepts.allow(effective, basis))
    else return :outside
  :unprotected(at, lacking(rule.fallbacks[at], deal, basis))
}

// Lists the protections that a fallback requires, and that aren't in force.
fn lacking(fallback: Fallback, deal: Deal, basis: Basis) -> List<Text> {
  claim result.is_empty()
    == every topic, limits in fallback.requires { limits.allow(deal.effective(topic), basis) }

  var topics = List<Text>()
  for topic, limits in fallback.requires {
    if not limits.allow(deal.effective(topic), basis) { topics.push(topic) }
  }

  topics
}

// Going further than a concession counts as making it. Otherwise the other side could escape a
// forbidden combination by offering less.
fn is_conceded(concession: Concession, playbook: Playbook, deal: Deal) -> Bool {
  claim result == not avoids(concession, playbook, deal)

  rule = playbook.rules[concession.topic]
  basis = basis_of(playbook, deal)
  match standing_of(concession.topic, rule, deal, basis) {
    :preferred => false
    :fallback(at) => at >= rule.conceded_from(concession.at, basis)
    :unprotected(_, _) | :outside => true
  }
}

// Lists the topics that a document names, and that the playbook neither has a rule for nor ignores.
pub fn topics_with_no_rule(playbook: Playbook, deal: Deal) -> List<Text> {
  claim result.is_empty() == provides_for_every_topic(playbook, deal)
  claim every topic: Text {
    result.has(topic) == not is_provided_for(topic, playbook, deal)
  }

  deal.topics()
    .filter(topic => not playbook.rules.has(topic) and not playbook.ignored_topics.has(topic))
}
