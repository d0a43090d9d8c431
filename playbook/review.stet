// The verdict on a deal, and the counterproposal that goes with it.

import ./assessment { Assessment, assess, basis_of, reason_not_to_judge, topics_with_no_rule }
import ./caps { RoundTo }
import ./counter
import ./deals { Change, Deal }
import ./positions { Playbook }
import ./promises {
  can_be_judged, can_be_signed, fits, is_provided_for, is_rounding_of, needs_counsel,
  provides_for_every_topic,
}
import ./rounding
import ./stances { Stance }

pub type Verdict = sign | negotiate | refer

pub data Counterproposal {
  changes: List<Change>,
  left_open: List<Text>,  // topics that have no rule, so that the playbook can't settle them
}

pub fn Counterproposal.is_complete(self) -> Bool { @left_open.is_empty() }

pub data Review {
  verdict: Verdict,
  assessment: Assessment,
  counterproposal: Counterproposal?,  // none if no change is needed, or none would do
  if_they_moved: List<Change> = [],   // in a deadlock, the changes that would satisfy the playbook
}

pub fn review(playbook: Playbook, deal: Deal, stance: Stance = Stance.free()) -> Review {
  claim (result.verdict is :sign) == can_be_signed(playbook, deal)
  claim if result.counterproposal is some(offered) and offered.is_complete() {
    can_be_signed(playbook, deal.amended(offered.changes))
  }

  claim if result.counterproposal is some(offered) {
    offered.is_complete() == provides_for_every_topic(playbook, deal)
  }

  claim if result.counterproposal is some(offered) {
    every topic: Text {
      offered.left_open.has(topic) == not is_provided_for(topic, playbook, deal)
    }
  }

  // Nobody is left to negotiate what's for counsel, or to do it with nothing to propose.
  claim if needs_counsel(playbook, deal) { result.verdict is :refer }
  claim if result.verdict is :negotiate {
    result.counterproposal is some(offered) and offered.is_complete()
  }

  claim if result.verdict is :refer and not needs_counsel(playbook, deal) {
    result.counterproposal is none
      and (result.assessment.referrals.has(:no_counterproposal)
        or not result.if_they_moved.is_empty())
  }

  claim if result.counterproposal is some(offered) {
    every change in offered.changes { fits(change, stance, playbook, deal) }
  }

  // A deadlock is referred, with changes that would do, and that the stance really is against.
  claim if not result.if_they_moved.is_empty() {
    result.verdict is :refer
      and result.counterproposal is none
      and any change in result.if_they_moved { not fits(change, stance, playbook, deal) }
  }

  claim if not result.if_they_moved.is_empty() and provides_for_every_topic(playbook, deal) {
    can_be_signed(playbook, deal.amended(result.if_they_moved))
  }

  // The stance has no part in how the terms are judged.
  claim identical(result.assessment.findings, assess(playbook, deal).findings)
  claim identical(result.assessment.clashes, assess(playbook, deal).clashes)

  claim if not can_be_judged(playbook, deal) {
    result.counterproposal is none
      and result.if_they_moved.is_empty()
      and result.assessment.findings.is_empty()
      and result.assessment.clashes.is_empty()
      and result.assessment.referrals.size == 1
  }

  var assessment = assess(playbook, deal)
  if assessment.passes() {
    return Review { verdict: :sign, assessment, counterproposal: none }
  }

  if reason_not_to_judge(playbook, deal) is not none {
    return Review { verdict: :refer, assessment, counterproposal: none }
  }

  changes = counter.nearest_changes(playbook, deal, stance) else {
    assessment.referrals.push(:no_counterproposal)
    return Review { verdict: :refer, assessment, counterproposal: none }
  }

  proposal = Counterproposal { changes, left_open: topics_with_no_rule(playbook, deal) }
  proposal.verify(playbook, deal)

  stuck = stance.topics_against(changes, basis_of(playbook, deal))
  if not stuck.is_empty() {
    for topic in stuck { assessment.referrals.push(:would_have_to_move(topic)) }
    return Review { verdict: :refer, assessment, counterproposal: none, if_they_moved: changes }
  }

  Review {
    verdict: if assessment.referrals.is_empty() { :negotiate } else { :refer },
    assessment,
    counterproposal: if changes.is_empty() { none } else { proposal },
  }
}

// Reviews the deal as usual, and then puts the counterproposal's caps in round figures.
pub fn rounded_review(playbook: Playbook, deal: Deal, stance: Stance, round_to: RoundTo) -> Review {
  // Nothing differs but the figures of those caps.
  spec exact = review(playbook, deal, stance)
  claim identical(result, Review { ..exact, counterproposal: result.counterproposal })
  claim (result.counterproposal is none) == (exact.counterproposal is none)
  claim if result.counterproposal is some(asked) and exact.counterproposal is some(offered) {
    asked.left_open == offered.left_open
      and asked.changes.size == offered.changes.size
      and every at, change in asked.changes {
        is_rounding_of(change, offered.changes[at], round_to, deal.annual_fees)
      }
  }

  // I never ask for a figure that I wouldn't sign, or that the other side has ruled out.
  claim if result.counterproposal is some(asked) and asked.is_complete() {
    can_be_signed(playbook, deal.amended(asked.changes))
  }

  claim if result.counterproposal is some(asked) {
    every change in asked.changes { fits(change, stance, playbook, deal) }
  }

  var found = review(playbook, deal, stance)
  if edit found.counterproposal is some(proposal) {
    proposal.changes = rounding.rounded(proposal.changes, round_to, playbook, deal, stance)
    proposal.verify(playbook, deal)
  }

  found
}

// The search has its own picture of the playbook, so its answer is never taken on trust.
fn Counterproposal.verify(self, playbook: Playbook, deal: Deal) {
  claim if @is_complete() { can_be_signed(playbook, deal.amended(@changes)) }

  if @is_complete() and not assess(playbook, deal.amended(@changes)).passes() {
    panic("a complete counterproposal failed its own review")
  }
}
