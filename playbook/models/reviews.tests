// Compares whole reviews with ReviewModel, on random playbooks whose figures are in different units
// and that allow for holidays. Some have hidden fallbacks, no fees or a stance.

import random
import ../deals { Deal }
import ../files { read_deal, write_deal }
import ../positions { Playbook }
import ../review { Verdict, review }
import ../stances { Stance }
import ./maker { Maker, annual_fees, long_periods, ruled_topics, short_periods }
import ./measures { Measures }
import ./review_model { ReviewModel, in_force, terms_in_force }

// Returns the verdict, once all of the review has been checked.
fn check(model: ReviewModel, deal: Deal) -> Verdict {
  playbook = Playbook.new(model.draft)
  found = review(playbook, deal, Stance.new(model.stance, playbook, deal))
  if model.lacks_fees(deal) {
    expect found.verdict == :refer and found.counterproposal is none
    expect found.assessment.findings.is_empty() and found.assessment.referrals == [:no_fees]
    return :refer
  }

  present = terms_in_force(deal)
  expect found.assessment.findings.map(
    finding => (finding.topic, finding.effective, finding.standing)
  ) == ruled_topics.map(topic => (topic, present[topic], model.standing(topic, present)))
  expect found.assessment.clashes.size == model.clash_count(present)

  var referrals = model.referrals(deal)
  (against, fewest) = model.least_needed(present) else {
    expect found.assessment.referrals == referrals + [:no_counterproposal]
    expect found.verdict == :refer
      and found.counterproposal is none
      and found.if_they_moved.is_empty()
    return :refer
  }

  expect (found.counterproposal is none) == (fewest == 0 or against > 0)
  expect found.if_they_moved.is_empty() == (against == 0)
  changes = found.counterproposal?.changes else found.if_they_moved
  expect changes.size == fewest

  // What's sent to the other side is the file, so that's what has to pass.
  amended = read_deal(write_deal(deal.amended(changes)))
  proposed = terms_in_force(amended)
  expect model.accepts(proposed)

  stuck = model.topics_against(present, proposed)
  expect stuck.size == against
  for topic in stuck { referrals.push(:would_have_to_move(topic)) }
  expect found.assessment.referrals == referrals
  expect found.verdict
    == if not referrals.is_empty() { :refer } else if fewest == 0 { :sign } else { :negotiate }

  // The changes that would be asked with no stance are kept, if no others fit better.
  usual = review(playbook, deal).counterproposal?.changes else []
  if not model.stance.is_empty()
      and model.topics_against(present, terms_in_force(deal.amended(usual))).size == against {
    expect changes == usual
  } else {
    for change in changes {
      expect model.may_offer(deal, change)
        and model.nearer_figure(deal, change.topic, proposed) is none
    }
  }

  for topic in ["audit", "address"] { expect in_force(amended, topic) == in_force(deal, topic) }
  is_open = referrals.has(:uncovered("audit"))
  if found.counterproposal is some(proposal) {
    expect proposal.left_open == if is_open { ["audit"] } else { [] }
  }

  expect review(playbook, amended).verdict == if is_open { :refer } else { :sign }
  found.verdict
}

test "reviews agree with the model where units differ" {
  holidays = each(0..3)
  periods = each(short_periods, long_periods)
  measures = Measures.new(annual_fees, holidays)

  var verdicts = Map<Verdict, Int>()
  for seed in 0..500 {
    var maker = Maker { rng: random.new(u64(3 * seed + holidays)), periods }
    model = ReviewModel { draft: maker.draft(u8(holidays)), measures }
    verdicts.increment(check(model, maker.deal()))
  }

  expect Verdict.all.all(verdict => verdicts[verdict] >= 20)
}

test "reviews agree with the model where fallbacks overlap" {
  holidays = each(0..3)
  periods = each(short_periods, long_periods)
  measures = Measures.new(annual_fees, holidays)

  var verdicts = Map<Verdict, Int>()
  for seed in 0..150 {
    var maker = Maker { rng: random.new(u64(3 * seed + holidays)), periods }
    model = ReviewModel { draft: maker.overlapping_draft(u8(holidays)), measures }
    verdicts.increment(check(model, maker.deal()))
  }

  expect Verdict.all.all(verdict => verdicts[verdict] >= 5)
}

test "reviews agree with the model where the deal has no fees" {
  measures = Measures.new(0, 0)

  var verdicts = Map<Verdict, Int>()
  for seed in 0..1000 {
    var maker = Maker { rng: random.new(u64(seed)), periods: short_periods }
    model = ReviewModel { draft: maker.draft(0), measures }
    deal = Deal { ..maker.deal(), annual_fees: 0 }
    verdicts.increment(check(model, deal))
    _ = check(ReviewModel { ..model, stance: maker.stance() }, deal)
  }

  expect Verdict.all.all(verdict => verdicts[verdict] >= 5)
}

test "reviews agree with the model where the other side has a stance" {
  holidays = each(0..3)
  periods = each(short_periods, long_periods)
  measures = Measures.new(annual_fees, holidays)

  var deadlocks = 0, ways_round = 0
  for seed in 0..500 {
    var maker = Maker { rng: random.new(u64(3 * seed + holidays)), periods }
    draft = if seed % 4 == 0 {
      maker.overlapping_draft(u8(holidays))
    } else {
      maker.draft(u8(holidays))
    }

    (deal, stance) = (maker.deal(), maker.stance())
    _ = check(ReviewModel { draft, measures, stance }, deal)

    playbook = Playbook.new(draft)
    found = review(playbook, deal, Stance.new(stance, playbook, deal))
    if not found.if_they_moved.is_empty() {
      deadlocks += 1
    } else if found != review(playbook, deal) {
      ways_round += 1
    }
  }

  expect deadlocks >= 50 and ways_round >= 25
}
