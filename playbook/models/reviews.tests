// Compares whole reviews with ReviewModel, on random playbooks whose figures are in different units
// and that allow for holidays. Some have hidden fallbacks, no fees or a stance.

import random
import ../deals { Change, Deal }
import ../files { read_deal, write_deal }
import ../positions { Playbook }
import ../review { Review, Verdict, review }
import ../stances { Stance }
import ./maker { Maker, annual_fees, long_periods, ruled_topics, short_periods }
import ./measures { Measures }
import ./review_model { ReviewModel, in_force, terms_in_force }

// One review by the library, beside the model that it has to agree with.
type Trial { model: read ReviewModel, playbook: Playbook, deal: read Deal, found: Review }

// Returns the verdict, once all of the review has been checked.
fn check(model: ReviewModel, deal: Deal) -> Verdict {
  playbook = Playbook.new(model.draft)
  found = review(playbook, deal, Stance.new(model.stance, playbook, deal))
  trial = Trial { model, playbook, deal, found }
  if model.lacks_fees(deal) {
    trial.check_not_judged()
    return :refer
  }

  trial.check_findings()
  (against, fewest) = model.least_needed(terms_in_force(deal)) else {
    trial.check_no_counterproposal()
    return :refer
  }

  // What's sent to the other side is the file, so that's what has to pass.
  amended = read_deal(write_deal(deal.amended(trial.changes())))
  trial.check_least_is_asked(amended, against, fewest)
  trial.check_verdict(amended, fewest)
  trial.check_figures(amended, against)
  trial.check_left_open(amended)
  found.verdict
}

fn Trial.changes(self) -> List<Change> { @found.counterproposal?.changes else @found.if_they_moved }

// Lists the topics on which the amended deal goes against the stance.
fn Trial.stuck(self, amended: Deal) -> List<Text> {
  @model.topics_against(terms_in_force(@deal), terms_in_force(amended))
}

fn Trial.check_not_judged(self) {
  expect @found.verdict == :refer and @found.counterproposal is none
  expect @found.assessment.findings.is_empty() and @found.assessment.referrals == [:no_fees]
}

fn Trial.check_findings(self) {
  present = terms_in_force(@deal)
  findings = @found.assessment.findings
  expect findings.map(finding => (finding.topic, finding.effective, finding.standing))
    == ruled_topics.map(topic => (topic, present[topic], @model.standing(topic, present)))
  expect @found.assessment.clashes.size == @model.clash_count(present)
}

fn Trial.check_no_counterproposal(self) {
  expect @found.assessment.referrals == @model.referrals(@deal) + [:no_counterproposal]
  expect @found.verdict == :refer and @found.counterproposal is none
  expect @found.if_they_moved.is_empty()
}

// The changes mend the deal, against the stance on the fewest topics, and then in the fewest terms.
fn Trial.check_least_is_asked(self, amended: Deal, against: Int, fewest: Int) {
  expect (@found.counterproposal is none) == (fewest == 0 or against > 0)
  expect @found.if_they_moved.is_empty() == (against == 0)
  expect @model.accepts(terms_in_force(amended))
  expect @stuck(amended).size == against and @changes().size == fewest
}

fn Trial.check_verdict(self, amended: Deal, fewest: Int) {
  var referrals = @model.referrals(@deal)
  for topic in @stuck(amended) { referrals.push(:would_have_to_move(topic)) }
  expect @found.assessment.referrals == referrals
  expect @found.verdict
    == if not referrals.is_empty() { :refer } else if fewest == 0 { :sign } else { :negotiate }
}

// The changes that would be asked with no stance are kept, if no others fit better. Otherwise each
// is a figure that may be offered, and no nearer one would have done.
fn Trial.check_figures(self, amended: Deal, against: Int) {
  usual = review(@playbook, @deal).counterproposal?.changes else []
  if not @model.stance.is_empty() and @stuck(@deal.amended(usual)).size == against {
    expect @changes() == usual
    return
  }

  proposed = terms_in_force(amended)
  for change in @changes() {
    expect @model.may_offer(@deal, change)
    expect @model.nearer_figure(@deal, change.topic, proposed) is none
  }
}

// The topics with no rule stay as they were, and only one that isn't ignored stops the signing.
fn Trial.check_left_open(self, amended: Deal) {
  for topic in ["audit", "address"] { expect in_force(amended, topic) == in_force(@deal, topic) }
  is_open = @model.referrals(@deal).has(:uncovered("audit"))
  if @found.counterproposal is some(proposal) {
    expect proposal.left_open == if is_open { ["audit"] } else { [] }
  }

  expect review(@playbook, amended).verdict == if is_open { :refer } else { :sign }
}

test "reviews agree with the model where units differ" {
  holidays = each(0..3)
  periods = each(short_periods, long_periods)
  measures = Measures.new(annual_fees, holidays)

  var verdicts = Map<Verdict, Int>()
  for seed in 0..500 {
    var maker = Maker { rng: random.new(u64(3 * seed + holidays)), periods }
    model = ReviewModel { draft: maker.draft(u8(holidays)), measures }
    verdicts.increment(check(model, maker.deal()))
  }

  expect Verdict.all.all(verdict => verdicts[verdict] >= 20)
}

test "reviews agree with the model where fallbacks overlap" {
  holidays = each(0..3)
  periods = each(short_periods, long_periods)
  measures = Measures.new(annual_fees, holidays)

  var verdicts = Map<Verdict, Int>()
  for seed in 0..150 {
    var maker = Maker { rng: random.new(u64(3 * seed + holidays)), periods }
    model = ReviewModel { draft: maker.overlapping_draft(u8(holidays)), measures }
    verdicts.increment(check(model, maker.deal()))
  }

  expect Verdict.all.all(verdict => verdicts[verdict] >= 5)
}

test "reviews agree with the model where the deal has no fees" {
  measures = Measures.new(0, 0)

  var verdicts = Map<Verdict, Int>()
  for seed in 0..1000 {
    var maker = Maker { rng: random.new(u64(seed)), periods: short_periods }
    model = ReviewModel { draft: maker.draft(0), measures }
    deal = Deal { ..maker.deal(), annual_fees: 0 }
    verdicts.increment(check(model, deal))
    _ = check(ReviewModel { ..model, stance: maker.stance() }, deal)
  }

  expect Verdict.all.all(verdict => verdicts[verdict] >= 5)
}

test "reviews agree with the model where the other side has a stance" {
  holidays = each(0..3)
  periods = each(short_periods, long_periods)
  measures = Measures.new(annual_fees, holidays)

  var deadlocks = 0, ways_round = 0
  for seed in 0..500 {
    var maker = Maker { rng: random.new(u64(3 * seed + holidays)), periods }
    draft = if seed % 4 == 0 {
      maker.overlapping_draft(u8(holidays))
    } else {
      maker.draft(u8(holidays))
    }

    (deal, stance) = (maker.deal(), maker.stance())
    _ = check(ReviewModel { draft, measures, stance }, deal)

    playbook = Playbook.new(draft)
    found = review(playbook, deal, Stance.new(stance, playbook, deal))
    if not found.if_they_moved.is_empty() {
      deadlocks += 1
    } else if found != review(playbook, deal) {
      ways_round += 1
    }
  }

  expect deadlocks >= 50 and ways_round >= 25
}
