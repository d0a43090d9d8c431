// Compares reviews with a slow model, on random playbooks whose figures are in different units, and
// that allow for holidays. The model is written from NOTES.md and README.md, and calls none of the
// library's logic.

import json
import random
import ../assessment { Referral, Standing }
import ../caps { Amount, Money, RoundTo }
import ../deals { Change, Deal, Effective, Term }
import ../files { read_deal, write_deal }
import ../limits { Limits }
import ./maker { Maker, all_caps, annual_fees, long_periods, ruled_topics, short_periods }
import ./measures { Measures, known_periods }
import ../periods { Period }
import ../positions { Draft, Fallback, Playbook }
import ../review { Verdict, review, rounded_review }
import ../stances { Leeway, Stance }

// The terms of the highest documents that mention the topic.
fn governing_terms(deal: Deal, topic: Str) -> List<Term> {
  for rank in deal.ranks {
    terms = rank.filter_map(document => document.terms.get(topic))
    if not terms.is_empty() { return terms }
  }

  []
}

fn in_force(deal: Deal, topic: Str) -> Effective {
  terms = governing_terms(deal, topic)
  [first, ..] = terms else return :unstated
  if terms.all(term => term == first) { :stated(first) } else { :disputed }
}

type Terms = Map<Text, Effective>

fn terms_in_force(deal: Deal) -> Terms {
  Map.of(ruled_topics, topic => (topic, in_force(deal, topic)))
}

type ReviewModel { draft: Draft, measures: read Measures, stance: Map<Text, Leeway> = Map() }

fn ReviewModel.standing(self, topic: Str, terms: Terms) -> Standing {
  rule = @draft.rules[topic]
  if @measures.allows(rule.preferred, terms[topic]) { return :preferred }

  var standing = Standing.outside
  for at, fallback in rule.fallbacks {
    if not @measures.allows(fallback.accepts, terms[topic]) { continue }
    lacking = fallback.requires.keys()
      .filter(other => not @measures.allows(fallback.requires[other], terms[other]))
    if lacking.is_empty() { return :fallback(at) }
    if standing is :outside { standing = :unprotected(at, lacking) }
  }

  standing
}

fn ReviewModel.hides(self, earlier: Fallback, later: Fallback) -> Bool {
  @measures.covers(earlier.accepts, later.accepts)
    and earlier.requires.all(
      (topic, wide) => later.requires.get(topic) is some(narrow) and @measures.covers(wide, narrow)
    )
}

// A term at this fallback makes the named concession if the named one, or one that hides it, is
// listed no later.
fn ReviewModel.concedes(self, topic: Str, at: Size, name: Str) -> Bool {
  fallbacks = @draft.rules[topic].fallbacks
  named = fallbacks.first_where(fallback => fallback.name == name) else panic("it's a real name")
  fallbacks[..=at].any(fallback => fallback.name == name or @hides(fallback, named))
}

fn ReviewModel.clash_count(self, terms: Terms) -> Int {
  @draft.never_together.count(names => names.all((topic, name) => match @standing(topic, terms) {
    :preferred => false
    :fallback(at) => @concedes(topic, at, name)
    :unprotected(_, _) | :outside => true
  }))
}

fn ReviewModel.accepts(self, terms: Terms) -> Bool {
  ruled_topics.all(topic => @standing(topic, terms) is :preferred | :fallback(_))
    and @clash_count(terms) == 0
}

fn ReviewModel.referrals(self, deal: Deal) -> List<Referral> {
  terms = terms_in_force(deal)
  var referrals = List<Referral>()
  for topic, rule in @draft.rules {
    if terms[topic] is :disputed {
      referrals.push(:disputed(topic))
    } else if rule.red_line and @standing(topic, terms) is :outside {
      referrals.push(:red_line(topic))
    }
  }

  if not governing_terms(deal, "audit").is_empty() { referrals.push(:uncovered("audit")) }

  referrals
}

fn ReviewModel.limits_on(self, topic: Str) -> List<Limits> {
  own = @draft.rules[topic]
  protecting = @draft.rules.values()
    .flat_map(rule => rule.fallbacks.filter_map(fallback => fallback.requires.get(topic)))
  [own.preferred] + own.fallbacks.map(fallback => fallback.accepts) + protecting
}

fn ReviewModel.limits_of_both(self, topic: Str) -> List<Limits> {
  var both = @limits_on(topic)
  if @stance.get(topic) is some(:within(theirs)) { both.push(theirs) }
  both
}

fn ReviewModel.may_become(self, topic: Str, effective: Effective) -> Bool {
  match @stance.get(topic) {
    none => true
    some(:firm) => false
    some(:within(theirs)) => @measures.allows(theirs, effective)
  }
}

fn ReviewModel.topics_against(self, present: Terms, tried: Terms) -> List<Text> {
  ruled_topics.filter(
    topic => tried[topic] != present[topic] and not @may_become(topic, tried[topic])
  )
}

// Lists the terms that could be written, whether or not the playbook has their figures. Of those
// that no limits tell apart, it keeps one.
fn ReviewModel.alternatives(self, topic: Str) -> List<Effective> {
  var terms: List<Term> = [:struck, :choice("mutual")]
  terms += if topic == "cap" {
    all_caps.map(cap => Term.cap(cap))
  } else {
    known_periods().map(period => Term.period(period))
  }

  tests = @limits_of_both(topic)
  Map
    .of(
      terms,
      term => (
        tests.map(limits => @measures.allows(limits, :stated(term))),
        Effective.stated(term),
      ),
    )
    .values()
}

// Returns the fewest topics on which the stance has to be gone against, and then the fewest
// changes.
fn ReviewModel.least_needed(self, present: Terms) -> (Int, Int)? {
  var tries: List<Terms> = [present]
  for topic in ruled_topics {
    alternatives = @alternatives(topic)
    for tried in copy tries {
      for alternative in alternatives { tries.push(with_term(tried, topic, alternative)) }
    }
  }

  tries
    .filter(tried => @accepts(tried))
    .map(
      tried => (
        @topics_against(present, tried).size,
        ruled_topics.count(topic => tried[topic] != present[topic]),
      )
    )
    .min()
}

fn with_term(take terms: Terms, topic: Str, effective: Effective) -> Terms {
  terms[topic] = effective
  terms
}

// The playbook's own figures on a topic, and those of the other side's that it would agree to.
fn ReviewModel.figures(self, topic: Str) -> List<Term> {
  @figures_in(@limits_on(topic))
    + @figures_in(@limits_of_both(topic)).filter(term => @may_become(topic, :stated(term)))
}

// The caps and periods in these limits, and the periods' equivalents in days.
fn ReviewModel.figures_in(self, tests: [Limits]) -> List<Term> {
  var figures = List<Term>()
  for limits in tests {
    if limits.cap?.at_least is some(low) { figures.push(:cap(low)) }
    if limits.cap?.at_most is some(high) { figures.push(:cap(high)) }
    if limits.period?.at_least is some(low) { figures += with_days(low, @measures.longest(low)) }
    if limits.period?.at_most is some(high) { figures += with_days(high, @measures.shortest(high)) }
  }

  figures
}

fn with_days(period: Period, hours: Int) -> List<Term> {
  if hours % 24 == 0 {
    [:period(period), :period(:days(u32(hours / 24)))]
  } else {
    [:period(period)]
  }
}

fn ReviewModel.may_offer(self, deal: Deal, change: Change) -> Bool {
  tests = @limits_of_both(change.topic)
  @figures(change.topic).has(change.term)
    or governing_terms(deal, change.topic).has(change.term)
    or change.term is :struck | :choice(_)
    or (change.term is :period(:business_days(_))
      and tests.any(limits => limits.period?.at_least is some(:business_days(_)))
      and tests.any(limits => limits.period?.at_most is some(:business_days(_))))
}

// Returns a figure that's nearer to the deal's own term than the proposed one, and would have done.
fn ReviewModel.nearer_figure(self, deal: Deal, topic: Str, proposed: Terms) -> Term? {
  :stated(asked) = proposed[topic] else return none
  written = governing_terms(deal, topic)
  asked_gap = written.filter_map(from => @measures.gap(from, asked)).min()
  if written.has(asked) { return none }

  @figures(topic).first_where(
    figure => written.filter_map(from => @measures.gap(from, figure)).min() is some(gap)
      and not (asked_gap is some(limit) and gap >= limit)
      and @accepts(with_term(proposed, topic, :stated(figure)))
      and (@may_become(topic, :stated(figure)) or not @may_become(topic, :stated(asked)))
  )
}

// The deal has no fees, and one of the playbook's figures names them and comes to nothing.
fn ReviewModel.lacks_fees(self, deal: Deal) -> Bool {
  deal.annual_fees == 0
    and ruled_topics
      .flat_map(topic => @figures_in(@limits_on(topic)))
      .any(
        figure => json.encode_deep(figure).contains("of_fees")
          and @measures.gap(figure, :cap(:amount(0))) == 0
      )
}

// Returns the verdict, once all of the review has been checked.
fn ReviewModel.check(self, deal: Deal) -> Verdict {
  playbook = Playbook.new(@draft)
  found = review(playbook, deal, Stance.new(@stance, playbook, deal))
  if @lacks_fees(deal) {
    expect found.verdict == :refer and found.counterproposal is none
    expect found.assessment.findings.is_empty() and found.assessment.referrals == [:no_fees]
    return :refer
  }

  present = terms_in_force(deal)
  expect found.assessment.findings.map(
    finding => (finding.topic, finding.effective, finding.standing)
  ) == ruled_topics.map(topic => (topic, present[topic], @standing(topic, present)))
  expect found.assessment.clashes.size == @clash_count(present)

  var referrals = @referrals(deal)
  (against, fewest) = @least_needed(present) else {
    expect found.assessment.referrals == referrals + [:no_counterproposal]
    expect found.verdict == :refer
      and found.counterproposal is none
      and found.if_they_moved.is_empty()
    return :refer
  }

  expect (found.counterproposal is none) == (fewest == 0 or against > 0)
  expect found.if_they_moved.is_empty() == (against == 0)
  changes = found.counterproposal?.changes else found.if_they_moved
  expect changes.size == fewest

  // What's sent to the other side is the file, so that's what has to pass.
  amended = read_deal(write_deal(deal.amended(changes)))
  proposed = terms_in_force(amended)
  expect @accepts(proposed)

  stuck = @topics_against(present, proposed)
  expect stuck.size == against
  for topic in stuck { referrals.push(:would_have_to_move(topic)) }
  expect found.assessment.referrals == referrals
  expect found.verdict
    == if not referrals.is_empty() { :refer } else if fewest == 0 { :sign } else { :negotiate }

  // The changes that would be asked with no stance are kept, if no others fit better.
  usual = review(playbook, deal).counterproposal?.changes else []
  if not @stance.is_empty()
      and @topics_against(present, terms_in_force(deal.amended(usual))).size == against {
    expect changes == usual
  } else {
    for change in changes {
      expect @may_offer(deal, change) and @nearer_figure(deal, change.topic, proposed) is none
    }
  }

  for topic in ["audit", "address"] { expect in_force(amended, topic) == in_force(deal, topic) }
  is_open = referrals.has(:uncovered("audit"))
  if found.counterproposal is some(proposal) {
    expect proposal.left_open == if is_open { ["audit"] } else { [] }
  }

  expect review(playbook, amended).verdict == if is_open { :refer } else { :sign }
  found.verdict
}

// The multiples that are less than a step from a cap, nearest first, and the higher in a tie.
fn ReviewModel.multiples_near(self, term: Term, round_to: RoundTo) -> List<Term> {
  step = @measures.gap(:cap(:amount(0)), :cap(:amount(Amount.units(100 * round_to))))
    else panic("they're caps")
  List<Term>
    .filled_by(40, count => :cap(:amount(Amount.units(100 * round_to * count))))
    .reversed()
    .filter(multiple => @measures.gap(term, multiple) is some(gap) and gap < step)
    .sorted_by(multiple => @measures.gap(term, multiple) else panic("they're caps"))
}

// Lists every way to round these changes, with how many tries each change gives up.
fn ReviewModel.roundings(
  self,
  changes: [Change],
  round_to: RoundTo,
) -> Map<List<Change>, List<Int>> {
  [change, ..] = changes else return Map.of_pairs([(List<Change>(), List<Int>())])
  var tries =
    @multiples_near(change.term, round_to).filter(term => @may_become(change.topic, :stated(term)))
  _ = tries.push_unique(change.term)

  var ways = Map<List<Change>, List<Int>>()
  for rest, given_up in @roundings(changes[1..], round_to) {
    for at, term in tries {
      first: List<Change> = [Change { topic: change.topic, term }]
      ways[first + rest] = [at] + given_up
    }
  }

  ways
}

// Returns what became of each cap, once the rounded review has been checked against the exact one.
fn ReviewModel.check_rounding(self, deal: Deal, round_to: RoundTo) -> List<Text> {
  playbook = Playbook.new(@draft)
  stance = Stance.new(@stance, playbook, deal)
  exact = review(playbook, deal, stance)
  found = rounded_review(playbook, deal, stance, round_to)
  expect found.verdict == exact.verdict and found.assessment == exact.assessment
  expect found.if_they_moved == exact.if_they_moved
  expect found.counterproposal?.left_open == exact.counterproposal?.left_open
  offered = exact.counterproposal?.changes else return []
  asked = found.counterproposal?.changes else panic("it leaves the same topics open")

  var ways = @roundings(offered, round_to)
  ways.retain((changes, _) => @accepts(terms_in_force(deal.amended(changes))))
  costs = ways.values().map(given_up => (given_up.count(n => n > 0), given_up.sum(), given_up))
  expect ways.has(asked) and costs.min()?.2 == ways[asked]

  var outcomes = List<Text>()
  for at, change in asked {
    expect in_force(deal, change.topic) != :stated(change.term)
    multiples = @multiples_near(offered[at].term, round_to)
    if multiples.is_empty() { continue }
    outcomes.push(match multiples.find(change.term) {
      some(0) => "nearest"
      some(_) => "other side"
      none => "as offered"
    })
  }

  outcomes
}

test "reviews agree with the model where units differ" {
  holidays = each(0..3)
  periods = each(short_periods, long_periods)
  measures = Measures.new(annual_fees, holidays)

  var verdicts = Map<Verdict, Int>()
  for seed in 0..500 {
    var maker = Maker { rng: random.new(u64(3 * seed + holidays)), periods }
    model = ReviewModel { draft: maker.draft(u8(holidays)), measures }
    verdicts.increment(model.check(maker.deal()))
  }

  expect Verdict.all.all(verdict => verdicts[verdict] >= 20)
}

test "reviews agree with the model where fallbacks overlap" {
  holidays = each(0..3)
  periods = each(short_periods, long_periods)
  measures = Measures.new(annual_fees, holidays)

  var verdicts = Map<Verdict, Int>()
  for seed in 0..150 {
    var maker = Maker { rng: random.new(u64(3 * seed + holidays)), periods }
    model = ReviewModel { draft: maker.overlapping_draft(u8(holidays)), measures }
    verdicts.increment(model.check(maker.deal()))
  }

  expect Verdict.all.all(verdict => verdicts[verdict] >= 5)
}

test "reviews agree with the model where the deal has no fees" {
  measures = Measures.new(0, 0)

  var verdicts = Map<Verdict, Int>()
  for seed in 0..1000 {
    var maker = Maker { rng: random.new(u64(seed)), periods: short_periods }
    model = ReviewModel { draft: maker.draft(0), measures }
    deal = Deal { ..maker.deal(), annual_fees: 0 }
    verdicts.increment(model.check(deal))
    _ = ReviewModel { ..model, stance: maker.stance() }.check(deal)
  }

  expect Verdict.all.all(verdict => verdicts[verdict] >= 5)
}

test "reviews agree with the model where the other side has a stance" {
  holidays = each(0..3)
  periods = each(short_periods, long_periods)
  measures = Measures.new(annual_fees, holidays)

  var deadlocks = 0, ways_round = 0
  for seed in 0..500 {
    var maker = Maker { rng: random.new(u64(3 * seed + holidays)), periods }
    draft = if seed % 4 == 0 {
      maker.overlapping_draft(u8(holidays))
    } else {
      maker.draft(u8(holidays))
    }

    (deal, stance) = (maker.deal(), maker.stance())
    _ = ReviewModel { draft, measures, stance }.check(deal)

    playbook = Playbook.new(draft)
    found = review(playbook, deal, Stance.new(stance, playbook, deal))
    if not found.if_they_moved.is_empty() {
      deadlocks += 1
    } else if found != review(playbook, deal) {
      ways_round += 1
    }
  }

  expect deadlocks >= 50 and ways_round >= 25
}

test "rounded counterproposals agree with the model" {
  round_to = each(1, 2, 3, 5, 6, 10)
  fees: Money = each(100, 90)
  measures = Measures.new(fees, 0)

  var outcomes = Map<Text, Int>()
  for seed in 0..500 {
    var maker = Maker { rng: random.new(u64(11 * seed + round_to)), periods: short_periods }
    maker.cap_topics = if seed % 3 == 0 { ["cap", "cure"] } else { ruled_topics }
    draft = if seed % 4 == 0 { maker.overlapping_draft(0) } else { maker.draft(0) }
    deal = Deal { ..maker.deal(), annual_fees: fees }
    for stance in [Map(), maker.stance()] {
      for outcome in ReviewModel { draft, measures, stance }.check_rounding(deal, round_to) {
        outcomes.increment(outcome)
      }
    }
  }

  expect outcomes.size == 3 and outcomes.all((_, count) => count >= 10)
}
