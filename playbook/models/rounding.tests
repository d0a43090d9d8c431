// Checks which round figures a counterproposal takes, on random playbooks of caps. The slow model
// tries every way to round the exact changes, and asks ReviewModel which of them would do.

import random
import ../caps { Amount, Money, RoundTo }
import ../deals { Change, Deal, Term }
import ../positions { Playbook }
import ../review { review, rounded_review }
import ../stances { Stance }
import ./maker { Maker, ruled_topics, short_periods }
import ./measures { Measures }
import ./review_model { ReviewModel, in_force, terms_in_force }

type RoundingModel { judge: ReviewModel, round_to: RoundTo }

// The multiples that are less than a step from a cap, nearest first, and the higher in a tie.
fn RoundingModel.multiples_near(self, term: Term) -> List<Term> {
  step = @judge.measures.gap(:cap(:amount(0)), :cap(:amount(Amount.units(100 * @round_to))))
    else panic("they're caps")
  List<Term>
    .filled_by(40, count => :cap(:amount(Amount.units(100 * @round_to * count))))
    .reversed()
    .filter(multiple => @judge.measures.gap(term, multiple) is some(gap) and gap < step)
    .sorted_by(multiple => @judge.measures.gap(term, multiple) else panic("they're caps"))
}

// Lists every way to round these changes, with how many tries each change gives up.
fn RoundingModel.roundings(self, changes: [Change]) -> Map<List<Change>, List<Int>> {
  [change, ..] = changes else return Map.of_pairs([(List<Change>(), List<Int>())])
  var tries =
    @multiples_near(change.term).filter(term => @judge.may_become(change.topic, :stated(term)))
  _ = tries.push_unique(change.term)

  var ways = Map<List<Change>, List<Int>>()
  for rest, given_up in @roundings(changes[1..]) {
    for at, term in tries {
      first: List<Change> = [Change { topic: change.topic, term }]
      ways[first + rest] = [at] + given_up
    }
  }

  ways
}

// Returns what became of each cap, once the rounded review has been checked against the exact one.
fn RoundingModel.check(self, deal: Deal) -> List<Text> {
  playbook = Playbook.new(@judge.draft)
  stance = Stance.new(@judge.stance, playbook, deal)
  exact = review(playbook, deal, stance)
  found = rounded_review(playbook, deal, stance, @round_to)
  expect found.verdict == exact.verdict and found.assessment == exact.assessment
  expect found.if_they_moved == exact.if_they_moved
  expect found.counterproposal?.left_open == exact.counterproposal?.left_open
  offered = exact.counterproposal?.changes else return []
  asked = found.counterproposal?.changes else panic("it leaves the same topics open")

  var ways = @roundings(offered)
  ways.retain((changes, _) => @judge.accepts(terms_in_force(deal.amended(changes))))
  costs = ways.values().map(given_up => (given_up.count(n => n > 0), given_up.sum(), given_up))
  expect ways.has(asked) and costs.min()?.2 == ways[asked]

  var outcomes = List<Text>()
  for at, change in asked {
    expect in_force(deal, change.topic) != :stated(change.term)
    multiples = @multiples_near(offered[at].term)
    if multiples.is_empty() { continue }
    outcomes.push(match multiples.find(change.term) {
      some(0) => "nearest"
      some(_) => "other side"
      none => "as offered"
    })
  }

  outcomes
}

test "rounded counterproposals agree with the model" {
  round_to = each(1, 2, 3, 5, 6, 10)
  fees: Money = each(100, 90)
  measures = Measures.new(fees, 0)

  var outcomes = Map<Text, Int>()
  for seed in 0..500 {
    var maker = Maker { rng: random.new(u64(11 * seed + round_to)), periods: short_periods }
    maker.cap_topics = if seed % 3 == 0 { ["cap", "cure"] } else { ruled_topics }
    draft = if seed % 4 == 0 { maker.overlapping_draft(0) } else { maker.draft(0) }
    deal = Deal { ..maker.deal(), annual_fees: fees }
    for stance in [Map(), maker.stance()] {
      model = RoundingModel { judge: ReviewModel { draft, measures, stance }, round_to }
      for outcome in model.check(deal) { outcomes.increment(outcome) }
    }
  }

  expect outcomes.size == 3 and outcomes.all((_, count) => count >= 10)
}
