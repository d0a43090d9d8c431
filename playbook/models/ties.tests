// Checks which of two equally near counterproposals is made, on random playbooks full of ties.
// Every limit is "at least" some days, so the ranks are plain. The slow model is written from
// NOTES.md and README.md, and calls none of the library's logic.

import random { Rng }
import ../deals { Change, Deal }
import ../positions { Draft, Fallback, Playbook, Rule }
import ../review { review }
import ../samples { at_least_days, days, deal_of, document }
import ../stances { Leeway, Stance }

// The rules are in this order, and the model knows each topic by its place.
const topics: List<Text> = ["notice", "cure", "warranty", "audit", "renewal"]

// Each rule prefers at least 30 days, and falls back to 20 and then to 10.
const ladder: List<u32> = [30, 20, 10]

// The topic has to have at least this many days.
type Protection { topic: Size, least: u32 }

// How far the other side will move.
type Theirs = free | firm | at_least(u32)

type TieModel {
  protections: List<List<List<Protection>>>,  // by topic, and then by place on the ladder
  combinations: List<List<(Size, Size)>>,     // each member is (topic, place on the ladder)
  present: List<u32>,
  stance: List<Theirs>,
}

fn random_model(edit rng: Rng) -> TieModel {
  var model = TieModel { protections: [], combinations: [], present: [], stance: [] }
  for topic in 0..topics.size {
    var by_place = List<List<Protection>>.filled(ladder.size, [])
    for place in 1..ladder.size {
      other = rng.below(2 * topics.size)
      if other < topics.size and other != topic {
        by_place[place].push(Protection { topic: other, least: ladder[rng.below(ladder.size)] })
      }
    }

    model.protections.push(by_place)
    model.present.push(u32(1 + 10 * rng.below(3)))
    model.stance.push(match rng.below(6) {
      0 => :firm
      1 | 2 => :at_least(u32(15 + 5 * rng.below(5)))
      else => :free
    })
  }

  for _ in 0..1 + rng.below(5) {
    var members = List<(Size, Size)>.filled_by(topics.size, topic => (topic, 1 + rng.below(2)))
    rng.shuffle(edit members)
    model.combinations.push(members[..2 + rng.below(2)])
  }

  model
}

fn TieModel.place(self, topic: Size, terms: [u32]) -> Size? {
  for place, least in ladder {
    if terms[topic] >= least
        and @protections[topic][place].all(needed => terms[needed.topic] >= needed.least) {
      return place
    }
  }

  none
}

fn TieModel.accepts(self, terms: [u32]) -> Bool {
  var places = List<Size>()
  for topic in 0..topics.size { places.push(@place(topic, terms) else return false) }
  not @combinations.any(members => members.all(((topic, place)) => places[topic] >= place))
}

// The present term has rank 0, and the figures that gain something follow it, nearest first.
fn TieModel.ranked(self, topic: Size) -> List<u32> {
  var figures = ladder.filter(figure => figure > @present[topic])
  if @stance[topic] is :at_least(theirs) and figures.any(figure => figure <= theirs) {
    _ = figures.push_unique(theirs)
  }

  figures.insert(0, @present[topic])
  figures.sorted()
}

fn TieModel.topics_against(self, terms: [u32]) -> Int {
  var count = 0
  for topic, term in terms {
    fits = match @stance[topic] {
      :free => true
      :firm => false
      :at_least(least) => term >= least
    }

    if term != @present[topic] and not fits { count += 1 }
  }

  count
}

// Counts the changes to a figure that isn't on the playbook's ladder, and so came from the stance.
fn TieModel.their_figures(self, terms: [u32]) -> Int {
  var count = 0
  for topic, term in terms {
    if term != @present[topic] and not ladder.has(term) { count += 1 }
  }

  count
}

// Tries every rank on every topic, and returns the terms that come first by NOTES.md's rules.
fn TieModel.nearest(self) -> List<u32> {
  var tries: List<(List<u32>, List<Int>)> = [([], [])]
  for topic in 0..topics.size {
    var longer = List<(List<u32>, List<Int>)>()
    for rank, figure in @ranked(topic) {
      for (terms, ranks) in tries { longer.push((terms + [figure], ranks + [rank])) }
    }

    tries = longer
  }

  tries.retain(((terms, _)) => @accepts(terms))
  best = tries.min_by(((terms, ranks)) => {
    (
      (@topics_against(terms), ranks.count(rank => rank > 0), ranks.sum(), @their_figures(terms)),
      copy ranks,
    )
  }) else panic("the preferred terms would do")

  best.0
}

fn TieModel.changes_to(self, terms: [u32]) -> List<Change> {
  var changes = List<Change>()
  for topic, term in terms {
    if term != @present[topic] {
      changes.push(Change { topic: topics[topic], term: days(term) })
    }
  }

  changes
}

fn TieModel.playbook(self) -> Playbook {
  var rules = Map<Text, Rule>()
  for number, topic in topics {
    fallbacks = [1, 2].map(place => Fallback {
      name: "{place}",
      accepts: at_least_days(ladder[place]),
      requires: Map.of(
        @protections[number][place],
        needed => (topics[needed.topic], at_least_days(needed.least)),
      ),
    })

    rules[topic] = Rule { preferred: at_least_days(ladder[0]), fallbacks }
  }

  never_together =
    @combinations.map(members => Map.of(members, ((topic, place)) => (topics[topic], "{place}")))
  Playbook.new(Draft { currency: "USD", rules, never_together })
}

// The deal lists its terms backward, since only the order of the rules counts.
fn TieModel.deal(self) -> Deal {
  terms = List.filled_by(topics.size, at => (topics[at], days(@present[at])))
  deal_of([[document("Main", terms.reversed())]])
}

// Returns the library's counterproposal, or in a deadlock, what would do if they moved.
fn TieModel.asked(self) -> List<Change> {
  var by_topic = Map<Text, Leeway>()
  for number, topic in topics {
    match @stance[number] {
      :free => {}
      :firm => by_topic[topic] = :firm
      :at_least(least) => by_topic[topic] = :within(at_least_days(least))
    }
  }

  (playbook, deal) = (@playbook(), @deal())
  found = review(playbook, deal, Stance.new(by_topic, playbook, deal))
  found.counterproposal?.changes else found.if_they_moved
}

test "the changes are exactly the model's, with a stance or without" {
  var deadlocks = 0, ways_round = 0
  for seed in 0..2000 {
    var rng = random.new(u64(seed))
    model = random_model(edit rng)
    free = TieModel { ..model, stance: List.filled(topics.size, :free) }
    usual = free.nearest()
    expect free.asked() == model.changes_to(usual)

    fitting = model.nearest()
    fits_better = model.topics_against(fitting) < model.topics_against(usual)
    expect model.asked() == model.changes_to(if fits_better { fitting } else { usual })
    if model.topics_against(fitting) > 0 { deadlocks += 1 } else if fits_better { ways_round += 1 }
  }

  expect deadlocks >= 200 and ways_round >= 200
}
