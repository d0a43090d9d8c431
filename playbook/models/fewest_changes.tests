// Checks the verdict, and that a counterproposal changes the fewest terms, on random playbooks of
// four topics whose figures all convert exactly. The slow model tries every deal that they allow.
// It's written from the rules in NOTES.md and README.md, and calls none of the library's logic.

import random { Rng }
import ../deals { Deal, Document, Term }
import ../limits { CapRange, Limits, PeriodRange }
import ../positions { Draft, Fallback, Playbook, Rule }
import ../review { Verdict, review }

const topics: List<Text> = ["cap", "notice", "cure", "law"]

// Each topic takes one of five sizes, or is absent or disputed. For "law", a size is just a name.
type Value = size(Int) | absent | disputed

const sizes = 5

// A month's fees are 10,000, so each size of cap and period can be worded in two ways.
fn term_of(topic: Str, size: Int, is_reworded: Bool) -> Term {
  count = u32(size)
  match topic {
    "law" => :choice("{size}")
    "cap" if is_reworded => :cap(:percent_of_fees(25 * count))
    "cap" => :cap(:months_of_fees(3 * count))
    else => :period(if is_reworded { :weeks(count) } else { :days(7 * count) })
  }
}

fn value_of(topic: Str, term: Term) -> Value {
  for size in 0..sizes {
    if term == term_of(topic, size, false) or term == term_of(topic, size, true) {
      return :size(size)
    }
  }

  expect term == :struck
  :absent
}

// A position takes the sizes from `low` to `high`, and perhaps absence.
type Band { low: Int, high: Int, absent: Bool }
type Position { band: Band, requires: List<(Size, Band)> }

// Each ladder has the preferred position first. A combination has (topic, place on its ladder).
type FewestChangesModel {
  ladders: List<List<Position>>,
  combinations: List<List<(Size, Size)>>,
  red_line: Size,
}

fn Band.has(self, value: Value) -> Bool {
  match value {
    :size(size) => @low <= size <= @high
    :absent => @absent
    :disputed => false
  }
}

fn FewestChangesModel.place(self, topic: Size, values: [Value]) -> Size? {
  @ladders[topic].find_where(
    position => position.band.has(values[topic])
      and position.requires.all(((other, band)) => band.has(values[other]))
  )
}

fn Band.covers(self, other: Band) -> Bool {
  @low <= other.low and other.high <= @high and (@absent or not other.absent)
}

// Returns the place of the first fallback that hides the named one, or else the named one's own.
fn FewestChangesModel.counts_as(self, topic: Size, named: Size) -> Size {
  later = @ladders[topic][named]
  for place in 1..named {
    earlier = @ladders[topic][place]
    requires_no_more = earlier.requires.all(
      ((protection, wide)) => later.requires.any(
        ((other, narrow)) => other == protection and wide.covers(narrow)
      )
    )
    if earlier.band.covers(later.band) and requires_no_more { return place }
  }

  named
}

fn FewestChangesModel.accepts(self, values: [Value]) -> Bool {
  for topic in 0..topics.size {
    if @place(topic, values) is none { return false }
  }

  not @combinations.any(
    members => members.all(
      ((topic, place)) => @place(topic, values) is some(reached)
        and reached >= @counts_as(topic, place)
    )
  )
}

// Tries every way of keeping or replacing each term.
fn FewestChangesModel.fewest_changes(self, values: [Value]) -> Int? {
  var counts = List<Int>()
  ways = sizes + 1
  for code in 0..ways.pow(topics.size) {
    tried = List<Value>.filled_by(topics.size, topic => {
      digit = code / ways.pow(topic) % ways
      if digit == sizes { :absent } else { :size(digit) }
    })

    if @accepts(tried) {
      counts.push([0, 1, 2, 3].count(topic => tried[topic] != values[topic]))
    }
  }

  counts.min()
}

fn effective_value(deal: Deal, topic: Str) -> Value {
  var value = Value.absent
  for _, rank in reverse deal.ranks {
    terms = rank.filter_map(document => document.terms.get(topic))
    [first, ..] = terms else continue
    value = if terms.all(term => term == first) { value_of(topic, first) } else { :disputed }
  }

  value
}

fn random_band(edit rng: Rng) -> Band {
  low = rng.below(sizes)
  Band { low, high: min(low + rng.below(sizes), sizes - 1), absent: rng.below(3) == 0 }
}

fn random_model(edit rng: Rng) -> FewestChangesModel {
  var model = FewestChangesModel { ladders: [], combinations: [], red_line: rng.below(12) }
  for topic in 0..topics.size {
    var ladder: List<Position> = [Position { band: random_band(edit rng), requires: [] }]
    for _ in 0..1 + rng.below(3) {
      var requires = List<(Size, Band)>()
      for other in 0..topics.size {
        if other != topic and rng.below(4) == 0 { requires.push((other, random_band(edit rng))) }
      }

      ladder.push(Position { band: random_band(edit rng), requires })
    }

    model.ladders.push(ladder)
  }

  for _ in 0..rng.below(4) {
    var members = List<(Size, Size)>()
    for topic, ladder in model.ladders {
      if rng.below(2) == 0 { members.push((topic, 1 + rng.below(ladder.size - 1))) }
    }

    if members.size >= 2 { model.combinations.push(members) }
  }

  model
}

fn random_deal(edit rng: Rng) -> Deal {
  var ranks = List<List<Document>>()
  for _ in 0..1 + rng.below(3) {
    var rank = List<Document>()
    for _ in 0..1 + rng.below(4) / 3 {
      var terms = Map<Text, Term>()
      for topic in topics {
        size = rng.below(2 * sizes)
        if size < sizes { terms[topic] = term_of(topic, size, rng.below(2) == 0) }
        if size == sizes { terms[topic] = :struck }
      }

      rank.push(Document { name: "{ranks.size}.{rank.size}", kind: :schedule, terms })
    }

    ranks.push(rank)
  }

  Deal { currency: "USD", annual_fees: 120_000, ranks }
}

fn Band.limits(self, topic: Str) -> Limits {
  match (term_of(topic, @low, true), term_of(topic, @high, false)) {
    (:cap(low), :cap(high)) => Limits {
      cap: CapRange { at_least: low, at_most: high },
      absent: @absent,
    }
    (:period(low), :period(high)) => Limits {
      period: PeriodRange { at_least: low, at_most: high },
      absent: @absent,
    }
    else => Limits {
      one_of: List.filled_by(@high - @low + 1, at => "{@low + at}"),
      absent: @absent,
    }
  }
}

fn FewestChangesModel.playbook(self) -> Playbook {
  var rules = Map<Text, Rule>()
  for number, topic in topics {
    ladder = @ladders[number]
    fallbacks = List.filled_by(ladder.size - 1, at => Fallback {
      name: "{at + 1}",
      accepts: ladder[at + 1].band.limits(topic),
      requires: Map.of(
        ladder[at + 1].requires,
        ((other, band)) => (topics[other], band.limits(topics[other])),
      ),
    })

    rules[topic] = Rule {
      preferred: ladder[0].band.limits(topic),
      fallbacks,
      red_line: number == @red_line,
    }
  }

  never_together =
    @combinations.map(members => Map.of(members, ((topic, place)) => (topics[topic], "{place}")))
  Playbook.new(Draft { currency: "USD", rules, never_together })
}

fn FewestChangesModel.verdict(self, values: [Value]) -> Verdict {
  if @accepts(values) { return :sign }
  crosses_red_line = @ladders.get(@red_line) is some(ladder)
    and not ladder.any(position => position.band.has(values[@red_line]))
  if crosses_red_line or values.has(:disputed) { :refer } else { :negotiate }
}

test "the verdict is the model's, and no acceptable deal is nearer than the counterproposal" {
  var verdicts = Map<Verdict, Int>()
  for seed in 0..1000 {
    var rng = random.new(u64(seed))
    model = random_model(edit rng)
    deal = random_deal(edit rng)
    values = topics.map(topic => effective_value(deal, topic))
    playbook = model.playbook()

    found = review(playbook, deal)
    verdicts.increment(found.verdict)
    expect found.verdict == model.verdict(values)
    expect (found.counterproposal is none) == (found.verdict == :sign)
    proposal = found.counterproposal else continue

    amended = deal.amended(proposal.changes)
    proposed = topics.map(topic => effective_value(amended, topic))
    expect model.accepts(proposed) and review(playbook, amended).verdict == :sign
    expect proposal.changes.size == model.fewest_changes(values)

    // No cap or period could have been moved less, other than "law", which has no distances.
    for topic in 0..topics.size - 1 {
      :size(from) = values[topic] else continue
      for size in 0..sizes {
        if proposed[topic] is :size(to) and (size - from).abs() >= (to - from).abs() { continue }
        var nearer = copy proposed
        nearer[topic] = :size(size)
        expect not model.accepts(nearer)
      }
    }
  }

  expect Verdict.all.all(verdict => verdicts[verdict] >= 50)
}
