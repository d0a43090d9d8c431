// Reviews large random playbooks whose rules pull against each other. A search that meets the same
// dead end again under each choice of the other terms runs past these tests' limits.

import random { Rng }
import ./deals { Deal, Term }
import ./limits { CapRange, Limits }
import ./positions { Combination, Draft, Fallback, Playbook, Rule }
import ./review { review }
import ./samples { at_least_days, at_most, days, deal_of, document }
import ./stances { Leeway, Stance }

const topic_count = 60

fn random_topic(edit rng: Rng) -> Text { "topic {rng.below(topic_count)}" }

// The topics are tied together by about 120 protections and 30 combinations. Some protections ask
// for more and some for less, but a deal with every preferred term can always be signed.
fn tangle(edit rng: Rng) -> Draft {
  var draft = Draft { currency: "USD", rules: Map() }
  for number in 0..topic_count {
    topic = "topic {number}"
    var rule = Rule { preferred: at_least_days(90) }
    for (name, count) in [("a", u32(60)), ("b", u32(30))] {
      var fallback = Fallback { name, accepts: at_least_days(count) }
      for _ in 0..rng.below(3) {
        protection = random_topic(edit rng)
        figure = u32(30 + 30 * rng.below(3))
        limits = if rng.below(5) < 2 { at_most(:days(figure)) } else { at_least_days(figure) }
        if protection != topic { fallback.requires[protection] = limits }
      }

      rule.fallbacks.push(fallback)
    }

    draft.rules[topic] = rule
  }

  for _ in 0..30 {
    names = Combination.of_pairs([
      (random_topic(edit rng), random_name(edit rng)),
      (random_topic(edit rng), random_name(edit rng)),
    ])
    if names.size == 2 { draft.never_together.push(names) }
  }

  draft
}

fn random_name(edit rng: Rng) -> Text {
  if rng.below(2) == 0 { "a" } else { "b" }
}

// No term is a preferred one, which is the hardest case for the search.
fn poor_deal(edit rng: Rng) -> Deal {
  var terms = List<(Text, Term)>()
  for number in 0..topic_count {
    terms.push(("topic {number}", days(u32(1 + 30 * rng.below(3)))))
  }

  deal_of([[document("Main", terms)]])
}

// Makes a few rules that no deal can meet together, though each has positions that a term can meet.
fn conflict(edit rng: Rng) -> Draft {
  // A year of the sample deals' fees is more than this, so only the fallbacks are within reach.
  preferred = Limits { cap: CapRange { at_least: :months_of_fees(12), at_most: :amount(100_000) } }
  count = 2 + rng.below(3)
  loop {
    var draft = Draft { currency: "USD", rules: Map() }
    for number in 0..count {
      var rule = Rule { preferred }
      for name in ["a", "b"] {
        other = "choice {(number + 1 + rng.below(count - 1)) % count}"
        var fallback = Fallback { name, accepts: Limits { one_of: [name] } }
        if rng.below(4) == 0 {
          draft.never_together.push(Combination.of_pairs([
            ("choice {number}", name),
            (other, random_name(edit rng)),
          ]))
        } else {
          fallback.requires[other] = Limits { one_of: [random_name(edit rng)] }
        }

        rule.fallbacks.push(fallback)
      }

      draft.rules["choice {number}"] = rule
    }

    if review(Playbook.new(draft), deal_of([])).counterproposal is none { return draft }
  }
}

test "rules that conflict are referred, however many others they're tied to" {
  var rng = random.new(u64(each(0..20)))
  var draft = tangle(edit rng), conflicting = conflict(edit rng)
  for topic, rule in conflicting.rules {
    var tied = copy rule
    for edit fallback in tied.fallbacks {
      if rng.below(2) == 0 {
        fallback.requires[random_topic(edit rng)] = at_least_days(30)
      }
    }

    draft.rules[topic] = tied
  }

  draft.never_together += conflicting.never_together

  found = review(Playbook.new(draft), poor_deal(edit rng))
  expect found.verdict == :refer and found.assessment.referrals == [:no_counterproposal]
}

test "protections that pull both ways still get a counterproposal" {
  var rng = random.new(u64(each(0..20)))
  playbook = Playbook.new(tangle(edit rng))
  deal = poor_deal(edit rng)

  found = review(playbook, deal)
  expect found.verdict == :negotiate
  expect found.counterproposal is some(proposal)
    and review(playbook, deal.amended(proposal.changes)).verdict == :sign
}

test "a stance on half of the topics gets a way round it, or a deadlock" {
  var rng = random.new(u64(each(0..10)))
  playbook = Playbook.new(tangle(edit rng))
  deal = poor_deal(edit rng)

  // Every preferred term fits the first stance. The second won't mend any term that's too short.
  is_deadlocked = each(false, true)
  var by_topic = Map<Text, Leeway>()
  while by_topic.size < topic_count / 2 {
    by_topic[random_topic(edit rng)] = if not is_deadlocked {
      :within(at_least_days(u32(45 + 30 * rng.below(2))))
    } else if rng.below(2) == 0 {
      :within(at_most(:days(20)))
    } else {
      :firm
    }
  }

  found = review(playbook, deal, Stance.new(by_topic, playbook, deal))
  expect found.verdict == if is_deadlocked { :refer } else { :negotiate }
  changes = found.counterproposal?.changes else found.if_they_moved
  expect review(playbook, deal.amended(changes)).verdict == :sign
}

test "the order of the combinations, and of the topics in each, never changes a counterproposal" {
  var rng = random.new(u64(each(0..10)))
  draft = tangle(edit rng)
  deal = poor_deal(edit rng)

  var shuffled = copy draft
  rng.shuffle(edit shuffled.never_together)
  for edit names in shuffled.never_together {
    var pairs = names.map((topic, name) => (topic, name))
    rng.shuffle(edit pairs)
    names = Combination.of(pairs, pair => pair)
  }

  expect review(Playbook.new(shuffled), deal).counterproposal
    == review(Playbook.new(draft), deal).counterproposal
}
