// Tries the rounding of a counterproposal where the nearest figure might not do.

import ./caps { Cap, Money }
import ./limits { CapRange, Limits }
import ./positions { Draft, Fallback, Rule }
import ./review { Review, rounded_review }
import ./samples {
  amount, amounts_between, at_least_days, days, deal_of, document, draft_of, stance_of,
}
import ./stances { Leeway }

fn one_cap(limits: Limits) -> Draft { draft_of([("cap", Rule { preferred: limits })]) }

// The rule prefers no limit, and falls back to these limits, with these protections.
fn conceding(accepts: Limits, requires: [(Text, Limits)] = []) -> Rule {
  Rule {
    preferred: Limits { cap: CapRange { at_least: :unlimited } },
    fallbacks: [Fallback { name: "low", accepts, requires: Map.of(requires, pair => pair) }],
  }
}

// Reviews a deal that has a cap of 1.00 on each topic, apart from these terms.
fn in_thousands(draft: Draft, theirs: [(Text, Leeway)] = [], terms: [(Text, Term)] = []) -> Review {
  playbook = Playbook.new(draft)
  deal = deal_of([
    [document("Order", terms)],
    [document("Main", draft.rules.map((topic, _) => (topic, amount(1))))],
  ])
  rounded_review(playbook, deal, stance_of(theirs, playbook, deal), 1000)
}

fn Review.terms(self) -> List<Term> {
  proposal = @counterproposal else return []
  proposal.changes.map(change => change.term)
}

test "only caps are rounded" {
  draft = draft_of([
    ("cap", Rule { preferred: amounts_between(2500, none) }),
    ("notice", Rule { preferred: at_least_days(45) }),
    ("law", Rule { preferred: Limits { one_of: ["Ohio"] } }),
    ("exclusivity", Rule { preferred: Limits { absent: true } }),
    ("deposit", Rule { preferred: amounts_between(none, 5) }),
  ])
  expect in_thousands(draft).terms() == [amount(3000), days(45), :choice("Ohio"), :struck]
}

test "a cap stays as it's offered if it's unlimited, or its round figure is too large" {
  cap = each(Cap.greater_of(:unlimited, :amount(5)), :amount(92_233_720_368_547_758.07))
  expect in_thousands(one_cap(Limits { cap: CapRange { at_least: cap } })).terms() == [:cap(cap)]
}

test "a cap is never rounded to a figure that my playbook refuses" {
  expect in_thousands(one_cap(amounts_between(246_400, none))).terms() == [amount(247_000)]
  expect in_thousands(one_cap(amounts_between(none, 1600)), terms: [("cap", amount(9000))]).terms()
    == [amount(1000)]
  expect in_thousands(one_cap(amounts_between(246_400, 246_900))).terms() == [amount(246_400)]
}

test "a partial counterproposal still mends the caps that it rounds" {
  found =
    in_thousands(one_cap(amounts_between(246_400, none)), terms: [("audit", :choice("yearly"))])
  expect found.verdict == :refer and found.terms() == [amount(247_000)]
}

test "a cap is never rounded to a figure that the stance rules out" {
  (theirs, asked): (Limits, Money) =
    each((amounts_between(none, 247_000), 247_000), (amounts_between(none, 246_999.99), 246_600))
  found = in_thousands(one_cap(amounts_between(246_600, none)), [("cap", :within(theirs))])
  expect found.verdict == :negotiate and found.terms() == [amount(asked)]

  expect in_thousands(one_cap(amounts_between(100, none)), [
    ("cap", :within(amounts_between(2400, none))),
  ]).terms() == [amount(3000)]
}

test "a deadlock's changes keep their exact figures" {
  found = in_thousands(one_cap(amounts_between(2500, none)), [("cap", :firm)])
  expect found.if_they_moved == [Change { topic: "cap", term: amount(2500) }]
}

test "rounding doesn't take away the protection of a term that stays" {
  draft = draft_of([
    ("cap", conceding(amounts_between(1, none), [("breach", amounts_between(5400, none))])),
    ("breach", Rule { preferred: amounts_between(2000, none) }),
  ])
  expect in_thousands(draft).terms() == [amount(6000)]
}

test "rounding doesn't walk into a clash" {
  rule = Rule { ..conceding(amounts_between(1, none)), preferred: amounts_between(5400, none) }
  var draft = draft_of([("cap", rule), ("breach", conceding(amounts_between(1, none)))])
  draft.never_together = [Map.of_pairs([("cap", "low"), ("breach", "low")])]
  expect in_thousands(draft, [("breach", :firm)]).terms() == [amount(6000)]
}

test "caps that only pass together still take their nearest figures" {
  // 2,000 needs the other cap at 6,000, and 6,000 needs this one at 2,000.
  low = conceding(amounts_between(2000, none), [("high", amounts_between(6000, none))])
  high = conceding(amounts_between(6000, none), [("low", amounts_between(none, 2000))])
  draft = draft_of([
    ("low", Rule { ..low, preferred: amounts_between(none, 1700) }),
    ("high", Rule { ..high, preferred: amounts_between(5700, 5900) }),
    ("cap", Rule { preferred: amounts_between(246_400, none) }),
  ])
  expect in_thousands(draft, terms: [("low", :struck)]).terms()
    == [amount(2000), amount(6000), amount(247_000)]
}

test "where ways of rounding tie, the earlier topic keeps its nearest figure" {
  // Both caps are offered at 5,600. Either can be 6,000, but not both.
  rule = Rule { ..conceding(amounts_between(6000, none)), preferred: amounts_between(5600, 5900) }
  (first, second): (Text, Text) = each(("cap", "breach"), ("breach", "cap"))
  var draft = draft_of([(first, rule), (second, rule)])
  draft.never_together = [Map.of_pairs([("cap", "low"), ("breach", "low")])]
  expect in_thousands(draft).terms() == [amount(6000), amount(5600)]
}
