// Short ways to write the tests' deals and playbooks.

import ./caps { Cap, Money }
import ./deals { Deal, Document, Term }
import ./limits { CapRange, Limits, PeriodRange }
import ./periods { Period }
import ./positions { Draft, Fallback, Playbook, Rule }
import ./review { Review, review }
import ./stances { Leeway, Stance }

pub fn days(count: u32) -> Term { :period(:days(count)) }

pub fn amount(money: Money) -> Term { :cap(:amount(money)) }

pub fn months_of_fees(count: u32) -> Term { :cap(:months_of_fees(count)) }

pub fn document(name: Str, terms: [(Text, Term)]) -> Document {
  Document { name, kind: :schedule, terms: Map.of(terms, pair => pair) }
}

pub fn deal_of(take ranks: List<List<Document>>) -> Deal {
  Deal { currency: "USD", annual_fees: 120_000, ranks }
}

pub fn at_least(period: Period) -> Limits { Limits { period: PeriodRange { at_least: period } } }

pub fn at_most(period: Period) -> Limits { Limits { period: PeriodRange { at_most: period } } }

pub fn at_least_days(count: u32) -> Limits { at_least(:days(count)) }

pub fn at_least_fees(months: u32) -> Limits {
  Limits { cap: CapRange { at_least: :months_of_fees(months) } }
}

pub fn periods_between(low: Period, high: Period) -> Limits {
  Limits { period: PeriodRange { at_least: low, at_most: high } }
}

pub fn amounts_between(low: Money?, high: Money?) -> Limits {
  Limits {
    cap: CapRange {
      at_least: low.map(money => Cap.amount(money)),
      at_most: high.map(money => Cap.amount(money)),
    },
  }
}

// A playbook that has these rules, in this order.
pub fn draft_of(rules: [(Text, Rule)], max_holidays: u8 = 0) -> Draft {
  Draft { currency: "USD", rules: Map.of(rules, pair => pair), max_holidays }
}

pub fn stance_of(entries: [(Text, Leeway)], playbook: Playbook, deal: Deal) -> Stance {
  Stance.new(Map.of(entries, entry => entry), playbook, deal)
}

// A buyer who takes a lower cap if there's an indemnity, but not along with short notice.
pub fn buyer() -> Draft {
  indemnity = Limits { one_of: ["full"] }
  protected = Map<Text, Limits>.of_pairs([("indemnity", indemnity)])
  var rules = Map<Text, Rule>()
  rules["cap"] = Rule {
    preferred: at_least_fees(24),
    fallbacks: [
      Fallback { name: "lower", accepts: at_least_fees(12), requires: protected },
      Fallback { name: "lowest", accepts: at_least_fees(6), requires: protected },
    ],
  }

  rules["notice"] = Rule {
    preferred: at_least_days(90),
    fallbacks: [Fallback { name: "short", accepts: at_least_days(30) }],
  }

  rules["indemnity"] = Rule {
    preferred: indemnity,
    fallbacks: [Fallback { name: "waived", accepts: Limits { absent: true } }],
  }

  rules["exclusivity"] = Rule { preferred: Limits { absent: true }, red_line: true }

  Draft {
    currency: "USD",
    rules,
    never_together: [Map.of_pairs([("cap", "lower"), ("notice", "short")])],
    ignored_topics: ["address"],
  }
}

// A main agreement that has all that the buyer prefers, under an order form with these terms.
pub fn ordered(terms: [(Text, Term)]) -> Deal {
  main_terms: List<(Text, Term)> = [
    ("cap", months_of_fees(24)),
    ("notice", days(90)),
    ("indemnity", :choice("full")),
  ]
  deal_of([[document("Order", terms)], [document("Main", main_terms)]])
}

pub fn review_with(draft: Draft, deal: Deal, entries: [(Text, Leeway)] = []) -> Review {
  playbook = Playbook.new(draft)
  review(playbook, deal, stance_of(entries, playbook, deal))
}

// Reviews an order form with these terms, for the buyer.
pub fn review_order(terms: [(Text, Term)]) -> Review { review_with(buyer(), ordered(terms)) }

// Lists the counterproposal's changes, if there is one.
pub fn asks(found: Review) -> List<(Text, Term)> {
  proposal = found.counterproposal else return []
  proposal.changes.map(change => (change.topic, change.term))
}
