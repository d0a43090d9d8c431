// Random playbooks, deals and stances of three topics, whose figures are in different units.

import random { Rng }
import ../caps { Cap }
import ../deals { Deal, Document, Kind, Term }
import ../limits { CapRange, Limits, PeriodRange }
import ../periods { Period }
import ../positions { Combination, Draft, Fallback, Rule }
import ../stances { Leeway }

// Deals also mention "audit", which has no rule, and "address", which is ignored.
pub const ruled_topics: List<Text> = ["cap", "notice", "cure"]

// Each list rises, more or less, and its figures are close enough for a cent or a weekend to
// matter. A month's fees are 8.333….
pub const annual_fees = 100

pub const all_caps: List<Cap> = [
  :percent_of_fees(8),
  :amount(8.33),
  :months_of_fees(1),
  :amount(8.34),
  :greater_of(:amount(9), :months_of_fees(1)),
  :lesser_of(:unlimited, :months_of_fees(3)),
  :amount(25),
  :unlimited,
]

pub const short_periods: List<Period> = [
  :hours(36),
  :business_days(1),
  :days(2),
  :hours(72),
  :business_days(3),
  :days(5),
  :business_days(5),
  :weeks(1),
  :days(9),
]

pub const long_periods: List<Period> = [
  :days(21),
  :business_days(18),
  :weeks(4),
  :days(29),
  :months(1),
  :days(30),
  :business_days(22),
  :days(60),
  :months(2),
]

// Makes random playbooks and deals, in which each topic that isn't a cap takes these periods.
pub data Maker { rng: Rng, periods: List<Period>, cap_topics: List<Text> = ["cap"] }

fn Maker.one_in(edit self, count: Int) -> Bool { @rng.below(count) == 0 }

fn Maker.limits(edit self, topic: Str) -> Limits {
  count = if @cap_topics.has(topic) { all_caps.size } else { @periods.size }
  (a, b) = (@rng.below(count), @rng.below(count))
  (low, high): (Int?, Int?) = match @rng.below(3) {
    0 => (a, none)
    1 => (none, a)
    else => (min(a, b), max(a, b))
  }

  var limits = Limits { absent: true }
  if @cap_topics.has(topic) {
    limits.cap = CapRange {
      at_least: low.map(at => all_caps[at]),
      at_most: high.map(at => all_caps[at]),
    }
  } else {
    limits.period = PeriodRange {
      at_least: low.map(at => @periods[at]),
      at_most: high.map(at => @periods[at]),
    }
  }

  limits.absent = @one_in(8)
  if @one_in(8) { limits.one_of = ["mutual"] }
  limits
}

// These may allow a cap, a period or both.
pub fn Maker.any_limits(edit self) -> Limits {
  match @rng.below(3) {
    0 => @limits("cap")
    1 => @limits("notice")
    else => Limits { ..@limits("cap"), period: @limits("notice").period }
  }
}

pub fn Maker.draft(edit self, max_holidays: u8) -> Draft {
  var draft = Draft { currency: "USD", rules: Map(), ignored_topics: ["address"], max_holidays }
  for topic in ruled_topics {
    var rule = Rule { preferred: @limits(topic), red_line: @one_in(10) }
    for at in 0..@rng.below(3) {
      var fallback = Fallback { name: "{at}", accepts: @limits(topic) }
      for other in ruled_topics {
        if other != topic and @one_in(2) { fallback.requires[other] = @limits(other) }
      }

      rule.fallbacks.push(fallback)
    }

    draft.rules[topic] = rule
  }

  for _ in 0..@rng.below(3) {
    var names = Combination()
    for topic, rule in copy draft.rules {
      if @rng.choice(rule.fallbacks) is some(named) and not @one_in(4) { names[topic] = named.name }
    }

    if names.size >= 2 { draft.never_together.push(names) }
  }

  draft
}

// Makes a playbook in which a combination names the last of three fallbacks on each topic. That one
// copies parts of an earlier one, so it's often hidden, and often escapes by a single figure.
pub fn Maker.overlapping_draft(edit self, max_holidays: u8) -> Draft {
  var draft = Draft { currency: "USD", rules: Map(), ignored_topics: ["address"], max_holidays }
  for topic in ruled_topics {
    var rule = Rule { preferred: @limits(topic) }
    for name in ["0", "1"] {
      var fallback = Fallback { name, accepts: @limits(topic) }
      for other in ruled_topics {
        if other != topic and @one_in(4) { fallback.requires[other] = @limits(other) }
      }

      rule.fallbacks.push(fallback)
    }

    var last = Fallback { ..rule.fallbacks[@rng.below(2)], name: "2" }
    if @one_in(2) { last.accepts = @limits(topic) }
    for other in ruled_topics {
      if other != topic and @one_in(4) { last.requires[other] = @limits(other) }
    }

    rule.fallbacks.push(last)
    draft.rules[topic] = rule
    draft.never_together.push(
      Map.of(ruled_topics.filter(other => other != topic), other => (other, "2"))
    )
  }

  draft
}

fn Maker.term(edit self, topic: Str) -> Term {
  match @rng.below(12) {
    0 => :struck
    1 => :choice("mutual")
    else => if @cap_topics.has(topic) {
      :cap(all_caps[@rng.below(all_caps.size)])
    } else {
      :period(@periods[@rng.below(@periods.size)])
    }
  }
}

// Makes two order forms of equal rank, over a main agreement.
pub fn Maker.deal(edit self) -> Deal {
  var documents = List<Document>()
  for name in ["Order", "Rider", "Main"] {
    var terms = Map<Text, Term>()
    for topic in ruled_topics {
      if @one_in(5) != (name == "Main") { terms[topic] = @term(topic) }
    }

    if @one_in(12) { terms["audit"] = @term("audit") }
    if @one_in(3) { terms["address"] = @term("address") }
    kind = if name == "Main" { Kind.main_agreement } else { :order_form }
    documents.push(Document { name, kind, terms })
  }

  Deal { currency: "USD", annual_fees, ranks: [documents[..2], documents[2..]] }
}

pub fn Maker.stance(edit self) -> Map<Text, Leeway> {
  var stance = Map<Text, Leeway>()
  for topic in ruled_topics {
    if @one_in(4) { continue }
    stance[topic] = if @one_in(5) { :firm } else { :within(@limits(topic)) }
  }

  if @one_in(4) { stance["address"] = :firm }
  stance
}
