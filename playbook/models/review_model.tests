// A slow model of a whole review, for what maker.tests makes: how each term stands, what goes to
// counsel, and what a counterproposal may ask for. It's written from NOTES.md and README.md, and
// calls none of the library's logic. reviews.tests compares the library with it.

import json
import ../assessment { Referral, Standing }
import ../deals { Change, Deal, Effective, Term }
import ../limits { Limits }
import ../periods { Period }
import ../positions { Draft, Fallback }
import ../stances { Leeway }
import ./maker { all_caps, ruled_topics }
import ./measures { Measures, known_periods }

// The terms of the highest documents that mention the topic.
fn governing_terms(deal: Deal, topic: Str) -> List<Term> {
  for rank in deal.ranks {
    terms = rank.filter_map(document => document.terms.get(topic))
    if not terms.is_empty() { return terms }
  }

  []
}

pub fn in_force(deal: Deal, topic: Str) -> Effective {
  terms = governing_terms(deal, topic)
  [first, ..] = terms else return :unstated
  if terms.all(term => term == first) { :stated(first) } else { :disputed }
}

pub type Terms = Map<Text, Effective>

pub fn terms_in_force(deal: Deal) -> Terms {
  Map.of(ruled_topics, topic => (topic, in_force(deal, topic)))
}

pub data ReviewModel { draft: Draft, measures: read Measures, stance: Map<Text, Leeway> = Map() }

pub fn ReviewModel.standing(self, topic: Str, terms: Terms) -> Standing {
  rule = @draft.rules[topic]
  if @measures.allows(rule.preferred, terms[topic]) { return :preferred }

  var standing = Standing.outside
  for at, fallback in rule.fallbacks {
    if not @measures.allows(fallback.accepts, terms[topic]) { continue }
    lacking = fallback.requires.keys()
      .filter(other => not @measures.allows(fallback.requires[other], terms[other]))
    if lacking.is_empty() { return :fallback(at) }
    if standing is :outside { standing = :unprotected(at, lacking) }
  }

  standing
}

fn ReviewModel.hides(self, earlier: Fallback, later: Fallback) -> Bool {
  @measures.covers(earlier.accepts, later.accepts)
    and earlier.requires.all(
      (topic, wide) => later.requires.get(topic) is some(narrow) and @measures.covers(wide, narrow)
    )
}

// A term at this fallback makes the named concession if the named one, or one that hides it, is
// listed no later.
fn ReviewModel.concedes(self, topic: Str, at: Size, name: Str) -> Bool {
  fallbacks = @draft.rules[topic].fallbacks
  named = fallbacks.first_where(fallback => fallback.name == name) else panic("it's a real name")
  fallbacks[..=at].any(fallback => fallback.name == name or @hides(fallback, named))
}

pub fn ReviewModel.clash_count(self, terms: Terms) -> Int {
  @draft.never_together.count(names => names.all((topic, name) => match @standing(topic, terms) {
    :preferred => false
    :fallback(at) => @concedes(topic, at, name)
    :unprotected(_, _) | :outside => true
  }))
}

pub fn ReviewModel.accepts(self, terms: Terms) -> Bool {
  ruled_topics.all(topic => @standing(topic, terms) is :preferred | :fallback(_))
    and @clash_count(terms) == 0
}

pub fn ReviewModel.referrals(self, deal: Deal) -> List<Referral> {
  terms = terms_in_force(deal)
  var referrals = List<Referral>()
  for topic, rule in @draft.rules {
    if terms[topic] is :disputed {
      referrals.push(:disputed(topic))
    } else if rule.red_line and @standing(topic, terms) is :outside {
      referrals.push(:red_line(topic))
    }
  }

  if not governing_terms(deal, "audit").is_empty() { referrals.push(:uncovered("audit")) }

  referrals
}

fn ReviewModel.limits_on(self, topic: Str) -> List<Limits> {
  own = @draft.rules[topic]
  protecting = @draft.rules.values()
    .flat_map(rule => rule.fallbacks.filter_map(fallback => fallback.requires.get(topic)))
  [own.preferred] + own.fallbacks.map(fallback => fallback.accepts) + protecting
}

fn ReviewModel.limits_of_both(self, topic: Str) -> List<Limits> {
  var both = @limits_on(topic)
  if @stance.get(topic) is some(:within(theirs)) { both.push(theirs) }
  both
}

pub fn ReviewModel.may_become(self, topic: Str, effective: Effective) -> Bool {
  match @stance.get(topic) {
    none => true
    some(:firm) => false
    some(:within(theirs)) => @measures.allows(theirs, effective)
  }
}

pub fn ReviewModel.topics_against(self, present: Terms, tried: Terms) -> List<Text> {
  ruled_topics.filter(
    topic => tried[topic] != present[topic] and not @may_become(topic, tried[topic])
  )
}

// Lists the terms that could be written, whether or not the playbook has their figures. Of those
// that no limits tell apart, it keeps one.
fn ReviewModel.alternatives(self, topic: Str) -> List<Effective> {
  var terms: List<Term> = [:struck, :choice("mutual")]
  terms += if topic == "cap" {
    all_caps.map(cap => Term.cap(cap))
  } else {
    known_periods().map(period => Term.period(period))
  }

  limit_sets = @limits_of_both(topic)
  Map
    .of(
      terms,
      term => (
        limit_sets.map(limits => @measures.allows(limits, :stated(term))),
        Effective.stated(term),
      ),
    )
    .values()
}

// Returns the fewest topics on which the stance has to be gone against, and then the fewest
// changes.
pub fn ReviewModel.least_needed(self, present: Terms) -> (Int, Int)? {
  var tries: List<Terms> = [present]
  for topic in ruled_topics {
    alternatives = @alternatives(topic)
    for tried in copy tries {
      for alternative in alternatives { tries.push(with_term(tried, topic, alternative)) }
    }
  }

  tries
    .filter(tried => @accepts(tried))
    .map(
      tried => (
        @topics_against(present, tried).size,
        ruled_topics.count(topic => tried[topic] != present[topic]),
      )
    )
    .min()
}

fn with_term(take terms: Terms, topic: Str, effective: Effective) -> Terms {
  terms[topic] = effective
  terms
}

// The playbook's own figures on a topic, and those of the other side's that it would agree to.
fn ReviewModel.figures(self, topic: Str) -> List<Term> {
  @figures_in(@limits_on(topic))
    + @figures_in(@limits_of_both(topic)).filter(term => @may_become(topic, :stated(term)))
}

// The caps and periods in these limits, and the periods' equivalents in days.
fn ReviewModel.figures_in(self, limit_sets: [Limits]) -> List<Term> {
  var figures = List<Term>()
  for limits in limit_sets {
    if limits.cap?.at_least is some(low) { figures.push(:cap(low)) }
    if limits.cap?.at_most is some(high) { figures.push(:cap(high)) }
    if limits.period?.at_least is some(low) { figures += with_days(low, @measures.longest(low)) }
    if limits.period?.at_most is some(high) { figures += with_days(high, @measures.shortest(high)) }
  }

  figures
}

fn with_days(period: Period, hours: Int) -> List<Term> {
  if hours % 24 == 0 {
    [:period(period), :period(:days(u32(hours / 24)))]
  } else {
    [:period(period)]
  }
}

pub fn ReviewModel.may_offer(self, deal: Deal, change: Change) -> Bool {
  limit_sets = @limits_of_both(change.topic)
  @figures(change.topic).has(change.term)
    or governing_terms(deal, change.topic).has(change.term)
    or change.term is :struck | :choice(_)
    or (change.term is :period(:business_days(_))
      and limit_sets.any(limits => limits.period?.at_least is some(:business_days(_)))
      and limit_sets.any(limits => limits.period?.at_most is some(:business_days(_))))
}

// Returns a figure that's nearer to the deal's own term than the proposed one, and would have done.
pub fn ReviewModel.nearer_figure(self, deal: Deal, topic: Str, proposed: Terms) -> Term? {
  :stated(asked) = proposed[topic] else return none
  written = governing_terms(deal, topic)
  asked_gap = written.filter_map(from => @measures.gap(from, asked)).min()
  if written.has(asked) { return none }

  @figures(topic).first_where(
    figure => written.filter_map(from => @measures.gap(from, figure)).min() is some(gap)
      and not (asked_gap is some(limit) and gap >= limit)
      and @accepts(with_term(proposed, topic, :stated(figure)))
      and (@may_become(topic, :stated(figure)) or not @may_become(topic, :stated(asked)))
  )
}

// The deal has no fees, and one of the playbook's figures names them and comes to nothing.
pub fn ReviewModel.lacks_fees(self, deal: Deal) -> Bool {
  deal.annual_fees == 0
    and ruled_topics
      .flat_map(topic => @figures_in(@limits_on(topic)))
      .any(
        figure => json.encode_deep(figure).contains("of_fees")
          and @measures.gap(figure, :cap(:amount(0))) == 0
      )
}
