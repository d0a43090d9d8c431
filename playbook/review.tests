import ./assessment { Referral }
import ./caps { Cap, Money }
import ./deals { Term }
import ./limits { CapRange, Limits }
import ./periods { Period }
import ./positions { Draft, Fallback, Rule }
import ./samples {
  amount, amounts_between, at_least, at_least_days, at_least_fees, at_most, buyer, days, deal_of,
  document, draft_of, months_of_fees, ordered, periods_between, stance_of,
}
import ./stances { Leeway }

fn review_order(terms: [(Text, Term)]) -> Review { review(Playbook.new(buyer()), ordered(terms)) }

fn Review.asks(self) -> List<(Text, Term)> {
  proposal = @counterproposal else return []
  proposal.changes.map(change => (change.topic, change.term))
}

test "an acceptable deal is signed as it stands" {
  found = review_order([("cap", months_of_fees(12))])
  expect found.verdict == :sign and found.counterproposal is none
}

test "a term moves to the nearest fallback, and no further" {
  found = review_order([("notice", days(10))])
  expect found.verdict == :negotiate and found.asks() == [("notice", days(30))]
}

test "a lost protection is restored, where that's the smaller request" {
  found = review_order([("cap", months_of_fees(6)), ("indemnity", :struck)])
  expect found.asks() == [("indemnity", :choice("full"))]
}

test "a counterproposal doesn't walk into a clash" {
  // 30 days would do by itself, but not beside the lower cap.
  found = review_order([("cap", months_of_fees(12)), ("notice", days(10))])
  expect found.verdict == :negotiate and found.asks() == [("notice", days(90))]
}

test "one change that mends two faults beats two changes" {
  found = review_order([("cap", months_of_fees(6)), ("indemnity", :struck), ("notice", days(30))])
  expect found.asks() == [("cap", months_of_fees(24))]
}

test "counsel gets a complete counterproposal for a red line or a dispute" {
  var deal = ordered([("exclusivity", days(365)), ("notice", days(30))])
  deal.ranks[0].push(document("Rider", [("notice", days(45))]))
  playbook = Playbook.new(buyer())
  found = review(playbook, deal)
  expect found.verdict == :refer
    and found.asks() == [("notice", days(30)), ("exclusivity", :struck)]

  proposal = found.counterproposal else panic("it has changes")
  expect proposal.is_complete()
    and review(playbook, deal.amended(proposal.changes)).verdict == :sign
}

test "a topic with no rule leaves the counterproposal incomplete" {
  found = review_order([("audit", days(5)), ("notice", days(10))])
  expect found.verdict == :refer and found.asks() == [("notice", days(30))]
  expect found.counterproposal?.left_open == ["audit"]
  expect review_order([("audit", days(5))]).counterproposal is none
}

test "each topic with no rule is referred, and left open" {
  found = review_order([("audit", days(5)), ("notice", days(10)), ("escrow", :choice("yes"))])
  expect found.assessment.referrals == [:uncovered("audit"), :uncovered("escrow")]
  expect found.counterproposal?.left_open == ["audit", "escrow"]
}

test "a deal that no change mends is referred" {
  // At these fees, 12 months is more than 100,000.
  var draft = buyer()
  draft.rules["deposit"] = Rule {
    preferred: Limits {
      cap: CapRange { at_least: :months_of_fees(12), at_most: :amount(100_000) },
    },
  }

  found = review(Playbook.new(draft), ordered([]))
  expect found.verdict == :refer and found.assessment.referrals == [:no_counterproposal]
  expect found.counterproposal is none
}

test "a deal in another currency is referred with no counterproposal" {
  found = review(Playbook.new(buyer()), Deal { ..ordered([("notice", days(1))]), currency: "EUR" })
  expect found.verdict == :refer and found.counterproposal is none
}

// Reviews a deal with these fees, against a playbook with one cap figure, in each place in turn.
fn review_with_figure(figure: Cap, annual_fees: Money) -> Review {
  limits = Limits { cap: each(CapRange { at_least: figure }, CapRange { at_most: figure }) }
  var draft = buyer()
  draft.rules["cap"] = Rule { preferred: amounts_between(0, none) }
  draft.never_together = []
  match each("preferred", "fallback", "protection") {
    "preferred" => draft.rules["deposit"] = Rule { preferred: Limits { ..limits, absent: true } }
    "fallback" => draft.rules["cap"].fallbacks.push(Fallback { name: "other", accepts: limits })
    else => draft.rules["notice"].fallbacks[0].requires["cap"] = limits
  }

  review(Playbook.new(draft), Deal { ..ordered([]), annual_fees })
}

test "a deal with no fees is referred for any figure that's a share of them and comes to 0" {
  figure: Cap = each(
    :months_of_fees(0),
    :percent_of_fees(150),
    :lesser_of(:amount(100_000), :months_of_fees(12)),
    :lesser_of(:amount(0), :greater_of(:amount(1), :percent_of_fees(1))),
  )
  assessment = Assessment { findings: [], clashes: [], referrals: [:no_fees] }
  expect review_with_figure(figure, 0)
    == Review { verdict: :refer, assessment, counterproposal: none }
  expect review_with_figure(figure, 0.01).verdict == :sign
}

test "a deal with no fees is judged against any other figure" {
  figure: Cap = each(:amount(0), :unlimited, :greater_of(:amount(0.01), :months_of_fees(12)))
  expect review_with_figure(figure, 0).verdict == :sign
}

test "a deal with no fees is judged if the playbook has no caps" {
  playbook = Playbook.new(draft_of([("notice", Rule { preferred: at_least_days(30) })]))
  deal = Deal { ..deal_of([[document("NDA", [("notice", days(10))])]]), annual_fees: 0 }
  found = review(playbook, deal)
  expect found.verdict == :negotiate and found.asks() == [("notice", days(30))]
}

// Reviews a deal that has only a notice period, against a playbook that has only these limits.
fn review_notice(notice: Period, limits: Limits, max_holidays: u8) -> Review {
  playbook = Playbook.new(draft_of([("notice", Rule { preferred: limits })], max_holidays))
  review(playbook, deal_of([[document("Main", [("notice", :period(notice))])]]))
}

test "the playbook's holidays can take a business day past a deadline" {
  expect review_notice(:business_days(1), at_most(:hours(72)), 0).verdict == :sign

  found = review_notice(:business_days(1), at_most(:hours(72)), 1)
  expect found.verdict == :negotiate and found.asks() == [("notice", :period(:hours(72)))]
}

test "the playbook's holidays can make a business day outlast a notice" {
  expect review_notice(:days(3), at_least(:business_days(1)), 0).verdict == :sign
  expect review_notice(:days(3), at_least(:business_days(1)), 1).verdict == :negotiate
  expect review_notice(:days(4), at_least(:business_days(1)), 1).verdict == :sign
}

// The notice has to be within its own limits, and within these others to protect the cap. That can
// also be had by raising the cap, which is one change more.
fn asks_for_notice(
  notice: Period,
  own: Limits,
  protecting: Limits,
  max_holidays: u8,
) -> List<(Text, Term)> {
  requires = Map<Text, Limits>.of_pairs([("notice", protecting)])
  cap_rule = Rule {
    preferred: at_least_fees(24),
    fallbacks: [Fallback { name: "lower", accepts: at_least_fees(12), requires }],
  }

  draft = draft_of([("notice", Rule { preferred: own }), ("cap", cap_rule)], max_holidays)
  deal = deal_of([[document("Main", [("notice", :period(notice)), ("cap", months_of_fees(12))])]])
  review(Playbook.new(draft), deal).asks()
}

test "one period in days meets limits on two scales" {
  expect asks_for_notice(:days(60), at_most(:months(1)), at_most(:days(30)), 0)
    == [("notice", days(28))]
  expect asks_for_notice(:hours(1), at_least(:business_days(1)), at_least(:days(2)), 1)
    == [("notice", days(4))]
}

test "business days are offered where no number of days fits" {
  // With a holiday, 1 business day can last 4 days, and 3 business days can last just 3.
  own = periods_between(:business_days(1), :business_days(3))
  protecting = periods_between(:days(2), :days(5))
  expect asks_for_notice(each(:hours(1), :days(30)), own, protecting, 1)
    == [("notice", :period(:business_days(2)))]
}

fn review_with(draft: Draft, deal: Deal, entries: [(Text, Leeway)]) -> Review {
  playbook = Playbook.new(draft)
  review(playbook, deal, stance_of(entries, playbook, deal))
}

fn Review.would_ask(self) -> List<(Text, Term)> {
  @if_they_moved.map(change => (change.topic, change.term))
}

test "a stance that the counterproposal fits changes nothing, even if a term is outside it" {
  deal = ordered([("notice", days(10))])
  expect review_with(buyer(), deal, [
    ("notice", :within(at_least_days(20))),
    ("cap", each(:firm, :within(Limits { absent: true }))),
    ("address", :firm),
  ]) == review(Playbook.new(buyer()), deal)
}

test "a firm term is mended through other topics, though that takes more changes" {
  deal = ordered([("cap", months_of_fees(6)), ("indemnity", :struck), ("notice", days(30))])
  found = review_with(buyer(), deal, [("cap", :firm)])
  expect found.verdict == :negotiate and found.if_they_moved.is_empty()
  expect found.asks() == [("notice", days(90)), ("indemnity", :choice("full"))]
}

test "striking a term needs limits that say absent" {
  deal = ordered([("exclusivity", days(365))])
  expect review_with(buyer(), deal, [("exclusivity", :within(Limits { absent: true }))]).asks()
    == [("exclusivity", :struck)]

  found = review_with(buyer(), deal, [("exclusivity", :within(at_most(:days(30))))])
  expect found.counterproposal is none and found.would_ask() == [("exclusivity", :struck)]
  expect found.assessment.referrals
    == [:red_line("exclusivity"), :would_have_to_move("exclusivity")]
}

test "a deadlock is put on the fewest topics, before it's put in the fewest changes" {
  // Without a stance, only the cap would change. That's still nearest if the indemnity is firm too.
  deal = ordered([("cap", months_of_fees(6)), ("indemnity", :struck), ("notice", days(30))])
  found = review_with(buyer(), deal, [("cap", :firm), ("indemnity", :firm)])
  expect found.verdict == :refer and found.would_ask() == [("cap", months_of_fees(24))]

  var draft = buyer()
  draft.rules["law"] = Rule { preferred: Limits { one_of: ["Ohio"] } }
  stuck = review_with(draft, deal, [("law", :firm), ("cap", :firm)])
  expect stuck.assessment.referrals == [:would_have_to_move("law")]
  expect stuck.would_ask()
    == [("notice", days(90)), ("indemnity", :choice("full")), ("law", :choice("Ohio"))]
}

test "a firm dispute stays unsettled, and a deadlock has no partial counterproposal" {
  var deal = ordered([("notice", days(30)), ("audit", days(5))])
  deal.ranks[0].push(document("Rider", [("notice", days(45))]))
  found = review_with(buyer(), deal, [("notice", :firm), ("audit", :firm)])
  expect found.counterproposal is none and found.would_ask() == [("notice", days(30))]
  expect found.assessment.referrals
    == [:disputed("notice"), :uncovered("audit"), :would_have_to_move("notice")]
}

test "the playbook's figure wins a tie with theirs on another topic" {
  // Either topic can mend the clash. Each takes a second step, since its first is ruled out.
  rule = Rule {
    preferred: at_least_days(60),
    fallbacks: [
      Fallback { name: "short", accepts: at_least_days(30) },
      Fallback { name: "shortest", accepts: at_least_days(10) },
    ],
  }

  var draft = draft_of([("notice", rule), ("cure", rule)])
  draft.never_together = [Map.of_pairs([("notice", "shortest"), ("cure", "shortest")])]

  deal = deal_of([[document("Main", [("notice", days(10)), ("cure", days(10))])]])
  (mine, theirs): (Text, Text) = each(("notice", "cure"), ("cure", "notice"))
  expect review_with(draft, deal, [
    (mine, :within(at_least_days(60))),
    (theirs, :within(at_least_days(45))),
  ]).asks() == [(mine, days(60))]
}

test "a share of no fees in a stance comes to nothing, and the deal is still judged" {
  draft = draft_of([("cap", Rule { preferred: amounts_between(100, none) })])
  (money, referrals): (Money, List<Referral>) = each((100, []), (99, [:would_have_to_move("cap")]))
  deal = Deal { ..deal_of([[document("Main", [("cap", amount(money))])]]), annual_fees: 0 }
  theirs = Limits { cap: CapRange { at_most: :months_of_fees(12) } }
  expect review_with(draft, deal, [("cap", :within(theirs))]).assessment.referrals == referrals
}

test "the deal's own share of no fees is 0.00, and the deal is still judged" {
  (preferred, verdict): (Limits, Verdict) =
    each((amounts_between(none, 0), :sign), (amounts_between(0.01, none), :negotiate))
  draft = draft_of([("cap", Rule { preferred })])
  deal = Deal { ..deal_of([[document("Main", [("cap", months_of_fees(600))])]]), annual_fees: 0 }
  expect review(Playbook.new(draft), deal).verdict == verdict
}
