// Tries which changes a review asks for, without a stance and then with one.

import ./deals { Term }
import ./periods { Period }
import ./positions { Fallback, Rule }
import ./review { Review, review }
import ./samples {
  asks, at_least, at_least_days, at_least_fees, at_most, buyer, days, deal_of, document, draft_of,
  months_of_fees, ordered, periods_between, review_order, review_with,
}

test "a term moves to the nearest fallback, and no further" {
  found = review_order([("notice", days(10))])
  expect found.verdict == :negotiate and asks(found) == [("notice", days(30))]
}

test "a lost protection is restored, where that's the smaller request" {
  found = review_order([("cap", months_of_fees(6)), ("indemnity", :struck)])
  expect asks(found) == [("indemnity", :choice("full"))]
}

test "a counterproposal doesn't walk into a clash" {
  // 30 days would do by itself, but not beside the lower cap.
  found = review_order([("cap", months_of_fees(12)), ("notice", days(10))])
  expect found.verdict == :negotiate and asks(found) == [("notice", days(90))]
}

test "one change that mends two faults beats two changes" {
  found = review_order([("cap", months_of_fees(6)), ("indemnity", :struck), ("notice", days(30))])
  expect asks(found) == [("cap", months_of_fees(24))]
}

// The notice has to be within its own limits, and within these others to protect the cap. That can
// also be had by raising the cap, which is one change more.
fn asks_for_notice(
  notice: Period,
  own: Limits,
  protecting: Limits,
  max_holidays: u8,
) -> List<(Text, Term)> {
  requires = Map<Text, Limits>.of_pairs([("notice", protecting)])
  cap_rule = Rule {
    preferred: at_least_fees(24),
    fallbacks: [Fallback { name: "lower", accepts: at_least_fees(12), requires }],
  }

  draft = draft_of([("notice", Rule { preferred: own }), ("cap", cap_rule)], max_holidays)
  deal = deal_of([[document("Main", [("notice", :period(notice)), ("cap", months_of_fees(12))])]])
  asks(review_with(draft, deal))
}

test "one period in days meets limits on two scales" {
  expect asks_for_notice(:days(60), at_most(:months(1)), at_most(:days(30)), 0)
    == [("notice", days(28))]
  expect asks_for_notice(:hours(1), at_least(:business_days(1)), at_least(:days(2)), 1)
    == [("notice", days(4))]
}

test "business days are offered where no number of days fits" {
  // With a holiday, 1 business day can last 4 days, and 3 business days can last just 3.
  own = periods_between(:business_days(1), :business_days(3))
  protecting = periods_between(:days(2), :days(5))
  expect asks_for_notice(each(:hours(1), :days(30)), own, protecting, 1)
    == [("notice", :period(:business_days(2)))]
}

fn would_ask(found: Review) -> List<(Text, Term)> {
  found.if_they_moved.map(change => (change.topic, change.term))
}

test "a stance that the counterproposal fits changes nothing, even if a term is outside it" {
  deal = ordered([("notice", days(10))])
  expect review_with(buyer(), deal, [
    ("notice", :within(at_least_days(20))),
    ("cap", each(:firm, :within(Limits { absent: true }))),
    ("address", :firm),
  ]) == review(Playbook.new(buyer()), deal)
}

test "a firm term is mended through other topics, though that takes more changes" {
  deal = ordered([("cap", months_of_fees(6)), ("indemnity", :struck), ("notice", days(30))])
  found = review_with(buyer(), deal, [("cap", :firm)])
  expect found.verdict == :negotiate and found.if_they_moved.is_empty()
  expect asks(found) == [("notice", days(90)), ("indemnity", :choice("full"))]
}

test "striking a term needs limits that say absent" {
  deal = ordered([("exclusivity", days(365))])
  expect asks(review_with(buyer(), deal, [("exclusivity", :within(Limits { absent: true }))]))
    == [("exclusivity", :struck)]

  found = review_with(buyer(), deal, [("exclusivity", :within(at_most(:days(30))))])
  expect found.counterproposal is none and would_ask(found) == [("exclusivity", :struck)]
  expect found.assessment.referrals
    == [:red_line("exclusivity"), :would_have_to_move("exclusivity")]
}

test "a deadlock is put on the fewest topics, before it's put in the fewest changes" {
  // Without a stance, only the cap would change. That's still nearest if the indemnity is firm too.
  deal = ordered([("cap", months_of_fees(6)), ("indemnity", :struck), ("notice", days(30))])
  found = review_with(buyer(), deal, [("cap", :firm), ("indemnity", :firm)])
  expect found.verdict == :refer and would_ask(found) == [("cap", months_of_fees(24))]

  var draft = buyer()
  draft.rules["law"] = Rule { preferred: Limits { one_of: ["Ohio"] } }
  stuck = review_with(draft, deal, [("law", :firm), ("cap", :firm)])
  expect stuck.assessment.referrals == [:would_have_to_move("law")]
  expect would_ask(stuck)
    == [("notice", days(90)), ("indemnity", :choice("full")), ("law", :choice("Ohio"))]
}

test "a firm dispute stays unsettled, and a deadlock has no partial counterproposal" {
  var deal = ordered([("notice", days(30)), ("audit", days(5))])
  deal.ranks[0].push(document("Rider", [("notice", days(45))]))
  found = review_with(buyer(), deal, [("notice", :firm), ("audit", :firm)])
  expect found.counterproposal is none and would_ask(found) == [("notice", days(30))]
  expect found.assessment.referrals
    == [:disputed("notice"), :uncovered("audit"), :would_have_to_move("notice")]
}

test "the playbook's figure wins a tie with theirs on another topic" {
  // Either topic can mend the clash. Each takes a second step, since its first is ruled out.
  rule = Rule {
    preferred: at_least_days(60),
    fallbacks: [
      Fallback { name: "short", accepts: at_least_days(30) },
      Fallback { name: "shortest", accepts: at_least_days(10) },
    ],
  }

  var draft = draft_of([("notice", rule), ("cure", rule)])
  draft.never_together = [Map.of_pairs([("notice", "shortest"), ("cure", "shortest")])]

  deal = deal_of([[document("Main", [("notice", days(10)), ("cure", days(10))])]])
  (mine, theirs): (Text, Text) = each(("notice", "cure"), ("cure", "notice"))
  expect asks(review_with(draft, deal, [
    (mine, :within(at_least_days(60))),
    (theirs, :within(at_least_days(45))),
  ])) == [(mine, days(60))]
}
