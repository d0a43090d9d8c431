import ./assessment { Referral }
import ./caps { Cap, Money }
import ./deals { Term }
import ./limits { CapRange, Limits }
import ./periods { Period }
import ./positions { Fallback, Rule }
import ./samples {
  amount, amounts_between, asks, at_least, at_least_days, at_most, buyer, days, deal_of, document,
  draft_of, months_of_fees, ordered, review_order, review_with,
}

test "an acceptable deal is signed as it stands" {
  found = review_order([("cap", months_of_fees(12))])
  expect found.verdict == :sign and found.counterproposal is none
}

test "counsel gets a complete counterproposal for a red line or a dispute" {
  var deal = ordered([("exclusivity", days(365)), ("notice", days(30))])
  deal.ranks[0].push(document("Rider", [("notice", days(45))]))
  playbook = Playbook.new(buyer())
  found = review(playbook, deal)
  expect found.verdict == :refer and asks(found) == [("notice", days(30)), ("exclusivity", :struck)]

  proposal = found.counterproposal else panic("it has changes")
  expect proposal.is_complete()
    and review(playbook, deal.amended(proposal.changes)).verdict == :sign
}

test "a topic with no rule leaves the counterproposal incomplete" {
  found = review_order([("audit", days(5)), ("notice", days(10))])
  expect found.verdict == :refer and asks(found) == [("notice", days(30))]
  expect found.counterproposal?.left_open == ["audit"]
  expect review_order([("audit", days(5))]).counterproposal is none
}

test "each topic with no rule is referred, and left open" {
  found = review_order([("audit", days(5)), ("notice", days(10)), ("escrow", :choice("yes"))])
  expect found.assessment.referrals == [:uncovered("audit"), :uncovered("escrow")]
  expect found.counterproposal?.left_open == ["audit", "escrow"]
}

test "a deal that no change mends is referred" {
  // At these fees, 12 months is more than 100,000.
  var draft = buyer()
  draft.rules["deposit"] = Rule {
    preferred: Limits {
      cap: CapRange { at_least: :months_of_fees(12), at_most: :amount(100_000) },
    },
  }

  found = review(Playbook.new(draft), ordered([]))
  expect found.verdict == :refer and found.assessment.referrals == [:no_counterproposal]
  expect found.counterproposal is none
}

test "a deal in another currency is referred with no counterproposal" {
  found = review(Playbook.new(buyer()), Deal { ..ordered([("notice", days(1))]), currency: "EUR" })
  expect found.verdict == :refer and found.counterproposal is none
}

// Reviews a deal with these fees, against a playbook with one cap figure, in each place in turn.
fn review_with_figure(figure: Cap, annual_fees: Money) -> Review {
  limits = Limits { cap: each(CapRange { at_least: figure }, CapRange { at_most: figure }) }
  var draft = buyer()
  draft.rules["cap"] = Rule { preferred: amounts_between(0, none) }
  draft.never_together = []
  match each("preferred", "fallback", "protection") {
    "preferred" => draft.rules["deposit"] = Rule { preferred: Limits { ..limits, absent: true } }
    "fallback" => draft.rules["cap"].fallbacks.push(Fallback { name: "other", accepts: limits })
    else => draft.rules["notice"].fallbacks[0].requires["cap"] = limits
  }

  review(Playbook.new(draft), Deal { ..ordered([]), annual_fees })
}

test "a deal with no fees is referred for any figure that's a share of them and comes to 0" {
  figure: Cap = each(
    :months_of_fees(0),
    :percent_of_fees(150),
    :lesser_of(:amount(100_000), :months_of_fees(12)),
    :lesser_of(:amount(0), :greater_of(:amount(1), :percent_of_fees(1))),
  )
  assessment = Assessment { findings: [], clashes: [], referrals: [:no_fees] }
  expect review_with_figure(figure, 0)
    == Review { verdict: :refer, assessment, counterproposal: none }
  expect review_with_figure(figure, 0.01).verdict == :sign
}

test "a deal with no fees is judged against any other figure" {
  figure: Cap = each(:amount(0), :unlimited, :greater_of(:amount(0.01), :months_of_fees(12)))
  expect review_with_figure(figure, 0).verdict == :sign
}

test "a deal with no fees is judged if the playbook has no caps" {
  playbook = Playbook.new(draft_of([("notice", Rule { preferred: at_least_days(30) })]))
  deal = Deal { ..deal_of([[document("NDA", [("notice", days(10))])]]), annual_fees: 0 }
  found = review(playbook, deal)
  expect found.verdict == :negotiate and asks(found) == [("notice", days(30))]
}

// Reviews a deal that has only a notice period, against a playbook that has only these limits.
fn review_notice(notice: Period, limits: Limits, max_holidays: u8) -> Review {
  playbook = Playbook.new(draft_of([("notice", Rule { preferred: limits })], max_holidays))
  review(playbook, deal_of([[document("Main", [("notice", :period(notice))])]]))
}

test "the playbook's holidays can take a business day past a deadline" {
  expect review_notice(:business_days(1), at_most(:hours(72)), 0).verdict == :sign

  found = review_notice(:business_days(1), at_most(:hours(72)), 1)
  expect found.verdict == :negotiate and asks(found) == [("notice", :period(:hours(72)))]
}

test "the playbook's holidays can make a business day outlast a notice" {
  expect review_notice(:days(3), at_least(:business_days(1)), 0).verdict == :sign
  expect review_notice(:days(3), at_least(:business_days(1)), 1).verdict == :negotiate
  expect review_notice(:days(4), at_least(:business_days(1)), 1).verdict == :sign
}

test "a share of no fees in a stance comes to nothing, and the deal is still judged" {
  draft = draft_of([("cap", Rule { preferred: amounts_between(100, none) })])
  (money, referrals): (Money, List<Referral>) = each((100, []), (99, [:would_have_to_move("cap")]))
  deal = Deal { ..deal_of([[document("Main", [("cap", amount(money))])]]), annual_fees: 0 }
  theirs = Limits { cap: CapRange { at_most: :months_of_fees(12) } }
  expect review_with(draft, deal, [("cap", :within(theirs))]).assessment.referrals == referrals
}

test "the deal's own share of no fees is 0.00, and the deal is still judged" {
  (preferred, verdict): (Limits, Verdict) =
    each((amounts_between(none, 0), :sign), (amounts_between(0.01, none), :negotiate))
  draft = draft_of([("cap", Rule { preferred })])
  deal = Deal { ..deal_of([[document("Main", [("cap", months_of_fees(600))])]]), annual_fees: 0 }
  expect review(Playbook.new(draft), deal).verdict == verdict
}
