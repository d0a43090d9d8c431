import ./deals { Term }
import ./limits { Limits }
import ./samples { at_least_days, at_least_fees, buyer, days, document, months_of_fees, ordered }

fn assess_order(terms: [(Text, Term)]) -> Assessment {
  assess(Playbook.new(buyer()), ordered(terms))
}

fn Assessment.standing(self, topic: Str) -> Standing? {
  @findings.first_where(finding => finding.topic == topic)?.standing
}

test "preferred terms pass" {
  found = assess_order([])
  expect found.passes()
    and found.findings.map(finding => finding.standing).all(s => s is :preferred)
}

test "a good term that's overridden counts for nothing" {
  found = assess_order([("notice", each(days(29), :struck))])
  expect found.standing("notice") == :outside and not found.passes()
}

test "a concession passes only while its protection is in force" {
  protected = assess_order([("cap", months_of_fees(12))])
  expect protected.standing("cap") == :fallback(0) and protected.passes()

  // The buyer would waive the indemnity, but then the lower cap has nothing to lean on.
  bare = assess_order([("cap", months_of_fees(12)), ("indemnity", :struck)])
  expect bare.standing("indemnity") == :fallback(0)
  expect bare.standing("cap") == :unprotected(0, ["indemnity"]) and not bare.passes()
}

test "a later fallback holds when an earlier one lacks its protection" {
  var draft = buyer()
  draft.rules["cap"].fallbacks[1].requires = Map.of_pairs([("notice", at_least_days(90))])
  deal = ordered([("cap", months_of_fees(12)), ("indemnity", :struck)])
  found = assess(Playbook.new(draft), deal)
  expect found.standing("cap") == :fallback(1) and found.passes()
}

test "concessions that pass alone clash together, and so do deeper ones" {
  cap = months_of_fees(each(12, 6))
  expect assess_order([("cap", cap)]).passes() and assess_order([("notice", days(30))]).passes()

  both = assess_order([("cap", cap), ("notice", days(30))])
  expect both.clashes.size == 1 and not both.passes()
}

test "a milder concession than the forbidden one doesn't clash" {
  var draft = buyer()
  draft.never_together[0]["cap"] = "lowest"
  deal = ordered([("cap", months_of_fees(12)), ("notice", days(30))])
  expect assess(Playbook.new(draft), deal).passes()
}

test "a combination applies from the first fallback that hides the named one" {
  var draft = buyer()
  draft.rules["cap"].fallbacks =
    [18, 6, 9, 12].map(months => Fallback { name: "{months}", accepts: at_least_fees(u32(months)) })
  draft.never_together[0]["cap"] = "12"

  // 18 months is better than any of those, and 24 is preferred, though each fallback accepts it.
  months: u32 = each(6, 9, 12, 17, 18, 24)
  deal = ordered([("cap", months_of_fees(months)), ("notice", days(30))])
  found = assess(Playbook.new(draft), deal)
  expect found.passes() == (months >= 18)
  if months < 18 {
    expect found.standing("cap") == :fallback(1)
    expect found.clashes
      == [[Concession { topic: "cap", at: 3 }, Concession { topic: "notice", at: 0 }]]
  }
}

test "the order is trusted where fallbacks only partly overlap" {
  var draft = buyer()
  draft.rules["law"] = Rule {
    preferred: Limits { absent: true },
    fallbacks: [
      Fallback { name: "near", accepts: Limits { one_of: ["Ohio", "Utah"] } },
      Fallback { name: "far", accepts: Limits { one_of: ["Utah", "Guam"] } },
    ],
  }

  draft.never_together = [Map.of_pairs([("law", "far"), ("notice", "short")])]
  law = each("Ohio", "Utah", "Guam")
  deal = ordered([("law", :choice(law)), ("notice", days(30))])
  expect assess(Playbook.new(draft), deal).passes() == (law != "Guam")
}

test "a disputed term is referred, and protects nothing" {
  var deal = ordered([("cap", months_of_fees(12)), ("indemnity", :choice("full"))])
  deal.ranks[0].push(document("Rider", [("indemnity", :struck)]))
  found = assess(Playbook.new(buyer()), deal)
  expect found.referrals == [:disputed("indemnity")]
  expect found.standing("cap") == :unprotected(0, ["indemnity"])
}

test "a term beyond a red line is referred" {
  expect assess_order([("exclusivity", days(1))]).referrals == [:red_line("exclusivity")]
}

test "a topic with no rule is referred even if it's struck, unless it's ignored" {
  found = assess_order([("audit", days(5)), ("address", :choice("Elm St")), ("escrow", :struck)])
  expect found.referrals == [:uncovered("audit"), :uncovered("escrow")] and not found.passes()
}

test "a dispute on a topic with no rule is referred, unless the topic is ignored" {
  topic = each("audit", "address")
  var deal = ordered([(topic, :struck)])
  deal.ranks[0].push(document("Rider", [(topic, :choice("Elm St"))]))
  referrals = assess(Playbook.new(buyer()), deal).referrals
  expect if topic == "address" { referrals.is_empty() } else { referrals == [:uncovered("audit")] }
}

test "a deal in another currency isn't compared" {
  found = assess(Playbook.new(buyer()), Deal { ..ordered([]), currency: "JPY" })
  expect found == Assessment { findings: [], clashes: [], referrals: [:other_currency] }
}
