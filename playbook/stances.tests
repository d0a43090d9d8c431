import ./samples { at_most, buyer, days, ordered, stance_of }

const basis = Basis { annual_fees: 120_000, holidays: 1 }

fn stance_on(topic: Str, leeway: Leeway) -> Stance {
  var deal = ordered([("audit", :struck)])
  deal.ranks[1][0].terms["escrow"] = :choice("yes")
  stance_of([("{topic}", leeway)], Playbook.new(buyer()), deal)
}

fn rules_out(leeway: Leeway, term: Term) -> Bool {
  stance_on("notice", leeway).rules_out(Change { topic: "notice", term }, basis)
}

test "a firm topic takes no change, and one that isn't listed takes any" (term: Term) {
  expect rules_out(:firm, term)
  expect not stance_on("cap", :firm).rules_out(Change { topic: "notice", term }, basis)
}

test "limits take only what they allow, with the playbook's holidays" {
  leeway = Leeway.within(at_most(:days(3)))
  expect not rules_out(leeway, days(3))
  expect rules_out(leeway, each(days(4), :period(:business_days(1)), :choice("3"), :struck))
  expect not rules_out(:within(Limits { absent: true }), :struck)
}

test "a stance's topic has to be one that the playbook or a document names" {
  for topic in ["exclusivity", "address", "audit", "escrow"] {
    expect stance_on(topic, :firm).by_topic.keys() == [topic]
  }

  expect stance_on("Notice", :firm) fails StanceError.unknown_topic("Notice")
}
