import ./samples { days, deal_of, document }

test "a higher document overrides only the topics that it mentions" {
  deal = deal_of([
    [document("Order", [("notice", days(10))])],
    [document("Main", [("law", :choice("Ohio")), ("notice", days(90))])],
  ])
  expect deal.effective("notice") == :stated(days(10))
  expect deal.effective("law") == :stated(:choice("Ohio"))
  expect deal.effective("audit") == :unstated
  expect deal.topics() == ["notice", "law"]
  expect deal.sources("notice") == [
    Source { document: "Order", term: days(10), is_overridden: false },
    Source { document: "Main", term: days(90), is_overridden: true },
  ]
}

test "striking a clause doesn't bring back a lower document's" {
  deal = deal_of([
    [document("Order", [("notice", :struck)])],
    [document("Main", [("notice", days(90))])],
  ])
  expect deal.effective("notice") == :stated(:struck)
}

test "documents of equal rank have to agree" {
  a = document("A", [("notice", days(30))])
  silent = document("Silent", [])
  expect deal_of([[silent, a, a]]).effective("notice") == :stated(days(30))

  b = document("B", [("notice", each(days(31), :struck))])
  expect deal_of([[a, silent, b], [a]]).effective("notice") == :disputed
  expect deal_of([[b, a]]).effective("notice") == :disputed
}

test "a higher document settles a dispute below it" {
  a = document("A", [("notice", days(30))])
  b = document("B", [("notice", days(60))])
  expect deal_of([[], [b], [a, b]]).effective("notice") == :stated(days(60))
}

test "a deal with no documents states nothing" {
  expect deal_of([]).effective("notice") == :unstated and deal_of([[]]).topics().is_empty()
}

test "each amendment prevails, under a name of its own" {
  deal = deal_of([[document("Main", [("notice", days(10))])]])
    .amended([Change { topic: "notice", term: days(20) }])
    .amended([Change { topic: "notice", term: days(30) }])
  expect deal.effective("notice") == :stated(days(30))
  expect deal.sources("notice").map(source => source.document)
    == ["Counterproposal 2", "Counterproposal", "Main"]
}

test "an amendment is a rank of its own, whose name no other document has" {
  deal = deal_of([[document("Counterproposal 2", []), document("Counterproposal", [])]])
  amendment = Document { name: "Counterproposal 3", kind: :amendment, terms: Map() }
  expect deal.amended([]).ranks == [[amendment], deal.ranks[0]]
}
