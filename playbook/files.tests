import ./deals { Change, Kind, Term }

const deal_json = `
  {
    "currency": "USD", "annual_fees": 1200.50, "precedence": [["Order"], ["Main"]],
    "documents": [
      {"name": "Main", "kind": "main_agreement", "terms": {"cap": {"cap": "unlimited"}}},
      {"name": "Order", "kind": "order_form", "terms": {
        "cap": {"cap": {"greater_of": [{"amount": 10.01}, {"months_of_fees": 3}]}},
        "notice": {"period": {"business_days": 5}}, "audit": "struck"}}
    ]}
  `

const playbook_json = `
  {"currency": "USD", "rules": {
    "law": {"preferred": {"one_of": ["Ohio"]}, "red_line": true},
    "cap": {"preferred": {"cap": {"at_least": "unlimited"}}, "fallbacks": [
      {"name": "low", "accepts": {"absent": true}, "requires": {"law": {"one_of": ["Ohio"]}}}]}}}
  `

test "precedence ranks the documents, whatever order they're listed in" {
  deal = read_deal(deal_json)
  expect deal.annual_fees == 1200.50
  expect deal.effective("cap") == :stated(:cap(:greater_of(:amount(10.01), :months_of_fees(3))))
  expect deal.effective("notice") == :stated(:period(:business_days(5)))
  expect deal.effective("audit") == :stated(:struck)
}

test "an amended deal reads back as it was written" (term: Term) {
  deal = read_deal(deal_json).amended([Change { topic: "cap", term }])
  expect read_deal(write_deal(deal)) == deal
}

test "documents of equal rank are read and written as equals" {
  deal = read_deal(deal_json.replace(`["Order"], ["Main"]`, `["Order", "Main"]`))
  expect deal.effective("cap") == :disputed
  expect read_deal(write_deal(deal)).effective("cap") == :disputed
}

// A document for each Map of terms, with names of their own and one main agreement at the end.
fn ranks_of(terms_by_rank: [List<Map<Text, Term>>]) -> List<List<Document>> {
  kinds = [Kind.schedule, :order_form, :amendment]
  var ranks = List<List<Document>>()
  for at, rank in terms_by_rank {
    ranks.push(List.filled_by(rank.size, place => Document {
      name: "{at}.{place}",
      kind: kinds[(at + place) % kinds.size],
      terms: rank[place],
    }))
  }

  ranks.push([Document { name: "Main", kind: :main_agreement, terms: Map() }])
  ranks
}

test "any deal reads back as it was written" (
  currency: Text,
  annual_fees: Money,
  terms_by_rank: List<List<Map<Text, Term>>>,
) {
  deal = Deal { currency, annual_fees, ranks: ranks_of(terms_by_rank) }
  expect read_deal(write_deal(deal)) == deal
}

test "each document needs exactly one place in the order of precedence" {
  expect read_deal(deal_json.replace(`["Order"], `, "")) fails DealError.unranked("Order")
  expect read_deal(deal_json.replace(`["Main"]`, `["Main", "Order"]`)) fails DealError.ranked_twice(
    "Order"
  )
  expect read_deal(deal_json.replace(`["Main"]`, `["Main", "DPA"]`)) fails DealError.no_document(
    "DPA"
  )
  expect read_deal(
    deal_json.replace(`"name": "Order"`, `"name": "Main"`)
  ) fails DealError.repeated_name("Main")
}

test "a deal needs one main agreement" {
  (from, to) = each(("main_agreement", "schedule"), ("order_form", "main_agreement"))
  expect read_deal(deal_json.replace(from, to)) fails DealError.not_one_main_agreement
}

test "an amount that isn't whole cents, or is out of range, is refused" {
  amount = each("10.011", "-0.01", "92233720368547758.08")
  expect read_deal(deal_json.replace("10.01", amount)) fails json.Error { .. }
}

test "a document can't state a topic twice" {
  expect read_deal(deal_json.replace(`"audit"`, `"cap"`)) fails json.Error { .. }
}

test "a playbook is read, and its names are checked" {
  rules = read_playbook(playbook_json).rules
  expect rules["law"].red_line and rules["cap"].fallbacks[0].requires.has("law")
  expect read_playbook(
    playbook_json.replace(`{"law": {"one`, `{"lw": {"one`)
  ) fails PlaybookError.unknown_protection("cap", "low", "lw")
}

test "a playbook's optional fields are read, and have defaults" {
  plain = read_playbook(playbook_json)
  expect plain.max_holidays == 0 and plain.ignored_topics.is_empty()
  expect plain.never_together.is_empty() and not plain.rules["cap"].red_line

  full = read_playbook(
    playbook_json.replace(`"USD",`, `"EUR", "max_holidays": 2, "ignored_topics": ["address"],`)
  )
  expect full.currency == "EUR" and full.max_holidays == 2
  expect full.ignored_topics.keys() == ["address"]
}

test "a misspelled or missing field of a deal is refused" {
  (from, to) = each(
    (`"currency"`, `"precedense": [], "currency"`),
    (`"kind": "order_form"`, `"kind": "order_form", "term": {}`),
    (`"annual_fees": 1200.50,`, ""),
  )
  expect read_deal(deal_json.replace(from, to)) fails json.Error { .. }
}

test "a misspelled field, or limits that say nothing, are refused" {
  (from, to) = each(
    (`"requires"`, `"require"`),
    (`{"at_least": "unlimited"}`, `{}`),
    (`{"absent": true}`, `{}`),
  )
  expect read_playbook(playbook_json.replace(from, to)) fails json.Error { .. }
}

fn stance_in(source: Str) -> Stance {
  read_stance(source, read_playbook(playbook_json), read_deal(deal_json))
}

test "a stance has the word firm, or limits, for each topic" {
  expect stance_in(`{"cap": "firm", "law": {"one_of": ["Utah"], "absent": true}}`).by_topic
    == Map<Text, Leeway>.of_pairs([
      ("cap", :firm),
      ("law", :within(Limits { one_of: ["Utah"], absent: true })),
    ])
  expect stance_in(`{}`).by_topic.is_empty()
  expect stance_in(`{"lw": "firm"}`) fails StanceError.unknown_topic("lw")
}

test "any other entry in a stance is refused, by its topic" {
  entry = each(
    `"Firm"`,
    `null`,
    `true`,
    `["firm"]`,
    `{}`,
    `{"firm": true}`,
    `{"absent": false}`,
    `{"absent": true, "one_off": ["Utah"]}`,
    `{"one_of": null, "absent": true}`,
    `{"cap": {}}`,
    `{"cap": {"at_most": {"amount": 0.001}}}`,
    `"firm", "law": "firm"`,
  )
  _ = stance_in("\{\"cap\": \"firm\", \"law\": {entry}}") catch json.Error(error) {
    expect error.public_message().contains("law")
    return
  }

  panic("the entry was read")
}
