import ./deals { Change, Term }

const deal_json = `
  {
    "currency": "USD", "annual_fees": 1200.50, "precedence": [["Order"], ["Main"]],
    "documents": [
      {"name": "Main", "kind": "main_agreement", "terms": {"cap": {"cap": "unlimited"}}},
      {"name": "Order", "kind": "order_form", "terms": {
        "cap": {"cap": {"greater_of": [{"amount": 10.01}, {"months_of_fees": 3}]}},
        "notice": {"period": {"business_days": 5}}, "audit": "struck"}}
    ]}
  `

const playbook_json = `
  {"currency": "USD", "rules": {
    "law": {"preferred": {"one_of": ["Ohio"]}, "red_line": true},
    "cap": {"preferred": {"cap": {"at_least": "unlimited"}}, "fallbacks": [
      {"name": "low", "accepts": {"absent": true}, "requires": {"law": {"one_of": ["Ohio"]}}}]}}}
  `

test "precedence ranks the documents, whatever order they're listed in" {
  deal = read_deal(deal_json)
  expect deal.annual_fees == 1200.50
  expect deal.effective("cap") == :stated(:cap(:greater_of(:amount(10.01), :months_of_fees(3))))
  expect deal.effective("notice") == :stated(:period(:business_days(5)))
  expect deal.effective("audit") == :stated(:struck)
}

test "an amended deal reads back as it was written" (term: Term) {
  deal = read_deal(deal_json).amended([Change { topic: "cap", term }])
  expect read_deal(write_deal(deal)) == deal
}

test "each document needs exactly one place in the order of precedence" {
  expect read_deal(deal_json.replace(`["Order"], `, "")) fails DealError.unranked("Order")
  expect read_deal(deal_json.replace(`["Main"]`, `["Main", "Order"]`)) fails DealError.ranked_twice(
    "Order"
  )
  expect read_deal(deal_json.replace(`["Main"]`, `["Main", "DPA"]`)) fails DealError.no_document(
    "DPA"
  )
  expect read_deal(
    deal_json.replace(`"name": "Order"`, `"name": "Main"`)
  ) fails DealError.repeated_name("Main")
}

test "a deal needs one main agreement" {
  (from, to) = each(("main_agreement", "schedule"), ("order_form", "main_agreement"))
  expect read_deal(deal_json.replace(from, to)) fails DealError.not_one_main_agreement
}

test "an amount that isn't whole cents, or is out of range, is refused" {
  amount = each("10.011", "-0.01", "92233720368547758.08")
  expect read_deal(deal_json.replace("10.01", amount)) fails json.Error { .. }
}

test "a document can't state a topic twice" {
  expect read_deal(deal_json.replace(`"audit"`, `"cap"`)) fails json.Error { .. }
}

test "a playbook is read, and its names are checked" {
  rules = read_playbook(playbook_json).rules
  expect rules["law"].red_line and rules["cap"].fallbacks[0].requires.has("law")
  expect read_playbook(
    playbook_json.replace(`{"law": {"one`, `{"lw": {"one`)
  ) fails PlaybookError.no_rule("lw")
}

test "a misspelled field, or limits that say nothing, are refused" {
  (from, to) = each(
    (`"requires"`, `"require"`),
    (`{"at_least": "unlimited"}`, `{}`),
    (`{"absent": true}`, `{}`),
  )
  expect read_playbook(playbook_json.replace(from, to)) fails json.Error { .. }
}
