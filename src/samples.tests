// Short ways to write the JSON that the command's tests give it.

import json

const playbook_file: [u8] = embed "../examples/playbook.json"
const deal_file: [u8] = embed "../examples/deal.json"
const stance_file: [u8] = embed "../examples/stance.json"

pub const example_book = text_of(playbook_file)
pub const example_deal = text_of(deal_file)
pub const example_stance = text_of(stance_file)

fn text_of(file: [u8]) -> Text { file.utf8() else panic("the examples are text") }

// Replaces the first text with the second, wherever it's found.
pub type Edit = (Text, Text)

pub fn edited(take text: Text, edits: [Edit]) -> Text {
  for (from, to) in edits {
    expect text.contains(from)
    text = text.replace(from, to)
  }

  text
}

// An amount is given as it's written in the file.
pub fn amount(money: Str) -> Text { object([("cap", object([("amount", "{money}")]))]) }

pub fn months_of_fees(count: Int) -> Text {
  object([("cap", object([("months_of_fees", "{count}")]))])
}

pub fn days(count: Int) -> Text { object([("period", object([("days", "{count}")]))]) }

pub fn choice(text: Str) -> Text { object([("choice", "\"{text}\"")]) }

pub const unlimited: Text = `{"cap": "unlimited"}`
pub const struck: Text = `"struck"`

pub data Document { name: Text, kind: Text, terms: List<(Text, Text)> }

pub fn msa(terms: [(Text, Text)]) -> Document {
  Document { name: "MSA", kind: "main_agreement", terms }
}

pub fn order_form(terms: [(Text, Text)]) -> Document {
  Document { name: "Order Form", kind: "order_form", terms }
}

pub fn amendment(name: Str, terms: [(Text, Text)]) -> Document {
  Document { name, kind: "amendment", terms }
}

fn Document.json(self) -> Text {
  object([("name", "\"{@name}\""), ("kind", "\"{@kind}\""), ("terms", object(@terms))])
}

// A deal that has these ranks of documents, highest first.
pub fn deal_of(
  ranks: [List<Document>],
  annual_fees: Str = "120000",
  currency: Str = "USD",
) -> Text {
  precedence = ranks.map(rank => array(rank.map(document => "\"{document.name}\"")))
  documents = ranks.flat_map(rank => rank.map(document => document.json()))
  object([
    ("currency", "\"{currency}\""),
    ("annual_fees", "{annual_fees}"),
    ("precedence", array(precedence)),
    ("documents", array(documents)),
  ])
}

// Lays a deal out as `counter` prints it.
pub fn as_printed(deal: Str) -> Text { json.pretty(json.parse(deal).json()) + "\n" }

// A playbook that has these rules in this order, and then these other fields.
pub fn book_of(rules: [(Text, Text)], other_fields: [(Text, Text)] = []) -> Text {
  fields: List<(Text, Text)> = [("currency", `"USD"`), ("rules", object(rules))]
  object(fields + other_fields)
}

// Each value is JSON already, and each name has any escapes that it needs.
pub fn object(fields: [(Text, Text)]) -> Text {
  "\{{fields.map(((name, value)) => "\"{name}\": {value}").join(", ")}}"
}

fn array(items: [Text]) -> Text { "[{items.join(", ")}]" }

// Which of the cap's two fallbacks asks for more depends on the deal's fees.
pub const fixed_sum_book = `
  {"currency": "USD", "rules": {
    "liability_cap": {"preferred": {"cap": {"at_least": {"months_of_fees": 24}}}, "fallbacks": [
      {"name": "fixed sum", "accepts": {"cap": {"at_least": {"amount": 250000}}}},
      {"name": "one year", "accepts": {"cap": {"at_least": {"months_of_fees": 12}}}}]},
    "breach_notice": {"preferred": {"period": {"at_most": {"hours": 48}}}, "fallbacks": [
      {"name": "slow", "accepts": {"period": {"at_most": {"days": 5}}}}]}},
  "never_together": [{"liability_cap": "one year", "breach_notice": "slow"}]}
  `

pub const cap_rule = `
  {"preferred": {"cap": {"at_least": "unlimited"}},
   "fallbacks": [{"name": "capped", "accepts": {"cap": {"at_least": {"amount": 500000}}}}]}
  `

pub const notice_rule = `
  {"preferred": {"period": {"at_least": {"days": 31}}},
   "fallbacks": [{"name": "short", "accepts": {"period": {"at_least": {"days": 30}}}}]}
  `

pub const exclusivity_rule = `{"preferred": {"absent": true}, "red_line": true}`
