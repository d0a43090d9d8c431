// Both commands with --round-to.

import playbook
import server/scenarios { CommandResult }
import ./main { run_tool }
import ./samples {
  amount, as_printed, book_of, choice, days, deal_of, months_of_fees, msa, unlimited,
}

// Two years of these come to 246,913.56.
const odd_fees = "123456.78"

fn capped_at(money: Str) -> Text {
  deal_of([[msa([("liability_cap", amount(money))])]], odd_fees)
}

const two_years_book = `
  {"currency": "USD", "rules": {
    "liability_cap": {"preferred": {"cap": {"at_least": {"months_of_fees": 24}}}}}}
  `

test "the report rounds the counterproposal's caps, and nothing else" with scenarios {
  mixed_book = `
    {"currency": "USD", "rules": {
      "liability_cap": {"preferred": {"cap": {"at_least": {"months_of_fees": 24}}}},
      "data_breach_cap": {"preferred": {"cap": {"at_least": "unlimited"}}},
      "termination_notice": {"preferred": {"period": {"at_least": {"days": 45}}}}}}
    `
  agreement = msa([
    ("liability_cap", amount("50250.75")),
    ("data_breach_cap", months_of_fees(12)),
    ("termination_notice", days(14)),
  ])
  expected = `
    Verdict: negotiate

    Terms:
      liability_cap: NOT ACCEPTABLE
        MSA: USD 50,250.75
        the playbook prefers at least 24 months of fees (USD 246,913.56)
      data_breach_cap: NOT ACCEPTABLE
        MSA: 12 months of fees (USD 123,456.78)
        the playbook prefers at least unlimited
      termination_notice: NOT ACCEPTABLE
        MSA: 14 days
        the playbook prefers at least 45 days

    Counterproposal:
      liability_cap: USD 247,000.00
      data_breach_cap: unlimited
      termination_notice: 45 days
    `
  expect run_tool("review --round-to 1000", mixed_book, deal_of([[agreement]], odd_fees))
    == CommandResult { exit_code: 1, stdout: expected + "\n" }
}

test "counter writes a rounded cap as an amount" with scenarios {
  expected = `
    {"currency": "USD", "annual_fees": 123456.78, "precedence": [["Counterproposal"], ["MSA"]],
      "documents": [
        {"name": "Counterproposal", "kind": "amendment", "terms": {
          "liability_cap": {"cap": {"amount": 246914.00}}}},
        {"name": "MSA", "kind": "main_agreement", "terms": {
          "liability_cap": {"cap": {"amount": 50250.75}}}}]}
    `
  expect run_tool("counter --round-to 1", two_years_book, capped_at("50250.75"))
    == CommandResult { exit_code: 0, stdout: as_printed(expected) }
}

test "a cap that's halfway is rounded up, and one that's just short of it down" with scenarios {
  credits_book = `
    {"currency": "USD", "rules": {
      "service_credits": {"preferred": {"cap": {"at_least": {"amount": 2500}}}},
      "late_fee_cap": {"preferred": {"cap": {"at_most": {"months_of_fees": 1}}}},
      "our_liability_cap": {"preferred": {"cap": {
        "at_most": {"lesser_of": [{"amount": 100000}, {"percent_of_fees": 150}]}}}}}}
    `
  agreement = msa([
    ("service_credits", amount("100")),
    ("late_fee_cap", amount("9000")),
    ("our_liability_cap", amount("20000.5")),
  ])
  expected = `
    Verdict: negotiate

    Terms:
      service_credits: NOT ACCEPTABLE
        MSA: USD 100.00
        the playbook prefers at least USD 2,500.00
      late_fee_cap: NOT ACCEPTABLE
        MSA: USD 9,000.00
        the playbook prefers at most 1 month of fees (just over USD 1,499.99)
      our_liability_cap: preferred
        MSA: USD 20,000.50

    Counterproposal:
      service_credits: USD 3,000.00
      late_fee_cap: USD 1,000.00
    `
  expect run_tool("review --round-to 1000", credits_book, deal_of([[agreement]], "17999.99"))
    == CommandResult { exit_code: 1, stdout: expected + "\n" }
}

test "a partial counterproposal's caps become plain amounts too" with scenarios {
  caps_book = `
    {"currency": "USD", "rules": {
      "liability_cap": {"preferred": {"cap": {
        "at_least": {"greater_of": [{"amount": 100000}, {"months_of_fees": 18}]}}}},
      "our_liability_cap": {"preferred": {"cap": {"at_most": {"percent_of_fees": 150}}}}}}
    `
  agreement = msa([
    ("liability_cap", amount("5000")),
    ("our_liability_cap", unlimited),
    ("audit_rights", choice("yearly")),
  ])
  expected = `
    Verdict: refer to counsel

    For counsel:
      audit_rights: the playbook has no rule for it (MSA: "yearly")

    Terms:
      liability_cap: NOT ACCEPTABLE
        MSA: USD 5,000.00
        the playbook prefers at least the greater of USD 100,000.00 and 18 months of fees (USD 180,000.00)
      our_liability_cap: NOT ACCEPTABLE
        MSA: unlimited
        the playbook prefers at most 150% of annual fees (USD 180,000.00)

    Partial counterproposal, which leaves audit_rights open:
      liability_cap: USD 180,000.00
      our_liability_cap: USD 180,000.00
    `
  expect run_tool("review --round-to 10000", caps_book, deal_of([[agreement]]))
    == CommandResult { exit_code: 3, stdout: expected + "\n" }
}

test "a counterproposal within a stance is rounded" with scenarios {
  expected = `
    Verdict: negotiate

    Terms:
      liability_cap: NOT ACCEPTABLE
        MSA: USD 50,000.00
        the playbook prefers at least 24 months of fees (USD 246,913.56)
        the other side's limits: at most USD 300,000.00

    Counterproposal:
      liability_cap: USD 250,000.00
    `
  stance = `{"liability_cap": {"cap": {"at_most": {"amount": 300000}}}}`
  expect run_tool("review --round-to 25000", two_years_book, capped_at("50000"), stance)
    == CommandResult { exit_code: 1, stdout: expected + "\n" }
}

test "what would do if they moved isn't rounded" with scenarios {
  expected = `
    Verdict: refer to counsel

    For counsel:
      liability_cap: the other side would have to move

    Terms:
      liability_cap: NOT ACCEPTABLE
        MSA: USD 50,000.00
        the playbook prefers at least 24 months of fees (USD 246,913.56)
        the other side won't move

    If they moved:
      liability_cap: 24 months of fees (USD 246,913.56)
    `
  stance = `{"liability_cap": "firm"}`
  expect run_tool("review --round-to 1000", two_years_book, capped_at("50000"), stance)
    == CommandResult { exit_code: 3, stdout: expected + "\n" }
}

test "counter rounds nothing in a deal that can be signed" with scenarios {
  deal = capped_at("246913.56")
  expect run_tool("counter --round-to 1000", two_years_book, deal)
    == CommandResult { exit_code: 0, stdout: as_printed(deal) }
}

test "what counter rounds can be signed, though the nearest figure is too low" with scenarios {
  (round_to, asked) = each(("100", "247000"), ("2000", "248000"), ("1000000000", "1000000000"))
  proposed = run_tool("counter --round-to {round_to}", two_years_book, capped_at("50000"))
  expect proposed.exit_code == 0 and proposed.stdout.contains("\"amount\": {asked}.00")
  expect run_tool("review", two_years_book, proposed.stdout).exit_code == 0
}

test "a --round-to that isn't from 1 to a billion is one line that names it" with scenarios {
  command = each("review", "counter")
  bad = each("0", "-1", "1000000001", "99999999999999999999", "2.5", "1,000", "1e3", "ten", "")
  refused = run_tool("{command} --round-to {bad}", two_years_book, capped_at("50000"))
  expect refused.exit_code == 2 and refused.stdout.is_empty()
  expect refused.stderr.count("\n") == 1 and refused.stderr.contains("--round-to")
}

test "a program can ask the library for round figures, with no stance" {
  rules = playbook.read_playbook(two_years_book)
  deal = playbook.read_deal(capped_at("50000"))
  expect playbook.review(rules, deal, round_to: 1000).counterproposal is some(proposal)
    and proposal.changes[0].term == :cap(:amount(247_000))
  expect playbook.RoundTo.of(each(0, 1_000_000_001)) is none
}

test "a cap takes the multiple on its other side, or else stays as it's offered" with scenarios {
  book = book_of([
    ("liability_cap", `{"preferred": {"cap": {"at_least": {"amount": 246400}}}}`),
    (
      "deposit",
      `{"preferred": {"cap": {"at_least": {"amount": 246400}, "at_most": {"amount": 246900}}}}`,
    ),
  ])
  deal = deal_of([[msa([("liability_cap", amount("1000")), ("deposit", amount("1000"))])]])
  expected = `
    Verdict: negotiate

    Terms:
      liability_cap: NOT ACCEPTABLE
        MSA: USD 1,000.00
        the playbook prefers at least USD 246,400.00
      deposit: NOT ACCEPTABLE
        MSA: USD 1,000.00
        the playbook prefers at least USD 246,400.00 and at most USD 246,900.00

    Counterproposal:
      liability_cap: USD 247,000.00
      deposit: USD 246,400.00
    `
  expect run_tool("review --round-to 1000", book, deal)
    == CommandResult { exit_code: 1, stdout: expected + "\n" }
}
