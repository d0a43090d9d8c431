// Both commands with --stance: ways round the other side's stance, and deadlocks.

import server/scenarios { CommandResult }
import ./main { nothing_proposed, run_tool }
import ./samples {
  amount, as_printed, choice, days, deal_of, example_stance, months_of_fees, msa, order_form,
}

test "the example's second round finds a way round the vendor's stance" with scenarios {
  expected = `
    Verdict: negotiate

    Terms:
      liability_cap: NOT ACCEPTABLE without its protection
        Master Agreement: the greater of USD 100,000.00 and 12 months of fees (USD 120,000.00)
        fallback "one year's fees" requires data_breach_cap: at least USD 1,000,000.00
        the other side won't move
      data_breach_cap: fallback "capped"
        Order Form: 500% of annual fees (USD 600,000.00)
        Master Agreement (overridden): unlimited
        the other side's limits: at most USD 2,000,000.00
      breach_notice: fallback "slow notice"
        Security Schedule: 72 hours
      termination_notice: NOT ACCEPTABLE
        Master Agreement: 1 month (28 to 31 days)
        the playbook prefers at least 60 days
      governing_law: preferred
        Master Agreement: "Delaware"
      exclusivity: preferred
        no document states it

    Not acceptable together:
      data_breach_cap at "capped" or worse, with breach_notice at "slow notice" or worse

    Counterproposal:
      data_breach_cap: USD 1,000,000.00
      breach_notice: 48 hours
      termination_notice: 30 days
    `
  expect run_tool("review", stance: example_stance)
    == CommandResult { exit_code: 1, stdout: expected + "\n" }

  proposed = run_tool("counter", stance: example_stance)
  expect proposed.exit_code == 0 and proposed.stderr.is_empty()
  expect run_tool("review", deal: proposed.stdout, stance: example_stance).exit_code == 0
}

test "a deadlock says who would have to move, and what would then do" with scenarios {
  caps_book = `
    {"currency": "USD", "rules": {
      "liability_cap": {"preferred": {"cap": {"at_least": {"months_of_fees": 24}}}, "fallbacks": [
        {"name": "one year's fees", "accepts": {"cap": {"at_least": {"months_of_fees": 12}}},
          "requires": {"data_breach_cap": {"cap": {"at_least": {"amount": 1000000}}}}}]},
      "data_breach_cap": {"preferred": {"cap": {"at_least": "unlimited"}}, "fallbacks": [
        {"name": "capped", "accepts": {"cap": {"at_least": {"amount": 500000}}}}]},
      "exclusivity": {"preferred": {"absent": true}, "red_line": true}}}
    `
  agreement = msa([
    ("liability_cap", months_of_fees(11)),
    ("data_breach_cap", amount("990000")),
    ("exclusivity", choice("sole supplier")),
  ])
  stance = `{"exclusivity": "firm", "liability_cap": {"cap": {"at_most": {"months_of_fees": 12}}}}`
  expected = `
    Verdict: refer to counsel

    For counsel:
      exclusivity: beyond a red line
      exclusivity: the other side would have to move

    Terms:
      liability_cap: NOT ACCEPTABLE
        MSA: 11 months of fees (USD 110,000.00)
        the playbook prefers at least 24 months of fees (USD 240,000.00)
        the other side's limits: at most 12 months of fees (USD 120,000.00)
      data_breach_cap: fallback "capped"
        MSA: USD 990,000.00
      exclusivity: NOT ACCEPTABLE
        MSA: "sole supplier"
        the playbook prefers no such clause
        the other side won't move

    If they moved:
      liability_cap: 12 months of fees (USD 120,000.00)
      data_breach_cap: USD 1,000,000.00
      exclusivity: struck out
    `
  expect run_tool("review", caps_book, deal_of([[agreement]]), stance)
    == CommandResult { exit_code: 3, stdout: expected + "\n" }
}

test "a cent or a short month makes a deadlock, listed in the playbook's order" with scenarios {
  strict_book = `
    {"currency": "USD", "rules": {
      "liability_cap": {"preferred": {"cap": {"at_least": {"amount": 100000.01}}}},
      "termination_notice": {"preferred": {"period": {"at_least": {"days": 30}}}}}}
    `
  agreement = msa([("liability_cap", amount("50000")), ("termination_notice", days(14))])
  stance = `
    {"termination_notice": {"period": {"at_most": {"months": 1}}},
      "liability_cap": {"cap": {"at_most": {"months_of_fees": 12}}}}
    `
  expected = `
    Verdict: refer to counsel

    For counsel:
      liability_cap: the other side would have to move
      termination_notice: the other side would have to move

    Terms:
      liability_cap: NOT ACCEPTABLE
        MSA: USD 50,000.00
        the playbook prefers at least USD 100,000.01
        the other side's limits: at most 12 months of fees (USD 100,000.00)
      termination_notice: NOT ACCEPTABLE
        MSA: 14 days
        the playbook prefers at least 30 days
        the other side's limits: at most 1 month (28 to 31 days)

    If they moved:
      liability_cap: USD 100,000.01
      termination_notice: 30 days
    `
  expect run_tool("review", strict_book, deal_of([[agreement]], annual_fees: "100000"), stance)
    == CommandResult { exit_code: 3, stdout: expected + "\n" }
}

const notice_book = `
  {"currency": "USD", "ignored_topics": ["invoicing"], "rules": {
    "termination_notice": {"preferred": {"period": {"at_least": {"days": 60}}}, "fallbacks": [
      {"name": "short notice", "accepts": {"period": {"at_least": {"days": 30}}}}]},
    "governing_law": {"preferred": {"one_of": ["New York", "Delaware"]}}}}
  `

const poor_terms: List<(Text, Text)> = [
  ("termination_notice", days(10)),
  ("governing_law", choice("Texas")),
]

test "counter offers the other side's own figure, and a choice that they share" with scenarios {
  stance = `
    {"termination_notice": {"period": {"at_least": {"days": 45}, "at_most": {"days": 90}}},
      "governing_law": {"one_of": ["Texas", "Delaware"]}}
    `
  expected = `
    {"currency": "USD", "annual_fees": 120000.00, "precedence": [["Counterproposal"], ["MSA"]],
      "documents": [
        {"name": "Counterproposal", "kind": "amendment", "terms": {
          "termination_notice": {"period": {"days": 45}}, "governing_law": {"choice": "Delaware"}}},
        {"name": "MSA", "kind": "main_agreement", "terms": {
          "termination_notice": {"period": {"days": 10}}, "governing_law": {"choice": "Texas"}}}]}
    `
  expect run_tool("counter", notice_book, deal_of([[msa(poor_terms)]]), stance)
    == CommandResult { exit_code: 0, stdout: as_printed(expected) }
}

test "a deal is signed though its terms are outside the other side's limits" with scenarios {
  stance = `
    {"termination_notice": {"period": {"at_most": {"days": 30}}}, "governing_law": "firm",
      "invoicing": "firm"}
    `
  expected = `
    Verdict: sign

    Terms:
      termination_notice: preferred
        MSA: 90 days
        the other side's limits: at most 30 days
      governing_law: preferred
        MSA: "Delaware"
        the other side won't move
    `
  deal = deal_of([[msa([("termination_notice", days(90)), ("governing_law", choice("Delaware"))])]])
  expect run_tool("review", notice_book, deal, stance)
    == CommandResult { exit_code: 0, stdout: expected + "\n" }
}

test "a partial counterproposal settles a dispute by the document that fits" with scenarios {
  one_rule = `
    {"currency": "USD", "rules": {
      "termination_notice": {"preferred": {"period": {"at_least": {"days": 60}}}, "fallbacks": [
        {"name": "short notice", "accepts": {"period": {"at_least": {"days": 30}}}}]}}}
    `
  deal = deal_of([
    [
      msa([("termination_notice", days(90)), ("audit", choice("yearly"))]),
      order_form([("termination_notice", days(45))]),
    ],
  ])
  stance = `{"termination_notice": {"period": {"at_least": {"days": 75}}}, "audit": "firm"}`
  expected = `
    Verdict: refer to counsel

    For counsel:
      termination_notice: documents of equal rank disagree
      audit: the playbook has no rule for it (MSA: "yearly")

    Terms:
      termination_notice: NOT ACCEPTABLE
        MSA: 90 days
        Order Form: 45 days
        the playbook prefers at least 60 days
        the other side's limits: at least 75 days

    Partial counterproposal, which leaves audit open:
      termination_notice: 90 days
    `
  expect run_tool("review", one_rule, deal, stance)
    == CommandResult { exit_code: 3, stdout: expected + "\n" }
}

test "counter prints no deal if a firm term has to stay missing" with scenarios {
  deal = deal_of([[msa([("termination_notice", days(60))])]])
  expect run_tool("counter", notice_book, deal, `{"governing_law": "firm"}`) == nothing_proposed
}

test "a stance's unknown topic is an error, even in a deal that isn't judged" with scenarios {
  deal = deal_of([[msa(poor_terms)]], currency: each("USD", "EUR"))
  expect run_tool("review", notice_book, deal, `{"goverming_law": "firm"}`) == CommandResult {
    exit_code: 2,
    stderr: "playbook: in the stance: neither the playbook nor any document names \"goverming_law\"\n",
  }
}
