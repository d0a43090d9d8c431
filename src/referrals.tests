// The deals that `review` refers to counsel, and the reasons that it gives.

import server/scenarios { CommandResult }
import ./main { nothing_proposed, run_tool }
import ./samples {
  amount, book_of, cap_rule, choice, days, deal_of, edited, example_deal, exclusivity_rule,
  fixed_sum_book, months_of_fees, msa, notice_rule, order_form, struck, unlimited,
}

test "a referral exits with 3, and says why" with scenarios {
  expect run_tool("review", deal: edited(example_deal, [("USD", "EUR")])) == CommandResult {
    exit_code: 3,
    stdout: "Verdict: refer to counsel\n\nFor counsel:\n  the deal is in EUR, and the playbook is in USD\n",
  }

  uncovered = run_tool("review", deal: edited(example_deal, [("invoicing", "audit")])).stdout
  expect uncovered.contains(`audit: the playbook has no rule for it (Order Form: "quarterly")`)
  expect uncovered.contains("Partial counterproposal, which leaves audit open:\n")

  expect run_tool("review", deal: edited(example_deal, [("invoicing", "exclusivity")])).stdout
    .contains("exclusivity: beyond a red line")
  expect run_tool("review", deal: edited(example_deal, [(`"], ["`, `", "`)])).stdout
    .contains("data_breach_cap: documents of equal rank disagree")
}

test "a deal with no fees is referred if the playbook measures a cap by them" with scenarios {
  agreement = msa([("liability_cap", months_of_fees(6)), ("breach_notice", days(5))])
  free = deal_of([[agreement]], annual_fees: "0")
  heading = "Verdict: refer to counsel\n\nFor counsel:\n"
  expect run_tool("review", fixed_sum_book, free) == CommandResult {
    exit_code: 3,
    stdout: "{heading}  the deal has no annual fees, and the playbook measures a cap by them\n",
  }

  expect run_tool("counter", fixed_sum_book, free) == nothing_proposed

  in_euros = deal_of([[agreement]], annual_fees: "0", currency: "EUR")
  expect run_tool("review", fixed_sum_book, in_euros) == CommandResult {
    exit_code: 3,
    stdout: "{heading}  the deal is in EUR, and the playbook is in USD\n",
  }
}

test "a deal with no fees is judged if the playbook's caps still come to something" with scenarios {
  floored_book = `
    {"currency": "USD", "never_together": [], "rules": {
      "liability_cap": {"fallbacks": [], "preferred": {"cap": {"at_least":
        {"greater_of": [{"amount": 100000}, {"months_of_fees": 12}]}}}},
      "breach_notice": {"preferred": {"period": {"at_most": {"hours": 48}}}, "fallbacks": [
        {"name": "slow", "accepts": {"period": {"at_most": {"days": 5}}}}]}}}
    `
  expected = `
    Verdict: sign

    Terms:
      liability_cap: preferred
        MSA: USD 100,000.00
      breach_notice: fallback "slow"
        MSA: 5 days
    `
  agreement = msa([("liability_cap", amount("100000")), ("breach_notice", days(5))])
  expect run_tool("review", floored_book, deal_of([[agreement]], annual_fees: "0"))
    == CommandResult { exit_code: 0, stdout: expected + "\n" }
}

test "a strike under a misspelled topic goes to counsel" with scenarios {
  expected = `
    Verdict: refer to counsel

    For counsel:
      data_breach_caps: the playbook has no rule for it (Order Form: struck out)

    Terms:
      data_breach_cap: preferred
        MSA: unlimited
    `
  deal =
    deal_of([[order_form([("data_breach_caps", struck)])], [msa([("data_breach_cap", unlimited)])]])
  expect run_tool("review", book_of([("data_breach_cap", cap_rule)]), deal)
    == CommandResult { exit_code: 3, stdout: expected + "\n" }
}

test "a struck clause is left open only if it has no rule and isn't ignored" with scenarios {
  expected = `
    Verdict: refer to counsel

    For counsel:
      ip_indemnity: the playbook has no rule for it (Order Form: struck out; MSA (overridden): unlimited)

    Terms:
      notice: NOT ACCEPTABLE
        MSA: 10 days
        the playbook prefers at least 31 days
      exclusivity: preferred
        Order Form: struck out
        MSA (overridden): "sole supplier"

    Partial counterproposal, which leaves ip_indemnity open:
      notice: 30 days
    `
  rules = book_of(
    [("notice", notice_rule), ("exclusivity", exclusivity_rule)],
    [("ignored_topics", `["invoicing"]`)],
  )
  deal = deal_of([
    [order_form([("ip_indemnity", struck), ("exclusivity", struck), ("invoicing", struck)])],
    [
      msa([
        ("notice", days(10)),
        ("ip_indemnity", unlimited),
        ("exclusivity", choice("sole supplier")),
      ]),
    ],
  ])
  expect run_tool("review", rules, deal) == CommandResult { exit_code: 3, stdout: expected + "\n" }
}

test "a deal that no counterproposal mends is referred, and its terms are still judged"
    with scenarios {
  book = `
    {"currency": "USD", "max_holidays": 1, "rules": {
      "deposit": {"preferred": {"cap": {
        "at_least": {"months_of_fees": 1}, "at_most": {"amount": 5000}}}},
      "breach_notice": {"preferred": {"period": {"at_most": {"hours": 72}}}}}}
    `
  agreement =
    msa([("deposit", amount("5000")), ("breach_notice", `{"period": {"business_days": 1}}`)])
  expected = `
    Verdict: refer to counsel

    For counsel:
      no counterproposal was found that meets the whole playbook

    Terms:
      deposit: NOT ACCEPTABLE
        MSA: USD 5,000.00
        the playbook prefers at least 1 month of fees (USD 10,000.00) and at most USD 5,000.00
      breach_notice: NOT ACCEPTABLE
        MSA: 1 business day (1 to 4 days)
        the playbook prefers at most 72 hours
    `
  expect run_tool("review", book, deal_of([[agreement]]))
    == CommandResult { exit_code: 3, stdout: expected + "\n" }
}
