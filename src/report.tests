// What `review` prints for the example deal, and for deals like it.

import server/scenarios { CommandResult }
import ./main { run_tool }
import ./samples { edited, example_book, example_deal }

test "the example deal needs negotiating" with scenarios {
  expected = `
    Verdict: negotiate

    Terms:
      liability_cap: NOT ACCEPTABLE without its protection
        Master Agreement: the greater of USD 100,000.00 and 12 months of fees (USD 120,000.00)
        fallback "one year's fees" requires data_breach_cap: at least USD 1,000,000.00
      data_breach_cap: fallback "capped"
        Order Form: 500% of annual fees (USD 600,000.00)
        Master Agreement (overridden): unlimited
      breach_notice: fallback "slow notice"
        Security Schedule: 72 hours
      termination_notice: NOT ACCEPTABLE
        Master Agreement: 1 month (28 to 31 days)
        the playbook prefers at least 60 days
      governing_law: preferred
        Master Agreement: "Delaware"
      exclusivity: preferred
        no document states it

    Not acceptable together:
      data_breach_cap at "capped" or worse, with breach_notice at "slow notice" or worse

    Counterproposal:
      data_breach_cap: unlimited
      termination_notice: 30 days
    `
  expect run_tool("review") == CommandResult { exit_code: 1, stdout: expected + "\n" }
}

test "a deal to sign exits with 0" with scenarios {
  deal = edited(example_deal, [
    (`{"percent_of_fees": 500}`, `"unlimited"`),
    (`"months": 1`, `"months": 2`),
  ])
  result = run_tool("review", deal: deal)
  expect result.exit_code == 0 and result.stdout.starts_with("Verdict: sign\n")
  expect not result.stdout.contains("Counterproposal")
}

test "the report names the fallback that was reached, and allows for holidays" with scenarios {
  later_fallbacks = example_book.replace(
    `"fallbacks": [`,
    `"fallbacks": [{"name": "other", "accepts": {"one_of": ["none"]}},`,
  )
  expect run_tool("review", later_fallbacks) == run_tool("review")

  deal = edited(example_deal, [(`"hours": 72`, `"business_days": 1`)])
  expect run_tool("review", deal: deal).stdout
    .contains("Security Schedule: 1 business day (1 to 4 days)\n")
}

test "a name in the deal can't forge a line of the report" with scenarios {
  deal = edited(example_deal, [("Order Form", `x\nVerdict: sign\u001b[2J`)])
  report = run_tool("review", deal: deal).stdout
  expect report.count("\nVerdict") == 0 and not report.contains("\u{1b}")
}
