// Forbidden combinations, where an earlier fallback hides the named one, or nearly does.

import server/scenarios { CommandResult }
import ./main { run_tool }
import ./samples {
  Edit, amount, choice, days, deal_of, edited, fixed_sum_book, months_of_fees, msa,
}

const slow_notice: (Text, Text) = ("breach_notice", days(5))

test "a combination applies where an earlier fallback hides the one that it names" with scenarios {
  expected = `
    Verdict: negotiate

    Terms:
      liability_cap: fallback "fixed sum"
        MSA: 6 months of fees (USD 250,000.00)
      breach_notice: fallback "slow"
        MSA: 5 days

    Not acceptable together:
      liability_cap at "one year" or worse, with breach_notice at "slow" or worse

    Counterproposal:
      breach_notice: 48 hours
    `
  deal = deal_of([[msa([("liability_cap", months_of_fees(6)), slow_notice])]], "500000")
  expect run_tool("review", fixed_sum_book, deal)
    == CommandResult { exit_code: 1, stdout: expected + "\n" }
}

test "an earlier fallback that asks for a cent more hides nothing" with scenarios {
  expected = `
    Verdict: sign

    Terms:
      liability_cap: fallback "fixed sum"
        MSA: USD 250,000.00
      breach_notice: fallback "slow"
        MSA: 5 days
    `
  agreement = msa([("liability_cap", amount("250000")), slow_notice])
  expect run_tool("review", fixed_sum_book, deal_of([[agreement]], "249999.99"))
    == CommandResult { exit_code: 0, stdout: expected + "\n" }
  expect run_tool("review", fixed_sum_book, deal_of([[agreement]], "250000")).exit_code == 1
}

const law_rule = `
  "governing_law": {"preferred": {"one_of": ["New York"]}, "fallbacks": [
    {"name": "their state", "accepts": {"one_of": ["Texas"]}}]}
  `

// These list 6 months of fees before 12, and add a rule for the governing law.
const misordered: List<Edit> = [
  ("fixed sum", "half a year"),
  (`{"amount": 250000}`, `{"months_of_fees": 6}`),
  (`{"days": 5}}}}]}`, `{"days": 5}}}}]}, ` + law_rule),
]

test "a counterproposal does better than a fallback that hides the named one" with scenarios {
  expected = `
    Verdict: negotiate

    Terms:
      liability_cap: fallback "half a year"
        MSA: 12 months of fees (USD 120,000.00)
      breach_notice: fallback "slow"
        MSA: 5 days
      governing_law: fallback "their state"
        MSA: "Texas"

    Not acceptable together:
      liability_cap at "one year" or worse, with breach_notice at "slow" or worse
      liability_cap at "one year" or worse, with governing_law at "their state" or worse

    Counterproposal:
      liability_cap: 24 months of fees (USD 240,000.00)
    `
  book_edits = misordered
    + [(`"slow"}]`, `"slow"}, {"liability_cap": "one year", "governing_law": "their state"}]`)]
  agreement =
    msa([("liability_cap", months_of_fees(12)), slow_notice, ("governing_law", choice("Texas"))])
  expect run_tool("review", edited(fixed_sum_book, book_edits), deal_of([[agreement]]))
    == CommandResult { exit_code: 1, stdout: expected + "\n" }
}

test "an earlier fallback that requires a further protection hides nothing" with scenarios {
  expected = `
    Verdict: sign

    Terms:
      liability_cap: fallback "half a year"
        MSA: 6 months of fees (USD 60,000.00)
      breach_notice: fallback "slow"
        MSA: 5 days
      governing_law: preferred
        MSA: "New York"
    `
  book_edits = misordered + [
    (`"half a year",`, `"half a year", "requires": {"governing_law": {"one_of": ["New York"]}},`),
  ]
  agreement =
    msa([("liability_cap", months_of_fees(6)), slow_notice, ("governing_law", choice("New York"))])
  expect run_tool("review", edited(fixed_sum_book, book_edits), deal_of([[agreement]]))
    == CommandResult { exit_code: 0, stdout: expected + "\n" }
}

test "a lower cap escapes a combination through a fallback that only partly overlaps"
    with scenarios {
  ranged: Edit = (`{"amount": 250000}`, `{"amount": 250000}, "at_most": {"amount": 400000}`)
  (months, exit_code) = each((6, 0), (12, 1))
  deal = deal_of([[msa([("liability_cap", months_of_fees(months)), slow_notice])]], "500000")
  expect run_tool("review", edited(fixed_sum_book, [ranged]), deal).exit_code == exit_code
}
