// Which counterproposal is made where two are as near.

import server/scenarios
import ./main { run_tool }
import ./samples { amount, book_of, cap_rule, choice, days, deal_of, msa, notice_rule }

// Rules out a capped liability together with short notice, and names them in each order in turn.
fn book_with_tie(rules: [(Text, Text)]) -> Text {
  combination = each(
    `{"notice": "short", "liability_cap": "capped"}`,
    `{"liability_cap": "capped", "notice": "short"}`,
  )
  book_of(rules, [("never_together", "[{combination}]")])
}

test "a tie leaves the earlier rule's term alone, whatever it protects" with scenarios {
  ohio_rule = `
    {"preferred": {"one_of": ["Delaware"]}, "fallbacks": [
      {"name": "Ohio", "accepts": {"one_of": ["Ohio"]},
       "requires": {"notice": {"period": {"at_least": {"days": 30}}}}}]}
    `
  cap: (Text, Text) = ("liability_cap", cap_rule)
  notice: (Text, Text) = ("notice", notice_rule)
  (first, second, asked) =
    each((cap, notice, "notice: 31 days"), (notice, cap, "liability_cap: unlimited"))
  rules = book_with_tie([first, second, ("governing_law", ohio_rule)])
  agreement = msa([
    ("liability_cap", amount("600000")),
    ("notice", days(30)),
    ("governing_law", choice("Ohio")),
  ])
  found = run_tool("review", rules, deal_of([[agreement]]))
  expect found.exit_code == 1 and found.stdout.ends_with("\nCounterproposal:\n  {asked}\n")
}

test "where both terms change, a tie gives the earlier rule the nearer one" with scenarios {
  rules = book_with_tie([("notice", notice_rule), ("liability_cap", cap_rule)])
  deal = deal_of([[msa([("liability_cap", amount("100000")), ("notice", days(10))])]])
  found = run_tool("review", rules, deal)
  expect found.exit_code == 1
  expect found.stdout.ends_with(
    "\nCounterproposal:\n  notice: 30 days\n  liability_cap: unlimited\n"
  )
}
