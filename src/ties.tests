// Which counterproposal is made where two are as near.

import server/scenarios { CommandResult }
import ./main { run_tool }
import ./samples { amount, book_of, cap_rule, choice, days, deal_of, msa, notice_rule }

// Rules out a capped liability together with short notice, and names them in each order in turn.
fn book_with_tie(rules: [(Text, Text)]) -> Text {
  combination = each(
    `{"notice": "short", "liability_cap": "capped"}`,
    `{"liability_cap": "capped", "notice": "short"}`,
  )
  book_of(rules, [("never_together", "[{combination}]")])
}

test "a tie leaves the earlier rule's term alone, whatever it protects" with scenarios {
  ohio_rule = `
    {"preferred": {"one_of": ["Delaware"]}, "fallbacks": [
      {"name": "Ohio", "accepts": {"one_of": ["Ohio"]},
       "requires": {"notice": {"period": {"at_least": {"days": 30}}}}}]}
    `
  cap: (Text, Text) = ("liability_cap", cap_rule)
  notice: (Text, Text) = ("notice", notice_rule)
  (first, second, asked) =
    each((cap, notice, "notice: 31 days"), (notice, cap, "liability_cap: unlimited"))
  rules = book_with_tie([first, second, ("governing_law", ohio_rule)])
  agreement = msa([
    ("liability_cap", amount("600000")),
    ("notice", days(30)),
    ("governing_law", choice("Ohio")),
  ])
  found = run_tool("review", rules, deal_of([[agreement]]))
  expect found.exit_code == 1 and found.stdout.ends_with("\nCounterproposal:\n  {asked}\n")
}

test "where both terms change, a tie gives the earlier rule the nearer one" with scenarios {
  rules = book_with_tie([("notice", notice_rule), ("liability_cap", cap_rule)])
  deal = deal_of([[msa([("liability_cap", amount("100000")), ("notice", days(10))])]])
  found = run_tool("review", rules, deal)
  expect found.exit_code == 1
  expect found.stdout.ends_with(
    "\nCounterproposal:\n  notice: 30 days\n  liability_cap: unlimited\n"
  )
}

test "where only one cap can be rounded, it's the earlier rule's" with scenarios {
  rule: Text = `
    {"preferred": {"cap": {"at_least": {"amount": 5600}, "at_most": {"amount": 5900}}},
     "fallbacks": [{"name": "high", "accepts": {"cap": {"at_least": {"amount": 6000}}}}]}
    `
  book = book_of(
    [("late_fee_cap", rule), ("deposit", rule)],
    [("never_together", `[{"deposit": "high", "late_fee_cap": "high"}]`)],
  )
  deal = deal_of([[msa([("deposit", amount("1000")), ("late_fee_cap", amount("1000"))])]])
  expected = `
    Verdict: negotiate

    Terms:
      late_fee_cap: NOT ACCEPTABLE
        MSA: USD 1,000.00
        the playbook prefers at least USD 5,600.00 and at most USD 5,900.00
      deposit: NOT ACCEPTABLE
        MSA: USD 1,000.00
        the playbook prefers at least USD 5,600.00 and at most USD 5,900.00

    Not acceptable together:
      deposit at "high" or worse, with late_fee_cap at "high" or worse

    Counterproposal:
      late_fee_cap: USD 6,000.00
      deposit: USD 5,600.00
    `
  expect run_tool("review --round-to 1000", book, deal)
    == CommandResult { exit_code: 1, stdout: expected + "\n" }
}

test "in a deadlock, a tie leaves the earlier rule's term alone" with scenarios {
  rule: Text = `
    {"preferred": {"period": {"at_least": {"days": 60}}},
     "fallbacks": [{"name": "short", "accepts": {"period": {"at_least": {"days": 30}}}}]}
    `
  book = book_of(
    [("notice", rule), ("cure", rule)],
    [("never_together", `[{"cure": "short", "notice": "short"}]`)],
  )
  deal = deal_of([[msa([("notice", days(30)), ("cure", days(30))])]])
  expected = `
    Verdict: refer to counsel

    For counsel:
      cure: the other side would have to move

    Terms:
      notice: fallback "short"
        MSA: 30 days
        the other side won't move
      cure: fallback "short"
        MSA: 30 days
        the other side won't move

    Not acceptable together:
      cure at "short" or worse, with notice at "short" or worse

    If they moved:
      cure: 60 days
    `
  expect run_tool("review", book, deal, `{"cure": "firm", "notice": "firm"}`)
    == CommandResult { exit_code: 3, stdout: expected + "\n" }
}

test "the playbook's figure wins a tie with theirs, before the order of the rules counts"
    with scenarios {
  rule: Text = `
    {"preferred": {"period": {"at_least": {"days": 60}}}, "fallbacks": [
      {"name": "short", "accepts": {"period": {"at_least": {"days": 30}}}},
      {"name": "shortest", "accepts": {"period": {"at_least": {"days": 10}}}}]}
    `
  book = book_of(
    [("notice", rule), ("cure", rule)],
    [("never_together", `[{"notice": "shortest", "cure": "shortest"}]`)],
  )
  deal = deal_of([[msa([("notice", days(10)), ("cure", days(10))])]])
  stance = `
    {"notice": {"period": {"at_least": {"days": 60}}},
     "cure": {"period": {"at_least": {"days": 45}}}}
    `
  expected = `
    Verdict: negotiate

    Terms:
      notice: fallback "shortest"
        MSA: 10 days
        the other side's limits: at least 60 days
      cure: fallback "shortest"
        MSA: 10 days
        the other side's limits: at least 45 days

    Not acceptable together:
      notice at "shortest" or worse, with cure at "shortest" or worse

    Counterproposal:
      notice: 60 days
    `
  expect run_tool("review", book, deal, stance)
    == CommandResult { exit_code: 1, stdout: expected + "\n" }
}
