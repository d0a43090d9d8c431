// The deal that `counter` prints, its exit code, and its line for counsel.

import playbook
import server/scenarios { CommandResult }
import ./main { nothing_proposed, run_tool }
import ./samples {
  Document, Edit, amendment, as_printed, book_of, choice, days, deal_of, edited, example_book,
  example_deal, exclusivity_rule, msa, notice_rule, order_form, struck,
}

test "a complete counterproposal passes the same review, and needs no other" with scenarios {
  proposed = run_tool("counter")
  expect proposed.exit_code == 0 and proposed.stderr.is_empty()
  expect run_tool("review", deal: proposed.stdout).exit_code == 0
  expect run_tool("counter", deal: proposed.stdout) == proposed
}

test "a partial or missing counterproposal exits with 3" with scenarios {
  partial = run_tool("counter", deal: edited(example_deal, [("invoicing", "audit")]))
  expect partial.exit_code == 3 and partial.stderr.contains("partial")
  expect not run_tool("review", deal: partial.stdout).stdout.contains("NOT ACCEPTABLE")

  expect run_tool("counter", deal: edited(example_deal, [("USD", "EUR")])) == nothing_proposed
}

test "a partial counterproposal leaves a dispute for counsel" with scenarios {
  deal = edited(example_deal, [
    (`["Order Form"], ["Security Schedule"]`, `["Order Form", "Security Schedule"]`),
    (`"invoicing": {"choice": "quarterly"}`, `"audit": "struck"`),
    (`{"breach_notice"`, `{"audit": {"choice": "yearly"}, "breach_notice"`),
  ])
  partial = run_tool("counter", deal: deal)
  expect partial.exit_code == 3

  // If the Order Form had come to prevail, the clause would be struck and the deal signed.
  again = run_tool("review", deal: partial.stdout)
  expect again.exit_code == 3
  expect again.stdout.contains(`(Order Form: struck out; Security Schedule: "yearly")`)
}

test "a partial counterproposal says only that, though it mends a red line" with scenarios {
  rules = book_of([("exclusivity", exclusivity_rule)])
  agreement =
    msa([("exclusivity", choice("sole supplier")), ("audit", each(struck, choice("yearly")))])
  mended = amendment("Counterproposal", [("exclusivity", struck)])
  expect run_tool("counter", rules, deal_of([[agreement]])) == CommandResult {
    exit_code: 3,
    stdout: as_printed(deal_of([[mended], [agreement]], "120000.00")),
    stderr: "playbook: the counterproposal is partial, so refer the rest to counsel\n",
  }
}

test "counter exits with 3, and prints no deal, if it has nothing to propose" with scenarios {
  // No breach notice is both at least 9 days and at most 5.
  impossible = example_book.replace(`"at_most": {`, `"at_least": {"days": 9}, "at_most": {`)
  expect run_tool("counter", impossible) == nothing_proposed
  expect run_tool("review", impossible).stdout
    .contains("For counsel:\n  no counterproposal was found that meets the whole playbook\n")

  deal = edited(example_deal, [
    (`{"percent_of_fees": 500}`, `"unlimited"`),
    (`"months": 1`, `"months": 2`),
    ("invoicing", "audit"),
  ])
  expect run_tool("counter", deal: deal) == nothing_proposed
}

test "a red line or a dispute still gets a counterproposal that can be signed" with scenarios {
  red_line: Edit = ("invoicing", "exclusivity")
  dispute: Edit = (`"], ["`, `", "`)
  (edits, reasons): (List<Edit>, Text) = each(
    ([red_line], `"exclusivity" is beyond a red line`),
    ([dispute], `"data_breach_cap" is disputed`),
    ([red_line, dispute], `"data_breach_cap" is disputed, "exclusivity" is beyond a red line`),
  )
  deal = edited(example_deal, edits)
  expect run_tool("review", deal: deal).exit_code == 3

  proposed = run_tool("counter", deal: deal)
  expect proposed.exit_code == 3
  expect proposed.stderr == "playbook: {reasons}, so refer the deal to counsel\n"
  expect run_tool("review", deal: proposed.stdout).exit_code == 0
}

// Expects counter to print the deal as amended with this term, and still to refer the topic.
fn expect_mended_and_referred(book_json: Str, deal_json: Str, topic: Str, term: playbook.Term) {
  amended = playbook.read_deal(deal_json).amended([playbook.Change { topic, term }])
  proposed = run_tool("counter", book_json, deal_json)
  expect proposed.exit_code == 3 and proposed.stdout == "{playbook.write_deal(amended)}\n"
  expect proposed.stderr.count("\n") == 1
  expect proposed.stderr.contains("counsel") and proposed.stderr.contains(topic)
}

test "counter mends a term that's beyond a red line, and still refers it" with scenarios {
  rules = book_of([("exclusivity", exclusivity_rule)])
  deal = deal_of([[msa([("exclusivity", choice("sole supplier"))])]])
  expect_mended_and_referred(rules, deal, "exclusivity", :struck)
}

test "counter settles a dispute, and still refers it" with scenarios {
  rules = book_of([("notice", notice_rule)])
  deal = deal_of([[msa([("notice", days(45))]), order_form([("notice", days(10))])]])
  expect_mended_and_referred(rules, deal, "notice", :period(:days(45)))
}

test "counter names every topic for counsel in one line, whatever its name" with scenarios {
  topics = List<Text>.filled_by(1000, number => "clause\\n{number}")
  rules = book_of(topics.map(topic => (topic, exclusivity_rule)))
  deal = deal_of([[msa(topics.map(topic => (topic, choice("yes"))))]])
  proposed = run_tool("counter", rules, deal)
  expect proposed.exit_code == 3 and proposed.stderr.count("\n") == 1
  for number in 0..topics.size {
    expect proposed.stderr.contains("\"clause\\x0a{number}\" is beyond a red line")
  }
}

test "a second counterproposal goes above the reply to the first" with scenarios {
  book = book_of([("notice", `{"preferred": {"period": {"at_least": {"days": 30}}}}`)])
  ranks: List<List<Document>> = [
    [amendment("Reply", [("notice", days(20))])],
    [amendment("Counterproposal", [("notice", days(30))])],
    [msa([("notice", days(10))])],
  ]
  second: List<List<Document>> = [[amendment("Counterproposal 2", [("notice", days(30))])]]
  expect run_tool("counter", book, deal_of(ranks))
    == CommandResult { exit_code: 0, stdout: as_printed(deal_of(second + ranks, "120000.00")) }
}
