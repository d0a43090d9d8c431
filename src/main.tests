// These tests run the real main on a simulated machine.
import io
import server/scenarios { CommandResult, run_command }
import ./samples {
  book_of, cap_rule, edited, example_book, example_deal, exclusivity_rule, notice_rule,
}

// Runs a command, with any options, on a new machine that has this playbook. The deal is its
// standard input.
pub fn run_tool(
  command: Str,
  book: Str = example_book,
  deal: Str = example_deal,
  stance: Str? = none,
) -> CommandResult {
  var result = CommandResult { exit_code: 0 }
  scenarios.run(main, autostart: false, files: [("book", book)], () => {
    (name, options) = command.cut(' ')
    var arguments = "{name} book - {options else ""}"
    if stance is some(entries) {
      io.save("stance", entries)
      arguments += " --stance stance"
    }

    result = run_command(arguments, input: deal)
  })

  result
}

fn with_tool(scene: fn()) {
  scenarios.run(main, autostart: false, files: [("book", example_book)], scene)
}

// Runs a command on the example deal, after these replacements in its JSON.
fn run_on(command: Str, edits: [(Text, Text)]) -> CommandResult {
  run_command("{command} book -", input: edited(example_deal, edits))
}

test "the example deal needs negotiating" with scenarios {
  expected = `
    Verdict: negotiate

    Terms:
      liability_cap: NOT ACCEPTABLE without its protection
        Master Agreement: the greater of USD 100,000.00 and 12 months of fees (USD 120,000.00)
        fallback "one year's fees" requires data_breach_cap: at least USD 1,000,000.00
      data_breach_cap: fallback "capped"
        Order Form: 500% of annual fees (USD 600,000.00)
        Master Agreement (overridden): unlimited
      breach_notice: fallback "slow notice"
        Security Schedule: 72 hours
      termination_notice: NOT ACCEPTABLE
        Master Agreement: 1 month (28 to 31 days)
        the playbook prefers at least 60 days
      governing_law: preferred
        Master Agreement: "Delaware"
      exclusivity: preferred
        no document states it

    Not acceptable together:
      data_breach_cap at "capped" or worse, with breach_notice at "slow notice" or worse

    Counterproposal:
      data_breach_cap: unlimited
      termination_notice: 30 days
    `
  with_tool(() => {
    expect run_on("review", []) == CommandResult { exit_code: 1, stdout: expected + "\n" }
  })
}

test "a deal to sign exits with 0" with scenarios {
  with_tool(() => {
    result = run_on("review", [
      (`{"percent_of_fees": 500}`, `"unlimited"`),
      (`"months": 1`, `"months": 2`),
    ])
    expect result.exit_code == 0 and result.stdout.starts_with("Verdict: sign\n")
    expect not result.stdout.contains("Counterproposal")
  })
}

test "a complete counterproposal passes the same review, and needs no other" with scenarios {
  with_tool(() => {
    proposed = run_on("counter", [])
    expect proposed.exit_code == 0 and proposed.stderr.is_empty()
    expect run_command("review book -", input: proposed.stdout).exit_code == 0
    expect run_command("counter book -", input: proposed.stdout) == proposed
  })
}

test "a partial or missing counterproposal exits with 3" with scenarios {
  with_tool(() => {
    partial = run_on("counter", [("invoicing", "audit")])
    expect partial.exit_code == 3 and partial.stderr.contains("partial")
    expect not run_command("review book -", input: partial.stdout).stdout.contains("NOT ACCEPTABLE")

    expect run_on("counter", [("USD", "EUR")]) == CommandResult {
      exit_code: 3,
      stderr: "playbook: there's no counterproposal, so refer the deal to counsel\n",
    }
  })
}

test "a red line or a dispute still gets a counterproposal that can be signed" with scenarios {
  red_line: (Text, Text) = ("invoicing", "exclusivity")
  dispute: (Text, Text) = (`"], ["`, `", "`)
  (edits, reasons): (List<(Text, Text)>, Text) = each(
    ([red_line], `"exclusivity" is beyond a red line`),
    ([dispute], `"data_breach_cap" is disputed`),
    ([red_line, dispute], `"data_breach_cap" is disputed, "exclusivity" is beyond a red line`),
  )
  with_tool(() => {
    expect run_on("review", edits).exit_code == 3

    proposed = run_on("counter", edits)
    expect proposed.exit_code == 3
    expect proposed.stderr == "playbook: {reasons}, so refer the deal to counsel\n"
    expect run_command("review book -", input: proposed.stdout).exit_code == 0
  })
}

test "a partial counterproposal leaves a dispute for counsel" with scenarios {
  with_tool(() => {
    partial = run_on("counter", [
      (`["Order Form"], ["Security Schedule"]`, `["Order Form", "Security Schedule"]`),
      (`"invoicing": {"choice": "quarterly"}`, `"audit": "struck"`),
      (`{"breach_notice"`, `{"audit": {"choice": "yearly"}, "breach_notice"`),
    ])
    expect partial.exit_code == 3

    // If the Order Form had come to prevail, the clause would be struck and the deal signed.
    again = run_command("review book -", input: partial.stdout)
    expect again.exit_code == 3
    expect again.stdout.contains(`(Order Form: struck out; Security Schedule: "yearly")`)
  })
}

// Runs a command on the example deal, with this playbook.
fn run_with(command: Str, playbook_json: Str) -> CommandResult {
  io.save("other", playbook_json)
  run_command("{command} other -", input: example_deal)
}

test "counter exits with 3, and prints no deal, if it has nothing to propose" with scenarios {
  with_tool(() => {
    refusal = CommandResult {
      exit_code: 3,
      stderr: "playbook: there's no counterproposal, so refer the deal to counsel\n",
    }

    // No breach notice is both at least 9 days and at most 5.
    impossible = example_book.replace(`"at_most": {`, `"at_least": {"days": 9}, "at_most": {`)
    expect run_with("counter", impossible) == refusal
    expect run_with("review", impossible).stdout
      .contains("For counsel:\n  no counterproposal was found that meets the whole playbook\n")

    expect run_on("counter", [
      (`{"percent_of_fees": 500}`, `"unlimited"`),
      (`"months": 1`, `"months": 2`),
      ("invoicing", "audit"),
    ]) == refusal
  })
}

test "the report names the fallback that was reached, and allows for holidays" with scenarios {
  later_fallbacks = example_book.replace(
    `"fallbacks": [`,
    `"fallbacks": [{"name": "other", "accepts": {"one_of": ["none"]}},`,
  )
  with_tool(() => {
    expect run_with("review", later_fallbacks) == run_on("review", [])
    expect run_on("review", [(`"hours": 72`, `"business_days": 1`)]).stdout
      .contains("Security Schedule: 1 business day (1 to 4 days)\n")
  })
}

test "a name in the deal can't forge a line of the report" with scenarios {
  with_tool(() => {
    report = run_on("review", [("Order Form", `x\nVerdict: sign\u001b[2J`)]).stdout
    expect report.count("\nVerdict") == 0 and not report.contains("\u{1b}")
  })
}

// A deal that has only a main agreement, with these terms.
fn master_with(terms: Str, annual_fees: Int = 120_000) -> Text {
  template = `
    {"currency": "USD", "annual_fees": FEES, "precedence": [["Master"]], "documents": [
      {"name": "Master", "kind": "main_agreement", "terms": TERMS}]}
    `
  edited(template, [("FEES", "{annual_fees}"), ("TERMS", "{terms}")])
}

// Runs a command with its options, on this playbook and this deal.
fn run_files(command: Str, book_json: Str, deal_json: Str) -> CommandResult {
  io.save("other", book_json)
  run_command("{command} other -", input: deal_json)
}

// A deal that has an order form over its main agreement, with these terms in each.
fn order_over_master(order_terms: Str, master_terms: Str) -> Text {
  template = `
    {"currency": "USD", "annual_fees": 120000,
     "precedence": [["Order Form"], ["Master Agreement"]], "documents": [
      {"name": "Master Agreement", "kind": "main_agreement", "terms": MASTER},
      {"name": "Order Form", "kind": "order_form", "terms": ORDER}]}
    `
  edited(template, [("MASTER", "{master_terms}"), ("ORDER", "{order_terms}")])
}

test "an option that's given twice is one line that names it" with scenarios {
  command = each("review", "counter")
  (name, options) = each(
    ("--stance", "--stance first --stance second"),
    ("--stance", "--stance=first --round-to 1000 --stance first"),
    ("--round-to", "--round-to 1000 --round-to 1000"),
    ("--round-to", "--round-to=10 --stance first --round-to=1000"),
  )
  with_tool(() => {
    io.save("first", `{"data_breach_cap": "firm"}`)
    io.save("second", `{"breach_notice": "firm"}`)
    refused = run_command("{command} book - {options}", input: example_deal)
    expect refused.exit_code == 2 and refused.stdout.is_empty()
    expect refused.stderr.count("\n") == 1 and refused.stderr.contains(name)
  })
}

// Expects counter to print the deal as amended with this term, and still to refer the topic.
fn expect_mended_and_referred(book_json: Str, deal_json: Str, topic: Str, term: playbook.Term) {
  amended = playbook.read_deal(deal_json).amended([playbook.Change { topic, term }])
  proposed = run_files("counter", book_json, deal_json)
  expect proposed.exit_code == 3 and proposed.stdout == "{playbook.write_deal(amended)}\n"
  expect proposed.stderr.count("\n") == 1
  expect proposed.stderr.contains("counsel") and proposed.stderr.contains(topic)
}

test "counter mends a term that's beyond a red line, and still refers it" with scenarios {
  rules = book_of([("exclusivity", exclusivity_rule)])
  deal = master_with(`{"exclusivity": {"choice": "sole supplier"}}`)
  with_tool(() => expect_mended_and_referred(rules, deal, "exclusivity", :struck))
}

test "counter settles a dispute, and still refers it" with scenarios {
  rules = book_of([("notice", notice_rule)])
  ranked = order_over_master(
    `{"notice": {"period": {"days": 10}}}`,
    `{"notice": {"period": {"days": 45}}}`,
  )
  deal =
    edited(ranked, [(`"Order Form"], ["Master Agreement"`, `"Master Agreement", "Order Form"`)])
  with_tool(() => expect_mended_and_referred(rules, deal, "notice", :period(:days(45))))
}

test "counter names every topic for counsel in one line, whatever its name" with scenarios {
  topics = List<Text>.filled_by(1000, number => "clause\\n{number}")
  rules = book_of(topics.map(topic => (topic, exclusivity_rule)))
  terms = topics.map(topic => "\"{topic}\": \{\"choice\": \"yes\"}").join(", ")
  with_tool(() => {
    proposed = run_files("counter", rules, master_with("\{{terms}}"))
    expect proposed.exit_code == 3 and proposed.stderr.count("\n") == 1
    for number in 0..topics.size {
      expect proposed.stderr.contains("\"clause\\x0a{number}\" is beyond a red line")
    }
  })
}

test "a partial counterproposal says only that, though it mends a red line" with scenarios {
  rules = book_of([("exclusivity", exclusivity_rule)])
  deal = master_with(`{"exclusivity": {"choice": "sole supplier"}, "audit": "struck"}`)
  with_tool(() => {
    proposed = run_files("counter", rules, deal)
    expect proposed.exit_code == 3
    expect proposed.stderr
      == "playbook: the counterproposal is partial, so refer the rest to counsel\n"
  })
}

// Rules out a capped liability together with short notice, and names them in each order in turn.
fn book_with_tie(rules: [(Text, Text)]) -> Text {
  combination = each(
    `{"notice": "short", "liability_cap": "capped"}`,
    `{"liability_cap": "capped", "notice": "short"}`,
  )
  book_of(rules, [("never_together", "[{combination}]")])
}

test "a tie leaves the earlier rule's term alone, whatever it protects" with scenarios {
  ohio_rule = `
    {"preferred": {"one_of": ["Delaware"]}, "fallbacks": [
      {"name": "Ohio", "accepts": {"one_of": ["Ohio"]},
       "requires": {"notice": {"period": {"at_least": {"days": 30}}}}}]}
    `
  cap: (Text, Text) = ("liability_cap", cap_rule)
  notice: (Text, Text) = ("notice", notice_rule)
  (first, second, asked) =
    each((cap, notice, "notice: 31 days"), (notice, cap, "liability_cap: unlimited"))
  rules = book_with_tie([first, second, ("governing_law", ohio_rule)])
  terms = `
    {"liability_cap": {"cap": {"amount": 600000}}, "notice": {"period": {"days": 30}},
     "governing_law": {"choice": "Ohio"}}
    `
  with_tool(() => {
    found = run_files("review", rules, master_with(terms))
    expect found.exit_code == 1 and found.stdout.ends_with("\nCounterproposal:\n  {asked}\n")
  })
}

test "where both terms change, a tie gives the earlier rule the nearer one" with scenarios {
  rules = book_with_tie([("notice", notice_rule), ("liability_cap", cap_rule)])
  deal = master_with(
    `{"liability_cap": {"cap": {"amount": 100000}}, "notice": {"period": {"days": 10}}}`
  )
  with_tool(() => {
    found = run_files("review", rules, deal)
    expect found.exit_code == 1
    expect found.stdout.ends_with(
      "\nCounterproposal:\n  notice: 30 days\n  liability_cap: unlimited\n"
    )
  })
}

test "a missing file or operand exits with 2" with scenarios {
  scenarios.run(main, autostart: false, files: [("book", example_book)], () => {
    expect run_command("review missing -")
      == CommandResult { exit_code: 2, stderr: "playbook: \"missing\": no such file or folder\n" }
    expect run_command("review book").exit_code == 2
  })
}
