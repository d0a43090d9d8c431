// These tests run the real main on a simulated machine.
import io
import server/scenarios { CommandResult, run_command }

const book: [u8] = embed "../examples/playbook.json"
const example_deal: [u8] = embed "../examples/deal.json"

fn with_tool(scene: fn()) {
  scenarios.run(main, autostart: false, files: [("book", text_of(book))], scene)
}

fn text_of(file: [u8]) -> Text { file.utf8() else panic("the examples are text") }

// Runs a command on the example deal, after these replacements in its JSON.
fn run_on(command: Str, edits: [(Text, Text)]) -> CommandResult {
  var deal = text_of(example_deal)
  for (from, to) in edits {
    expect deal.contains(from)
    deal = deal.replace(from, to)
  }

  run_command("{command} book -", input: deal)
}

test "the example deal needs negotiating" with scenarios {
  expected = `
    Verdict: negotiate

    Terms:
      liability_cap: NOT ACCEPTABLE without its protection
        Master Agreement: the greater of USD 100,000.00 and 12 months of fees (USD 120,000.00)
        fallback "one year's fees" requires data_breach_cap: at least USD 1,000,000.00
      data_breach_cap: fallback "capped"
        Order Form: 500% of annual fees (USD 600,000.00)
        Master Agreement (overridden): unlimited
      breach_notice: fallback "slow notice"
        Security Schedule: 72 hours
      termination_notice: NOT ACCEPTABLE
        Master Agreement: 1 month (28 to 31 days)
        the playbook prefers at least 60 days
      governing_law: preferred
        Master Agreement: "Delaware"
      exclusivity: preferred
        no document states it

    Not acceptable together:
      data_breach_cap at "capped" or worse, with breach_notice at "slow notice" or worse

    Counterproposal:
      data_breach_cap: unlimited
      termination_notice: 30 days
    `
  with_tool(() => {
    expect run_on("review", []) == CommandResult { exit_code: 1, stdout: expected + "\n" }
  })
}

test "a deal to sign exits with 0" with scenarios {
  with_tool(() => {
    result = run_on("review", [
      (`{"percent_of_fees": 500}`, `"unlimited"`),
      (`"months": 1`, `"months": 2`),
    ])
    expect result.exit_code == 0 and result.stdout.starts_with("Verdict: sign\n")
    expect not result.stdout.contains("Counterproposal")
  })
}

test "a referral exits with 3, and says why" with scenarios {
  with_tool(() => {
    expect run_on("review", [("USD", "EUR")]) == CommandResult {
      exit_code: 3,
      stdout: "Verdict: refer to counsel\n\nFor counsel:\n  the deal is in EUR, and the playbook is in USD\n",
    }

    uncovered = run_on("review", [("invoicing", "audit")]).stdout
    expect uncovered.contains(`audit: the playbook has no rule for it (Order Form: "quarterly")`)
    expect uncovered.contains("Partial counterproposal, which leaves audit open:\n")

    expect run_on("review", [("invoicing", "exclusivity")]).stdout
      .contains("exclusivity: beyond a red line")
    expect run_on("review", [(`"], ["`, `", "`)]).stdout
      .contains("data_breach_cap: documents of equal rank disagree")
  })
}

test "a complete counterproposal passes the same review, and needs no other" with scenarios {
  with_tool(() => {
    proposed = run_on("counter", [])
    expect proposed.exit_code == 0 and proposed.stderr.is_empty()
    expect run_command("review book -", input: proposed.stdout).exit_code == 0
    expect run_command("counter book -", input: proposed.stdout) == proposed
  })
}

test "a partial or missing counterproposal exits with 3" with scenarios {
  with_tool(() => {
    partial = run_on("counter", [("invoicing", "audit")])
    expect partial.exit_code == 3 and partial.stderr.contains("partial")
    expect not run_command("review book -", input: partial.stdout).stdout.contains("NOT ACCEPTABLE")

    expect run_on("counter", [("USD", "EUR")]) == CommandResult {
      exit_code: 3,
      stderr: "playbook: there's no counterproposal, so refer the deal to counsel\n",
    }
  })
}

test "a red line or a dispute still gets a counterproposal that can be signed" with scenarios {
  edits: List<(Text, Text)> = [each(("invoicing", "exclusivity"), (`"], ["`, `", "`))]
  with_tool(() => {
    expect run_on("review", edits).exit_code == 3

    proposed = run_on("counter", edits)
    expect proposed.exit_code == 0 and proposed.stderr.is_empty()
    expect run_command("review book -", input: proposed.stdout).exit_code == 0
  })
}

test "a partial counterproposal leaves a dispute for counsel" with scenarios {
  with_tool(() => {
    partial = run_on("counter", [
      (`["Order Form"], ["Security Schedule"]`, `["Order Form", "Security Schedule"]`),
      (`"invoicing": {"choice": "quarterly"}`, `"audit": "struck"`),
      (`{"breach_notice"`, `{"audit": {"choice": "yearly"}, "breach_notice"`),
    ])
    expect partial.exit_code == 3

    // If the Order Form had come to prevail, the clause would be struck and the deal signed.
    again = run_command("review book -", input: partial.stdout)
    expect again.exit_code == 3
    expect again.stdout.contains(`(Order Form: struck out; Security Schedule: "yearly")`)
  })
}

// Runs a command on the example deal, with this playbook.
fn run_with(command: Str, playbook_json: Str) -> CommandResult {
  io.save("other", playbook_json)
  run_command("{command} other -", input: example_deal)
}

test "counter exits with 3, and prints no deal, if it has nothing to propose" with scenarios {
  with_tool(() => {
    refusal = CommandResult {
      exit_code: 3,
      stderr: "playbook: there's no counterproposal, so refer the deal to counsel\n",
    }

    // No breach notice is both at least 9 days and at most 5.
    impossible = text_of(book).replace(`"at_most": {`, `"at_least": {"days": 9}, "at_most": {`)
    expect run_with("counter", impossible) == refusal
    expect run_with("review", impossible).stdout
      .contains("For counsel:\n  no counterproposal was found that meets the whole playbook\n")

    expect run_on("counter", [
      (`{"percent_of_fees": 500}`, `"unlimited"`),
      (`"months": 1`, `"months": 2`),
      ("invoicing", "audit"),
    ]) == refusal
  })
}

test "the report names the fallback that was reached, and allows for holidays" with scenarios {
  later_fallbacks = text_of(book)
    .replace(`"fallbacks": [`, `"fallbacks": [{"name": "other", "accepts": {"one_of": ["none"]}},`)
  with_tool(() => {
    expect run_with("review", later_fallbacks) == run_on("review", [])
    expect run_on("review", [(`"hours": 72`, `"business_days": 1`)]).stdout
      .contains("Security Schedule: 1 business day (1 to 4 days)\n")
  })
}

test "a name in the deal can't forge a line of the report" with scenarios {
  with_tool(() => {
    report = run_on("review", [("Order Form", `x\nVerdict: sign\u001b[2J`)]).stdout
    expect report.count("\nVerdict") == 0 and not report.contains("\u{1b}")
  })
}

test "bad input exits with 2, and gives no verdict" with scenarios {
  with_tool(() => {
    expect run_on("review", [(`["Order Form"], `, "")]) == CommandResult {
      exit_code: 2,
      stderr: "playbook: in the deal: precedence leaves out \"Order Form\"\n",
    }

    expect run_with("review", text_of(book).replace(`: "capped", "breach`, `: "caped", "breach`))
      == CommandResult {
        exit_code: 2,
        stderr: "playbook: in the playbook: \"data_breach_cap\" has no fallback named \"caped\"\n",
      }

    expect run_command("review missing -")
      == CommandResult { exit_code: 2, stderr: "playbook: \"missing\": no such file or folder\n" }
    expect run_command("review book").exit_code == 2
  })
}

test "a damaged deal is reviewed or refused" (position: u16, new_byte: u8?) {
  var damaged = copy example_deal
  at = Int(position) % damaged.size
  if new_byte is some(byte) { damaged[at] = byte } else { damaged.truncate(at) }

  rules = playbook.read_playbook(book)
  deal = playbook.read_deal(damaged) catch _ { return }
  expect report.write(rules, deal, playbook.review(rules, deal)).starts_with("Verdict: ")
}
