// Runs the real main on a simulated machine. The tests here are of the command line itself. Each
// other subject has a file of its own, which uses `run_tool` and samples.tests.

import io
import server/scenarios { CommandResult, run_command }
import ./samples { example_book, example_deal }

// Runs a command, with any options, on a new machine that has this playbook. The deal is its
// standard input.
pub fn run_tool(
  command: Str,
  book: Str = example_book,
  deal: Str = example_deal,
  stance: Str? = none,
) -> CommandResult {
  var result = CommandResult { exit_code: 0 }
  scenarios.run(main, autostart: false, files: [("book", book)], () => {
    (name, options) = command.cut(' ')
    var arguments = "{name} book - {options else ""}"
    if stance is some(entries) {
      io.save("stance", entries)
      arguments += " --stance stance"
    }

    result = run_command(arguments, input: deal)
  })

  result
}

// What `counter` gives if it has no deal to print.
pub const nothing_proposed = CommandResult {
  exit_code: 3,
  stderr: "playbook: there's no counterproposal, so refer the deal to counsel\n",
}

test "an option that's given twice is one line that names it" with scenarios {
  command = each("review", "counter")
  (name, options) = each(
    ("--stance", "--stance first --stance second"),
    ("--stance", "--stance=first --round-to 1000 --stance first"),
    ("--round-to", "--round-to 1000 --round-to 1000"),
    ("--round-to", "--round-to=10 --stance first --round-to=1000"),
  )
  scenarios.run(main, autostart: false, files: [("book", example_book)], () => {
    io.save("first", `{"data_breach_cap": "firm"}`)
    io.save("second", `{"breach_notice": "firm"}`)
    refused = run_command("{command} book - {options}", input: example_deal)
    expect refused.exit_code == 2 and refused.stdout.is_empty()
    expect refused.stderr.count("\n") == 1 and refused.stderr.contains(name)
  })
}

test "a missing file or operand exits with 2" with scenarios {
  scenarios.run(main, autostart: false, files: [("book", example_book)], () => {
    for operands in ["missing -", "book missing", "book - --stance missing"] {
      expect run_command("review {operands}", input: example_deal)
        == CommandResult { exit_code: 2, stderr: "playbook: \"missing\": no such file or folder\n" }
    }

    expect run_command("review book").exit_code == 2
  })
}
