// What the command says of a playbook, a deal or a stance that has a mistake in it.

import json
import playbook { Stance }
import server/scenarios { CommandResult }
import ./main { run_tool }
import ./report
import ./samples {
  book_of, days, deal_of, edited, example_book, example_deal, fixed_sum_book, msa, object, struck,
}

test "bad input exits with 2, and gives no verdict" with scenarios {
  expect run_tool("review", deal: edited(example_deal, [(`["Order Form"], `, "")]))
    == CommandResult {
      exit_code: 2,
      stderr: "playbook: in the deal: precedence leaves out \"Order Form\"\n",
    }

  expect run_tool("review", edited(example_book, [(`: "capped", "breach`, `: "caped", "breach`)]))
    == CommandResult {
      exit_code: 2,
      stderr: "playbook: in the playbook: \"data_breach_cap\" has no fallback named \"caped\"\n",
    }
}

test "an error in a term names its topic, and its line if that isn't the first" with scenarios {
  misspelled = `
    {"currency": "USD", "annual_fees": 500000, "precedence": [["MSA"]], "documents": [
      {"name": "MSA", "kind": "main_agreement", "terms": {
        "liability_cap": {"cap": {"months_of_fes": 6}}}}]}
    `
  place = "playbook: in the deal: \"documents[0].terms.liability_cap.cap.months_of_fes"
  reason =
    "its name must be amount, months_of_fees, percent_of_fees, greater_of, lesser_of or unlimited"
  expect run_tool("review", deal: misspelled.replace("\n", " "))
    == CommandResult { exit_code: 2, stderr: "{place}\": {reason}\n" }
  expect run_tool("review", deal: misspelled)
    == CommandResult { exit_code: 2, stderr: "{place}, line 3\": {reason}\n" }
}

test "an error in a rule names its topic" with scenarios {
  expect run_tool("review", edited(fixed_sum_book, [(`"hours": 48`, `"hours": -1`)]))
    == CommandResult {
      exit_code: 2,
      stderr: `playbook: in the playbook: "rules.breach_notice.preferred.period.at_most.hours, `
        + "line 5\": must be 0 to 4294967295\n",
    }

  misspelled = `"name": "slow", "requires": {"liabilty_cap": {"absent": true}}`
  expect run_tool("review", edited(fixed_sum_book, [(`"name": "slow"`, misspelled)]))
    == CommandResult {
      exit_code: 2,
      stderr: `playbook: in the playbook: there's no rule for "liabilty_cap", which the fallback `
        + "\"slow\" of \"breach_notice\" requires\n",
    }
}

test "an error in a stance names its topic, even in a deal that isn't judged" with scenarios {
  book = book_of([("cure_period", `{"preferred": {"period": {"at_least": {"days": 30}}}}`)])
  deal = deal_of([[msa([("cure_period", days(10))])]], currency: "EUR")
  refused = run_tool("review", book, deal, `{"cure_period": {"period": {"at_most": {"dayz": 20}}}}`)
  expect refused.exit_code == 2 and refused.stdout.is_empty()
  expect refused.stderr.starts_with(`playbook: in the stance: "cure_period`)
}

// These have a space between any two tokens, so that each token can be replaced.
const spaced_term = `{ "cap" : { "greater_of" : [ { "amount" : 5 } , "unlimited" ] } }`

const spaced_rule = `
  { "preferred" : { "period" : { "at_least" : { "days" : 5 } } } , "red_line" : true ,
    "fallbacks" : [ { "name" : "first" , "accepts" : { "absent" : true } } ,
      { "name" : "second" , "accepts" : { "one_of" : [ "any" ] } ,
        "requires" : { "breach_notice" : { "cap" : { "at_most" : "unlimited" } } } } ] }
  `

// Lists the ways to replace one token with a likely mistake, and still have JSON.
fn mistakes_in(spaced: Str) -> List<Text> {
  tokens = spaced.words().map(word => "{word}")
  var texts = List<Text>()
  for at in 0..tokens.size {
    for mistake in [`"first"`, `"name"`, `"\ud800"`, "null", "false", "-1", "0.001", "[]"] {
      var changed = copy tokens
      changed[at] = mistake
      text = changed.join(" ")
      if json.find_error(text, false)?.cause != :not_json { texts.push(text) }
    }
  }

  texts
}

// Returns a topic as a file writes it, and as an error shows it.
fn each_topic() -> (Text, Text) {
  each(("audit", "audit"), (`pr\u00e9avis de fin`, "préavis de fin"))
}

// Some mistakes leave a file that can still be reviewed, so this counts those that don't.
fn expect_errors_to_name(topic: Str, results: [CommandResult], at_least: Int) {
  errors = results.filter(result => result.stdout.is_empty())
  expect errors.size >= at_least
  for error in errors {
    expect error.exit_code == 2 and error.stderr.count("\n") == 1
    expect error.stderr.contains(topic)
  }
}

test "any mistake in a term or a rule is one line that names its topic" with scenarios {
  (written, topic) = each_topic()
  var results = List<CommandResult>()
  for term in mistakes_in(spaced_term) {
    deal = deal_of([[msa([(written, term), ("breach_notice", days(5))])]])
    results.push(run_tool("review", fixed_sum_book, deal))
  }

  for rule in mistakes_in(spaced_rule) {
    book = edited(fixed_sum_book, [(`"rules": {`, "\"rules\": \{\"{written}\": {rule},")])
    results.push(run_tool("review", book))
  }

  expect_errors_to_name(topic, results, at_least: 100)
}

test "any mistake in a stance's entry is one line that names its topic" with scenarios {
  (written, topic) = each_topic()
  deal = deal_of([[msa([(written, struck)])]])
  limits = `{ "cap" : { "at_most" : { "amount" : 5 } } , "one_of" : [ "any" ] , "absent" : true }`
  results = (mistakes_in(`"firm"`) + mistakes_in(limits)).map(
    entry => run_tool("review", example_book, deal, object([(written, entry)]))
  )
  expect_errors_to_name(topic, results, at_least: 40)
}

test "a damaged deal is reviewed or refused" (position: u16, new_byte: u8?) {
  var damaged = copy example_deal.bytes
  at = Int(position) % damaged.size
  if new_byte is some(byte) { damaged[at] = byte } else { damaged.truncate(at) }

  rules = playbook.read_playbook(example_book)
  deal = playbook.read_deal(damaged) catch _ { return }
  expect report.write(rules, deal, Stance.free(), playbook.review(rules, deal))
    .starts_with("Verdict: ")
}
