// The command, which reads a playbook and a deal, and prints what the library makes of them.

import cli
import io
import json
import playbook { Deal, Playbook, Referral, RoundTo, Stance, Verdict }
import system
import ./report

// Checks a proposed contract against a client's playbook. Exits with 0 to sign, 1 to negotiate, 3
// to refer to counsel, and 2 for an error.
type Command =
  | review(Inputs)  // print the verdict, its reasons and the counterproposal
  // print the deal with the counterproposal added, and exit with 0 unless it's for counsel
  | counter(Inputs)

data Inputs {
  playbook: cli.File,
  deal: cli.FileOrDash,
  stance: cli.File?,   // what the other side will agree to
  round_to: RoundTo?,  // ask for caps in multiples of N
}

Command is cli.Cli

Inputs is cli.Cli {
  playbook as "PLAYBOOK", deal as "DEAL", stance as "--stance FILE", round_to as "--round-to N"
}

type Failure { message: Text }

const failure_code: u8 = 2

table exit_code(verdict: Verdict) -> u8 {
  :sign      => 0
  :negotiate => 1
  :refer     => 3
}

// A json.Error's own text is meant for a log, so it has a * in place of each topic. This gives the
// whole path, with its escapes decoded, and keeps the line that may follow the logged one.
fn explain(error: json.Error) -> Text {
  var path = json.unquote("\"{error.path}\"") else error.path
  if error.logged_path().cut(',') is (_, some(line)) { path += ",{line}" }
  json.Error { ..error, path }.public_message()
}

fn load(inputs: Inputs) -> (Playbook, Deal, Stance) {
  book_json = io.read(inputs.playbook.path()) catch e { fail Failure { message: "{e}" } }
  book = playbook.read_playbook(book_json) catch e {
    reason = if e is json.Error(error) { explain(error) } else { "{e}" }
    fail Failure { message: "in the playbook: {reason}" }
  }

  deal_json = io.reader_or_stdin(inputs.deal.path()).read_all() catch e {
    fail Failure { message: "{e}" }
  }

  deal = playbook.read_deal(deal_json) catch e {
    reason = if e is json.Error(error) { explain(error) } else { "{e}" }
    fail Failure { message: "in the deal: {reason}" }
  }

  stance_file = inputs.stance else return (book, deal, Stance.free())
  stance_json = io.read(stance_file.path()) catch e { fail Failure { message: "{e}" } }
  stance = playbook.read_stance(stance_json, book, deal) catch e {
    reason = if e is json.Error(error) { explain(error) } else { "{e}" }
    fail Failure { message: "in the stance: {reason}" }
  }

  (book, deal, stance)
}

fn print(text: Str) {
  io.write_stdout(text) catch e { fail Failure { message: "the output is incomplete: {e}" } }
}

fn print_review(inputs: Inputs) -> u8 {
  (book, deal, stance) = load(inputs)
  review = playbook.review(book, deal, stance, inputs.round_to)
  print(report.write(book, deal, stance, review))
  exit_code(review.verdict)
}

fn print_counter(inputs: Inputs) -> u8 {
  (book, deal, stance) = load(inputs)
  review = playbook.review(book, deal, stance, inputs.round_to)
  if review.counterproposal is none and review.verdict is :refer {
    return io.report(
      exit_code(:refer),
      "playbook: there's no counterproposal, so refer the deal to counsel",
    )
  }

  proposed = if review.counterproposal is some(proposal) {
    deal.amended(proposal.changes)
  } else {
    deal
  }

  written = playbook.write_deal(proposed) catch _ {
    fail Failure { message: "a cap is nested too deeply to write" }
  }

  print("{written}\n")

  if review.counterproposal is some(proposal) and not proposal.is_complete() {
    return io.report(
      exit_code(:refer),
      "playbook: the counterproposal is partial, so refer the rest to counsel",
    )
  }

  if review.verdict is not :refer { return exit_code(:sign) }

  reasons = review.assessment.referrals.filter_map(referral => mended_reason(referral)).join(", ")
  io.report(
    exit_code(:refer),
    "playbook: {system.unquoted_line(reasons)}, so refer the deal to counsel",
  )
}

// Only these referrals come with a complete counterproposal.
fn mended_reason(referral: Referral) -> Text? {
  match referral {
    :red_line(topic) => "\"{topic}\" is beyond a red line"
    :disputed(topic) => "\"{topic}\" is disputed"
    else => none
  }
}

fn run(command: Command) -> u8 {
  // Whichever command I run, it tells me to see counsel exactly when the review does.
  claim if succeeds {
    last playbook.review returned found and (result == 3) == (found.verdict is :refer)
  }

  match command {
    :review(inputs) => print_review(inputs)
    :counter(inputs) => print_counter(inputs)
  }
}

fn main() -> u8 {
  command = cli.read<Command>("playbook", reject_repeats: true) catch e { return cli.report(e) }
  run(command) catch e {
    io.report(failure_code, "playbook: {system.unquoted_line(e.message)}")
  }
}
