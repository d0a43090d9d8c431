// The command, which reads a playbook and a deal, and prints what the library makes of them.

import cli
import io
import json
import playbook {
  Deal, DealError, Playbook, PlaybookError, Referral, Review, RoundTo, Stance, StanceError, Verdict,
}
import system
import ./report

// Checks a proposed contract against a client's playbook. Exits with 0 to sign, 1 to negotiate, 3
// to refer to counsel, and 2 for an error.
type Command =
  | review(Inputs)  // print the verdict, its reasons and the counterproposal
  // print the deal with the counterproposal added, and exit with 0 unless it's for counsel
  | counter(Inputs)

data Inputs {
  playbook: cli.File,
  deal: cli.FileOrDash,
  stance: cli.File?,   // what the other side will agree to
  round_to: RoundTo?,  // ask for caps in multiples of N
}

Command is cli.Cli

Inputs is cli.Cli {
  playbook as "PLAYBOOK", deal as "DEAL", stance as "--stance FILE", round_to as "--round-to N"
}

type Failure { message: Text }

const success_code: u8 = 0
const failure_code: u8 = 2

table exit_code(verdict: Verdict) -> u8 {
  :sign      => 0
  :negotiate => 1
  :refer     => 3
}

// A json.Error's own text is meant for a log, so it has a * in place of each topic. This gives the
// whole path, with its escapes decoded, and keeps the line that may follow the logged one.
fn explain(error: json.Error) -> Text {
  var path = json.unquote("\"{error.path}\"") else error.path
  if error.logged_path().cut(',') is (_, some(line)) { path += ",{line}" }
  json.Error { ..error, path }.public_message()
}

// `read` reads and parses one file. If it fails, the message says which file, and what's wrong.
fn read_file<T>(
  role: Str,
  read: fn() -> T fails io.Error | json.Error | PlaybookError | DealError | StanceError,
) -> T {
  read() catch e {
    message = match e {
      io.Error(error) => "{error}"
      json.Error(error) => "in the {role}: {explain(error)}"
      else => "in the {role}: {e}"
    }

    fail Failure { message }
  }
}

fn load(inputs: Inputs) -> (Playbook, Deal, Stance) {
  book = read_file("playbook", () => playbook.read_playbook(io.read(inputs.playbook.path())))
  deal =
    read_file("deal", () => playbook.read_deal(io.reader_or_stdin(inputs.deal.path()).read_all()))
  file = inputs.stance else return (book, deal, Stance.free())
  stance = read_file("stance", () => playbook.read_stance(io.read(file.path()), book, deal))
  (book, deal, stance)
}

fn print(text: Str) {
  io.write_stdout(text) catch e { fail Failure { message: "the output is incomplete: {e}" } }
}

fn print_review(inputs: Inputs) -> u8 {
  (book, deal, stance) = load(inputs)
  review = playbook.review(book, deal, stance, inputs.round_to)
  print(report.write(book, deal, stance, review))
  exit_code(review.verdict)
}

fn print_counter(inputs: Inputs) -> u8 {
  (book, deal, stance) = load(inputs)
  review = playbook.review(book, deal, stance, inputs.round_to)
  if review.counterproposal is some(proposal) {
    print_deal(deal.amended(proposal.changes))
  } else if review.verdict is :sign {
    print_deal(deal)
  }

  if review.verdict is not :refer { return success_code }
  io.report(exit_code(:refer), "playbook: {system.unquoted_line(why_referred(review))}")
}

fn print_deal(deal: Deal) {
  written = playbook.write_deal(deal) catch _ {
    fail Failure { message: "a cap is nested too deeply to write" }
  }

  print("{written}\n")
}

fn why_referred(review: Review) -> Text {
  proposal =
    review.counterproposal else return "there's no counterproposal, so refer the deal to counsel"
  if not proposal.is_complete() {
    return "the counterproposal is partial, so refer the rest to counsel"
  }

  reasons = review.assessment.referrals.filter_map(referral => mended_reason(referral))
  "{reasons.join(", ")}, so refer the deal to counsel"
}

// Only these referrals come with a complete counterproposal.
fn mended_reason(referral: Referral) -> Text? {
  match referral {
    :red_line(topic) => "\"{topic}\" is beyond a red line"
    :disputed(topic) => "\"{topic}\" is disputed"
    else => none
  }
}

fn run(command: Command) -> u8 {
  // Whichever command I run, it tells me to see counsel exactly when the review does.
  claim if succeeds {
    last playbook.review returned found and (result == 3) == (found.verdict is :refer)
  }

  match command {
    :review(inputs) => print_review(inputs)
    :counter(inputs) => print_counter(inputs)
  }
}

fn main() -> u8 {
  command = cli.read<Command>("playbook", reject_repeats: true) catch e { return cli.report(e) }
  run(command) catch e {
    io.report(failure_code, "playbook: {system.unquoted_line(e.message)}")
  }
}
