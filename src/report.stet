// A review as a report for people to read.

import playbook {
  Basis, Change, Concession, Counterproposal, Deal, Finding, Playbook, Referral, Review, Stance,
  Verdict,
}
import printf
import ./wording { Wording }

pub fn write(book: Playbook, deal: Deal, stance: Stance, review: Review) -> Text {
  basis = Basis { annual_fees: deal.annual_fees, holidays: book.max_holidays }
  report = Report { book, deal, stance, wording: Wording { currency: deal.currency, basis } }
  found = review.assessment

  var lines: List<Text> = ["Verdict: {verdict_text(review.verdict)}"]
  lines += section("For counsel", found.referrals.map(referral => report.referral(referral)))
  lines += section("Terms", found.findings.flat_map(finding => report.finding(finding)))
  lines += section("Not acceptable together", found.clashes.map(clash => report.clash(clash)))
  if review.counterproposal is some(proposal) { lines += report.counterproposal(proposal) }
  lines += section("If they moved", report.changes(review.if_they_moved))

  // The other side writes the deal's names, and a line break in one could forge a verdict.
  lines.map(line => printf.replace_control_chars(line) + "\n").join("")
}

type Report { book: read Playbook, deal: read Deal, stance: read Stance, wording: Wording }

table verdict_text(verdict: Verdict) -> Str {
  :sign      => "sign"
  :negotiate => "negotiate"
  :refer     => "refer to counsel"
}

fn section(title: Str, lines: [Text]) -> List<Text> {
  if lines.is_empty() { return [] }

  heading: List<Text> = ["", "{title}:"]
  heading + lines.map(line => "  {line}")
}

fn Report.referral(self, referral: Referral) -> Text {
  match referral {
    :other_currency => "the deal is in {@deal.currency}, and the playbook is in {@book.currency}"
    :no_fees => "the deal has no annual fees, and the playbook measures a cap by them"
    :disputed(topic) => "{topic}: documents of equal rank disagree"
    :red_line(topic) => "{topic}: beyond a red line"
    :uncovered(topic) => "{topic}: the playbook has no rule for it ({@sources(topic).join("; ")})"
    :no_counterproposal => "no counterproposal was found that meets the whole playbook"
    :would_have_to_move(topic) => "{topic}: the other side would have to move"
  }
}

fn Report.sources(self, topic: Str) -> List<Text> {
  @deal.sources(topic).map(source => {
    note = if source.is_overridden { " (overridden)" } else { "" }
    "{source.document}{note}: {@wording.term(source.term)}"
  })
}

fn Report.finding(self, finding: Finding) -> List<Text> {
  rule = @book.rules[finding.topic]
  var details = @sources(finding.topic)

  if details.is_empty() { details.push("no document states it") }

  standing: Text = match finding.standing {
    :preferred => "preferred"
    :fallback(at) => "fallback \"{rule.fallbacks[at].name}\""
    :unprotected(at, lacking) => {
      fallback = rule.fallbacks[at]
      for topic in lacking {
        details.push(
          "fallback \"{fallback.name}\" requires {topic}: {@wording.limits(fallback.requires[topic])}"
        )
      }

      "NOT ACCEPTABLE without its protection"
    }
    :outside => {
      details.push("the playbook prefers {@wording.limits(rule.preferred)}")
      "NOT ACCEPTABLE"
    }
  }

  match @stance.by_topic.get(finding.topic) {
    some(:firm) => details.push("the other side won't move")
    some(:within(limits)) => details.push("the other side's limits: {@wording.limits(limits)}")
    none => {}
  }

  heading: List<Text> = ["{finding.topic}: {standing}"]
  heading + details.map(line => "  {line}")
}

fn Report.clash(self, concessions: [Concession]) -> Text {
  concessions
    .map(concession => {
      name = @book.rules[concession.topic].fallbacks[concession.at].name
      "{concession.topic} at \"{name}\" or worse"
    })
    .join(", with ")
}

fn Report.changes(self, changes: [Change]) -> List<Text> {
  changes.map(change => "{change.topic}: {@wording.term(change.term)}")
}

fn Report.counterproposal(self, proposal: Counterproposal) -> List<Text> {
  changes = @changes(proposal.changes)
  if proposal.is_complete() { return section("Counterproposal", changes) }

  section("Partial counterproposal, which leaves {proposal.left_open.join(", ")} open", changes)
}
