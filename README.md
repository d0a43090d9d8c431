# Contract Terms Playbook

This program checks a proposed contract against a client's *playbook*, which is their own list of acceptable terms. It works out which terms are in force across a main agreement, schedules and order forms. Then it answers **sign**, **negotiate** or **refer to counsel**, and gives the nearest counterproposal that the playbook accepts. It's a library with a small command, and it reads terms that are written as JSON, not a contract's text.

## An example
A playbook has a *rule* for each *topic* that the client cares about. This is the first of six rules in examples/playbook.json:

```json
"liability_cap": {
  "preferred": {"cap": {"at_least": {"months_of_fees": 24}}},
  "fallbacks": [
    {
      "name": "one year's fees",
      "accepts": {"cap": {"at_least": {"months_of_fees": 12}}},
      "requires": {"data_breach_cap": {"cap": {"at_least": {"amount": 1000000.00}}}}
    }
  ]
}
```

The client prefers a liability cap of at least 24 months of fees. A *fallback* is a concession that they'll make if they have to, which here is 12 months. A *protection* is a term that a fallback requires on another topic, so 12 months will do only while the data breach cap is at least 1,000,000.

A *combination* names fallbacks that are each acceptable alone, but not together. This client will take a capped data breach liability, or slow notice of a breach, but not both:

```json
"never_together": [
  {"data_breach_cap": "capped", "breach_notice": "slow notice"}
]
```

A *deal* is a set of documents, with an order of precedence. In examples/deal.json, the Master Agreement has an unlimited data breach cap, but this document outranks it:

```json
{
  "name": "Order Form",
  "kind": "order_form",
  "terms": {
    "data_breach_cap": {"cap": {"percent_of_fees": 500}},
    "invoicing": {"choice": "quarterly"}
  }
}
```

To review that deal, run this in the project's folder:

    stet build
    tmp/main review examples/playbook.json examples/deal.json

The report shows how each term stands, and which document it came from:

```report
Verdict: negotiate

Terms:
  liability_cap: NOT ACCEPTABLE without its protection
    Master Agreement: the greater of USD 100,000.00 and 12 months of fees (USD 120,000.00)
    fallback "one year's fees" requires data_breach_cap: at least USD 1,000,000.00
  data_breach_cap: fallback "capped"
    Order Form: 500% of annual fees (USD 600,000.00)
    Master Agreement (overridden): unlimited
  breach_notice: fallback "slow notice"
    Security Schedule: 72 hours
  termination_notice: NOT ACCEPTABLE
    Master Agreement: 1 month (28 to 31 days)
    the playbook prefers at least 60 days
  governing_law: preferred
    Master Agreement: "Delaware"
  exclusivity: preferred
    no document states it

Not acceptable together:
  data_breach_cap at "capped" or worse, with breach_notice at "slow notice" or worse

Counterproposal:
  data_breach_cap: unlimited
  termination_notice: 30 days
```

The Order Form's cap would do by itself. But it leaves the liability cap without its protection, and it can't be combined with slow notice. Asking for an unlimited cap again mends both faults. The termination notice has to change too, because a month can be shorter than the 30 days that its fallback accepts.

The other command, `counter`, prints the deal with the counterproposal added as its highest document. A deal of `-` is standard input, so this prints `Verdict: sign`:

    tmp/main counter examples/playbook.json examples/deal.json | tmp/main review examples/playbook.json -

## The three verdicts
| Verdict | When it's given | `review` exits with | `counter` exits with |
|-|-|-|-|
| sign | The playbook accepts the deal as it stands. | 0 | 0 |
| negotiate | A counterproposal would mend the deal, and nothing needs a lawyer. | 1 | 0 |
| refer to counsel | The playbook can't settle the deal. | 3 | 3 |

Both commands exit with 2 for an error, such as a mistake in a file or an option that's given twice. When `counter` exits with 0, what it prints can be signed.

| A deal is referred if | Its counterproposal is |
|-|-|
| A term is beyond a *red line*, which is a rule that sends any term outside its positions to counsel. | complete |
| A topic is *disputed*, because the highest documents that name it rank equally and disagree. | complete |
| A document names a topic that has no rule and isn't ignored, even to strike it out. | *partial*: it mends any other faults, and leaves that topic open |
| No change would satisfy the playbook, or none that the other side will agree to. | none |
| The deal is in another currency, or lacks the fees that the playbook's caps need. Nothing in it is judged. | none |

If several of those apply, the lowest row decides the counterproposal. For a referred deal, `counter` still prints the amended deal if there's a counterproposal. It adds one line on standard error, which says that the counterproposal is partial or missing, or else names the red lines and disputes.

## Writing the files
The files are JSON, and examples/ has one of each kind. A misspelled field is an error. An error within a topic names that topic, but a file that isn't JSON at all gives the error's position instead.

### A deal
A deal has a `currency`, its `annual_fees`, its `documents` and their `precedence`. The precedence lists ranks of document names, highest first, and the documents in one rank are equal. A document has a `name`, a `kind` (`main_agreement`, `schedule`, `order_form` or `amendment`), and `terms` by topic:

| Term | Forms |
|-|-|
| `{"cap": …}` | `{"amount": 5000.00}`, `{"months_of_fees": 12}`, `{"percent_of_fees": 150}`, `{"greater_of": [cap, cap]}`, `{"lesser_of": [cap, cap]}`, `"unlimited"` |
| `{"period": …}` | `{"days": 30}`, or `hours`, `weeks`, `business_days`, `months`, `years` |
| `{"choice": "Delaware"}` | any text |
| `"struck"` | removes the clause, whatever a lower document says |

### A playbook
A playbook has a `currency`, and `rules` by topic. Each rule needs `preferred`, and the other fields are optional.

| Field | Meaning |
|-|-|
| a rule's `preferred` | the limits that the client wants |
| a rule's `fallbacks` | its concessions, best first. Each has a `name`, the limits that it `accepts`, and perhaps the limits that it `requires` of other topics |
| a rule's `red_line` | if true, a term that neither `preferred` nor any fallback accepts goes to counsel |
| `never_together` | the combinations, each as `{topic: fallback name, …}` |
| `ignored_topics` | topics that aren't judged, even if they're disputed |
| `max_holidays` | how many public holidays to allow for in a period of business days. The default is 0, so set it if you have deadlines in business days |

*Limits* allow a term if any of their fields does: `"cap"` or `"period"` with `at_least`, `at_most` or both, `"one_of": [choices]`, and `"absent": true` for a term that's missing or struck. A period has to be within its limits whichever day the notice is given, so 1 month is neither at least nor at most 30 days.

**The order of your rules.** List first the topics that you'd least like to reopen. The nearest counterproposal changes the fewest terms, by the fewest steps from one of your figures to the next. So asking for an unlimited cap can tie with asking for one more day's notice. In a tie, the first topic in `rules` where the two differ decides: the one that leaves that term alone wins, or else the one that moves it less. With the cap's rule first, you'd ask for the extra day. The order of the combinations, or of the topics in one, never matters.

**The order of your fallbacks.** A term that isn't preferred stands at the first fallback that accepts it and has its protections. A combination applies to the fallback that it names, and to anything worse. But an earlier fallback can hide a later one, as "at least 250,000" hides "at least 12 months of fees" once the fees reach 250,000.
- A combination that names a hidden fallback applies as if it named the first fallback that hides it. The report still names it as you wrote it, and a preferred term is never a concession.
- A fallback *hides* a later one if what it accepts covers what the later one accepts, and each protection that it requires covers one that the later one requires on the same topic.
- One set of limits *covers* another if it allows each kind of term, each choice and any absence that the other does. For those kinds, each end that it sets must also be set by the other, at least as strictly. Ends are compared as terms are, at the deal's fees and with the playbook's holidays.

**Deals with no fees.** A deal whose `annual_fees` are 0 goes to counsel if any cap figure in the playbook has months or a percentage of fees in it and comes to 0.00. If the currency differs too, only that is reported. Other deals with no fees are judged as usual, such as one whose playbook asks for the greater of 100,000 and 12 months of fees. Any other share of those fees counts as 0.00.

## Options
Both commands take these two options, together or apart.

### A second round: `--stance FILE`
Say the vendor won't touch the liability cap, and will never go above 2,000,000 for a data breach. Record that as their *stance*, as examples/stance.json does:

```json
{
  "liability_cap": "firm",
  "data_breach_cap": {"cap": {"at_most": {"amount": 2000000.00}}}
}
```

    tmp/main review examples/playbook.json examples/deal.json --stance examples/stance.json

The report notes the stance under those two terms, and now ends with a way round it:

    Counterproposal:
      data_breach_cap: USD 1,000,000.00
      breach_notice: 48 hours
      termination_notice: 30 days

- `"firm"` means that the topic can't be changed at all, so a missing term stays missing, and a dispute stays unsettled.
- Limits mean that it can be changed only to a term that they allow, at the deal's fees and with the playbook's holidays. Striking it needs `absent`. Leaving it as it stands always fits.
- A topic with no entry is free. An entry for a topic that's ignored or has no rule has no effect, but one that neither the playbook nor any document names is an error.

If the counterproposal that you'd get without a stance fits it, you get that one. Otherwise you get the nearest that fits, which may use their figures as well as yours. Yours win a tie, and after that the order of your rules decides.

If there are counterproposals but none fits, that's a *deadlock*, and the deal is referred. Under "If they moved:", counsel is shown the nearest of the changes that go against the stance on the fewest topics. Had the vendor been firm on `termination_notice` too, those would be the same three changes, and the report would say:

    For counsel:
      termination_notice: the other side would have to move

### Round figures: `--round-to N`
This asks for each cap in the counterproposal as a plain amount, which is the multiple of N that's nearest to its exact worth at the deal's fees. Halfway goes up. N is a whole number from 1 to 1,000,000,000. So with `--round-to 1000`, "24 months of fees (USD 246,913.56)" becomes "USD 247,000.00".

A cap is never rounded to a figure that your playbook or their stance refuses. If the nearest multiple won't do, it takes the one on its other side, and if neither will, it stays as it's offered. In the second round above, 900,000 wouldn't protect the liability cap, so this asks for `data_breach_cap: USD 1,200,000.00`:

    tmp/main review examples/playbook.json examples/deal.json --stance examples/stance.json --round-to 300000

The counterproposal, complete or partial, is chosen as usual and only then rounded. Nothing else is rounded, not even the changes under "If they moved:". A cap also stays as it's offered if it comes to unlimited, or if its nearest multiple is too large for an amount.

## The library
Copy playbook/ into a Stet project, and add `folder playbook restricted` to its package.stet. The library uses no files, clock or network. playbook/playbook.stet lists its types, which you can build yourself in place of reading JSON. If reading fails with a `json.Error`, show its `public_message()`, since its plain text has a `*` for each topic.

To counter within a stance, get one from `playbook.read_stance(source, book, deal)` or `Stance.new`, and call `playbook.review(book, deal, stance)`. In a deadlock, the review's `if_they_moved` has the changes.

For round figures, call `playbook.review(book, deal, round_to: 1000)`, with or without a stance. If the number comes from a user, `playbook.RoundTo.of(number)` is none when it's out of range.

To try it, make a project with `stet new DIR tool empty`, and copy playbook/ and examples/ into it. The program below reads two files, which package.stet has to allow, so replace that file's `limits` block with:

```text
limits src/main.stet
  may read examples/playbook.json, examples/deal.json
folder playbook restricted
```

Then put this in src/main.stet, and run `stet run` in that project:

```stet
import io
import playbook

fn main() {
  book = playbook.read_playbook(io.read("examples/playbook.json"))
  deal = playbook.read_deal(io.read("examples/deal.json"))
  review = playbook.review(book, deal)
  Console.print("{review.verdict.name}")  // negotiate

  if review.counterproposal is some(proposal) and proposal.is_complete() {
    amended = deal.amended(proposal.changes)
    Console.print("{playbook.review(book, amended).verdict.name}")  // sign
  }
}
```

## How sure it is
Some promises are proved for every input, one is checked each time that the program runs, and the rest are only tested. In short, it's proved which deals are signed, and it's only tested that a counterproposal is the nearest. `stet prove` checks the proofs, and `stet test --scripts` runs the tests.

### Proved
The proofs are about the library's answers, whenever it gives one, and about one exit code. They stop short of the JSON text and the printed report.

**Signing**
- A deal is signed exactly when all of these hold, whatever the stance:
  - It's in the playbook's currency, and has fees if the playbook's caps need them.
  - Each topic with a rule has a preferred term, or a fallback whose protections are all in force.
  - It has no forbidden combination.
  - Every other topic that a document names is ignored.
- The highest documents that name a topic decide it, so an overridden term never satisfies the playbook.
- A term escapes a combination only if it's preferred, or meets a fallback that's listed before the named one and before any that hides it.
- If a cap's fallbacks each set only `at_least`, with no protections, then a cap at or below the named one never escapes, unless it's preferred.
- If a deal with no fees is signed, the playbook allows a cap of 0.00 only where it would at any fees.

**Referring**
- A deal is referred for a term beyond a red line, and for a dispute or a missing rule on a topic that isn't ignored.
- A deal in another currency, or without the fees that it needs, is referred with nothing judged and no counterproposal.
- Any other deal is referred only if the search found no counterproposal, or none that fits the stance.
- Unless it meets an error, either command exits with 3 exactly when the review that it runs refers the deal.

**Comparing terms**
- Limits allow a cap exactly when it's within their ends, with no rounding. No figure passes for an unlimited cap.
- A period that's allowed is within its limits whichever day the notice is given, with up to `max_holidays` holidays in it. Hours, days and weeks compare exactly with each other, and so do months and years.
- Limits allow a choice exactly when they list it, and a missing or struck term exactly when they say `absent`.

**Counterproposals**
- A counterproposal changes no firm topic, and asks for nothing outside the other side's limits, even if it's partial or rounded.
- It leaves open exactly the topics that a document names, and that have no rule and aren't ignored.
- A stance doesn't change how any term stands, or which combinations apply.
- "If they moved" comes only in a referral with no counterproposal, and at least one of its changes goes against the stance.
- Rounding changes nothing but the caps that are asked for. Each stays as it was offered, or becomes a multiple of N that's less than N from its exact worth.

**Files, once their JSON is parsed**
- A playbook keeps its currency, rules, holidays and ignored topics, and each name in a combination means the fallback of that name.
- Reading or writing a deal keeps its currency, fees, documents and order of precedence.

### Checked on every call
A complete counterproposal passes the same review, before and after rounding, and a verdict to negotiate always comes with one. The changes under "If they moved" pass too, unless a topic with no rule is left open. The search that finds them isn't proved, so the library reviews its own answer. If that failed, it would panic and give no answer.

### Only tested
Slow models check these on thousands of random playbooks:
- A counterproposal is found if there is one, and it's the nearest. A partial one mends all but the topics that it leaves open.
- With a stance, the counterproposal is the nearest that fits, unless the usual one does. A deadlock names the fewest topics.
- Each cap takes its nearest multiple if they all can, and otherwise as few as possible give way.
- The order of the rules decides a tie.
- The reasons for a verdict are right: how each term stands, which protections it lacks, and which referrals are listed.
- Periods in units that don't convert exactly, such as days and months, aren't refused needlessly.
- Limits that cover others allow every term that the others do.

Other tests check the rest:
- The order of the combinations doesn't change a counterproposal.
- JSON is read and written faithfully, bad files are refused, and an error names its topic.
- Both commands run the same review, and have the options, report, messages and exit codes that this page gives.
- The example's report and the steps for using the library are as they're shown here.

## Known limits
- **Where fallbacks only partly overlap, your order is trusted,** so offering less can escape a combination. Take fees of 500,000, and the fallbacks "250,000 to 400,000" and then "at least 12 months of fees". A cap of 6 months escapes a combination that names the second, and one of 12 months doesn't. Nor do several fallbacks hide a later one between them.
- **Every day is 24 hours,** and a period ends at the time of day that it began. So 3 days passes "at most 72 hours", and clock changes aren't allowed for.
- **Rounding can move a cap a long way,** even to 0.00, if the playbook accepts that. The report shows only the round figure.
- **The search has no time limit,** and the verdict waits for it, since it never settles for less than the nearest counterproposal. That problem is NP-hard, and its time depends on the fallbacks and the links between topics more than on the number of topics. A stance can add a second search, and rounding adds a small one.

| A deal with no preferred terms, against a playbook of | Takes |
|-|-|
| 5,000 topics in 20 documents, and few links between them | about half a second |
| 60 topics of two fallbacks each, linked by 120 protections and 30 combinations | usually under half a second, and rarely up to 10 seconds with a stance |
| 100 topics that are linked as closely | up to 10 seconds |
| 150 topics that are linked as closely | up to a minute or more |
| 20 caps of six fallbacks each, which each need two protections | from 2 seconds to over a minute |
