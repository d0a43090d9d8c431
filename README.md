# Contract Terms Playbook

A library, with a small command, that judges a proposed contract against a client's playbook of acceptable terms. It works out which terms are in force across a main agreement, schedules and order forms, and answers **sign**, **negotiate** or **refer to counsel**, with the nearest acceptable counterproposal.

## The command

    stet build
    tmp/main review examples/playbook.json examples/deal.json

In that deal, an order form overrides an unlimited data breach cap. The new cap would do by itself, but it leaves the liability cap without its protection, and can't be combined with slow breach notice. One change mends both. The report shows each term and where it came from, and ends:

    Not acceptable together:
      data_breach_cap at "capped" or worse, with breach_notice at "slow notice" or worse

    Counterproposal:
      data_breach_cap: unlimited
      termination_notice: 30 days

`counter` prints the deal with the counterproposal added as its highest document. A deal of `-` is standard input, so this prints `Verdict: sign`:

    tmp/main counter examples/playbook.json examples/deal.json | tmp/main review examples/playbook.json -

`review` exits with 0 to sign, 1 to negotiate and 3 to refer. `counter` exits with 0 if what it prints can be signed, and with 3 if the counterproposal is partial or there's none. Both exit with 2 for an error.

## The files
Both are JSON, and examples/ has one of each. A misspelled field is an error.

**A deal** has a `currency`, its `annual_fees`, its `documents` and their `precedence`. That lists ranks of document names, highest first, and the documents in one rank are equal. A document has a `name`, a `kind` (`main_agreement`, `schedule`, `order_form` or `amendment`), and `terms` by topic:

| Term | Forms |
|-|-|
| `{"cap": …}` | `{"amount": 5000.00}`, `{"months_of_fees": 12}`, `{"percent_of_fees": 150}`, `{"greater_of": [cap, cap]}`, `{"lesser_of": [cap, cap]}`, `"unlimited"` |
| `{"period": …}` | `{"days": 30}`, or `hours`, `weeks`, `business_days`, `months`, `years` |
| `{"choice": "Delaware"}` | any text |
| `"struck"` | removes the clause, whatever a lower document says |

**A playbook** has a `currency` and `rules` by topic. The other fields are optional.

| Field | Meaning |
|-|-|
| a rule's `preferred` | the limits that the client wants |
| a rule's `fallbacks` | its concessions, best first. Each has a `name`, the limits that it `accepts`, and perhaps the limits that it `requires` of other topics |
| a rule's `red_line` | if true, a term outside all of the rule's positions goes to counsel |
| `never_together` | combinations of concessions, each as `{topic: fallback name, …}` |
| `ignored_topics` | topics that aren't judged. Any other topic with no rule goes to counsel |
| `max_holidays` | how many public holidays to allow for in a period of business days. The default is 0 |

Limits allow a term if any of their fields does: `"cap"` or `"period"` with `at_least`, `at_most` or both, `"one_of": [choices]`, and `"absent": true`.

## The library
Copy playbook/ into a Stet project, and add `folder playbook restricted` to its package.stet. The library uses no files, clock or network. playbook/playbook.stet lists its types, which you can build yourself in place of reading JSON.

To try it, make a project with `stet new DIR tool empty`, and copy playbook/ and examples/ into it. The program below reads two files, which package.stet has to allow, so replace that file's `limits` block with:

```text
limits src/main.stet
  may read examples/playbook.json, examples/deal.json
folder playbook restricted
```

Then put this in src/main.stet, and run `stet run` in that project:

```stet
import io
import playbook

fn main() {
  book = playbook.read_playbook(io.read("examples/playbook.json"))
  deal = playbook.read_deal(io.read("examples/deal.json"))
  review = playbook.review(book, deal)
  Console.print("{review.verdict.name}")  // negotiate

  if review.counterproposal is some(proposal) and proposal.is_complete() {
    amended = deal.amended(proposal.changes)
    Console.print("{playbook.review(book, amended).verdict.name}")  // sign
  }
}
```

## How sure it is
**Proved,** for every review that returns:
- The highest rank that mentions a topic decides it, so an overridden term never satisfies the playbook. If that rank's documents disagree, the deal isn't signed, unless the topic is ignored.
- The verdict is to sign exactly when the currencies match, every term is preferred or at a fallback whose protections are all in force, no forbidden combination is present, and every term in force has a rule or is ignored.
- Amounts, months of fees and percentages of fees are valued and compared with no rounding.

**Checked on every call:** a complete counterproposal passes the same review. If one didn't, the library would panic and not return it.

**Only tested:**
- Comparing periods, which is tested against the calendar; greater-of and lesser-of caps; and matching choices.
- That a counterproposal is found and is the nearest, and the choice between negotiating and referring. A slow model that tries every alternative checks these on 1,000 random playbooks.
- Reading and writing JSON, looking up the names in `never_together`, and the report.

**Speed.** 5,000 topics in 20 documents take about 0.3 s. Finding the nearest counterproposal is NP-hard, though, and has no time limit. If no term is a preferred one, 60 topics that are tied together by 120 protections and 30 combinations take under 0.1 s, 100 such topics take up to several seconds, and 300 can take far longer.
