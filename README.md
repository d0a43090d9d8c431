# Contract Terms Playbook

A library, with a small command, that judges a proposed contract against a client's playbook of acceptable terms. It works out which terms are in force across a main agreement, schedules and order forms, and answers **sign**, **negotiate** or **refer to counsel**, with the nearest acceptable counterproposal.

## The command

    stet build
    tmp/main review examples/playbook.json examples/deal.json

In that deal, an order form overrides an unlimited data breach cap. The new cap would do by itself, but it leaves the liability cap without its protection, and can't be combined with slow breach notice. One change mends both. The report shows each term and where it came from, and ends:

    Not acceptable together:
      data_breach_cap at "capped" or worse, with breach_notice at "slow notice" or worse

    Counterproposal:
      data_breach_cap: unlimited
      termination_notice: 30 days

`counter` prints the deal with the counterproposal added as its highest document. A deal of `-` is standard input, so this prints `Verdict: sign`:

    tmp/main counter examples/playbook.json examples/deal.json | tmp/main review examples/playbook.json -

`review` exits with 0 to sign, 1 to negotiate and 3 to refer. `counter` exits with 3 exactly when `review` does, and otherwise with 0, and then what it prints can be signed. If it mends a term that's beyond a red line or disputed, it prints the amended deal, and names those topics for counsel on standard error. Both exit with 2 for an error, such as an option that's given twice.

### A second round
Say the vendor won't touch the liability cap, and will never go above 2,000,000 for a data breach. Record that as their *stance*, as examples/stance.json does:

    {"liability_cap": "firm",
     "data_breach_cap": {"cap": {"at_most": {"amount": 2000000.00}}}}

Both commands take it as an option:

    tmp/main review examples/playbook.json examples/deal.json --stance examples/stance.json

The report notes the stance under those two terms, and now ends with a way round it:

    Counterproposal:
      data_breach_cap: USD 1,000,000.00
      breach_notice: 48 hours
      termination_notice: 30 days

If the counterproposal that you'd get without a stance fits it, you get that one. Otherwise you get the nearest that fits, which may use their figures as well as yours. Yours win a tie. A stance changes no standing or clash, and never decides whether a deal is signed.

If there are counterproposals but none fits, that's a *deadlock*, and the deal is referred with no counterproposal. Counsel is shown the nearest of the changes that go against the stance on the fewest topics. Had the vendor been firm on `termination_notice` too, the report would have:

    For counsel:
      termination_notice: the other side would have to move

It would end with those same three changes, under "If they moved:".

### Round figures
With `--round-to N`, both commands ask for each cap as a plain amount: the multiple of N that's nearest to its exact worth at the deal's fees. Halfway goes up. N is a whole number from 1 to 1,000,000,000. So with `--round-to 1000`, "24 months of fees (USD 246,913.56)" becomes:

    Counterproposal:
      liability_cap: USD 247,000.00

The counterproposal is chosen as usual, and only then rounded. Nothing else is, not even the changes under "If they moved:". A cap stays as it's offered if it comes to unlimited, or if its round figure is too large for an amount.

**A cap is never rounded to a figure that your playbook or their stance refuses.** If the nearest multiple won't do, it takes the one on its other side, and if neither will, it stays as it's offered. In the second round above, 900,000 wouldn't protect the liability cap, so this asks for `data_breach_cap: USD 1,200,000.00`:

    tmp/main review examples/playbook.json examples/deal.json --stance examples/stance.json --round-to 300000

## The files
All three are JSON, and examples/ has one of each. A misspelled field is an error. An error inside a term, a rule or a stance's entry names its topic. A file that isn't JSON at all has no topics, so a syntax error gives its position instead.

**A deal** has a `currency`, its `annual_fees`, its `documents` and their `precedence`. That lists ranks of document names, highest first, and the documents in one rank are equal. A document has a `name`, a `kind` (`main_agreement`, `schedule`, `order_form` or `amendment`), and `terms` by topic:

| Term | Forms |
|-|-|
| `{"cap": …}` | `{"amount": 5000.00}`, `{"months_of_fees": 12}`, `{"percent_of_fees": 150}`, `{"greater_of": [cap, cap]}`, `{"lesser_of": [cap, cap]}`, `"unlimited"` |
| `{"period": …}` | `{"days": 30}`, or `hours`, `weeks`, `business_days`, `months`, `years` |
| `{"choice": "Delaware"}` | any text |
| `"struck"` | removes the clause, whatever a lower document says |

**A playbook** has a `currency` and `rules` by topic. The other fields are optional.

| Field | Meaning |
|-|-|
| a rule's `preferred` | the limits that the client wants |
| a rule's `fallbacks` | its concessions, best first. Each has a `name`, the limits that it `accepts`, and perhaps the limits that it `requires` of other topics |
| a rule's `red_line` | if true, a term outside all of the rule's positions goes to counsel |
| `never_together` | combinations of concessions, each as `{topic: fallback name, …}` |
| `ignored_topics` | topics that aren't judged. Any other topic with no rule goes to counsel, even if it ends up struck |
| `max_holidays` | how many public holidays to allow for in a period of business days. The default is 0, so set it if you have deadlines in business days |

Limits allow a term if any of their fields does: `"cap"` or `"period"` with `at_least`, `at_most` or both, `"one_of": [choices]`, and `"absent": true`.

**A stance** has an entry for each topic that isn't free.
- `"firm"` means that the topic can't be changed at all, so a missing term stays missing, and a dispute stays unsettled.
- Limits mean that it can be changed only to a term that they allow, at the deal's fees and with the playbook's holidays. Striking it needs `absent`. Leaving it as it stands always fits.
- A topic that neither the playbook nor any document names is an error. An entry for a topic that's ignored, or has no rule, has no effect.

**The order of your rules.** List first the topics that you'd least like to reopen. The nearest counterproposal changes the fewest terms, by the fewest steps from one of your figures to the next, so asking for an unlimited cap can tie with asking for one more day's notice. In a tie, the first topic in `rules` where the two differ decides: the one that leaves that term alone wins, or else the one that moves it less. So with the cap's rule first, you ask for the extra day. That goes with a stance and for "If they moved:" too, and where ways of rounding tie, the earlier topic keeps its earlier try. The order of `never_together`, or of the topics in a combination, never changes the counterproposal.

**Hidden fallbacks.** A term stands at the first fallback that it meets, so an earlier fallback can hide a later one. "At least 250,000" hides "at least 12 months of fees" once the fees reach 250,000.
- One set of limits *covers* another if it allows each kind of term, each choice and any absence that the other does, and, for the kinds that the other allows, each end that it sets is also set by the other, at least as strictly. Ends are compared as terms are, at the deal's fees and with the playbook's holidays.
- A fallback *hides* a later one if what it accepts covers what the later one accepts, and each protection that it requires covers one that the later one requires on the same topic.
- A combination that names a hidden fallback applies as if it named the first fallback that hides it. The report still names it as you wrote it, and a preferred term is never a concession.
- **Where fallbacks only partly overlap, your order is trusted.** If one accepts Ohio or Utah, and the next accepts Utah or Guam, then Utah escapes a combination that names the second. That's so even if several earlier fallbacks between them accept all that the named one does.

**Deals with no fees.** A deal whose `annual_fees` are 0 goes to counsel, with nothing judged and no counterproposal, if any cap figure in a position or a protection has months or a percentage of fees in it and comes to 0.00. If the currency differs too, only that is reported. Other deals with no fees are judged as usual, such as one whose playbook asks for the greater of 100,000 and 12 months of fees.

## The library
Copy playbook/ into a Stet project, and add `folder playbook restricted` to its package.stet. The library uses no files, clock or network. playbook/playbook.stet lists its types, which you can build yourself in place of reading JSON. If reading fails with a `json.Error`, show its `public_message()`, since its plain text has a `*` for each topic.

To counter within a stance, get one from `playbook.read_stance(source, book, deal)` or `Stance.new`, and call `playbook.review(book, deal, stance)`. In a deadlock, the review's `if_they_moved` has the changes.

For round figures, call `playbook.review(book, deal, round_to: 1000)`, with or without a stance. If the number comes from a user, `playbook.RoundTo.of(number)` is none when it's out of range.

To try it, make a project with `stet new DIR tool empty`, and copy playbook/ and examples/ into it. The program below reads two files, which package.stet has to allow, so replace that file's `limits` block with:

```text
limits src/main.stet
  may read examples/playbook.json, examples/deal.json
folder playbook restricted
```

Then put this in src/main.stet, and run `stet run` in that project:

```stet
import io
import playbook

fn main() {
  book = playbook.read_playbook(io.read("examples/playbook.json"))
  deal = playbook.read_deal(io.read("examples/deal.json"))
  review = playbook.review(book, deal)
  Console.print("{review.verdict.name}")  // negotiate

  if review.counterproposal is some(proposal) and proposal.is_complete() {
    amended = deal.amended(proposal.changes)
    Console.print("{playbook.review(book, amended).verdict.name}")  // sign
  }
}
```

## How sure it is
The proofs are about the library's answers, whenever it gives one, and the command's exit code for a referral. They stop short of the JSON text and the printed report.

**Proved of the verdict:**
- A topic is decided by the highest-ranked documents that mention it, so an overridden term never satisfies the playbook. If those documents disagree, the deal isn't signed, unless the topic is ignored.
- A deal is signed exactly when all of these hold:
  - It's in the playbook's currency, and has fees if the playbook's caps need them.
  - Each topic with a rule is at its preferred position, or at a fallback whose protections are all in force.
  - It has no forbidden combination.
  - Every other topic that a document names is ignored.
- A deal in another currency, or without the fees that the playbook needs, is referred with nothing judged and no counterproposal.
- A deal is also referred for a dispute or a missing rule on a topic that isn't ignored, and for a term beyond a red line. A rule counts as missing even if the topic ends up struck. Any other deal is referred only if the search found no counterproposal, or none that fits the stance.
- A term escapes a forbidden combination only if it's preferred, or meets a fallback that's listed before the named one and before any that hides it.
- If a cap's fallbacks each set only `at_least`, with no protections, then a cap at or below the named one never escapes, unless it's preferred. That holds in any order and at any fees. With other fallbacks, a lower cap can escape where a higher one doesn't.
- If a deal with no fees is signed, the playbook allows a cap of 0.00 only where it would at any fees. A share of fees in the deal's own terms does count as 0.00.

**Proved of caps, periods and choices:**
- Limits allow a cap or a period exactly when it's within both of their ends, a choice when they list it, and a missing or struck term when they say `absent`.
- Amounts, shares of fees, and the greater or lesser of two are compared with no rounding. No figure passes for an unlimited cap.
- A period that's allowed is within its limits whichever day the notice is given, with up to `max_holidays` holidays in it. This takes every day as 24 hours, and ends a period at the time of day that it began.
- Hours, days and weeks compare exactly with each other, and so do months and years.

**Proved of a counterproposal:**
- It leaves open exactly the topics that a document names, that have no rule and aren't ignored.
- It changes no firm topic, and asks for nothing outside the other side's limits. That holds whether it's complete or partial, and rounded or not.
- A stance never decides whether a deal is signed, and changes no term's standing and no clash.
- "If they moved" comes only in a referral with no counterproposal, and at least one of its changes goes against the stance.
- Rounding changes only the caps that it asks for, so the verdict and the topics stay the same. Each cap stays as it was offered, or becomes a multiple of N that's less than N from its exact worth.

**Proved of the files,** once their JSON is parsed:
- A playbook keeps its currency, rules, holidays and ignored topics, and each name in `never_together` means the fallback of that name.
- Reading or writing a deal keeps its currency, fees, documents and order of precedence, including which documents rank equally.

**Proved of the command:** unless it meets an error, either command exits with 3 exactly when the review that it runs refers the deal. That both run the same review is only tested.

**Checked on every call:** a complete counterproposal passes the same review, before and after rounding, and a verdict to negotiate comes with one. The changes under "If they moved" pass too, unless a missing rule leaves a topic open. If a check failed, the library would panic and give no answer. The search that finds the counterproposal isn't proved.

**Only tested:**
- That a counterproposal is found if there is one, that it's the nearest, and that a partial one mends all but the topics that it leaves open. Two slow models try the alternatives on 5,900 random playbooks. In 4,900 of those, the figures mix hours, days, business days and months, with up to 2 holidays, and caps mix amounts and shares of fees.
- With a stance: that a counterproposal is found if one fits, that it's the one without a stance if that fits, and otherwise the nearest, and that a deadlock names the fewest topics. One of those models checks 4,000 reviews with random stances.
- With `--round-to`: that each cap takes its nearest multiple if they all can, that otherwise as few as possible give way, and that a partial counterproposal still mends what it did. The same model tries every way to round 12,000 random reviews.
- That the order of `rules` decides a tie, and the order of combinations doesn't. A third model gives the exact changes for 2,000 random playbooks of periods, each with a stance and without, and the test of rounding checks its ties too.
- That periods in units that don't convert exactly, such as days and months, aren't refused needlessly.
- That limits which cover others allow every term that the others do.
- That 60 linked topics get their verdict promptly, even where rules conflict or protections pull both ways, and with a stance on 30 of them.
- The reasons that come with a verdict: each term's standing and sources, the protections that it lacks, and which clashes and referrals are listed.
- Reading and writing JSON, which playbooks, deals and stances are refused, and that an error names its topic.
- The rest of the command, with its options, report, messages and other exit codes, and the steps above for using the library.

**Speed.** 5,000 topics in 20 documents take about half a second. Finding the nearest counterproposal is NP-hard, though, and has no time limit, and the verdict waits for it. Its time depends on the fallbacks as much as on the number of topics.
- With two fallbacks on each rule, and no term a preferred one, 60 topics that are tied together by 120 protections and 30 combinations take under half a second, whether or not some rules conflict. 100 such topics take up to 10 s, 150 can take a minute or more, and 300 far longer.
- More fallbacks take much longer. Only 20 failing caps, each with six fallbacks that need two protections, can take 2 to 10 seconds, and some such playbooks have taken over a minute.
- A stance can add a second search. With one on 30 of those 60 topics, deadlocked or not, a review still took under half a second. Where every term is equally poor, 960 such reviews took about that on average, but 21 took over 3 s, and the slowest 10 s.
- Rounding adds a smaller search, which took under half a second on 60 or 100 tangled caps.
