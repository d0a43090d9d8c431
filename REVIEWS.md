# Reviews

## 2027-01-09, second review, at 943b642
I looked where the review below didn't, mainly at the ranking among counterproposals. I found one small bug, and no deal that's wrongly signed. That review's bug and questions are still open.

### Bug: the playbook's order doesn't decide a tie, and another topic's protection can
**Input.** Run `review` on this playbook:

    {"currency": "USD",
     "rules": {
       "cap": {"preferred": {"cap": {"at_least": "unlimited"}},
         "fallbacks": [{"name": "capped", "accepts": {"cap": {"at_least": {"amount": 500000}}}}]},
       "notice": {"preferred": {"period": {"at_least": {"days": 31}}},
         "fallbacks": [{"name": "short", "accepts": {"period": {"at_least": {"days": 30}}}}]},
       "law": {"preferred": {"one_of": ["Delaware"]},
         "fallbacks": [{"name": "Ohio", "accepts": {"one_of": ["Ohio"]},
           "requires": {"notice": {"period": {"at_least": {"days": 30}}}}}]}},
     "never_together": [{"cap": "capped", "notice": "short"}]}

and this deal:

    {"currency": "USD", "annual_fees": 120000, "precedence": [["Main"]],
     "documents": [{"name": "Main", "kind": "main_agreement", "terms": {
       "cap": {"cap": {"amount": 600000}}, "notice": {"period": {"days": 30}}, "law": {"choice": "Ohio"}}}]}

Then swap `cap` and `notice` in `rules`, in `never_together`, and in both.

**The right answer** is `notice: 31 days` for at least one of those four orders. NOTES.md says that "asking for an unlimited cap can tie with asking for one more day's notice, and then the playbook's order decides", and the owner settled that in the ticket at b242f03. The protection for Ohio is in force before and after either change, so it should make no difference.

**What it did.** It asked for `cap: unlimited` in all four, so the client can't get the milder request by reordering. With the `requires` deleted, it asks for `notice: 31 days`. Even then the order of `rules` has no effect, and the topic that's named last in the combination is the one that's changed. Each of these counterproposals does pass the review.

The example playbook shows it too. With 60 days' notice and a data breach cap of 1,000,000 in the deal, it asks for `breach_notice: 48 hours` in all four orders. Without the liability cap's protection, the combination's order decides.

### For the owner to decide
1. **Is a minute acceptable for only 20 topics?** README.md gives the search's time by the number of topics, but fallbacks matter as much. I took 20 caps that each prefer 1,000,000, with six fallbacks from 900,000 down to 650,000, and a deal with every cap at 1.00. Each fallback required two other caps, chosen at random, to reach a figure from 650,000 to 1,000,000. Two such playbooks took 39 s and 85 s. With one protection on each fallback, and 30 combinations, they have as many links as README.md's 60 topics that take "under half a second". Twelve of those took about 4 s at the median, and about 15 s at worst. With three fallbacks each, 20 topics took under a second. I don't count it as a bug, since you settled that the search has no time limit, and few clients would write such a playbook.

### What I tried, with no fault found
- 20,000 random playbooks of 1 to 5 topics, through the built command, against a new model of my own. It counts periods on a calendar, and also tries every number of days up to 94 and of business days up to 69, not just the playbook's figures. No counterproposal was missed, and none changed or deadlocked more topics than it had to. The report's standings, red lines, disputes and clashes all agreed.
- In those, a lone change was always the nearest of the figures that NOTES.md lets it offer. In 117 of the 12,256 counterproposals, other changes on the same topics were nearer on one, and no further on the rest. I read seven, and they look like the result of adding up ranks, where a choice or a missing term also has a rank. My model didn't check those totals.
- About 1,700 copies of the three example files, each with one field of a rule, a term or a stance's entry spoiled or removed. Each error was one line that named its topic.
- Terms that only look right, such as `{"unlimited": false}`, two units in one period, three caps in a `greater_of`, and a topic repeated through an escape. All were refused. I also tried exponents, a byte order mark, UTF-16, Windows-1252, and Unicode's line and direction marks.
- A full disk, closed input and output, and a folder in place of a file. Each exits with 2.
- 5,000 documents, 1,000 order forms in dispute, and 5,000 choices, which each took under a second. "No eight of these 15 concessions" took 2.5 s.

## 2027-01-09, at 5ab6682
I found one bug.

### Bug: a strike under a misspelled topic is dropped without a word, and the deal is signed
**Input.** Use examples/playbook.json. In examples/deal.json, make the termination notice 60 days, and have the Order Form strike the data breach cap, with one letter too many:

    sed 's/{"months": 1}/{"days": 60}/
         s/"data_breach_cap": {"cap": {"percent_of_fees": 500}}/"data_breach_caps": "struck"/' examples/deal.json |
      tmp/main review examples/playbook.json -

**The right answer** is to refer it to counsel, naming `data_breach_caps`. That topic has no rule and isn't ignored, and README.md says "Any other topic with no rule goes to counsel". Rule 7 in NOTES.md says the same of a term, and `"struck"` is one of README.md's four terms. The same misspelling is referred if its term is a cap. Spelled correctly, this deal is negotiated, with both caps NOT ACCEPTABLE.

**What it did.** It printed `Verdict: sign` and exited with 0. The report never mentions the strike, and shows `data_breach_cap: preferred`, from the Master Agreement's unlimited cap, which the Order Form was meant to remove. `Data_breach_cap` is signed too.

A test and the claims let any struck topic go without a rule, so that much was meant, and is question 1 below. Here, though, no other document names the topic, so the strike removes nothing.

### For the owner to decide
I saw each of these. They look deliberate, or are gaps that README.md or NOTES.md names.
1. **Should striking a clause that has no rule go to counsel?** The main agreement gives an unlimited `ip_indemnity`, which has no rule, and an order form strikes it. The deal is signed, and the report doesn't mention it. Without the strike, counsel would see that clause.
2. **Should a lower cap ever escape a forbidden combination?** Take fees of 500,000, the fallbacks "fixed" (at least 250,000) and then "year" (at least 12 months of fees), and rule out "year" with slow notice. A cap of 6 months with slow notice is still signed if "year" also accepts `absent`, or if "fixed" requires a protection that's in force. If "fixed" is 250,000 to 400,000, then 12 months is negotiated and 6 months is signed. That follows your definition of hiding, but NOTES.md says that "offering less never escapes a forbidden combination".
3. **Should the deal's own share of no fees go to counsel?** With fees of 0, a cap of 600 months of fees is 0.00, and is signed as "at most 100,000". Only the playbook's shares cause a referral.
4. **Should the report say when rounding moves a cap a long way?** With `--round-to 1000`, "at most 400" asks for 0.00. With a billion, "at least 246,913.56" asks for a billion. The exact figure isn't shown beside either.
5. **Should a second `--stance` be an error?** Only the last file counts. With `data_breach_cap` firm in the first and `liability_cap` firm in the second, it asks for an unlimited data breach cap, with no warning.
6. **Should `counter` warn of a red line?** For a deal that `review` refers over `exclusivity`, it prints the mended deal and exits with 0. Someone who runs only `counter` never learns that counsel was needed.
7. **Should the library refuse a deal with no main agreement?** A file is refused, but a `Deal` that's built in code with no documents at all is signed by a playbook that only wants a clause to be absent.
8. **Is the search's time still acceptable?** 150 topics with 300 protections and 75 combinations, and every term at its last fallback, had no verdict after 2 minutes. README.md says that 150 take up to a minute. A ring of 500 topics, each protected by the next, took 5 s, and one of 5,000 had no verdict after 2 minutes. I doubt that a client has such a playbook.

### What I tried, with no fault found
- 30,000 random playbooks of 2 to 4 topics, through the built command, against a brute-force model of my own. They mixed overrides, disputes, protections, combinations, units, holidays, stances and rounding. The verdicts, the number of changes and the number of deadlocked topics all agreed. Every counterproposal met the rules and fit the stance, rounded or not, and took the nearest multiples whenever they'd all do. I didn't check the ranking among counterproposals with equally many changes.
- Odd input: repeated, null and misspelled fields, fractions of a cent, the largest amounts and counts, caps nested 5,000 deep, line breaks and control characters in names, and 16 odd values of `--round-to`.
- The example deal cut short at every byte, doubled, reached through a link, and piped through `counter` twice.
- Many ties, such as "no four of these 20 concessions", which took 0.2 s. 90 tangled playbooks of 60 topics each took under 2 s, plain, with a stance and rounded.
- The library from a new project, with a stance and round figures, writing each amended deal and reading it back.
