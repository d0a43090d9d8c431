# Notes

## Open questions about the spec
None.

## Rules that must always hold
1. A term that has been overridden never satisfies the playbook.
2. A conditional concession passes only while its required protection remains in force.
3. Concessions that I've ruled out together are never signed together, even where an earlier fallback hides one of them.
4. Money caps are compared exactly in cents. Nothing is rounded unless I ask for round figures, and those are judged as exactly as any other.
5. A notice period passes only if it's good enough whichever day the notice is given.
6. Any complete counterproposal passes the same review.
7. I'm never told to sign a deal whose documents name a topic that I neither have a rule for nor ignore, even to strike it, or contradict each other on a topic that I don't ignore.
8. I'm never told to sign because my share of no fees came to nothing.
9. A counterproposal never asks for anything that the other side's stance rules out.
10. A deal is signed with a stance exactly when it's signed without one.
11. Rounding never changes the verdict, the exit code, or which topics the counterproposal changes.
12. `counter` never exits with 0 for a deal that `review` refers.
13. The order of my combinations, or of the topics within one, never changes the counterproposal.

## Other rules
These are the ones that neither SPEC.md nor README.md gives.

### Files
- A deal file needs exactly one main agreement, and each document needs exactly one place in the order of precedence.
- A protection has to name another topic that has a rule.
- Counts and percentages are whole numbers below 2^32, and money is from 0 to 2^63 - 1 cents.
- A stance's topics are checked even if the deal isn't judged. A document names a topic even where its term is struck or overridden.
- A JSON error shows only the first 100 bytes of a longer topic.

### Comparing terms
- Topics, choices, currencies and names are compared exactly, including their case.
- A month of fees is a twelfth of the annual fees. A missing cap isn't read as an unlimited one.
- Business days are Monday to Friday, and are counted from the day after the notice.
- Months end on the notice's day of the month, or on the last day of a month that's too short.
- Documents of equal rank have to word a term the same way, so 2 weeks and 14 days are a dispute. A disputed term protects nothing.

### Fallbacks
- A term that lacks only a protection hasn't crossed a red line.
- An end that rules nothing out still counts as set, so "at least 0.00" doesn't hide a later fallback of "at most 100,000".

### Counterproposals
- Before any rounding, a counterproposal offers only the playbook's own figures, the stance's, a period's equivalent in days, or a disputing document's term. On a topic whose limits, mine and theirs together, use business days at both ends, it may also offer a period's equivalent in business days.
- On each topic, the offers that gain something are ranked by nearness, and each rank is one of README.md's steps. A period's nearness goes by the midpoint of its shortest and longest lengths. Moving a cap or a period is nearer than striking it.
- If a deal's only fault is a topic with no rule, there's no counterproposal, not even a partial one.

### Stances
- Their figures are ranked along with mine, and fitting the stance counts as a gain. A figure that the stance rules out still counts in the ranks. Of two sets of changes that are as near, the one with fewer of their figures wins.
- In a deadlock, "If they moved" is the counterproposal that I'd get without a stance, unless other changes go against the stance on fewer topics. Its ties are decided as a counterproposal's are.

### Rounding
- Round figures are judged together, with protections and combinations. Each cap tries the nearest multiple, then the one on its other side, and then the figure as offered, skipping any that the stance rules out.
- As few caps as possible give up their first try, and then as few as possible go on to a third. Where ways of rounding still tie, the topic that's earlier in `rules` keeps its earlier try.
