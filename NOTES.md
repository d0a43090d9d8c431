# Notes

## Open questions about the spec
None.

## Rules that must always hold
1. A term that has been overridden never satisfies the playbook.
2. A conditional concession passes only while its required protection remains in force.
3. Concessions that I've ruled out together are never signed together, even where an earlier fallback hides one of them.
4. Money caps are compared exactly in cents. Nothing is rounded in anyone's favor, and a round figure that I ask for is judged as exactly as any other.
5. A notice period passes only if it's good enough whichever day the notice is given.
6. Any complete counterproposal passes the same review.
7. I'm never told to sign a deal whose documents name a topic that I neither have a rule for nor ignore, even to strike it, or contradict each other on a topic that I don't ignore. A contradiction on an ignored topic is still signed.
8. I'm never told to sign because my share of no fees came to nothing.
9. A counterproposal never asks for anything that the other side's stance rules out.
10. A deal is signed with a stance exactly when it's signed without one.
11. Rounding never changes the verdict, the exit code, or which topics the counterproposal changes.
12. Unless I ask for round figures, nothing is rounded.
13. `counter` never exits with 0 for a deal that `review` refers.
14. The order of my combinations, or of the topics within one, never changes the counterproposal.

## Other rules
- What goes to counsel is whatever the playbook can't settle: documents of equal rank that disagree, a topic that has no rule and isn't ignored, a term beyond a red line, a deal in another currency, a deal without the fees that a cap figure needs, a deal that no counterproposal mends, and a deal that none mends within the other side's stance.
- The nearest counterproposal changes the fewest terms, and among those, asks the other side for the least. Money and time aren't weighed against each other, so asking for an unlimited cap can tie with asking for one more day's notice, and then the playbook's order decides.
- When changes tie after every other rule here, the topics are gone through in the order of `rules`. At the first where they differ, the one that leaves the term alone wins, or else the one with the nearer rank. That goes with a stance, and for "If they moved", too.
- The search for a counterproposal has no time limit, and never gives up or settles for one that isn't the nearest.
- A period ends at the time of day that it began, and not at the close of its last day, so 3 days passes "at most 72 hours", and so does 1 business day with no holidays. Clock changes aren't allowed for.
- Business days are Monday to Friday, with up to the playbook's `max_holidays` off.
- Going further than a concession counts as making it, and so does standing at an earlier fallback that hides it. But where fallbacks only partly overlap, my order is trusted, so offering less can escape a forbidden combination. With fees of 500,000, and the fallbacks "250,000 to 400,000" and then "at least 12 months of fees", 6 months escapes one that names the second.
- A term stands at the best position whose limits it meets and whose protections are in force. If it lacks only a protection, it hasn't crossed a red line.
- An end that rules nothing out still counts as set, so "at least 0.00" doesn't hide a later fallback of "at most 100,000".
- A missing cap isn't read as an unlimited one. A missing or struck term meets only limits that say `absent`.
- Documents of equal rank have to word a term the same way, so 2 weeks and 14 days are a dispute. A disputed term protects nothing.
- Topics, choices, currencies and names are compared exactly, including their case.
- Periods in hours, days and weeks convert exactly, with 24 hours to a day, and so do months and years. Any other comparison has to hold from every starting day, so 1 month is neither at least nor at most 30 days.
- Business days are counted from the day after the notice. Months end on the notice's day of the month, or on the last day of a month that's too short.
- A month of fees is a twelfth of the annual fees. Counts and percentages are whole numbers below 2^32, and money is from 0 to 2^63 - 1 cents.
- A deal file needs exactly one main agreement, and each document needs exactly one place in the order of precedence. A deal that's built in code needn't have a main agreement.
- A protection has to name another topic that has a rule.
- Before any rounding, a counterproposal offers only the playbook's own figures, the stance's, a period's equivalent in days, or a disputing document's term. On a topic whose limits, mine and theirs together, use business days at both ends, it may also offer a period's equivalent in business days. On each topic, those that gain something are ranked by nearness, and "asks for the least" means the lowest total of those ranks. A period's nearness goes by the midpoint of its shortest and longest lengths. Moving a cap or a period is nearer than striking it.
- With a stance, their figures are ranked along with mine, and fitting the stance counts as a gain. A figure that the stance rules out still counts in the ranks. Of two sets of changes that are as near, the one with fewer of their figures wins.
- Rounding comes after the counterproposal is chosen, and touches only its caps. Each becomes the multiple that's nearest to its exact worth, and halfway goes up, even if that's 0.00. A cap stays as it's offered if it comes to unlimited, or if that multiple is too large for an amount.
- If a cap's nearest round figure fails my review or their limits, it takes the multiple on its other side, however far off that is, so "at least 246,400" becomes 247,000. If that won't do either, it stays as it's offered. That goes for a partial counterproposal too.
- The report shows only a rounded cap's round figure, however far that is from the exact one.
- Round figures are judged together, with protections and combinations. Each cap tries the nearest multiple, then the one on its other side, and then the figure as offered, skipping any that the stance rules out. As few caps as possible give up their first try, and then as few as possible go on to a third. Where ways of rounding still tie, the topic that's earlier in `rules` keeps its earlier try.
- In a deadlock, "If they moved" is the counterproposal that I'd get without a stance, unless other changes go against the stance on fewer topics. Like a partial counterproposal, it leaves a topic with no rule open.
- In a deal with no fees, a share of them comes to 0.00, whether it's in the deal's own terms or in a stance. That doesn't keep the deal from being judged.
- A stance's topics are checked even if the deal isn't judged. A document names a topic even where its term is struck or overridden.
- A referral for a red line or a dispute still comes with a complete counterproposal, unless there's a deadlock. One for a topic with no rule comes with a partial one, if other terms need changing, and never strikes that topic.
- If `counter`'s counterproposal is partial or there's none, its line for counsel says just that, and names no red line or dispute.
- Nothing is judged in a deal whose currency isn't the playbook's.
- A JSON error shows only the first 100 bytes of a longer topic.
