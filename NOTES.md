# Notes

## Open questions about the spec
- **What makes a counterproposal the nearest?** The spec doesn't say. Here it's the one that changes the fewest terms, and among those, the one that asks the other side for the least. Money and time aren't weighed against each other, so asking for an unlimited cap can tie with asking for one more day's notice, and then the playbook's order decides.
- **What goes to counsel?** The spec doesn't say. Here it's whatever the playbook can't settle: documents of equal rank that disagree, a term that the playbook doesn't cover, a term beyond a red line, a deal in another currency, and a deal that no counterproposal mends.
- **Does rule 7 cover a contradiction on an ignored topic?** As it's worded it would, but README.md says that ignored topics aren't judged. The program follows README.md, so two equal order forms that disagree only on an ignored topic, such as invoicing, are signed. If that should go to counsel, the program has to change.
- **Does a last day run to its close?** Here a period ends at the time of day that it began, so 3 days, or 1 business day, passes "at most 72 hours". If a Friday morning's notice may be met on Monday evening, both should fail. Clock changes aren't allowed for either.
- **Should the search ever give up?** It has no time limit, so a playbook with hundreds of densely linked topics may get no verdict (README.md, Speed). With a limit, such a deal would go to counsel, or get a counterproposal that may not be the nearest.
- **Which days are business days?** A deal has no calendar, so they're Monday to Friday, with up to the playbook's `max_holidays` off. That defaults to 0, so a client with deadlines in business days should set it.

## Rules that must always hold
1. A term that has been overridden never satisfies the playbook.
2. A conditional concession passes only while its required protection remains in force.
3. Concessions that I've ruled out together are never signed together, even where an earlier fallback hides one of them.
4. Money caps are compared exactly in cents. Nothing is rounded in anyone's favor.
5. A notice period passes only if it's good enough whichever day the notice is given.
6. Any complete counterproposal passes the same review.
7. I'm never told to sign a deal with a term that my playbook doesn't cover, or whose documents contradict each other.
8. I'm never told to sign because my share of no fees came to nothing.

## Other rules
- Going further than a concession counts as making it, so offering less never escapes a forbidden combination.
- A term stands at the best position whose limits it meets and whose protections are in force. If it lacks only a protection, it hasn't crossed a red line.
- A missing cap isn't read as an unlimited one. A missing or struck term meets only limits that say `absent`.
- Documents of equal rank have to word a term the same way, so 2 weeks and 14 days are a dispute. A disputed term protects nothing.
- Topics, choices, currencies and names are compared exactly, including their case.
- Periods in hours, days and weeks convert exactly, with 24 hours to a day, and so do months and years. Any other comparison has to hold from every starting day, so 1 month is neither at least nor at most 30 days.
- Business days are counted from the day after the notice. Months end on the notice's day of the month, or on the last day of a month that's too short.
- A month of fees is a twelfth of the annual fees. Counts and percentages are whole numbers below 2^32, and money is from 0 to 2^63 - 1 cents.
- A deal file needs exactly one main agreement, and each document needs exactly one place in the order of precedence.
- A protection has to name another topic that has a rule.
- A counterproposal offers only the playbook's own figures, a period's equivalent in days, or a disputing document's term. On a topic whose limits use business days at both ends, it may also offer a period's equivalent in business days. On each topic, those that gain something are ranked by nearness, and "asks for the least" means the lowest total of those ranks. A period's nearness goes by the midpoint of its shortest and longest lengths. Moving a cap or a period is nearer than striking it.
- A referral for a red line or a dispute still comes with a complete counterproposal. One for a topic with no rule comes with a partial one, if other terms need changing, and never strikes that topic.
- Nothing is judged in a deal whose currency isn't the playbook's.
