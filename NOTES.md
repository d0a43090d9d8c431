# Notes

## Open questions about the spec
- **What makes a counterproposal the nearest?** The spec doesn't say. Here it's the one that changes the fewest terms, and among those, the one that asks the other side for the least.
- **What goes to counsel?** The spec doesn't say. Here it's whatever the playbook can't settle: documents of equal rank that disagree, a term that the playbook doesn't cover, a term beyond a red line, a deal in another currency, and a deal that no counterproposal mends.

## Rules that must always hold
1. A term that has been overridden never satisfies the playbook.
2. A conditional concession passes only while its required protection remains in force.
3. Concessions that I've ruled out together are never signed together.
4. Money caps are compared exactly in cents. Nothing is rounded in anyone's favor.
5. A notice period passes only if it's good enough whichever day the notice is given.
6. Any complete counterproposal passes the same review.
7. I'm never told to sign a deal with a term that my playbook doesn't cover, or whose documents contradict each other.
