# Notes

## Open questions about the spec
- It speaks of two players and of the computer. Here one player is a person and the other is the
  computer, since two people at one scrolling terminal couldn't keep their probes private.
- It doesn't say which crops are allowed. With a free choice, the first player crops into open water
  or solid ground and the duel is over. So only the three ninths of the picture with the most even
  mix of land and sea may be chosen.

## Rules that must always hold
1. Every crop lies wholly inside the previous one.
2. A probe never lies: the same whole-number test decides a point for probes and for the verdict.
3. The computer chooses from the public picture and the probes it has paid for.
4. Nobody gets more probes than their allowance, or pays twice for the same one.
5. What I probe stays private until the duel is over.
6. We take turns, and the side that the final point lies on wins.
7. A mistyped line costs me neither a turn nor a probe.
