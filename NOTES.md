# Notes

## Open questions about the spec
- It speaks of two players and of the computer. Here one player is a person and the other is the
  computer, since two people at one scrolling terminal couldn't keep their probes private.
- It doesn't say which crops are allowed. With a free choice, the first player crops into open water
  or solid ground and the duel is over. So only the three ninths of the picture with the most even
  mix of land and sea may be chosen.
- It doesn't say whether the sides should be evenly matched. Here Land always crops last, and wins
  about 64% of the duels that the computer plays against itself.

## Rules that must always hold
1. Every crop lies wholly inside the previous one.
2. A probe never lies: the same whole-number test decides a point for probes and for the verdict.
3. The computer chooses from the public picture and the probes it has paid for.
4. Nobody gets more probes than their allowance, or pays twice for the same one.
5. What I probe stays private until the duel is over.
6. We take turns, and the side that the final point lies on wins.
7. A mistyped line costs me neither a turn nor a probe.

## Other rules
- A point is land if z = z² + point stays within 2 of the origin for 500 rounds, in whole steps of
  2^-28. Every picture uses that test too.
- A letter covers the three cells in the middle of its tile. No tile's middle cells count toward its
  mix.
- Tiles that are equally mixed are ranked by their shallowest sea, and then in reading order. Three
  are always open, even with no coast in sight.
- A probe shows the picture that the crop would give, the terrain at its center, and the terrain
  under each of its letters. On the last turn it points at the final point instead.
- A turn may have several probes. Repeating one on the same turn is free.
- How many probes each side has left is public. Which tiles were probed is told at the finish.
- Without `--seed`, the opening is random, and its seed is printed. The computer uses no chance.
- Shading compares a sea cell with the others in its picture, so it differs between pictures.
- Every line of a duel fits in 80 columns.
- Quitting, or the end of the input, leaves the duel unfinished and exits with 0. Input that can't be
  read exits with 1, and a wrong option with 2.
