# Notes

## Open questions about the spec
None.

## Rules that must always hold
1. Every crop lies wholly inside the previous one.
2. A probe never lies: the same whole-number test decides a point for probes and for the verdict.
3. The computer chooses from the public picture and the probes it has paid for.
4. Nobody gets more probes than their allowance in a duel, or pays twice in it for the same one.
5. What I probe stays private until the duel is over. Until then, nothing that's printed depends on
   the computer's probes, except through the letters that it crops to: not which tiles, how many, or
   what they found.
6. We take turns, and the side that the final point lies on wins.
7. A mistyped line costs me neither a turn nor a probe.
8. The look-back never lies: each count is exactly how many of those ways win if I retry there and
   play them, whatever I probe.
9. A retry or a swap is a duel like any other. Nobody has more than three probes in it, counting
   those that stand, and the computer learns nothing from a look-back or an earlier try.
10. Nothing is looked back on or taken back until the duel is over.
11. A recap costs me neither a turn nor a probe, and changes nothing in the duel.
12. A recap lists just the crops that led to where this duel stands, in order, each with the side and
    letter that were played.
13. My prompt always gives my true count: three, less the probes that I've paid for in this duel,
    counting those that stand after a retry. No recap, `look` or mistyped line gives one back.

## Other rules
- One person plays the computer. Land always crops last, and keeps the edge that this gives it.
- Only the three ninths of the picture with the most even mix of land and sea may be chosen.
- A point is land if z = z² + point stays within 2 of the origin for 500 rounds, in whole steps of
  2^-28. Every picture uses that test too.
- A letter covers the three cells in the middle of its tile. No tile's middle cells count toward its
  mix.
- Tiles that are equally mixed are ranked by their shallowest sea, and then in reading order. Three
  are always open, even with no coast in sight.
- A probe shows the picture that the crop would give, the terrain at its center, and the terrain
  under each of its letters. On the last turn it points at the final point instead.
- A turn may have several probes. Repeating one on the same turn is free.
- My prompt says how many probes I have left, or offers none once they're gone, and the line for my
  crop says how many I used on that turn. A picture's heading gives no counts, and the line for the
  computer's crop never mentions probes, even on crop 8.
- The descent, and a recap after the duel, name both sides' probes. Until then, a recap names only
  mine. A turn's letters are in the order that they were probed, as in "C and A" or "C, A and B".
- Without `--seed`, the opening is random, and its seed is printed. The computer uses no chance.
- Shading compares a sea cell with the others in its picture, so it differs between pictures.
- Every verdict is followed, within a second, by a look-back at all four of my crops. It counts each
  letter's winning ways. A way is one letter on each of my later turns, with the computer answering
  as it really would, with the probes it would have left.
- The look-back ends with the number of the try if I won. Otherwise it names my latest crop with a
  count above 0, or says that there was no way to win.
- `retry N` goes back to the start of my crop N in the duel just finished. Earlier crops and their
  probes stand. That turn's and later ones are forgotten: both sides get those probes back, they
  cost again if repeated, and the next descent doesn't mention them.
- `swap` starts the same opening from crop 1, with me on the other side, and three probes each.
- The first duel is try 1, and each retry or swap adds one, without limit.
- `recap` works on my turn and after a duel. It has a line for each crop so far, worded as in the
  descent, or "No crops yet." The turn that I'm in the middle of has no line, even if I've probed.
- After a retry, a recap lists the crops that stand, and hides the computer's probes on them again
  until that try is over. After a swap, it starts afresh.
- During a duel, `retry` and `swap` are mistyped lines. After one, so are crops and probes, and
  `look` shows the look-back again.
- Case and the spaces around a command's words are ignored. N is a word of its own, and one digit,
  so `retry4` and `retry 04` are mistyped lines. So is `recap` with anything after it.
- Every line that's printed fits in 80 columns.
- Quitting, or the end of the input, exits with 0. It leaves a duel unfinished and says so, and
  after a look-back prints nothing more. Input that can't be read exits with 1, a wrong option with
  2, and output that can't be written with 101, or with 141 if it's a pipe that was closed.
