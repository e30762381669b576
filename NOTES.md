# Notes

## Rules that must always hold
1. Every crop lies wholly inside the previous one.
2. We take turns, and the side that the final point lies on wins.
3. A probe never lies: the same whole-number test decides a point for probes and for the verdict.
4. The computer chooses from the public picture and the probes it has paid for. It learns nothing
   from a look-back or an earlier try.
5. Nobody gets more than three probes in a duel, counting those that stand after a retry, or pays
   twice in it for the same one. My prompt always gives my true count: three, less those paid for.
6. Probes stay private until the duel is over. Until then, nothing that's printed depends on the
   computer's probes, except through the letters that it crops to: not which tiles, how many, or
   what they found.
7. A recap, a `look` or a mistyped line changes nothing in the duel. It costs me neither a turn nor
   a probe, and gives none back.
8. A recap lists just the crops that led to where this duel stands, in order, each with the side and
   letter that were played.
9. The look-back never lies: each count is exactly how many of those ways win if I retry there and
   play them, whatever I probe.
10. Nothing is looked back on or taken back until the duel is over. A retry or a swap is then a duel
    like any other, and all these rules hold in it.

## Other rules
Pictures
- A point is land if z = z² + point stays within 2 of the origin for 500 rounds, in whole steps of
  2^-28.
- The three ninths of the picture with the most even mix of land and sea are open, even with no
  coast in sight. Ties go to the shallowest sea, and then by reading order.
- A letter covers the three cells in the middle of its tile. No tile's middle cells count toward its
  mix.
- Shading compares a sea cell with the others in its picture, so it differs between pictures.

Probes
- A turn may have several probes, and repeating one on the same turn is free. One that a retry took
  back is forgotten, so it costs again, and the next descent doesn't mention it.
- On the last turn, a probe points at the final point, in place of the next letters.
- My prompt offers no probe once they're gone. The line for my crop says how many I used on that
  turn. A picture's heading and the line for the computer's crop never count probes, even on crop 8.
- A turn's probes are listed in the order that they were paid for, as in "C and A" or "C, A and B".
- The computer probes where the answer is likeliest to change its choice. It keeps two probes for
  its last turn, and spends the third only on a close call.

Recaps and tries
- A recap words each crop as the descent does, or says "No crops yet." The turn that I'm in the
  middle of has no line, even if I've probed.
- A recap names my probes, and the computer's too once the duel is over. A retry hides the
  computer's again, even on the crops that stand, until that try is over.
- The look-back ends with the number of the try if I won. Otherwise it names my latest crop with a
  count above 0, or says that there was no way to win.
- The first duel is try 1, and each retry or swap adds one. A retry goes back into the duel just
  finished.

Typing and leaving
- During a duel, `retry` and `swap` are mistyped lines. After one, so are crops and probes.
- Case and the spaces around a command's words are ignored. A retry's number is a word of its own,
  and one digit, so `retry4` and `retry 04` are mistyped lines. So is `recap` with anything after
  it.
- Quitting, or the end of the input, exits with 0. It leaves a duel unfinished and says so, and
  after a look-back prints nothing more. Input that can't be read exits with 1, a wrong option with
  2, and output that can't be written with 101, or with 141 if it's a pipe that was closed.
