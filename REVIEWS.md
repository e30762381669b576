# Reviews

## 2027-01-07, at be215e4
No bug was found.

What was tried, on the built program:
- The ticket's five cases and the five in turns.jsonl match byte for byte. Those in examples.jsonl
  differ only in the help lines that the ticket changed.
- 300 random sessions, with 1,500 duels on both sides, mixing probes, repeats, refusals, mistyped
  lines, retries and swaps. Each of 4,281 recaps was checked against the moves printed before it,
  and against the descent once there was one. Probe counts added up, each probe matched the next
  picture or the verdict, and no line was over 80 columns.
- All 81 ways to play six openings, on each side, by retries and with random probes. Every
  look-back's counts and last line agreed with the verdicts.
- 250 openings as Sea, for speed. The slowest whole duel took 0.24 s, and under 0.5 s on one core.
- Odd options and seeds, a real terminal with Ctrl-D, closed input, full output, CRLF, a byte order
  mark, NUL, a no-break space, a 300 MB line and a line of ten million words.

For the owner to decide (both are deliberate, and in NOTES.md):
1. Until the duel is over, a recap words a turn on which the computer probed like one on which it
   didn't. With `--seed 5` and `a`, `b`, `c`, `recap`, the game says "Sea uses 2 probes, and crops
   to C.", and the recap then says "Crop 7: Sea cropped to C." Go on with `a`, `recap`, and it's
   "Sea probed A and B, then cropped to C." After `retry 8`, it's the short line again, though the
   descent has told those tiles. The ticket asks for the descent's wording, and SPEC.md for private
   probes. Giving just the count would leak nothing, and neither would naming the tiles on crops
   that stand after a retry.
2. A duel can lose the coast, and still ask for its last crops. With `--side sea --seed 1` and `a`,
   `c`, `a`, crop 7 is solid land, and all three letters lose. Of the 250 duels, played with random
   letters, 21 had a picture that was all land or all sea.
