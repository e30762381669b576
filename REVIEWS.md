# Reviews

## 2027-01-07, at be215e4
No bug was found.

What was tried, on the built program:
- The ticket's five cases and the five in turns.jsonl match byte for byte. Those in examples.jsonl
  differ only in the help lines that the ticket changed.
- 300 random sessions, with 1,500 duels on both sides, mixing probes, repeats, refusals, mistyped
  lines, retries and swaps. Each of 4,281 recaps was checked against the moves printed before it,
  and against the descent once there was one. Probe counts added up, each probe matched the next
  picture or the verdict, and no line was over 80 columns.
- All 81 ways to play six openings, on each side, by retries and with random probes. Every
  look-back's counts and last line agreed with the verdicts.
- 250 openings as Sea, for speed. The slowest whole duel took 0.24 s, and under 0.5 s on one core.
- Odd options and seeds, a real terminal with Ctrl-D, closed input, full output, CRLF, a byte order
  mark, NUL, a no-break space, a 300 MB line and a line of ten million words.

For the owner to decide (both are deliberate, and in NOTES.md):
1. Until the duel is over, a recap words a turn on which the computer probed like one on which it
   didn't. With `--seed 5` and `a`, `b`, `c`, `recap`, the game says "Sea uses 2 probes, and crops
   to C.", and the recap then says "Crop 7: Sea cropped to C." Go on with `a`, `recap`, and it's
   "Sea probed A and B, then cropped to C." After `retry 8`, it's the short line again, though the
   descent has told those tiles. The ticket asks for the descent's wording, and SPEC.md for private
   probes. Giving just the count would leak nothing, and neither would naming the tiles on crops
   that stand after a retry.
2. A duel can lose the coast, and still ask for its last crops. With `--side sea --seed 1` and `a`,
   `c`, `a`, crop 7 is solid land, and all three letters lose. Of the 250 duels, played with random
   letters, 21 had a picture that was all land or all sea.

## 2027-01-07, at 59599c3
No bug was found. This review looked where the one above didn't.

What was tried, on the built program:
- 600 sessions of four tries each, on both sides, a line at a time through live pipes. A separate
  program in C and Python, given just each opening's center, checked all 40,969 pictures: every land
  and sea cell, the order of the shades, the open tiles, the outlines and the arrows. It also agreed
  with 4,794 probes, 2,400 verdicts and every count of probes left.
- In those duels, the computer always kept two probes for its last turn, took all 1,622 sure wins
  there, and answered the same position the same way in every try.
- A swap plays just as a fresh start on the other side does (40 pairs), and a printed seed repeats
  its duel (30 runs).
- 2,000 retries in one run, with three probes each. Time per try stayed level, and memory at 3 MB.
- Input a byte at a time with stops and resizes between, input cut at every byte, non-blocking
  pipes, a slow reader, a socket, an empty environment, a pasted session, Ctrl-C and a hang-up.
- The program's output as its input. "RECAP" is read as a recap, and no line makes a move.

And through a caller that isn't committed:
- Against itself, the computer won 61% of 10,000 duels as Land. README.md says "nearly two duels in
  three", and three in five is closer.
- Each of 1,500 openings could be won from either side, and none by all 81 ways.

For the owner to decide (NOTES.md makes the counts of probes public on purpose):
1. On crop 7, the computer's count can give away which tile it probed, and what it found. With
   `--seed 1` and `a`, `c`, `a`, the game says "Sea uses 1 probe, and crops to A." It stops at one
   only when it has probed that very tile and found a sure win, so Land can tell that it has lost
   before crop 8. Of 400 duels with random letters, 160 had such a line, and in each of them, all
   three of Land's last letters lost. It can't help anyone win, but it spoils the finish, and
   SPEC.md calls probes private.
