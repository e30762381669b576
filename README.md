# Land or Sea Zoom

A cropping duel against the computer, on the coast of the Mandelbrot set. Sea and Land take turns to
crop a coarse picture to one of its three lettered tiles. After eight crops, the point under the last
letter chosen is tested, and the side that it lies on wins. Each side has three probes for the whole
duel, which show a tile in finer detail to that side alone. The finish redraws the whole descent in
sharper detail.

    +-----------+-----------+-----------+
    |###########|###########|#::......  |
    |###########|###########|#::......  |
    |####[A]####|####[B]:::#|##:::...   |     # is land
    |:##########|##::::::..:|.:::...    |     : and . are shallow sea
    |:::::######|:::..:.....|.....      |
    +-----------+-----------+-----------+
    |..::#######|::.........|...        |
    |..:::#####:|:::........|           |
    |...:[C]:#::|........   |           |

## Playing

    stet build
    tmp/main                       # play Land, who crops last
    tmp/main --side sea --seed 5   # play Sea, who crops first, from a repeatable opening

Type `a`, `b` or `c` to crop, or `probe a` to look first. There are also `look`, `help` and `quit`.
The prompt counts your own probes. Until the duel is over, you aren't told how many the computer has
used.

`recap` lists the duel's crops so far, on your turn or after the duel. It names the tiles that you
probed, but those that the computer probed only once the duel is over.

    RECAP
    Crop 1: Sea cropped to A.
    Crop 2: Land probed B, then cropped to A.
    Crop 3: Sea cropped to A.

The computer estimates each tile's chance of winning, and probes where the answer is likeliest to
change its choice. It keeps two probes for its last turn, and spends the third only on a close call.
Against itself, it wins about three duels in five as Land, so Sea is the harder side to play.

## Looking back
After the verdict, a look-back counts the ways that you could have beaten the computer after each
letter. A way is one letter on each of your later turns, with the computer answering as it really
would.

    LOOKING BACK: the ways to beat the computer after each letter
    Crop 2: A 6, B 8, C 3, out of 27 each. You chose A.
    Crop 4: A 1, B 0, C 5, out of 9 each. You chose B.
    Crop 6: A 0, B 0, C 0, out of 3 each. You chose C.
    Crop 8: A 0, B 0, C 0, out of 1 each. You chose A.
    Your last chance was crop 4.

Then `retry 4` plays on again from your crop 4. Earlier crops and their probes stand, and both sides
get the later probes back. Or `swap` plays the same opening as the other side. You can try as often
as you like.

## What's proved
The coast
- The land test is the squaring formula in whole numbers, and never overflows.
- Each cell of a picture is the land test of that cell's middle. In the coarse picture, the letters
  are on three different tiles, and each covers just three cells, around its tile's center.

The duel
- A crop is the ninth that its letter is on. It lies wholly inside every earlier picture, and so
  does the final point.
- The sides take turns, and after eight crops the winner is what the land test says of the final
  point.
- Each turn is recorded with the view, side, letter and tile that were played, and each recorded
  tile is the view that came next.

Probes
- On every turn, a probe's picture, its center and what's under its letters are the land test of
  those points. If you crop to that tile, its picture is the next one. On crop 7, what's under a
  letter is the verdict if that letter is chosen last. On crop 8, the center is the verdict.
- In each duel, nobody is charged for more than three probes, or twice for the same one. A new one
  costs its buyer one, and a repeat or a refusal costs nothing.
- The count that your prompt is made from is always three, less the probes that you've paid for in
  this duel, counting those that stand after a retry. Nothing else that you type changes it, and nor
  does the computer's turn. The count in the line for your crop is how many you paid for on that
  turn.
- What the game hands a player on their turn is the public picture, their own count of probes, and
  just the probes that they paid for on that turn. The other side's probes make no difference to it.
- The findings that are drawn for you are those of the tile that you paid for, and you're never
  refused while you have a probe left.
- The public picture and its heading are the same whatever either side has probed.
- The computer's turn prints just two things: the public picture, and a line such as "Sea crops to
  A.", with nothing but its side and its letter.
- Your turn prints just the public picture, your prompt, what your probes found, a recap, the line
  for your crop, the help and refusals. Nothing is printed between turns.
- Until the duel is over, only a recap can list probed tiles, and it's given just yours.

Moves
- Each of the computer's probes and crops is chosen from what it's handed, with no use of the land
  test, chance or input. It never asks for a probe that it can't pay for or already has, and it
  can't think forever.
- Each line that you type is read whole. You probe or crop only when your latest line is read as
  that very move, and a crop that you ask for ends your turn. Any other line costs nothing, and only
  quitting, or the input's ending or failing, takes you out of the duel.

Recaps
- A recap has a line for each of the duel's crops, in order. Each begins with the crop's number and
  side, and ends with the letter that was played.
- Until the duel is over, a recap's text is the same however many tiles the computer has probed,
  and whichever they were.
- A recap costs neither a turn nor a probe, and leaves the picture and the crops as they were. On a
  turn when you don't probe, it changes nothing at all.

Looking back, and trying again
- A look-back has a row for each of your four crops, with the letter that you chose. Each count is
  exactly how many of that letter's ways win, from the duel that a retry there would start with.
- A turn in play leads to the same picture as that turn in a look-back, and leaves the computer the
  same number of probes, whatever you probe.
- A retry keeps just the crops and probes from before its turn, and a swap keeps none and changes
  your side. All that's proved of a duel holds for them too, so the probes that stand count toward
  the three, and the computer is handed nothing else from a look-back or an earlier try.
- Nothing is looked back on or taken back until the duel is over. Then the descent, a recap, the
  look-back and a retry are all of the duel that you just played.
- Another try starts exactly when your latest line is read as a retry or a swap. At that prompt too,
  each line is read whole, and only quitting, or the input's ending or failing, takes you out.

The proofs have these gaps:
- They stop short of the screen. They cover the cells, findings, winner, counts and recap lines that
  the game works out, and which texts a turn may print. They don't cover how those are drawn or
  worded, apart from the computer's crop, or what the words that you type mean.
- They say nothing of a run that panics. Only the land test and the cropping and sampling of views
  are proved not to.

## What's checked as it runs
No crop or probe is made after the eighth crop, a retry goes back to one of the eight, and the
indexes and arithmetic of charting, drawing and the computer's odds stay in range. A slip there
would stop the program with a panic.

## What's only tested
- The rest of what's printed, including the wording of the headings and the prompt, a probe's
  picture, the descent, the look-back's last line and the lines that begin a try. Whole duels,
  recaps, retries and swaps, with generated seeds and input, are compared character for character
  with a plain model (src/model.tests and src/model_duel.tests). The model takes the opening, the
  help and error texts, and the computer's judgment from the program, so it doesn't check those.
- That `recap` prints its lines under their heading, and how each line names its probes.
- That a look-back takes under a second.
- That each probe you ask for is shown.
- That every line that's printed fits in 80 columns.
- Which lines are read as which commands, so that only your own crops can be retried, and the
  options, the seed and the exit codes.
- The numbers themselves: 500 rounds, eight crops and three probes. The proofs use the program's own
  constants.
- The land test agrees with the textbook formula in floating point, on a grid across the island.
- Which three tiles are open, and that no public picture gives away the final point.
- That the computer ignores how long each sea cell of the public picture took to escape. It's handed
  those counts, where you see only three shades.
- The computer's judgment: it never misses a sure win on its last turn, and usually beats guessing.
