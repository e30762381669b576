# Land or Sea Zoom

This is a short game for the terminal, in which you duel the computer on the coast of the Mandelbrot
set. One of you is Sea and the other is Land. You take turns to zoom in, by cropping a coarse
picture to one of its three lettered tiles. Sea crops first, and Land makes the eighth and last
crop. The point under that last letter is then tested, and the side that it lies on wins.

The coast is much finer than the picture, so each side has three probes for the whole duel. A probe
shows a tile in more detail, to that side alone.

## Playing a duel

Build the game, and start it:

    stet build
    tmp/main --seed 10

You play Land, unless you add `--side sea`. Sea is the harder side: against itself, the computer
wins about three duels in five as Land. The seed picks the opening. If you leave it out, the opening
is random, and its seed is printed so that you can play it again.

The game prints its rules and the computer's first crop, and then it's your turn. In a picture, `#`
is land and all else is sea, which is dotted where it's shallow.

    Crop 2 of 8, at x3. Land to choose.
    +-----------+-----------+-----------+
    |           |           |           |
    |           |           |           |
    |           |           |           |
    |           |           |   ......  |
    |           |           |....::.....|
    +-----------+-----------+-----------+
    |           |         ..|.....:::.::|
    |           |       ....|.....:::::.|
    |           |     ......|..::[A]#:::|
    |           |   ........|:::::####::|
    |          .|...........|.:::######:|
    +-----------+-----------+-----------+
    |      .....|...:.....::|::::######:|
    | ..........|:::::::::::|::#########|
    |...........|:::#[B]:###|####[C]####|
    |..........:|::::#######|###########|
    |........:::|::#########|###########|
    +-----------+-----------+-----------+
    Crop to a, b or c, or probe one first (3 probes left).

Type `probe a`. The game draws the picture that a crop to A would give, and says what it found:

    Its center is sea.
    Under the letters that would come next: A sea, B land, C land.
    Crop to a, b or c, or probe one first (2 probes left).

Type `a` to crop there, and `b` on your next turn. Then type `recap` to list the crops so far:

    RECAP
    Crop 1: Sea cropped to A.
    Crop 2: Land probed A, then cropped to A.
    Crop 3: Sea cropped to A.
    Crop 4: Land cropped to B.
    Crop 5: Sea cropped to A.

Type `c`, and then `a`, to finish the duel. The game redraws the whole descent in sharper detail,
with both sides' probes named, and ends like this:

    The final point is sea. The computer wins.

    LOOKING BACK: the ways to beat the computer after each letter
    Crop 2: A 6, B 8, C 3, out of 27 each. You chose A.
    Crop 4: A 1, B 0, C 5, out of 9 each. You chose B.
    Crop 6: A 0, B 0, C 0, out of 3 each. You chose C.
    Crop 8: A 0, B 0, C 0, out of 1 each. You chose A.
    Your last chance was crop 4.
    Type retry 2, 4, 6 or 8, or swap, or quit.

This look-back counts the ways that you could have won after each letter. A way is one letter on
each of your later turns, with the computer answering as it really would.

Type `retry 4` to play on again from your crop 4, and then `c`, `a` and `a`, which win. In a retry,
the earlier crops and their probes stand, and both sides get back the probes that they used from
that crop on. You could instead type `swap`, to play the same opening afresh as the other side. You
can try as often as you like.

At either prompt you can type `recap`, `help` or `quit`, or `look` to see the picture or the
look-back again.

## What's proved

`stet prove` checks these for every seed and all that you could type, in a retry or a swap too.

- **The coast.** The land test is the squaring formula in whole numbers, and never overflows. It
  gives every cell of a picture, every finding of a probe and the verdict, so a probe never lies.
- **The crops.** The sides take turns. Each crop is the ninth of the picture that its letter is on,
  so it lies inside all the earlier ones.
- **The cost of probes.** Nobody pays for more than three in a duel, or twice for the same one. You
  are never refused while you have one left, and the counts in your prompt and your crop are true.
- **Privacy.** Until the duel is over, nothing that's printed depends on the computer's probes,
  except through the letters that it crops to. The computer chooses from just the public picture and
  its own probes, with no use of the land test or of chance, and it can't think forever.
- **Your lines.** Each is read whole. You crop, probe or try again only when your latest line is
  read as asking for that. Any other line is free, and only quitting, or the input's ending or
  failing, takes you out of the game.
- **Recaps and look-backs.** A recap lists this duel's crops in order, with their sides and letters.
  Each count in a look-back is exactly how many of those ways win in a retry, whatever you probe.
  Nothing is looked back on or taken back until the duel is over, and a retry keeps just the crops
  and probes from before its turn.

The proofs have two gaps. They stop short of the screen: they cover what the game works out and
which texts a turn may print, but not how most of those are drawn or worded, or what the words that
you type mean. And they say nothing of a run that panics. Only the land test and the cropping and
sampling of pictures are proved not to. Other indexes and arithmetic, and that no move or retry
falls outside the eight crops, are checked as the game runs, where a slip would stop it.

## What's only tested

`stet test --scripts` checks these on examples and on generated duels.

- All that's printed is compared with a plain model, which covers the drawing, the wording, the
  probes that a recap names, and that each probe you ask for is shown. Every line fits in 80
  columns. The model borrows the opening, the help, one error text and the computer's judgment from
  the program, so those are compared with fixed examples instead.
- Lines are read as the right commands, so only your own crops can be retried. The options, the seed
  and the exit codes work, and a look-back takes under a second.
- There are 500 rounds, eight crops and three probes, where the proofs use the program's constants.
  The land test agrees with the textbook formula in floating point, on a grid across the island.
- The right three tiles are open, and no public picture gives away the final point.
- The computer never misses a sure win on its last turn, and usually beats guessing. It ignores how
  long each sea cell of the public picture took to escape, though it's handed those counts and you
  see only three shades.
