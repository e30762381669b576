# Land or Sea Zoom

A cropping duel against the computer, on the coast of the Mandelbrot set. Sea and Land take turns to
crop a coarse picture to one of its three lettered tiles. After eight crops, the point under the last
letter chosen is tested, and the side that it lies on wins. Each side has three probes for the whole
duel, which show a tile in finer detail to that side alone. The finish redraws the whole descent in
sharper detail.

    +-----------+-----------+-----------+
    |###########|###########|#::......  |
    |###########|###########|#::......  |
    |####[A]####|####[B]:::#|##:::...   |     # is land
    |:##########|##::::::..:|.:::...    |     : and . are shallow sea
    |:::::######|:::..:.....|.....      |
    +-----------+-----------+-----------+
    |..::#######|::.........|...        |
    |..:::#####:|:::........|           |
    |...:[C]:#::|........   |           |

## Playing

    stet build
    tmp/main                       # play Land, who crops last
    tmp/main --side sea --seed 5   # play Sea, who crops first, from a repeatable opening

Type `a`, `b` or `c` to crop, or `probe a` to look first. There are also `look`, `help` and `quit`.

The computer estimates each tile's chance of winning, and probes where the answer is likeliest to
change its choice. It keeps two probes for its last turn, and spends the third only on a close call.
Against itself, it wins a little over half its duels as Land.

## What's proved
- Every crop lies wholly inside every earlier picture, and so does the final point.
- The sides take turns, and after eight crops the winner is what the land test says of the final
  point. That test never overflows.
- A probe's findings match the next picture, and on the last two turns they match the verdict.
- Nobody gets more than three probes. A new one costs its buyer one, and a repeat costs nothing.
- What the game hands a player on their turn is the public picture and just the probes that they paid
  for on that turn. The other side's probes make no difference to it.
- The computer never asks for a probe when it has none left, or for one that it already has.

The types see to it that the computer chooses from what it's handed, which holds no coordinates.

## What's only tested
- The land test agrees with the textbook formula in floating point, on a grid across the island.
- Which tiles are open, and that no public picture gives away the final point.
- The computer's judgment: it never misses a sure win on its last turn, and usually beats guessing.
- Everything that's read and printed, including that the computer's probes stay off the screen until
  the finish, and that a mistyped line costs nothing.
