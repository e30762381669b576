#!/bin/sh
# Plays the built program, $PROGRAM, in an empty folder.
set -eu

# Either side can finish a duel, whatever the seed, and a seed repeats it exactly.
for seed in 0 5 -9223372036854775808 9223372036854775807; do
  for side in land sea; do
    printf 'a\np b\nb\nc\np a\na\n' > moves
    "$PROGRAM" --side $side --seed=$seed < moves > first
    "$PROGRAM" --side $side --seed=$seed < moves > second
    cmp first second
    tail -n 9 first | head -n 1 | grep -q '^The final point is'
  done
done

# A huge line and a line that isn't text are just mistakes, and the duel goes on.
{ head -c 20000000 /dev/zero | tr '\0' x; printf '\n\377\376\na\r\nb\nc\na'; } | "$PROGRAM" > out
test "$(grep -c "^That isn't a command" out)" = 2
tail -n 9 out | head -n 1 | grep -q '^The final point is'

# So they are after the duel.
{ printf 'a\nb\nc\na\n'; head -c 20000000 /dev/zero | tr '\0' x; printf '\n\377\376\nswap\r\n'; } |
  "$PROGRAM" > out
test "$(grep -c "^That isn't a command now" out)" = 2
grep -q '^Try 2, from crop 1. You are Sea.$' out

# Tries go on, and a look-back takes under a second. Sea's are the longest, and this opening's are
# among the slowest.
{ printf 'a\nb\nc\na\n'; for try in $(seq 2 20); do printf 'retry 7\na\n'; done; } > moves
timeout 20 "$PROGRAM" --side sea --seed 45 < moves > out
test "$(grep -c '^LOOKING BACK' out)" = 20
grep -q '^Try 20, from crop 7. You are Sea.$' out

# Recaps are free, however many there are, during a duel and after it.
{ printf 'a\nb\nc\n'; yes recap | head -n 10000; echo a; yes recap | head -n 10000; } > moves
timeout 20 "$PROGRAM" --seed 5 < moves > out
test "$(grep -c '^Crop 7: Sea cropped to C.$' out)" = 10000
test "$(grep -c '^Crop 7: Sea probed A and B, then cropped to C.$' out)" = 10000

# Input that can't be read, here a folder, is reported and exits with 1.
status=0
"$PROGRAM" < . > out 2> err || status=$?
test $status = 1
grep -q '^land-or-sea: ' err
test "$(grep -c 'unfinished\|^The final point' out)" = 0

# Output that can't be written, here to a full device, is reported and exits with 101.
status=0
"$PROGRAM" < /dev/null > /dev/full 2> err || status=$?
test $status = 101
grep -q "couldn't write" err
