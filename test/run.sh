#!/bin/sh
# Plays the built program, $PROGRAM, in an empty folder.
set -eu

# Either side can finish a duel, whatever the seed, and a seed repeats it exactly.
for seed in 0 5 -9223372036854775808 9223372036854775807; do
  for side in land sea; do
    printf 'a\np b\nb\nc\np a\na\n' > moves
    "$PROGRAM" --side $side --seed=$seed < moves > first
    "$PROGRAM" --side $side --seed=$seed < moves > second
    cmp first second
    tail -n 9 first | head -n 1 | grep -q '^The final point is'
  done
done

# A huge line and a line that isn't text are just mistakes, and the duel goes on.
{ head -c 20000000 /dev/zero | tr '\0' x; printf '\n\377\376\na\r\nb\nc\na'; } | "$PROGRAM" > out
test "$(grep -c "^That isn't a command" out)" = 2
tail -n 9 out | head -n 1 | grep -q '^The final point is'

# Input that can't be read, here a folder, is reported and exits with 1.
status=0
"$PROGRAM" < . > out 2> err || status=$?
test $status = 1
grep -q '^land-or-sea: ' err
test "$(grep -c 'unfinished\|^The final point' out)" = 0
