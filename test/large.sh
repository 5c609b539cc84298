#!/bin/sh
# Plays to the end with one very long passage, and with very many short ones.
set -e

line='The goat fears the frost, and the frost fears the king.'
awk -v line="$line" 'BEGIN { for (i = 0; i < 10000; i++) print line }' > long
awk -v line="$line" 'BEGIN { for (i = 0; i < 5000; i++) print line "\n" }' > many
printf 'next 5\ncopy A1\nnext\ncompare A2 A1\nread A\nauto 50\n' > orders

"$PROGRAM" long --seed 1 < orders > out
grep -q 'True words: [0-9]* of 110000 ' out
"$PROGRAM" many --seed 1 < orders > out
grep -q 'Works surviving: [0-9]* of 5000\.' out

# Under 1% survives, but that's still something.
grep -q 'quarrel forever over your fragments' out

# The same with chores and waiting.
printf 'copy A1\ntend all\nnext 2\nwait\nwait\nauto 50\n' > orders
for passages in long many; do
  "$PROGRAM" $passages --seed 1 < orders > out
  grep -q '^810   Alcuin .* in A2\.' out
  grep -q 'needs copying\.$' out
done

# A work's letter gives the same game as its book's name, for the longest work and for the last.
for game in 'long A' 'many GJH'; do
  set -- $game
  printf 'next 5\ncopy %s\nnext\n' "$2" | "$PROGRAM" $1 --seed 1 > out
  grep -q "The new book is ${2}2\." out
  printf 'next 5\ncopy %s1\nnext\n' "$2" | "$PROGRAM" $1 --seed 1 | cmp - out
done

# All 5,000 works can be named one by one.
echo 'tend all' | "$PROGRAM" many --seed 1 > out
sed -n '/^Tended:/,/\.$/p' out | tr -d '.\n' | sed 's/^Tended:/tend/' > orders
"$PROGRAM" many --seed 1 < orders | cmp - out

# Three long copies, with many skips that overlap, are compared with their parent.
awk -v line="$line" 'BEGIN { for (i = 1; i <= 20000; i++) print line (i % 2500 ? "" : "\n") }' > eight
printf 'copy A1 by Bede\nnext\n%.0s' 1 2 3 > orders
echo 'compare A2 A3 A4 A1' >> orders
"$PROGRAM" eight --seed 1 < orders > out
grep -q 'corrected from A3, A4, A1$' out
