#!/bin/sh
# Plays the built program, $PROGRAM, to its finale. It runs in an empty folder.
set -eu

moves() {
  for round in 1 2 3 4 5 6 7 8 9 10 11 12; do echo 'haul -2'; done
}

answers() {
  printf 'c\r\nme\r\nlook\nbruno\ncleo'
}

expect_finale() {
  grep -q 'The washing comes in' out && grep -qE 'wins?!$' out || { cat out; exit 1; }
}

for seed in $(seq 1 30) -1 9223372036854775807 -9223372036854775808; do
  { moves; answers; } | "$PROGRAM" --seed="$seed" > out
  expect_finale

  # Every line is plain text that fits an 80-column terminal.
  if LC_ALL=C grep -E '.{81}|[^ -~]' out; then exit 1; fi
done

# A 20 MB line and bytes that aren't text are only mistakes, on a turn or at dusk.
nonsense() {
  head -c 20000000 /dev/zero | tr '\0' x
  printf '\n\377\376\033[2J\n'
}

{ nonsense; moves; nonsense; answers; } | "$PROGRAM" > out
expect_finale

# There's no limit on tries, and a try with a 20 MB distance is only a mistake.
tries() {
  yes 'try -3' | head -n 100000
  printf 'try '
  head -c 20000000 /dev/zero | tr '\0' 1
  echo
}

{ tries; moves; answers; } | "$PROGRAM" > out
expect_finale
[ "$(grep -cx 'If you haul -3:' out)" = 100000 ]
[ "$(grep -c '^Try 1, 2 or 3 pegs' out)" = 1 ]

# Input that can't be read is an error, unlike input that ends.
status=0
"$PROGRAM" < . > out 2> errors || status=$?
[ "$status" = 1 ] && grep -q '^clothesline: ' errors || { cat errors; exit 1; }

# With several people it wipes the screen too, since a turn may be showing.
wipe=$(printf '\033[H\033[2J\033[3J')
status=0
"$PROGRAM" --players ada,dov < . > out 2> errors || status=$?
[ "$status" = 1 ] && [ "$(tail -n 1 out)" = "$wipe" ] || { cat out errors; exit 1; }

# Nonsense repeats a handover, and hides a turn like any other line.
together() {
  nonsense
  printf 'Bruno\r\nnote\n'
  head -c 20000000 /dev/zero | tr '\0' x
  printf '\ncleo\n1\n\n'
  for round in 2 3 4 5 6 7 8 9 10 11 12; do printf 'bruno\n-2\n\ncleo\n1\n\n'; done
  printf 'bruno\nme\nme\nme\n\ncleo\nme\nme\nme\n\n'
}

together | "$PROGRAM" --seed 7 --players cleo,bruno > out
expect_finale

# Each of the 26 private turns ends with a wipe, and every other line is plain and fits.
[ "$(grep -cxF "$wipe" out)" = 26 ]
if grep -vxF "$wipe" out | LC_ALL=C grep -E '.{81}|[^ -~]'; then exit 1; fi
