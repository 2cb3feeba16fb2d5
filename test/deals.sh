#!/bin/sh
# Plays 450 seeds on the built program, $PROGRAM, and counts the deals that the finales reveal.
set -eu

for round in 1 2 3 4 5 6 7 8 9 10 11 12; do echo 'haul 1'; done > moves
printf 'me\nme\nme\n' >> moves

for seed in $(seq 1 450); do
  "$PROGRAM" --seed="$seed" < moves | grep -E '^[A-Za-z]+ loves? [A-Za-z]+\.$' | paste -s -d ' ' -
done | sort | uniq -c > counts

# Each of the nine should come up 50 times, and 20 either way is three standard deviations.
cat counts
awk '$1 < 30 || $1 > 70 { uneven = 1 } END { exit uneven || NR != 9 }' counts
