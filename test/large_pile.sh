#!/bin/sh
# Solves the highest pile of slatted pallets, each with 20 interlocked tiers of 48 cartons.
set -eu

{
  echo 'pallet length=1200 width=1200 max-height=1000 weight=24'
  for y in 0 140 280 420 560 700 840 980 1110; do echo "board x=0 y=$y length=1200 width=90"; done
  for x in 0 550 1100; do echo "runner x=$x y=0 length=100 width=1200"; done
  cat <<'END'
storage humidity=60 pile=4
carton small length=200 width=150 height=50 weight=1 strength=5000 books=3
pattern large
tier
place small x=-10 y=0 columns=6 rows=8 gap=2
tier
place small x=0 y=-7 columns=8 rows=6 gap=1 turned
END
} > plan
"$PROGRAM" plan --paths > out
grep -qF 'Pattern large: 20 tiers, 2,880 books' out
grep -qF 'A pile of 4 holds 11,520 books and weighs 3936 kg.' out

# Each deck gets its own 960 kg, and 984 kg from each loaded pallet above. It has one row for each
# of its 48 cartons, rounded to 0.1 kg.
awk '/the pallet$/ { count[$5]++; total[$5] += $(NF - 2) }
  END {
    for (pallet = 1; pallet <= 4; pallet++) {
      lost = 960 + 984 * (4 - pallet) - total[pallet]
      if (count[pallet] != 48 || lost < -2.4 || lost > 2.4) exit 1
    }
  }' out
