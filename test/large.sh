#!/bin/sh
# Solves a stack far larger than a real pallet's: 40 interlocked tiers of 48 cartons, with gaps and
# overhangs.
set -eu

cat > plan <<'END'
pallet length=1200 width=1200 max-height=2000
storage humidity=60
carton small length=200 width=150 height=50 weight=1 strength=100 books=3
pattern large
tier
place small x=-10 y=0 columns=6 rows=8 gap=2
tier
place small x=0 y=-7 columns=8 rows=6 gap=1 turned
END
"$PROGRAM" plan --paths > out
grep -qF 'Pattern large: 40 tiers, 5,760 books' out

# All 1,920 kg reach the pallet. Each of the 48 figures is rounded to 0.1 kg.
awk '/the pallet$/ { count++; total += $(NF - 2) }
  END { exit !(count == 48 && total >= 1917.6 && total <= 1922.4) }' out
