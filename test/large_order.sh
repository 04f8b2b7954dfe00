#!/bin/sh
# Fills the largest order from 40 tiers of up to 48 cartons, whose top tier far outweighs the rest.
# It stands on one narrow board, so the last pallet tips until most of that tier is on.
set -eu

{
  cat <<'END'
pallet length=1200 width=1200 max-height=2000
board x=0 y=550 length=1200 width=100
storage humidity=60
carton sheet length=1200 width=1200 height=50 weight=1 strength=100000 books=0
carton light length=200 width=150 height=50 weight=0.01 strength=5000 books=0
carton heavy length=200 width=150 height=50 weight=20 strength=5000 books=3
pattern large
tier
place sheet x=0 y=0
END
  for _ in $(seq 19); do
    printf 'tier\nplace light x=0 y=0 columns=6 rows=8\n'
    printf 'tier\nplace light x=0 y=0 columns=8 rows=6 turned\n'
  done
  printf 'tier\nplace heavy x=0 y=0 columns=6 rows=8\n'
} > plan
"$PROGRAM" plan --order 100000000 > out

# The last 64 books fit in 22 cartons. Up to 43 tip it, and with 44 its center is 3 mm inside the
# board, whose edge then presses on the sheet like 200 tonnes.
grep -qF 'An order of 100,000,000 books takes 694,445 pallets, holding 100,000,071 books.' out
grep -qF 'The last has 1,870 cartons in 40 tiers: 135 books, 2000 mm high, 919.24 kg.' out
grep -qF "Don't take any off: 1,847 cartons would finish the order, but wouldn't be safe." out
