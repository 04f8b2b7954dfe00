# Notes

## Rules that must always hold
1. Cartons that overlap within a tier are refused.
2. A carton whose center of weight lies outside its supports fails the pattern.
3. No carton bears more than its allowed load in damp storage: not after any tier of a recommended stack,
   in a recommended pile or what's left as its pallets are lifted off, or on an order's last pallet.
4. No recommended stack, and no order's last pallet, tips its pallet off its runners.
5. The recommended stack is the tallest that can be built safely within the pallet's limits, and that's
   safe in every pile from 2 pallets up to `pile`.
6. Supports only push, and no weight is lost: each carton or upper pallet passes down its own weight and
   all that it carries, and none of it passes through a gap between boards or runners.
7. Damper storage never makes a carton stronger.
8. Every stated number of books, for a stack, a pile or an order's pallets, is the exact sum over its cartons.
9. An order's pallets never hold fewer books than were ordered.
10. The report says so whenever a last pallet has extra cartons for safety, and never otherwise.

## Other rules

Plans:
- One mistake, such as an overlap, refuses the whole plan. Of two boards or two runners that overlap, the
  later line is named.
- Every weight and strength is at least a gram.
- The white space that may follow a CR on its line is what separates words: spaces, tabs, form feeds and CRs.
- No plan is refused for its size.

Supports:
- A carton's center of weight is its geometric center.
- A carton rests only on the tier just below it, and its neighbors give it no support from the side.
- A carton may bridge a gap, if its center is strictly inside the outline around all of its supports.
- Every listed tier has to be supported. A repeat only has to be if it fits under the height limit, but
  then it does even if `max-load` or crushing stops the stack below it.
- Every contact is equally springy per square millimeter, whether of cartons, boards or runners.

Verdicts:
- Loads are rounded to the nearest gram and allowed loads down to one. A load equal to the allowed
  load is safe.
- Cartons that each stand but would tip together limit the stack's height, and don't fail the pattern.
- A stack so near to tipping that its loads can't be worked out counts as unsafe, and the report says so.
- An empty pallet isn't checked for tipping.
- A pattern fails if no number of tiers is safe and within the pallet's limits, and the report then says
  what's wrong with one tier. A failed pattern doesn't stop the others.
- Cartons with no books are laid in their turn on an order's last pallet, and left off once it's finished.

The report:
- What rules out one more tier is the first of these that applies: the height limit, the load limit, cartons
  that tip, are too near to tipping or crush, the pallet tipping, and what's wrong with the smallest unsafe pile.
- The carton that's said to tip is one that goes over even if all the cartons before it, from the bottom
  up and in the plan's order, are held still. If several would, it's the last of them. One that's exactly
  on an edge doesn't go over, but one that's too near to its edge for floats to tell which side is taken to.
  A pile that tips names no carton.
- "Most loaded" ranks by the share of the allowed load that's used, which is shown rounded up. Ties go
  to the lower pallet, then the lower tier and then the plan's order. Pallets, and cartons with no
  effective load, aren't listed.
- If several cartons would crush, the one that's named is the first by that ranking. A carton that's
  allowed no load at all comes before any other.
- The tables round whole grams to the nearest tenth of a kilogram, with a half going up.
- Load paths have one row for each support, however many boards or runners touch it.
