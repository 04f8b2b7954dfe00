# Notes

## Open questions
- **Should other characters that an editor may show as a line break be refused too?** A form feed, a vertical
  tab, U+0085, U+2028 or U+2029 in a comment could hide a line as a lone CR would. The ticket names only CR,
  so the rest of such a comment is still ignored.

## Rules that must always hold
1. Cartons that overlap within a tier are refused.
2. A carton whose center of weight lies outside its supports fails the pattern.
3. No carton in a recommended stack bears more than its strength in damp storage, either when the
   stack is finished or after any tier on the way up.
4. The recommended stack is the tallest that can be built safely within the pallet's limits, and that's
   safe in every pile from 2 pallets up to `pile`.
5. Supports only push, and no weight is lost: each carton passes down its own weight and all it carries.
6. The stated number of books is the exact sum over the cartons in the recommended tiers.
7. Damper storage never makes a carton stronger.
8. No carton in a recommended pile, or in what's left as its pallets are lifted off, bears more than its
   allowed load.
9. No weight passes through a gap between boards or runners, and none is lost between pallets.
10. A pile's stated books are the exact sum over its cartons.
11. An order's pallets never hold fewer books than were ordered.
12. The books that an order's pallets are said to hold are the exact sum over their cartons.
13. No recommended stack, and no order's last pallet, tips its pallet off its runners.
14. The report says so whenever a last pallet has extra cartons for safety, and never otherwise.

## Other rules
- A carton's center of weight is its geometric center.
- A carton rests only on the tier just below it, and its neighbors give it no support from the side.
- A carton may bridge a gap, if its center is strictly inside the outline around all of its supports.
- Every contact is equally springy per square millimeter, whether of cartons, boards or runners.
- Every listed tier has to be supported. A repeat only has to be if it fits under the height limit, but
  then it does even if `max-load` or crushing stops the stack below it.
- Cartons that each stand but would tip together limit the stack's height, and don't fail the pattern.
- A stack so near to tipping that its loads can't be worked out counts as unsafe, and the report says so.
- The search stops at the first stack that's unsafe on a single pallet, even if another tier on top would
  steady it. One that's unsafe only in a pile doesn't stop it.
- A tier is only said to tip the pallet if it's within the limits, and no carton crushes, tips or is too
  near to tipping. An empty pallet isn't checked.
- A pattern also fails if no number of tiers is safe and within the pallet's limits. The report then says
  what's wrong with one tier.
- What rules out one more tier is given for a single pallet if it can be, and otherwise for the smallest
  unsafe pile. A pile that tips names no carton.
- An upper pallet whose own center isn't strictly inside its supports tips, wherever its load is.
- A board or a runner is refused above the `pallet` line. Of two that overlap, the later line is named.
- A pallet's `weight` is at least a gram, like any other. Without a pile, it and the runners change no load.
- No plan is refused for its size.
- The white space that may follow a CR on its line is what separates words: spaces, tabs, form feeds and CRs.
- One mistake, such as an overlap, refuses the whole plan. A failed pattern doesn't stop the others.
- A carton's own weight doesn't count against its strength.
- Loads are rounded to the nearest gram and allowed loads down to one. A load equal to the allowed
  load is safe.
- The tables round those whole grams to the nearest tenth of a kilogram, with a half going up.
- "Most loaded" ranks by the share of the allowed load that's used, which is shown rounded up. Ties go
  to the lower pallet, then the lower tier and then the plan's order. Pallets, and cartons with no
  effective load, aren't listed.
- Load paths have one row for each support, however many boards or runners touch it.
- If several cartons would crush, the one that's named is the first by that ranking. A carton that's
  allowed no load at all comes before any other.
- The carton that's said to tip is one that goes over even if all the cartons before it, from the bottom
  up and in the plan's order, are held still. If several would, it's the last of them. One that's exactly
  on an edge doesn't go over, but one that's too near to its edge for floats to tell which side is taken to.
- An order takes the fewest pallets that hold it, and all but the last have the recommended tiers. It
  can't be filled if those hold no books. A pattern that fails gets no line about it.
- The last pallet has the fewest cartons, laid in the plan's order, that finish the order and are safe on
  a single pallet, whatever `pile` says. So if just enough would crush, tip, be too near to tipping or
  tip the pallet, it gets more of the same tier.
- Cartons with no books are laid in their turn on the last pallet, and left off once it's finished.
