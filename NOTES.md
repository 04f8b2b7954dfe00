# Notes

## Open questions
SPEC.md leaves these open. Each says what the program does until the owner decides.

- **When does a carton crush?** Total load alone wouldn't show the harm of a gap or an overhang, so a
  carton is judged at its hardest-pressed point. It takes no account of corners being stronger than
  the middle of a lid, so it may overrate interlocked patterns. It hasn't been compared with crush tests.
- **How much of the pressure under a carton is due to its load?** It's split between the load and the
  carton's own weight in proportion, which understates a load that's off center. A 20 kg carton, 400 mm
  long, that overhangs by 100 mm, with 10 kg on it 60 mm further out, has an effective load of 33 kg.
  Counting all the pressure that the load adds would give 47 kg, and fewer tiers.
- **Must a tier that's half built be safe?** Only whole tiers are checked. If one carton balances
  another, the stack can tip or crush when just one is on, while it's built or picked. Checking after
  each carton would need staff to keep to an order.
- **Should a repeat that's never built fail the pattern?** It does if it's unsupported and fits under
  `max-height`, even when `max-load` or crushing stops the stack below it. So raising `max-height` can
  turn a good stack into FAILS. The alternative is to recommend the tiers below the repeat.
- **Should a very large plan be refused?** None is, but a slip such as centimeters for millimeters can
  be slow: two tiers of 2,500 cartons take over a minute and 400 MB, and 10,000 tiers of one over a minute.
- **How much does damp weaken a carton?** The table is a rule of thumb for corrugated board. It
  should be checked against the carton supplier's figures.
- **Is a carton that bridges a gap supported?** Yes, if its center is inside the outline around all of
  its supports. A center exactly on that outline fails.
- **May a tier mix carton heights?** No, it's refused. Which cartons the next tier would touch depends
  on how far they give, and staff don't enter that.
- **Are some cartons stiffer than others?** Staff enter no stiffness, so every contact is equally
  springy per square millimeter, and a strong carton draws no more load than a weak one.
- **Do the gaps between deck boards count?** No. The deck is taken to be flat and solid.

## Rules that must always hold
1. Cartons that overlap within a tier are refused.
2. A carton whose center of weight lies outside its supports fails the pattern.
3. No carton in a recommended stack bears more than its strength in damp storage, either when the
   stack is finished or after any tier on the way up.
4. The recommended stack is the tallest that can be built safely within the pallet's limits.
5. Supports only push, and no weight is lost: each carton passes down its own weight and all it carries.
6. The stated number of books is the exact sum over the cartons in the recommended tiers.
7. Damper storage never makes a carton stronger.

## Other rules
- A carton's center of weight is its geometric center.
- A carton rests only on the tier just below it, and its neighbors give it no support from the side.
- Every listed tier has to be supported. A repeat only has to be if it fits under the height limit.
- Cartons that each stand but would tip together limit the stack's height, and don't fail the pattern.
- A stack so near to tipping that its loads can't be worked out counts as unsafe, and the report says so.
- The search stops at the first unsafe stack, even if another tier on top would steady it.
- A pattern also fails if not even one tier is safe and within the pallet's limits.
- A line ends with LF or CR LF. A lone CR doesn't end it, even in a comment.
- One mistake, such as an overlap, refuses the whole plan. A failed pattern doesn't stop the others.
- A carton's own weight doesn't count against its strength.
- Loads are rounded to the nearest gram and allowed loads down to one. A load equal to the allowed
  load is safe.
- "Most loaded" ranks by the share of the allowed load that's used, which is shown rounded up. Ties go
  to the lower tier and then to the plan's order. Cartons with no effective load aren't listed.
- If several cartons would crush, the one that's named is the first by that ranking. A carton that's
  allowed no load at all comes before any other.
- The carton that's said to tip is one that goes over even if all the cartons before it, from the bottom
  up and in the plan's order, are held still. If several would, it's the last of them.
