# Notes

## Open questions
SPEC.md leaves these open. Each says what the program does until the owner decides.

- **When does a carton crush?** Total load alone wouldn't show the harm of a gap or an overhang, so a
  carton is judged at its hardest-pressed point. It takes no account of corners being stronger than
  the middle of a lid, so it may overrate interlocked patterns. It hasn't been compared with crush tests.
- **How much does damp weaken a carton?** The table is a rule of thumb for corrugated board. It
  should be checked against the carton supplier's figures.
- **Is a carton that bridges a gap supported?** Yes, if its center is inside the outline around all of
  its supports. A center exactly on that outline fails.
- **May a tier mix carton heights?** No, it's refused. Which cartons the next tier would touch depends
  on how far they give, and staff don't enter that.
- **Do the gaps between deck boards count?** No. The deck is taken to be flat and solid.

## Rules that must always hold
1. Cartons that overlap within a tier are refused.
2. A carton whose center of weight lies outside its supports fails the pattern.
3. No carton in a recommended stack bears more than its strength in damp storage, either when the
   stack is finished or after any tier on the way up.
4. The recommended stack is the tallest safe one that keeps to the pallet's height and load limits.
5. Supports only push, and no weight is lost: each carton passes down its own weight and all it carries.
6. The stated number of books is the exact sum over the cartons in the recommended tiers.
7. Damper storage never makes a carton stronger.
