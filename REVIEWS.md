# Reviews

## 2027-01-07, after `--order` (06642e1)

**No bug found.** What was tried, on the built command:
- 6,000 random warehouse plans, with boards, runners and piles. Each gave the same tiers when x and y were
  swapped and its cartons listed backwards, and its order's lines matched a sum done apart from the program.
- 8,000 more plans, most of them precarious. The 4,700 or so that gave a stack of up to 60 blocks were
  compared with a solver written for this review. It agreed on the loads, on one more tier, and on each
  order's last pallet, including 28 that needed extra cartons.
- All 122 "too near to tipping" verdicts among those. By exact statics, each is within 0.01 mm of its edge.
- The ends of `--order` and `--top`, odd numbers and names, CR LF, UTF-16, a plan given twice, cut short or
  through a link, the report piped back in, and a full disk.

### For the owner to decide
These are gaps that README.md or NOTES.md names, and that could hurt a user. The worst is first.

1. **An order's last pallet can tip while it's laid in the stated order.** Checking only finished tiers
   was settled before there were orders, but now staff are given an order to lay cartons in. With
   `--order 30`, this plan gives "The last has 3 cartons in 2 tiers", and no warning. Leave out its last
   line, which is how things stand after the second carton, and the program says "Tier 2 would tip over a
   at (-200, 0) in tier 1". Full pallets are the same. Should the report warn of it?

       pallet length=1200 width=1000 max-height=400
       storage humidity=50
       carton a length=600 width=300 height=200 weight=5 strength=400 books=10
       carton b length=400 width=300 height=200 weight=15 strength=400 books=10
       pattern p
       tier
       place a x=-200 y=0
       tier
       place b x=-300 y=0
       place b x=100 y=0

2. **The lowest pallet never tips, even if its load is outside its runners.** This plan gives 6 tiers. With
   the pallet, that's 200 kg centered at x=195, and the first runner starts at x=300. README.md says that
   the lowest pallet doesn't move, but not among its warnings. It takes runners that are set in from the
   edge and a one-sided load, as an order's last pallet can have. Should it be checked?

       pallet length=1200 width=1000 max-height=1200 weight=20
       runner x=300 y=0 length=100 width=1000
       runner x=800 y=0 length=100 width=1000
       storage humidity=50
       carton a length=300 width=400 height=200 weight=15 strength=400 books=10
       pattern p
       tier
       place a x=0 y=0 rows=2

3. **Extra cartons that are there for safety aren't marked** (NOTES.md's open question). With the plan in 1,
   `--order 20` states 3 cartons and 30 books. A packer who leaves off the spare one tips the stack.
4. **An order can take a pallet more than it needs.** examples/piled.plan with `--order 1921` gives 3 pallets,
   the last with one carton. The last is stored by itself, where 31 cartons are safe, so 2 would do. The
   ticket's own case expects 3, so this isn't counted as a bug.
5. **A lone CR in a comment hides the line after it.** `# deck`, a CR and `board x=0 y=0 length=1200 width=100`
   leave the deck solid, so a carton that would fall off that board gets a stack, with no warning.

Already settled by the owner, and still so:
- An off-center load may be understated. README.md's example, at `strength=35`, is recommended at 96%.
- No plan is refused for its size. A pile of 4 with 18 tiers of 30 takes a second, but one with 90 tiers of
  about 44 loose books takes 84. A tier of 10,000 cartons was stopped after 400 seconds.
