# Reviews

## 2027-01-07, after `--order` (06642e1)

**No bug found.** What was tried, on the built command:
- 6,000 random warehouse plans, with boards, runners and piles. Each gave the same tiers when x and y were
  swapped and its cartons listed backwards, and its order's lines matched a sum done apart from the program.
- 8,000 more plans, most of them precarious. The 4,700 or so that gave a stack of up to 60 blocks were
  compared with a solver written for this review. It agreed on the loads, on one more tier, and on each
  order's last pallet, including 28 that needed extra cartons.
- All 122 "too near to tipping" verdicts among those. By exact statics, each is within 0.01 mm of its edge.
- The ends of `--order` and `--top`, odd numbers and names, CR LF, UTF-16, a plan given twice, cut short or
  through a link, the report piped back in, and a full disk.

### For the owner to decide
These are gaps that README.md or NOTES.md names, and that could hurt a user. The worst is first.

1. **An order's last pallet can tip while it's laid in the stated order.** Checking only finished tiers
   was settled before there were orders, but now staff are given an order to lay cartons in. With
   `--order 30`, this plan gives "The last has 3 cartons in 2 tiers", and no warning. Leave out its last
   line, which is how things stand after the second carton, and the program says "Tier 2 would tip over a
   at (-200, 0) in tier 1". Full pallets are the same. Should the report warn of it?

       pallet length=1200 width=1000 max-height=400
       storage humidity=50
       carton a length=600 width=300 height=200 weight=5 strength=400 books=10
       carton b length=400 width=300 height=200 weight=15 strength=400 books=10
       pattern p
       tier
       place a x=-200 y=0
       tier
       place b x=-300 y=0
       place b x=100 y=0

2. **The lowest pallet never tips, even if its load is outside its runners.** This plan gives 6 tiers. With
   the pallet, that's 200 kg centered at x=195, and the first runner starts at x=300. README.md says that
   the lowest pallet doesn't move, but not among its warnings. It takes runners that are set in from the
   edge and a one-sided load, as an order's last pallet can have. Should it be checked?

       pallet length=1200 width=1000 max-height=1200 weight=20
       runner x=300 y=0 length=100 width=1000
       runner x=800 y=0 length=100 width=1000
       storage humidity=50
       carton a length=300 width=400 height=200 weight=15 strength=400 books=10
       pattern p
       tier
       place a x=0 y=0 rows=2

3. **Extra cartons that are there for safety aren't marked** (NOTES.md's open question). With the plan in 1,
   `--order 20` states 3 cartons and 30 books. A packer who leaves off the spare one tips the stack.
4. **An order can take a pallet more than it needs.** examples/piled.plan with `--order 1921` gives 3 pallets,
   the last with one carton. The last is stored by itself, where 31 cartons are safe, so 2 would do. The
   ticket's own case expects 3, so this isn't counted as a bug.
5. **A lone CR in a comment hides the line after it.** `# deck`, a CR and `board x=0 y=0 length=1200 width=100`
   leave the deck solid, so a carton that would fall off that board gets a stack, with no warning.

Already settled by the owner, and still so:
- An off-center load may be understated. README.md's example, at `strength=35`, is recommended at 96%.
- No plan is refused for its size. A pile of 4 with 18 tiers of 30 takes a second, but one with 90 tiers of
  about 44 loose books takes 84. A tier of 10,000 cartons was stopped after 400 seconds.

## 2027-01-07, a second look (7a8e8e2)

**One minor bug found,** which doesn't change the recommended tiers. The first review checked stacks of up to
60 blocks, so this one tried full pallets, on the built command:
- 40,000 random plans of up to 3,400 cartons, with mixed titles, holes, slip sheets, empty cartons, boards and
  piles. About 17,000 were refused or failed, mostly as unsupported. None panicked, or took over 3 seconds.
- Verdicts on up to 400 blocks, against statics by a linear program. About 5,000 recommended stacks stand, and
  1,300 that are said to tip do. All 289 that are "too near to tipping" are within 0.1 mm of their edge.
- Which carton is said to tip: 2,485 against statics, which found the bug. 110,000 more, checked only for naming
  a carton that's flat on the deck or has nothing on it, and 28,000 small stacks on or just past their edge, gave no other.
- 1,500 patterns, each listed twice, and each beside an unrelated column of 900 kg cartons. No load changed.
- A plan from a named pipe or /dev/stdin, a folder, odd file names, closed streams, a report appended to its own
  plan, and cartons named `tier` or `turned`, or with control codes.
- README.md's timings. They're about right: its pile of 4 took 10 to 46 seconds, with other runs going on.

### Bug: a stack that only just tips can be blamed on a carton that can't tip

    pallet length=1200 width=1000 max-height=300
    storage humidity=50
    carton empty length=400 width=360 height=100 weight=0.05 strength=2000 books=0
    carton a length=320 width=230 height=100 weight=25 strength=2000 books=2
    carton b length=560 width=250 height=100 weight=25 strength=2000 books=4
    pattern p
    tier
    place b x=590 y=330 turned
    place b x=200 y=20
    place a x=-80 y=250 turned
    place empty x=230 y=450 turned
    place empty x=900 y=-100
    place b x=1000 y=670 turned
    place a x=-30 y=800 turned
    tier
    place a x=740 y=600
    place empty x=220 y=0
    place empty x=150 y=530 turned
    place a x=670 y=-40
    place a x=-100 y=260 turned
    tier
    place a x=320 y=710 turned
    place empty x=110 y=110 turned
    place b x=640 y=690
    place b x=470 y=40
    place empty x=-90 y=550

- **The program says** "Tier 3 would tip over empty at (230, 450) in tier 1." That carton lies wholly on a solid
  deck, so nothing on top of it can tip it.
- **The right answer** is "Tier 3 would tip over empty at (150, 530) in tier 2." NOTES.md names the last carton
  that goes over with all before it held still. By statics, that one does, and the stack stands once it's held too.
  The program names it as well if the plan's last line is left out.
- **The harm is small.** The 2 tiers that are recommended are right, but staff would move the wrong carton. It's
  rare, too: this stack is less than 0.1 mm past its edge.

### For the owner to decide
The first review's five gaps are still open. README.md names one more that could hurt a user.

6. **Nothing limits what the lowest pallet of a pile bears.** `max-load` counts one pallet's cartons, as the ticket
   asked, and a pallet never crushes. This plan's heading says "loaded to at most 1200 mm and 600 kg", and its pile
   puts 2,475 kg on the lowest deck. The report gives the pile's weight, with no warning. Should a pile have a limit?

       pallet length=1200 width=1000 max-height=1200 max-load=600 weight=25
       storage humidity=50 pile=4
       carton a length=400 width=250 height=300 weight=12.5 strength=400 books=10
       pattern p
       tier
       place a x=0 y=0 columns=3 rows=4

## 2027-01-07, the owner's answers

Nothing above is still open. The bug is fixed, and so are gaps 2, 3 and 5. Gaps 1, 4 and 6 stay as they are,
and README.md says so of each.
