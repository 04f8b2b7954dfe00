# Book pallet load paths

Works out how weight passes down through a pallet of book cartons. For each tier pattern it reports
the tallest safe stack in damp storage, the books that it holds, and its most loaded cartons. The
pallet may be slatted, and stored in a pile of up to four. It can also work out the pallets for an order.

## Running it

Build it with `stet release -o out/pallet`, and then:

    out/pallet examples/warehouse.plan           # a report on each pattern
    out/pallet examples/warehouse.plan --top 2   # list 2 of the most loaded cartons, not 5
    out/pallet examples/warehouse.plan --paths   # also what each carton passes to each one below
    out/pallet - < examples/warehouse.plan       # read the plan from standard input
    out/pallet examples/warehouse.plan --order 5000   # also the pallets that 5,000 books take

Part of the report, with `--top 2`:

    Pattern overhanging: 5 tiers, 1,600 books
      50 cartons, 1100 mm high, 725 kg.
      Tier 6 would crush novels at (-40, 0) in tier 1: 107.407 kg effective, 95.2 kg allowed.

      most loaded           tier  carries kg  effective kg  allowed kg  used
      novels at (-40, 0)       1        58.0          85.9        95.2   91%
      novels at (-40, 300)     1        58.0          85.9        95.2   91%

For a pile, such as the one in examples/piled.plan, the heading and totals are still one pallet's, but
the tables show the whole pile. Pallet 1 is the lowest, and each numbers its tiers from 1. In the load
paths, an upper pallet is "the pallet", in tier 0.

    Pattern column: 3 tiers, 960 books
      30 cartons, 660 mm high, 435 kg.
      A pile of 2 holds 1,920 books and weighs 920 kg.
      Tier 4 would crush novels at (0, 300) in tier 4 of pallet 1, in a pile of 2: 309.613 kg effective, 242.666 kg allowed.

      most loaded         pallet  tier  carries kg  effective kg  allowed kg  used
      novels at (0, 300)       1     3        54.3         216.7       242.7   90%

With `--order`, which takes from 1 to 100,000,000 books, each pattern that gives a stack gets two more
lines. If its recommended tiers hold no books, one line says that the order can't be filled.

      An order of 5,000 books takes 3 pallets, holding 5,024 books.
      The last has 17 cartons in 2 tiers: 544 books, 440 mm high, 246.5 kg.

If the last pallet needs more cartons to be safe than to finish the order, a third line says so.

      Don't take any off: 13 cartons would finish the order, but wouldn't be safe.

It exits with 0 if every pattern gives a stack, 1 if a pattern fails, 2 if the plan or the command
line is refused, and 3 if the report couldn't be written. If the reader of a pipe goes away, as `head`
does, it ends quietly with 141.

## Writing a plan

Lengths are whole millimeters, up to 10,000. Weights are kilograms, to the gram and up to 100,000.
Names are one word, `#` starts a comment, and indenting is optional.

A line ends with LF or CR LF. A plan is refused if anything but white space follows a CR on the same line,
even in a comment, since an editor may show that as two lines. Lines are numbered by their LFs.
Only a stray CR is refused in this way. A form feed, a vertical tab, U+0085, U+2028 or U+2029 doesn't end a
comment, so what follows it on that line is ignored, even if an editor shows it on a new one.

    pallet length=1200 width=1000 max-height=1800 max-load=1200
    storage humidity=80 safety=1.5
    carton novels length=400 width=300 height=220 weight=14.5 strength=210 books=32

    pattern column
      tier
        place novels x=0 y=0 columns=3 rows=2
        place novels x=0 y=600 columns=4 turned

| Line | Meaning |
|-|-|
| `pallet` | The deck's size, with x along its length. The limits count one pallet's cartons alone. `max-load` is optional. `weight` is the empty pallet's, and is needed for a pile above 1. |
| `board` | A board of the deck, as in `board x=0 y=160 length=1200 width=100`, anywhere after the `pallet` line. Its length runs along x. Boards must lie within the pallet, and may touch but not overlap. With none, the deck is solid. |
| `runner` | A board of the underside, with the same values and rules. With none, the underside is solid. |
| `storage` | The highest relative humidity, in percent. Strengths are also divided by `safety`, which is 1 if it's left out. Use it to allow for long storage and handling. `pile` is how many identically loaded pallets stand squarely on each other, from 1 (if it's left out) to 4. |
| `carton` | One kind of full carton. `strength` is the evenly spread load that it can bear on top when dry. |
| `pattern` | Starts a pattern. Its tiers are listed from the bottom up, and repeat in a taller stack. |
| `tier` | Starts a tier. Its cartons must be of one height, and may touch but not overlap. |
| `place` | Puts a carton's front left corner at `x`, `y` from the pallet's. Its length runs along x unless it's `turned`. `columns` and `rows` (up to 100) repeat it along x and y, `gap` mm apart. |

## How it decides

Each carton is a rigid block that can sink and tilt. Wherever it overlaps a board or a carton below,
there's a bed of springs that push but never pull. The whole stack is solved at once.

In a pile, each upper pallet is a rigid block too, with its weight at its center, and never crushes. Its
runners rest on the top tier below, on the same springs, and the pile tips if its center isn't strictly
inside those supports. For the loads, the lowest pallet doesn't move, and the whole pile is solved at once.

A carton's **effective load** is the evenly spread load that would press as hard as its real load does
at the worst point of its top or bottom. The pressure on its bottom is split in proportion between that
load and its own weight, which doesn't count. In a straight column the effective load is just the
weight above. A gap or an overhang makes it larger. It has to stay within the **allowed load**, which is
the carton's strength times the share below (in a straight line between columns), divided by the safety
factor.

| Humidity, % | up to 50 | 55 | 60 | 65 | 70 | 75 | 80 | 85 | 90 | 95 | 100 |
|-|-|-|-|-|-|-|-|-|-|-|-|
| Strength kept, % | 100 | 96 | 91 | 86 | 81 | 75 | 68 | 60 | 48 | 29 | 15 |

A pallet **tips over** unless the center of weight of the pallet and its cartons together is strictly
inside the outline that a string would make around all of its runners. The pallet's own weight is at its
center, and counts as nothing if the plan doesn't give it.

Tiers are added until the next would crush a carton, tip some over, tip the pallet, or pass one of its limits.
For a pile, the advice is the most tiers that can be built in that way, and that are also safe in every
pile of finished pallets from 2 up to `pile`.

An order takes the fewest pallets that hold it with no more than the recommended tiers on each. All but the
last are full. The last has just enough cartons to finish it, laid tier by tier in the plan's order, and a `place` line lays its
cartons along x, row by row. If that partly filled tier would be unsafe, the next cartons are added until
it isn't. So **send all the cartons that are stated,** even if fewer would hold the order. The last
pallet is stored by itself, whatever `pile` says.

This is a model of a pallet at rest, and hasn't been compared with crush tests. Take care:
- **An off-center load may be understated,** because of how the pressure under a carton is split. A 20 kg
  carton, 400 mm long, that overhangs by 100 mm, with 10 kg on it 60 mm further out, has an effective load
  of 33 kg. Counting all the pressure that the load adds would give 47 kg.
- **The moments between finished tiers aren't checked.** If one carton balances another, the stack can
  tip or crush when just one of them is on, while a tier is built or picked. An order's last pallet is
  checked as it's left, but not while its top tier is laid.
- **`max-load` doesn't limit what a pile puts on its lowest pallet.** It counts one pallet's cartons, and a
  pallet never crushes. With `max-load=600` and `pile=4`, the lowest deck can bear over 2,400 kg. Check the
  pile's stated weight against the pallet's rating yourself.
- **Fewer tiers aren't always safer in a pile.** With another tier on top, the runners may miss the
  cartons. Only piles with just the recommended tiers on every pallet are known to be safe.

A usual pallet takes well under a second. Time and memory grow steeply with the cartons in a tier:
40 tiers of 48 take about 2 seconds, and 30 tiers of 130 about 15. A pile of 4 with 40 tiers of 48
takes 10 to 35 seconds. An order solves one more stack for a partly filled tier, and at most one for each
carton that has to be added.

## What's proved, checked and tested

**Proved,** for every run that gets an answer. The rules on loads and tipping take the solver's figures and
verdicts as given, and it's only tested that those are right.

The plan:
- A plan that's accepted has the pallet, boards, runners, storage and pile that its lines give, and each
  tier has just the cartons that its `place` lines lay, with their sizes, weights, strengths and books,
  turned or not. Its boards and runners lie within the pallet.
- A plan is refused if two boards, two runners or two cartons of a tier overlap, or if anything but white
  space follows a CR on its line. A refused plan gets no report, and exits with 2.

Supports:
- A pattern fails as unsupported if a carton's center isn't strictly inside its supports, and only then.
  That covers the listed tiers, and the repeats that fit under the height limit. The carton that's named is
  an unsupported one, in the lowest tier that has any.
- In a recommended pile, each upper pallet's center is strictly inside its supports.
- The stack that's solved has just the pattern's cartons on each pallet, and the upper pallets. They touch
  wherever they overlap what's just below, except in a gap between boards or runners. They touch nowhere
  else, and no contact counts twice.

The recommended stack:
- It keeps to the pallet's height and load limits.
- After each tier on the way up, the center of weight of the pallet and its cartons is strictly inside the
  outline around its runners. A tier is only said to tip the pallet if that center isn't, and if the stack
  is within the limits, stands and crushes no carton.
- No carton's effective load is above its allowed load, and no carton is left out. That holds after each
  tier on the way up, and in the recommended pile and every smaller one. An effective load allows for the
  highest pressure that the solver found on the carton's lid.
- The allowed load is exactly what the table above and the safety factor give, rounded down to a gram.
  It's never above the dry strength, and never rises with humidity or the safety factor.
- Every taller stack is turned down, on the way up or in one of the piles. The reason that's found for one
  more tier is a single pallet's if there is one, and otherwise the smallest unsafe pile's.
- A stack or a pile is only turned down if it passes a limit, overloads a carton, tips its pallet or leaves
  an upper pallet unsupported, or if the solver says that it tips or gives up. The solver only gives up
  after 200 steps, when it can find no next step, or when a load is too large to count.
- When a carton is said to tip, the solver finds a balance with it and all the cartons before it held still.
  With just those before it held, it finds that the stack tips, or else gives up on two kinds of springs.

Orders:
- An order's pallets never hold fewer books than were ordered. Their stated books, and the last one's, are
  the exact sums over their cartons.
- They're the fewest pallets that hold it with no more than the recommended tiers on any. That limit is
  kept for the last pallet too, even where it could safely hold more because it isn't piled.
- The report says that an order can't be filled if the recommended tiers hold no books, and only then.
- The last pallet has the first cartons of a full one, in the plan's order, and its tiers, height and weight
  are theirs. Once they're all laid, it's within the pallet's limits, it doesn't tip the pallet, and no
  carton's effective load is above its allowed load. With any fewer cartons, the order would be short or
  that stack turned down.
- The report says not to take any off if fewer of those cartons would finish the order, and only then. The
  number that it gives is the fewest that would.

The report:
- Each pattern gets a heading, which says that it fails or gives its recommended tiers and the exact sum
  of the books in them. A pile's stated books are the exact sum over all of its cartons.
- After a whole report, the exit code is 0 if no pattern fails, and otherwise 1. If writing the report
  fails, other than by a closed pipe, it's 3.

**Checked on every run,** in floating point. It's proved that these checks are made, but only tested that
they're right:
- Loads are only used once the forces and moments on every carton and upper pallet cancel, to a billionth
  of the weight that it passes down.
- A stack is only said to tip once a way for it to fall has been found.

**Only tested:**
- That the solver finds the balance when there is one. On random stacks and piles, its verdicts are compared
  with statics alone: one that's said to stand or to tip does, and one with no verdict couldn't stand on
  contacts 0.5 mm smaller all round.
  The one known exception is a gram beside 100 tonnes on a square millimeter, which can get no verdict.
- The pressures and loads themselves, including the part of the effective load that comes from a
  carton's bottom: against cases solved by hand, against the laws of rigid blocks and the definition
  above on random stacks and piles, and for lost weight and supports that pull.
- Which cartons are listed as most loaded, and which one is said to crush.
- How cartons are held still, and that the one said to tip really falls: against statics, on stacks that are
  within a gram of an edge. Within about 0.0001 mm of its edge, a carton can be taken to be on the wrong side.
- That a plan with no mistake is accepted, that mistakes such as a misspelled word or a pile with no
  pallet weight are refused, and the messages for them.
- That `--order` is read as it's typed and refused outside its range, and that it leaves the rest of the
  report the same.
- How the rest of the report is printed: both tables, the line on one more tier, a full pallet's carton count,
  and every height and weight. Printing is proved just for each pattern's heading, a pile's size and books,
  an order's counts of pallets, cartons, tiers and books, and its line on taking none off.
