# Book pallet load paths

This command tells a book distributor how many tiers of cartons a pallet can safely hold. Bottom cartons
crush when heavy titles are stacked across gaps or hang over the pallet's edge, and more so in damp storage.
You describe the pallet, the cartons and the ways of laying them in a *plan*. The command works out how the
weight passes down, and reports the tallest safe stack, the books in it and its most loaded cartons.

## A first plan

This plan is in examples/first.plan. A *tier* is one layer of cartons, and a *pattern* lists the tiers that repeat
up the stack. This pattern lays ten cartons of novels in every tier, for storage at 80% humidity. Lengths are in
millimeters, and weights and strengths in kilograms.

    pallet length=1200 width=1000 max-height=1800 max-load=1200
    storage humidity=80 safety=1.5
    carton novels length=400 width=300 height=220 weight=14.5 strength=210 books=32

    pattern column
      tier
        place novels x=0 y=0 columns=3 rows=2
        place novels x=0 y=600 columns=4 turned

Build the command and run it on that plan, from the top of this project:

    stet build -o out/pallet
    out/pallet examples/first.plan

It prints this report:

    Pallet 1200 x 1000 mm, loaded to at most 1800 mm and 1200 kg.
    At 80% humidity, cartons keep 68% of their strength. The safety factor is 1.5.

    Pattern column: 7 tiers, 2,240 books
      70 cartons, 1540 mm high, 1015 kg.
      Tier 8 would crush novels at (0, 0) in tier 1: 101.5 kg effective, 95.2 kg allowed.

      most loaded           tier  carries kg  effective kg  allowed kg  used
      novels at (0, 0)         1        87.0          87.0        95.2   92%
      novels at (400, 0)       1        87.0          87.0        95.2   92%
      novels at (800, 0)       1        87.0          87.0        95.2   92%
      novels at (0, 300)       1        87.0          87.0        95.2   92%
      novels at (400, 300)     1        87.0          87.0        95.2   92%

So seven tiers are safe, and an eighth would crush a carton at the bottom. In the table, a carton *carries*
the weight that's on top of it. Its *effective* load is higher than that if it's pressed unevenly, and has to
stay within the load that it's *allowed* in this storage. Read [Take care](#take-care) before you rely on a report.

## Running it

A plan can have several patterns, as examples/warehouse.plan does, and each gets its own part of the report.
Give `-` in place of the file to read the plan from standard input. There are three options:

- `--top 2` lists two of the most loaded cartons, in place of five.
- `--paths` also lists the weight that each carton passes to each one below it.
- `--order 5000` also says how many pallets that many books take. It takes from 1 to 100,000,000.

The command exits with 0 if every pattern gives a stack, 1 if a pattern fails, 2 if the plan or the command
line is refused, and 3 if the report couldn't be written. If the reader of a pipe goes away, as `head`
does, it ends quietly with 141.

A usual pallet takes well under a second. Time and memory grow steeply with the cartons in a tier:
40 tiers of 48 take about 2 seconds, and 30 tiers of 130 about 15. A pile of 4 with 40 tiers of 48
takes 10 to 35 seconds. An order solves one more stack for a partly filled tier, and at most one for each
carton that has to be added.

### Piles

Loaded pallets can be stored on each other, in a *pile* of up to four. The plan in examples/piled.plan has
slatted pallets in a pile of two.

    out/pallet examples/piled.plan --top 1

It prints this report:

    Pallet 1200 x 1000 mm, loaded to at most 1200 mm and 800 kg.
    At 60% humidity, cartons keep 91% of their strength. The safety factor is 1.5.

    Pattern column: 3 tiers, 960 books
      30 cartons, 660 mm high, 435 kg.
      A pile of 2 holds 1,920 books and weighs 920 kg.
      Tier 4 would crush novels at (0, 300) in tier 4 of pallet 1, in a pile of 2: 309.613 kg effective, 242.666 kg allowed.

      most loaded         pallet  tier  carries kg  effective kg  allowed kg  used
      novels at (0, 300)       1     3        54.3         216.7       242.7   90%

The heading and the totals under it are still one pallet's, but the tables show the whole pile. Pallet 1 is the
lowest, and each numbers its tiers from 1. In the load paths, an upper pallet is "the pallet", in tier 0.

### Orders

This plan is in examples/interlocked.plan.

    pallet length=1200 width=1000 max-height=1100
    storage humidity=50
    carton atlases length=420 width=310 height=220 weight=14 strength=49 books=30

    pattern interlocked
      tier
        place atlases x=180 y=35 columns=2 rows=3
      tier
        place atlases x=135 y=80 columns=3 rows=2 turned

This command asks what to send for an order of 390 books:

    out/pallet examples/interlocked.plan --order 390 --top 1

It prints this report:

    Pallet 1200 x 1000 mm, loaded to at most 1100 mm.
    At 50% humidity, cartons keep 100% of their strength. The safety factor is 1.

    Pattern interlocked: 3 tiers, 540 books
      18 cartons, 660 mm high, 252 kg.
      Tier 4 would crush atlases at (180, 35) in tier 1: 66.679 kg effective, 49 kg allowed.
      An order of 390 books takes 1 pallet, holding 480 books.
      The last has 16 cartons in 3 tiers: 480 books, 660 mm high, 224 kg.
      Don't take any off: 13 cartons would finish the order, but wouldn't be safe.

      most loaded           tier  carries kg  effective kg  allowed kg  used
      atlases at (180, 35)     1        27.4          46.0        49.0   94%

Each pattern that gives a stack gets the lines on the order and its last pallet. "Don't take any off" only
follows if that pallet needs more cartons to be safe than to finish the order. If the recommended tiers
hold no books, one line says that the order can't be filled.

## Writing a plan

Lengths are whole millimeters, up to 10,000. Weights are kilograms, to the gram and up to 100,000.
Names are one word, `#` starts a comment, and indenting is optional.

A line ends with LF or CR LF. A plan is refused if anything but white space follows a CR on the same line,
even in a comment, since an editor may show that as two lines. Lines are numbered by their LFs.
Only a stray CR is refused in this way. A form feed, a vertical tab, U+0085, U+2028 or U+2029 doesn't end a
comment, so what follows it on that line is ignored, even if an editor shows it on a new one.

| Line | Meaning |
|-|-|
| `pallet` | The deck's size, with x along its length. The limits count one pallet's cartons alone. `max-load` is optional. `weight` is the empty pallet's, and is needed for a pile above 1. |
| `board` | A board of the deck, as in `board x=0 y=160 length=1200 width=100`, anywhere after the `pallet` line. Its length runs along x. Boards must lie within the pallet, and may touch but not overlap. With none, the deck is solid. |
| `runner` | A board of the underside, with the same values and rules. With none, the underside is solid. |
| `storage` | The highest relative humidity, in percent. Strengths are also divided by `safety`, which is 1 if it's left out. Use it to allow for long storage and handling. `pile` is how many identically loaded pallets stand squarely on each other, from 1 (if it's left out) to 4. |
| `carton` | One kind of full carton. `strength` is the evenly spread load that it can bear on top when dry. |
| `pattern` | Starts a pattern. Its tiers are listed from the bottom up, and repeat in a taller stack. |
| `tier` | Starts a tier. Its cartons must be of one height, and may touch but not overlap. |
| `place` | Puts a carton's front left corner at `x`, `y` from the pallet's. Its length runs along x unless it's `turned`. `columns` and `rows` (up to 100) repeat it along x and y, `gap` mm apart. |

## How it decides

Each carton is a rigid block that can sink and tilt. Wherever it overlaps a board or a carton below,
there's a bed of springs that push but never pull. The whole stack is solved at once.

In a pile, each upper pallet is a rigid block too, with its weight at its center, and never crushes. Its
runners rest on the top tier below, on the same springs, and the pile tips if its center isn't strictly
inside those supports. For the loads, the lowest pallet doesn't move, and the whole pile is solved at once.

A carton's **effective load** is the evenly spread load that would press as hard as its real load does
at the worst point of its top or bottom. The pressure on its bottom is split in proportion between that
load and its own weight, which doesn't count. In a straight column the effective load is just the
weight above. A gap or an overhang makes it larger. It has to stay within the **allowed load**, which is
the carton's strength times the share below (in a straight line between columns), divided by the safety
factor.

| Humidity, % | up to 50 | 55 | 60 | 65 | 70 | 75 | 80 | 85 | 90 | 95 | 100 |
|-|-|-|-|-|-|-|-|-|-|-|-|
| Strength kept, % | 100 | 96 | 91 | 86 | 81 | 75 | 68 | 60 | 48 | 29 | 15 |

A pallet **tips over** unless the center of weight of the pallet and its cartons together is strictly
inside the outline that a string would make around all of its runners. The pallet's own weight is at its
center, and counts as nothing if the plan doesn't give it.

Tiers are added until the next would crush a carton, tip some over, tip the pallet, or pass one of its limits.
For a pile, the advice is the most tiers that can be built in that way, and that are also safe in every
pile of finished pallets from 2 up to `pile`.

An order takes the fewest pallets that hold it with no more than the recommended tiers on each, and all but
the last are full. The last has just enough cartons to finish it, laid tier by tier in the plan's order, and a
`place` line lays its cartons along x, row by row. If that partly filled tier would be unsafe, the next cartons
are added until it isn't. So **send all the cartons that are stated,** even if fewer would hold the order. The
last pallet is stored by itself, whatever `pile` says, but still gets no more than the recommended tiers.

## Take care

This is a model of a pallet at rest, and hasn't been compared with crush tests.

- **An off-center load may be understated,** because of how the pressure under a carton is split. A 20 kg
  carton, 400 mm long, that overhangs by 100 mm, with 10 kg on it 60 mm further out, has an effective load
  of 33 kg. Counting all the pressure that the load adds would give 47 kg.
- **The moments between finished tiers aren't checked.** If one carton balances another, the stack can
  tip or crush when just one of them is on, while a tier is built or picked. An order's last pallet is
  checked as it's left, but not while its top tier is laid.
- **`max-load` doesn't limit what a pile puts on its lowest pallet.** It counts one pallet's cartons, and a
  pallet never crushes. With `max-load=600` and `pile=4`, the lowest deck can bear over 2,400 kg. Check the
  pile's stated weight against the pallet's rating yourself.
- **Fewer tiers aren't always safer in a pile.** With another tier on top, the runners may miss the
  cartons. Only piles with just the recommended tiers on every pallet are known to be safe.

## What's proved and what's only tested

The rules below are **proved** for every run that gets an answer. Those on loads and on cartons that tip take
the solver's figures and verdicts as given.

- **The plan is read as it's written.** One that's accepted has just the pallet, storage and cartons that its
  lines give. Overlapping cartons, boards or runners, or a stray CR, are refused with no report and exit code 2.
- **A pattern fails as unsupported just when a carton's center isn't strictly inside its supports,** in a
  listed tier or a repeat that fits under the height limit.
- **The stack that's solved is the one in the plan.** Its cartons and pallets touch wherever they rest on each
  other, and never across a gap.
- **The recommended stack is safe after each tier.** It's within the pallet's limits, it doesn't tip the pallet,
  and no carton's effective load is above its allowed load. In the recommended pile and each smaller one, no
  carton is overloaded and each upper pallet's center is inside its supports.
- **No taller stack would do.** On its way up or in one of the piles, each passes a limit, overloads a carton or
  tips a pallet, or else the solver says that it tips or gives up on it.
- **The allowed load is what the humidity table and the safety factor give,** rounded down to a gram. Damper
  storage never raises it.
- **An order is never short,** and takes the fewest pallets with no more than the recommended tiers on each. Its
  last pallet is safe by itself, and with fewer cartons it would be short or unsafe. The report says not to take
  any off just when fewer would finish the order.
- **The books that are printed** for a stack, a pile or an order are the exact sums over their cartons.
- **After a whole report, the exit code** is 1 if a pattern fails, and otherwise 0.

Two things are **checked on every run,** in floating point, and it's only tested that the checks are right.
Loads are only used once the forces on every carton and upper pallet cancel, to a billionth of the weight that
it passes down. The solver only says that a stack tips once it has found a way for it to fall.

These parts are **only tested:**

- The solver's loads are compared with cases solved by hand and with the laws of rigid blocks, and its verdicts
  with statics, on random stacks and piles. It may give no verdict within 0.5 mm of tipping, or for a gram beside
  100 tonnes on a square millimeter.
- Tests check which cartons are listed as most loaded, and that the right one is said to crush or to tip. Within
  about 0.0001 mm of its edge, a carton can be taken to be on the wrong side.
- Tests check that a correct plan is accepted, that other mistakes are refused, and that the options are read as
  they're typed.
- Tests check how the rest of the report is printed, including both tables, the line on one more tier, and every
  height and weight.

`stet prove --list-claims` lists all that's proved, and `stet test --scripts` runs the tests. For a copy that
others will rely on, build with `stet release -o out/pallet`, which does the proofs and the tests first.

## Finding your way in the code

In src/, main.stet reads a plan with plan.stet, asks advice.stet about each pattern and order.stet about an order,
and has report.stet put the answers into words. The claims of `advise` and `fill` are the promises about a stack and
an order. Behind `advise`, search.stet tries each number of tiers, safety.stet judges one stack, and balance.stet is
the solver. Each module's tests are beside it, and those of the whole command are in main.tests and command/.
