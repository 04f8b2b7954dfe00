// Tests of the whole command with --order.
import server/scenarios
import ../main { column, heading, run_on, verdicts }
import ./piles { seven_boards, seven_boards_verdict, wide_runners }

// The lines that an order adds to the verdict on one pattern. They have to end its first paragraph,
// and leave the rest as it is without the order.
fn order_lines(text: Str, books: Int) -> List<Text> {
  (with_order, without) = (verdicts(text, "--top 1 --order {books}"), verdicts(text))
  (summary, some(loads)) = without.cut_text("\n\n") else panic("the verdict has a table")
  added = with_order.trim_prefix("{summary}\n").trim_suffix("\n\n{loads}")
  expect with_order == "{summary}\n{added}\n\n{loads}"
  added.lines().map(line => "{line}")
}

test "an order's last pallet has just enough cartons" with scenarios {
  text = """
    pallet length=1200 width=1000 max-height=1800 max-load=1200
    storage humidity=80 safety=1.5
    carton novels length=400 width=300 height=220 weight=14.5 strength=210 books=32
    pattern column
      tier
        place novels x=0 y=0 columns=3 rows=2
        place novels x=0 y=600 columns=4 turned
    """
  expect verdicts(text, "--order 5000 --top 1") == """
    Pattern column: 7 tiers, 2,240 books
      70 cartons, 1540 mm high, 1015 kg.
      Tier 8 would crush novels at (0, 0) in tier 1: 101.5 kg effective, 95.2 kg allowed.
      An order of 5,000 books takes 3 pallets, holding 5,024 books.
      The last has 17 cartons in 2 tiers: 544 books, 440 mm high, 246.5 kg.

      most loaded       tier  carries kg  effective kg  allowed kg  used
      novels at (0, 0)     1        87.0          87.0        95.2   92%
    """
}

test "the largest order can end on a full pallet, and leaves the load paths alone" with scenarios {
  text = """
    pallet length=800 width=300 max-height=400
    storage humidity=50
    carton novels length=400 width=300 height=200 weight=10 strength=200 books=20
    pattern pair
      tier
        place novels x=0 y=0 columns=2
    """
  expect verdicts(text, "--order 100000000 --top 1 --paths") == """
    Pattern pair: 2 tiers, 80 books
      4 cartons, 400 mm high, 40 kg.
      Tier 3 would make it 600 mm high, which is over the limit.
      An order of 100,000,000 books takes 1,250,000 pallets, holding 100,000,000 books.
      The last has 4 cartons in 2 tiers: 80 books, 400 mm high, 40 kg.

      most loaded       tier  carries kg  effective kg  allowed kg  used
      novels at (0, 0)     1        10.0          10.0       200.0    5%

      load path           tier  carries kg  passes kg  onto
      novels at (0, 0)       2         0.0       10.0  novels at (0, 0)
      novels at (400, 0)     2         0.0       10.0  novels at (400, 0)
      novels at (0, 0)       1        10.0       20.0  the pallet
      novels at (400, 0)     1        10.0       20.0  the pallet
    """
}

// A plan for a column of four cartons, each with that many books. Its verdict is checked here.
fn four_cartons(books: Int) -> Text {
  text = """
    pallet length=400 width=300 max-height=600
    storage humidity=50
    carton folio length=400 width=300 height=150 weight=6.2 strength=100 books={books}
    pattern single
      tier
        place folio x=0 y=0
    """
  expect verdicts(text) == """
    Pattern single: 4 tiers, {4 * books} books
      4 cartons, 600 mm high, 24.8 kg.
      Tier 5 would make it 750 mm high, which is over the limit.

      most loaded      tier  carries kg  effective kg  allowed kg  used
      folio at (0, 0)     1        18.6          18.6       100.0   19%
    """
  text
}

test "an order of one book is written in the singular" with scenarios {
  expect order_lines(four_cartons(1), 1) == [
    "  An order of 1 book takes 1 pallet, holding 1 book.",
    "  The last has 1 carton in 1 tier: 1 book, 150 mm high, 6.2 kg.",
  ]
}

test "an order can't be filled from cartons with no books" with scenarios {
  expect order_lines(four_cartons(0), 50) == ["  An order of 50 books can't be filled."]
}

test "the last pallet is laid in the plan's order, and a failed pattern gets no order"
    with scenarios {
  text = """
    pallet length=1200 width=300 max-height=800
    storage humidity=50
    carton novels length=400 width=300 height=200 weight=10 strength=200 books=20
    carton atlases length=400 width=300 height=200 weight=16 strength=250 books=6
    carton primers length=400 width=300 height=120 weight=7.5 strength=150 books=45
    pattern atlases-first
      tier
        place novels x=0 y=0 columns=3
      tier
        place primers x=0 y=0 columns=3
      tier
        place atlases x=800 y=0
        place novels x=0 y=0 columns=2
    pattern off-the-edge
      tier
        place novels x=-200 y=0
    pattern novels-first
      tier
        place novels x=0 y=0 columns=3
      tier
        place primers x=0 y=0 columns=3
      tier
        place novels x=0 y=0 columns=2
        place atlases x=800 y=0
    """
  expect verdicts(text, "--order 211 --top 1") == """
    Pattern atlases-first: 4 tiers, 301 books
      12 cartons, 720 mm high, 118.5 kg.
      Tier 5 would make it 840 mm high, which is over the limit.
      An order of 211 books takes 1 pallet, holding 221 books.
      The last has 8 cartons in 3 tiers: 221 books, 520 mm high, 78.5 kg.

      most loaded          tier  carries kg  effective kg  allowed kg  used
      primers at (800, 0)     2        26.0          26.0       150.0   18%

    Pattern off-the-edge: FAILS
      In tier 1 the center of weight of novels at (-200, 0) isn't inside its supports.

    Pattern novels-first: 4 tiers, 301 books
      12 cartons, 720 mm high, 118.5 kg.
      Tier 5 would make it 840 mm high, which is over the limit.
      An order of 211 books takes 1 pallet, holding 215 books.
      The last has 7 cartons in 3 tiers: 215 books, 520 mm high, 62.5 kg.

      most loaded          tier  carries kg  effective kg  allowed kg  used
      primers at (800, 0)     2        26.0          26.0       150.0   18%
    """
}

test "a pattern with no safe tier gets no line about the order" with scenarios {
  expect verdicts(heading.replace("=1800", "=199") + column, "--order 5")
    == "Pattern column: FAILS\n  Tier 1 would make it 200 mm high, which is over the limit."
}

test "an order's full pallets have the tiers that are recommended for a pile" with scenarios {
  expect verdicts(seven_boards) == seven_boards_verdict
  expect order_lines(seven_boards, 1921) == [
    "  An order of 1,921 books takes 3 pallets, holding 1,952 books.",
    "  The last has 1 carton in 1 tier: 32 books, 220 mm high, 14.5 kg.",
  ]
}

test "the last pallet may have tiers that would tip a pile" with scenarios {
  expect order_lines(wide_runners.replace("max-height=800", "max-height=400"), 61) == [
    "  An order of 61 books takes 2 pallets, holding 80 books.",
    "  The last has 1 carton in 1 tier: 20 books, 200 mm high, 10 kg.",
  ]
}

const seesaw = """
  carton plank length=1200 width=300 height=200 weight=5 strength=900 books=1
  pattern seesaw
  tier
  place novels x=400 y=0
  tier
  place plank x=0 y=0
  tier
  place novels x=0 y=0 columns=2 gap=400
  place novels x=400 y=0
  """

test "the cartons that are added to balance the last pallet are counted" with scenarios {
  expect order_lines(heading.replace("=1800", "=600") + seesaw, 123) == [
    "  An order of 123 books takes 2 pallets, holding 170 books.",
    "  The last has 4 cartons in 3 tiers: 73 books, 600 mm high, 35 kg.",
    "  Don't take any off: 3 cartons would finish the order, but wouldn't be safe.",
  ]
}

test "a last pallet that would tip its cartons says not to take any off" with scenarios {
  text =
    heading.replace("=1800", "=600").replace("=80", "=50").replace("strength=100", "strength=500")
  expect verdicts(text + seesaw, "--order 123 --top 1") == """
    Pattern seesaw: 3 tiers, 97 books
      5 cartons, 600 mm high, 45 kg.
      Tier 4 would make it 800 mm high, which is over the limit.
      An order of 123 books takes 2 pallets, holding 170 books.
      The last has 4 cartons in 3 tiers: 73 books, 600 mm high, 35 kg.
      Don't take any off: 3 cartons would finish the order, but wouldn't be safe.

      most loaded      tier  carries kg  effective kg  allowed kg  used
      plank at (0, 0)     2        30.0          90.0       900.0   10%
    """
}

test "a last pallet gets the carton that keeps it on its runners, and says so" with scenarios {
  text = """
    pallet length=1200 width=1000 max-height=400
    runner x=300 y=0 length=100 width=1000
    runner x=800 y=0 length=100 width=1000
    storage humidity=50
    carton a length=400 width=400 height=200 weight=15 strength=400 books=10
    pattern p
    tier
    place a x=0 y=100 columns=3 rows=2
    """
  expect verdicts(text, "--order 121 --top 1") == """
    Pattern p: 2 tiers, 120 books
      12 cartons, 400 mm high, 180 kg.
      Tier 3 would make it 600 mm high, which is over the limit.
      An order of 121 books takes 2 pallets, holding 140 books.
      The last has 2 cartons in 1 tier: 20 books, 200 mm high, 30 kg.
      Don't take any off: 1 carton would finish the order, but wouldn't be safe.

      most loaded    tier  carries kg  effective kg  allowed kg  used
      a at (0, 100)     1        15.0          15.0       400.0    4%
    """
}

test "cartons that keep a last pallet from crushing aren't to be taken off" with scenarios {
  text = """
    pallet length=1200 width=1000 max-height=1100
    storage humidity=50
    carton a length=420 width=310 height=220 weight=14 strength=49 books=30
    pattern p
    tier
    place a x=180 y=35 columns=2 rows=3
    tier
    place a x=135 y=80 columns=3 rows=2 turned
    """
  expect verdicts(text, "--order 390 --top 1") == """
    Pattern p: 3 tiers, 540 books
      18 cartons, 660 mm high, 252 kg.
      Tier 4 would crush a at (180, 35) in tier 1: 66.679 kg effective, 49 kg allowed.
      An order of 390 books takes 1 pallet, holding 480 books.
      The last has 16 cartons in 3 tiers: 480 books, 660 mm high, 224 kg.
      Don't take any off: 13 cartons would finish the order, but wouldn't be safe.

      most loaded     tier  carries kg  effective kg  allowed kg  used
      a at (180, 35)     1        27.4          46.0        49.0   94%
    """
}

test "an order that isn't a whole number from 1 to 100,000,000 is refused" with scenarios {
  books = each("0", "100000001", "-5", "2.5", "5,000", "1e3", "many", "99999999999999999999", "")
  result = run_on(heading + column, "--order {books}")
  expect result.exit_code == 2 and result.stdout == "" and result.stderr.contains("order")
}
