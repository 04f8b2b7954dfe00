// Tests of the whole command on pallets that stand on each other.
import server/scenarios
import ../main { verdicts }

// A pile of 2 on pallets with seven boards and three runners. Its one pattern is a plain column.
pub const seven_boards: Str = embed "../../examples/piled.plan"

pub const seven_boards_verdict = """
  Pattern column: 3 tiers, 960 books
    30 cartons, 660 mm high, 435 kg.
    A pile of 2 holds 1,920 books and weighs 920 kg.
    Tier 4 would crush novels at (0, 300) in tier 4 of pallet 1, in a pile of 2: 309.613 kg effective, 242.666 kg allowed.

    most loaded         pallet  tier  carries kg  effective kg  allowed kg  used
    novels at (0, 300)       1     3        54.3         216.7       242.7   90%
  """

test "runners across the cartons crush the top tier of the pallet below" with scenarios {
  interlocked = """
    pattern interlocked
      tier
        place novels x=0 y=0 columns=3 rows=2
        place novels x=0 y=600 columns=4 turned
      tier
        place novels x=0 y=0 columns=4 turned
        place novels x=0 y=400 columns=3 rows=2
    """
  expected = """
    Pattern interlocked: 3 tiers, 960 books
      30 cartons, 660 mm high, 435 kg.
      A pile of 2 holds 1,920 books and weighs 920 kg.
      Tier 4 would crush novels at (0, 400) in tier 4 of pallet 1, in a pile of 2: 262.417 kg effective, 242.666 kg allowed.

      most loaded         pallet  tier  carries kg  effective kg  allowed kg  used
      novels at (0, 300)       1     3        64.2         191.5       242.7   79%
    """
  expect verdicts(seven_boards + interlocked) == "{seven_boards_verdict}\n\n{expected}"
}

test "load paths run down a whole pile, with one row for each support" with scenarios {
  text = """
    pallet length=800 width=300 max-height=400 max-load=40 weight=8
    board x=0 y=0 length=800 width=100
    board x=0 y=200 length=800 width=100
    runner x=0 y=0 length=800 width=75
    runner x=0 y=225 length=800 width=75
    storage humidity=50 pile=2
    carton novels length=400 width=300 height=200 weight=10 strength=100 books=30
    pattern pair
      tier
        place novels x=0 y=0 columns=2
    """
  expect verdicts(text, "--paths") == """
    Pattern pair: 2 tiers, 120 books
      4 cartons, 400 mm high, 40 kg.
      A pile of 2 holds 240 books and weighs 96 kg.
      Tier 3 would make it 600 mm high, which is over the limit.

      most loaded         pallet  tier  carries kg  effective kg  allowed kg  used
      novels at (0, 0)         1     1        34.0          51.0       100.0   51%
      novels at (400, 0)       1     1        34.0          51.0       100.0   51%
      novels at (0, 0)         1     2        24.0          48.0       100.0   48%
      novels at (400, 0)       1     2        24.0          48.0       100.0   48%
      novels at (0, 0)         2     1        10.0          15.0       100.0   15%

      load path           pallet  tier  carries kg  passes kg  onto
      novels at (0, 0)         2     2         0.0       10.0  novels at (0, 0)
      novels at (400, 0)       2     2         0.0       10.0  novels at (400, 0)
      novels at (0, 0)         2     1        10.0       20.0  the pallet
      novels at (400, 0)       2     1        10.0       20.0  the pallet
      the pallet               2     0        40.0       24.0  novels at (0, 0)
                                                         24.0  novels at (400, 0)
      novels at (0, 0)         1     2        24.0       34.0  novels at (0, 0)
      novels at (400, 0)       1     2        24.0       34.0  novels at (400, 0)
      novels at (0, 0)         1     1        34.0       44.0  the pallet
      novels at (400, 0)       1     1        34.0       44.0  the pallet
    """
}

test "the smallest unsafe pile is named" with scenarios {
  text = """
    pallet length=800 width=300 max-height=2000 weight=8
    storage humidity=80 pile=4
    carton novels length=400 width=300 height=200 weight=10 strength=150 books=30
    carton slim length=400 width=300 height=100 weight=10 strength=30 books=12
    pattern strong
      tier
        place novels x=0 y=0 columns=2
    pattern weak
      tier
        place slim x=0 y=0 columns=2
    """
  expect verdicts(text) == """
    Pattern strong: 2 tiers, 120 books
      4 cartons, 400 mm high, 40 kg.
      A pile of 4 holds 480 books and weighs 192 kg.
      Tier 3 would crush novels at (0, 0) in tier 1 of pallet 1, in a pile of 4: 122 kg effective, 102 kg allowed.

      most loaded       pallet  tier  carries kg  effective kg  allowed kg  used
      novels at (0, 0)       1     1        82.0          82.0       102.0   81%

    Pattern weak: FAILS
      Tier 1 would crush slim at (0, 0) in tier 1 of pallet 1, in a pile of 3: 28 kg effective, 20.4 kg allowed.
    """
}

// The runners rest on a large carton, but miss a small one.
pub const wide_runners = """
  pallet length=800 width=300 max-height=800 weight=8
  runner x=0 y=0 length=100 width=300
  runner x=700 y=0 length=100 width=300
  storage humidity=50 pile=2
  carton small length=600 width=300 height=200 weight=10 strength=500 books=20
  carton large length=800 width=300 height=200 weight=16 strength=500 books=40
  pattern mixed
    tier
      place small x=100 y=0
    tier
      place large x=0 y=0

  """

test "a number of tiers that tips a pile doesn't end the search" with scenarios {
  text = wide_runners + """
    pattern large-first
      tier
        place large x=0 y=0
      tier
        place small x=100 y=0
    pattern one-end
      tier
        place small x=0 y=0
    """
  expect verdicts(text) == """
    Pattern mixed: 4 tiers, 120 books
      4 cartons, 800 mm high, 52 kg.
      A pile of 2 holds 240 books and weighs 120 kg.
      Tier 5 would make it 1000 mm high, which is over the limit.

      most loaded      pallet  tier  carries kg  effective kg  allowed kg  used
      large at (0, 0)       1     4        60.0         240.0       500.0   48%

    Pattern large-first: 3 tiers, 100 books
      3 cartons, 600 mm high, 42 kg.
      A pile of 2 holds 200 books and weighs 100 kg.
      Tier 4 would tip over a pile of 2.

      most loaded      pallet  tier  carries kg  effective kg  allowed kg  used
      large at (0, 0)       1     3        50.0         200.0       500.0   40%

    Pattern one-end: FAILS
      Tier 1 would tip over a pile of 2.
    """
}

test "a pile that's too near to tipping with one tier fails the pattern" with scenarios {
  text = """
    pallet length=800 width=300 max-height=600 weight=10
    runner x=0 y=0 length=100 width=300
    runner x=350 y=0 length=150 width=300
    storage humidity=50 pile=2
    carton novels length=400 width=300 height=200 weight=10 strength=100 books=24
    pattern balanced
      tier
        place novels x=100 y=0
    """
  expect verdicts(text, "") == """
    Pattern balanced: FAILS
      Tier 1 would leave a pile of 2 too near to tipping for its loads to be worked out.
    """
}
