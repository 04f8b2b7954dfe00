// Tests of the whole command on pallets that might tip off their runners.
import server/scenarios
import ../main { verdicts }

// An evenly loaded pallet with one runner at its left edge, and one at that x.
fn with_second_runner(x: Int) -> Text {
  """
    pallet length=800 width=600 max-height=600 weight=20
    runner x=0 y=0 length=100 width=600
    runner x={x} y=0 length=100 width=600
    storage humidity=50 pile=1
    carton novels length=400 width=300 height=200 weight=10 strength=90 books=30
    pattern column
      tier
        place novels x=0 y=0 columns=2 rows=2
    """
}

test "a weight and runners that hold the pallet up change nothing in a pile of 1" with scenarios {
  expect verdicts(with_second_runner(700)) == """
    Pattern column: 3 tiers, 360 books
      12 cartons, 600 mm high, 120 kg.
      Tier 4 would make it 800 mm high, which is over the limit.

      most loaded       tier  carries kg  effective kg  allowed kg  used
      novels at (0, 0)     1        20.0          20.0        90.0   23%
    """
}

test "runners that are all on one side fail the pattern, even in a pile of 1" with scenarios {
  expect verdicts(with_second_runner(100))
    == "Pattern column: FAILS\n  Tier 1 would tip over the pallet."
}

// The runners are set in by 300 mm from each end.
fn with_inset_runners(pallet_kg: Int) -> Text {
  """
    pallet length=1200 width=1000 max-height=1200 weight={pallet_kg}
    runner x=300 y=0 length=100 width=1000
    runner x=800 y=0 length=100 width=1000
    storage humidity=50
    carton a length=300 width=400 height=200 weight=15 strength=400 books=10

    """
}

test "a stack stops before it would tip its pallet off the runners" with scenarios {
  text = with_inset_runners(20) + "pattern p\ntier\nplace a x=0 y=0 rows=2"
  expect verdicts(text) == """
    Pattern p: 1 tier, 20 books
      2 cartons, 200 mm high, 30 kg.
      Tier 2 would tip over the pallet.
    """
}

test "a center on a runner's edge tips the pallet, but crushing is named first" with scenarios {
  text = with_inset_runners(15) + """
    carton weak length=300 width=400 height=200 weight=15 strength=10 books=10
    pattern on-the-edge
    tier
    place a x=0 y=0 rows=2
    pattern just-inside
    tier
    place a x=1 y=0 rows=2
    pattern crushes-too
    tier
    place weak x=1 y=0 rows=2
    """
  expect verdicts(text) == """
    Pattern on-the-edge: FAILS
      Tier 1 would tip over the pallet.

    Pattern just-inside: 1 tier, 20 books
      2 cartons, 200 mm high, 30 kg.
      Tier 2 would tip over the pallet.

    Pattern crushes-too: 1 tier, 20 books
      2 cartons, 200 mm high, 30 kg.
      Tier 2 would crush weak at (1, 0) in tier 1: 15 kg effective, 10 kg allowed.
    """
}

test "the outline around the runners cuts a corner, and comes before a pile's faults"
    with scenarios {
  text = """
    pallet length=1200 width=1000 max-height=1200 weight=20
    runner x=0 y=0 length=1200 width=100
    runner x=0 y=100 length=100 width=900
    storage humidity=50 pile=2
    carton a length=400 width=400 height=200 weight=20 strength=400 books=10
    pattern far-corner
    tier
    place a x=800 y=600
    """
  expect verdicts(text) == """
    Pattern far-corner: FAILS
      Tier 1 would tip over the pallet.
    """
}
