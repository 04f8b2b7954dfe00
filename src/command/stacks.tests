// Tests of the whole command on what stops a stack, or fails its pattern, on a single pallet.
import random
import server/scenarios
import ../main { column, heading, run_on, verdicts }

test "a failed pattern doesn't stop the others" with scenarios {
  expect verdicts(heading + "pattern off\ntier\nplace novels x=-200 y=0\n" + column).lines()[..4]
    == [
      "Pattern off: FAILS",
      "  In tier 1 the center of weight of novels at (-200, 0) isn't inside its supports.",
      "",
      "Pattern column: 7 tiers, 168 books",
    ]
}

// A column with one carton in each tier, too strong to crush.
fn strong_column(lefts: [Int]) -> Text {
  heading.replace("strength=100", "strength=9000")
    + "pattern strong\n"
    + lefts.map(x => "tier\nplace novels x={x} y=0\n").join("")
}

fn reason(text: Str) -> Text {
  verdicts(text).lines().first_where(line => line.contains(" would ")) else "none is given"
}

test "says what stops the stack" with scenarios {
  expect reason(strong_column([0]))
    == "  Tier 10 would make it 2000 mm high, which is over the limit."
  expect reason(strong_column([0, 140, 280, 140]))
    == "  Tier 3 would tip over novels at (140, 0) in tier 2."
  expect reason(strong_column([0, 150, 250, 100]))
    == "  Tier 3 would leave it too near to tipping for its loads to be worked out."
  expect verdicts(strong_column([0, 150, 300])).lines()[1]
    == "  In tier 4, where the pattern starts again, "
      + "the center of weight of novels at (0, 0) isn't inside its supports."
  expect verdicts(heading.replace("=1800", "=1800 max-load=9.5") + column)
    == "Pattern column: FAILS\n  Tier 1 would make it weigh 10 kg, which is over the limit."
}

test "a stack on an edge stops, and a pattern that can't stand on itself fails" with scenarios {
  text = """
    pallet length=1200 width=1000 max-height=800
    storage humidity=50
    carton novels length=400 width=300 height=200 weight=10 strength=9000 books=24
    pattern on-an-edge
      tier
        place novels x=0 y=0
      tier
        place novels x=150 y=0
      tier
        place novels x=250 y=0
      tier
        place novels x=100 y=0
    pattern no-repeat
      tier
        place novels x=0 y=0
      tier
        place novels x=150 y=0
      tier
        place novels x=300 y=0
    """
  expect verdicts(text) == """
    Pattern on-an-edge: 2 tiers, 48 books
      2 cartons, 400 mm high, 20 kg.
      Tier 3 would leave it too near to tipping for its loads to be worked out.

      most loaded       tier  carries kg  effective kg  allowed kg  used
      novels at (0, 0)     1        10.0          53.3      9000.0    1%

    Pattern no-repeat: FAILS
      In tier 4, where the pattern starts again, the center of weight of novels at (0, 0) isn't inside its supports.
    """
}

test "an unsupported carton is named with its own tier" with scenarios {
  expect verdicts(strong_column([0, 100, 300]), "--paths") == """
    Pattern strong: FAILS
      In tier 3 the center of weight of novels at (300, 0) isn't inside its supports.
    """
}

test "a pattern with no safe tier has no paths" with scenarios {
  expect verdicts(heading.replace("=1800", "=199") + column, "--paths")
    == "Pattern column: FAILS\n  Tier 1 would make it 200 mm high, which is over the limit."
}

test "a carton that can bear nothing makes one tier" with scenarios {
  text = verdicts(heading.replace("strength=100", "strength=0.001") + column)
  expect text.lines().size == 3
  expect text.starts_with("Pattern column: 1 tier, 24 books\n  1 carton, 200 mm high, 10 kg.")
}

test "gaps between boards cost tiers, and fail a carton that hangs over one" with scenarios {
  text = """
    pallet length=800 width=600 max-height=2400
    board x=0 y=0 length=800 width=100
    board x=0 y=200 length=800 width=100
    board x=0 y=500 length=800 width=100
    storage humidity=50
    carton novels length=400 width=300 height=200 weight=10 strength=90 books=30
    pattern bridging
      tier
        place novels x=0 y=0 columns=2
    pattern over-the-gap
      tier
        place novels x=0 y=0
        place novels x=400 y=200
    """
  expect verdicts(text, "--top 2") == """
    Pattern bridging: 7 tiers, 420 books
      14 cartons, 1400 mm high, 140 kg.
      Tier 8 would crush novels at (0, 0) in tier 1: 105 kg effective, 90 kg allowed.

      most loaded         tier  carries kg  effective kg  allowed kg  used
      novels at (0, 0)       1        60.0          90.0        90.0  100%
      novels at (400, 0)     1        60.0          90.0        90.0  100%

    Pattern over-the-gap: FAILS
      In tier 1 the center of weight of novels at (400, 200) isn't inside its supports.
    """
}

test "a stack that only just tips isn't blamed on a carton that's flat on the deck" with scenarios {
  text = """
    pallet length=1200 width=1000 max-height=300
    storage humidity=50
    carton empty length=400 width=360 height=100 weight=0.05 strength=2000 books=0
    carton a length=320 width=230 height=100 weight=25 strength=2000 books=2
    carton b length=560 width=250 height=100 weight=25 strength=2000 books=4
    pattern p
    tier
    place b x=590 y=330 turned
    place b x=200 y=20
    place a x=-80 y=250 turned
    place empty x=230 y=450 turned
    place empty x=900 y=-100
    place b x=1000 y=670 turned
    place a x=-30 y=800 turned
    tier
    place a x=740 y=600
    place empty x=220 y=0
    place empty x=150 y=530 turned
    place a x=670 y=-40
    place a x=-100 y=260 turned
    tier
    place a x=320 y=710 turned
    place empty x=110 y=110 turned
    place b x=640 y=690
    place b x=470 y=40
    place empty x=-90 y=550
    """
  expect verdicts(text) == """
    Pattern p: 2 tiers, 22 books
      12 cartons, 200 mm high, 200.2 kg.
      Tier 3 would tip over empty at (150, 530) in tier 2.

      most loaded       tier  carries kg  effective kg  allowed kg  used
      b at (1000, 670)     1        11.3         240.4      2000.0   13%
    """
}

// A one-tier pattern that's wholly on the deck makes separate columns, which need no solver. Sizes
// and places are in squares of 100 mm, so that cartons often touch or overlap.
type Columns {
  text: Text = "",
  squares: List<(Int, Int)> = [],
  books: Int = 0,
  kg: Int = 0,
  tiers: Int = 9,
}

fn Columns.add_grid(edit self, name: Str, edit rng: random.Rng) {
  (length, width, is_turned) = (rng.between(1, 3), rng.between(1, 2), rng.below(2) == 0)
  (kg, strength, books) = (rng.between(1, 20), rng.between(1, 200), rng.between(2, 60))
  (x, y, gap) = (rng.between(0, 8), rng.between(0, 8), rng.between(0, 1))
  (columns, rows) = (rng.between(1, 3), rng.between(1, 2))
  @text.add("carton {name} length={100 * length} width={100 * width} height=200")
  @text.add(" weight={kg} strength={strength} books={books}\n")
  @text.add("place {name} x={100 * x} y={100 * y} columns={columns} rows={rows} gap={100 * gap}")
  @text.add(if is_turned { " turned\n" } else { "\n" })

  (across, deep) = if is_turned { (width, length) } else { (length, width) }
  for right in 0..columns * (across + gap) {
    for back in 0..rows * (deep + gap) {
      if right % (across + gap) < across and back % (deep + gap) < deep {
        @squares.push((x + right, y + back))
      }
    }
  }

  @books += columns * rows * books
  @kg += columns * rows * kg
  @tiers = min(@tiers, 1 + strength * 68 / (100 * kg))
}

test "plain columns are refused if they overlap, or else stacked as high as they can go" (seed: u32)
    with scenarios {
  var rng = random.new(seed), columns = Columns {}
  for kind in 0..rng.between(1, 3) { columns.add_grid("kind{kind}", edit rng) }

  max_load = rng.between(columns.kg, 12 * columns.kg)
  tiers = min(columns.tiers, max_load / columns.kg)
  text = "pallet length=2000 width=2000 max-height=1800 max-load={max_load}\n"
    + "storage humidity=80\npattern columns\ntier\n{columns.text}"
  if Set.of(columns.squares).size < columns.squares.size {
    result = run_on(text)
    expect result.exit_code == 2 and result.stdout == "" and result.stderr.contains(" overlaps ")
  } else {
    expect verdicts(text).lines()[0]
      == "Pattern columns: {tiers.with_noun("tier", "tiers")}, {(tiers * columns.books).with_commas()} books"
  }
}
