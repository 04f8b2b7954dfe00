// These tests run the real main on a simulated machine.
import random
import server/scenarios { CommandResult, run_command, start_command }

// The column's bottom carton may bear 68 kg, and so six cartons of 10 kg.
pub const heading = """
  pallet length=1200 width=1000 max-height=1800
  storage humidity=80
  carton novels length=400 width=300 height=200 weight=10 strength=100 books=24

  """

pub const column = "pattern column\ntier\nplace novels x=0 y=0\n"

pub fn with_tool(scene: fn()) {
  scenarios.run(main, autostart: false, files: [("plan", heading + column)], scene)
}

// Runs the command with the plan as its standard input.
pub fn run_on(text: Str, options: Str = "") -> CommandResult {
  var result = CommandResult {}
  with_tool(() => { result = run_command("- {options}", input: text) })
  result
}

// What's printed about the patterns. The rest of the run is checked here, exactly: the opening
// lines, the last line's end, standard error and the exit code.
pub fn verdicts(text: Str, options: Str = "--top 1") -> Text {
  result = run_on(text, options)
  printed = result.stdout.lines()[3..].join("\n")
  expect result == CommandResult {
    exit_code: if printed.contains(": FAILS\n") { 1 } else { 0 },
    stdout: "{opening_lines(text)}\n\n{printed}\n",
  }

  printed
}

// How the report on a plan should open, if the plan begins with its pallet.
fn opening_lines(text: Str) -> Text {
  (length, width) = (first_value(text, "length") else "", first_value(text, "width") else "")
  height = first_value(text, "max-height") else ""
  load = if first_value(text, "max-load") is some(kg) { " and {kg} kg" } else { "" }
  (humidity, safety) = (first_value(text, "humidity") else "", first_value(text, "safety") else "1")
  kept = match humidity {
    "50" => 100
    "60" => 91
    "80" => 68
    else => panic("the plan has one of these humidities")
  }

  "Pallet {length} x {width} mm, loaded to at most {height} mm{load}.\n"
    + "At {humidity}% humidity, cartons keep {kept}% of their strength. The safety factor is {safety}."
}

fn first_value(text: Str, key: Str) -> Text? {
  word = try text.words().first_where(word => word.starts_with("{key}="))
  word.trim_prefix("{key}=")
}

// The exit code, and what's printed about the patterns.
fn outcome(text: Str, options: Str = "") -> (Int, Text) {
  result = run_command("- {options}", input: text)
  expect result.stderr == ""
  (result.exit_code, result.stdout.lines()[3..].join("\n"))
}

test "reports the tallest safe stack and its most loaded cartons" with scenarios {
  expected = """
    Pallet 1200 x 1000 mm, loaded to at most 1800 mm.
    At 80% humidity, cartons keep 68% of their strength. The safety factor is 1.

    Pattern column: 7 tiers, 168 books
      7 cartons, 1400 mm high, 70 kg.
      Tier 8 would crush novels at (0, 0) in tier 1: 70 kg effective, 68 kg allowed.

      most loaded       tier  carries kg  effective kg  allowed kg  used
      novels at (0, 0)     1        60.0          60.0        68.0   89%
      novels at (0, 0)     2        50.0          50.0        68.0   74%

    """
  with_tool(() => {
    expect run_command("plan --top 2") == CommandResult { stdout: expected }
  })
}

// Worked out by hand. 79.8% of 150 kg is 119.7 kg, so 95.76 kg is allowed. The overhang makes the
// effective load in tier 1 40/27 of what's carried.
test "each figure is in its own place, when no two are the same" with scenarios {
  text = """
    pallet length=1200 width=1000 max-height=1800 max-load=900.5
    storage humidity=71 safety=1.25
    carton novels length=400 width=300 height=200 weight=12.52 strength=150 books=240
    pattern overhanging
    tier
    place novels x=400 y=0
    place novels x=-40 y=0
    """
  expected = """
    Pallet 1200 x 1000 mm, loaded to at most 1800 mm and 900.5 kg.
    At 71% humidity, cartons keep 79.8% of their strength. The safety factor is 1.25.

    Pattern overhanging: 6 tiers, 2,880 books
      12 cartons, 1200 mm high, 150.24 kg.
      Tier 7 would crush novels at (-40, 0) in tier 1: 111.289 kg effective, 95.76 kg allowed.

      most loaded         tier  carries kg  effective kg  allowed kg  used
      novels at (-40, 0)     1        62.6          92.7        95.8   97%
      novels at (400, 0)     1        62.6          62.6        95.8   66%
      novels at (400, 0)     2        50.1          50.1        95.8   53%
      novels at (-40, 0)     2        50.1          50.1        95.8   53%
      novels at (400, 0)     3        37.6          37.6        95.8   40%

    """
  with_tool(() => {
    expect run_command("-", input: text) == CommandResult { stdout: expected }
  })
}

test "lists the paths that weight takes down to the pallet" with scenarios {
  bridge =
    "pattern bridge\ntier\nplace novels x=0 y=0 columns=2 gap=100\ntier\nplace novels x=250 y=0\n"
  expected = """
      load path           tier  carries kg  passes kg  onto
      novels at (250, 0)     2         0.0        5.0  novels at (0, 0)
                                                  5.0  novels at (500, 0)
      novels at (0, 0)       1         5.0       15.0  the pallet
      novels at (500, 0)     1         5.0       15.0  the pallet
    """
  with_tool(() => {
    expect outcome(heading.replace("=1800", "=400") + bridge, "--paths").1.ends_with(expected)
  })
}

test "a failed pattern doesn't stop the others" with scenarios {
  with_tool(() => {
    (code, text) = outcome(heading + "pattern off\ntier\nplace novels x=-200 y=0\n" + column)
    expect code == 1
    expect text.lines()[..4] == [
      "Pattern off: FAILS",
      "  In tier 1 the center of weight of novels at (-200, 0) isn't inside its supports.",
      "",
      "Pattern column: 7 tiers, 168 books",
    ]
  })
}

// A column with one carton in each tier, too strong to crush.
fn strong_column(lefts: [Int]) -> Text {
  heading.replace("strength=100", "strength=9000")
    + "pattern strong\n"
    + lefts.map(x => "tier\nplace novels x={x} y=0\n").join("")
}

fn reason(text: Str) -> Text {
  outcome(text).1.lines().first_where(line => line.contains(" would ")) else "none is given"
}

test "says what stops the stack" with scenarios {
  with_tool(() => {
    expect reason(strong_column([0]))
      == "  Tier 10 would make it 2000 mm high, which is over the limit."
    expect reason(strong_column([0, 140, 280, 140]))
      == "  Tier 3 would tip over novels at (140, 0) in tier 2."
    expect reason(strong_column([0, 150, 250, 100]))
      == "  Tier 3 would leave it too near to tipping for its loads to be worked out."
    expect outcome(strong_column([0, 150, 300])).1.lines()[1]
      == "  In tier 4, where the pattern starts again, "
        + "the center of weight of novels at (0, 0) isn't inside its supports."
    expect outcome(heading.replace("=1800", "=1800 max-load=9.5") + column)
      == (1, "Pattern column: FAILS\n  Tier 1 would make it weigh 10 kg, which is over the limit.")
  })
}

test "an unsupported carton is named with its own tier" with scenarios {
  with_tool(() => {
    expect outcome(strong_column([0, 100, 300]), "--paths")
      == (
        1,
        "Pattern strong: FAILS\n  In tier 3 the center of weight of novels at (300, 0) isn't inside its supports.",
      )
  })
}

test "a pattern with no safe tier has no paths" with scenarios {
  with_tool(() => {
    expect outcome(heading.replace("=1800", "=199") + column, "--paths")
      == (1, "Pattern column: FAILS\n  Tier 1 would make it 200 mm high, which is over the limit.")
  })
}

test "a carton that can bear nothing makes one tier" with scenarios {
  with_tool(() => {
    (code, text) = outcome(heading.replace("strength=100", "strength=0.001") + column)
    expect code == 0 and text.lines().size == 3
    expect text.starts_with("Pattern column: 1 tier, 24 books\n  1 carton, 200 mm high, 10 kg.")
  })
}

// A one-tier pattern that's wholly on the deck makes separate columns, which need no solver. Sizes
// and places are in squares of 100 mm, so that cartons often touch or overlap.
type Columns {
  text: Text = "",
  squares: List<(Int, Int)> = [],
  books: Int = 0,
  kg: Int = 0,
  tiers: Int = 9,
}

fn Columns.add_grid(edit self, name: Str, edit rng: random.Rng) {
  (length, width, is_turned) = (rng.between(1, 3), rng.between(1, 2), rng.below(2) == 0)
  (kg, strength, books) = (rng.between(1, 20), rng.between(1, 200), rng.between(2, 60))
  (x, y, gap) = (rng.between(0, 8), rng.between(0, 8), rng.between(0, 1))
  (columns, rows) = (rng.between(1, 3), rng.between(1, 2))
  @text.add("carton {name} length={100 * length} width={100 * width} height=200")
  @text.add(" weight={kg} strength={strength} books={books}\n")
  @text.add("place {name} x={100 * x} y={100 * y} columns={columns} rows={rows} gap={100 * gap}")
  @text.add(if is_turned { " turned\n" } else { "\n" })

  (across, deep) = if is_turned { (width, length) } else { (length, width) }
  for right in 0..columns * (across + gap) {
    for back in 0..rows * (deep + gap) {
      if right % (across + gap) < across and back % (deep + gap) < deep {
        @squares.push((x + right, y + back))
      }
    }
  }

  @books += columns * rows * books
  @kg += columns * rows * kg
  @tiers = min(@tiers, 1 + strength * 68 / (100 * kg))
}

test "plain columns are refused if they overlap, or else stacked as high as they can go" (seed: u32)
    with scenarios {
  var rng = random.new(seed), columns = Columns {}
  for kind in 0..rng.between(1, 3) { columns.add_grid("kind{kind}", edit rng) }

  max_load = rng.between(columns.kg, 12 * columns.kg)
  tiers = min(columns.tiers, max_load / columns.kg)
  text = "pallet length=2000 width=2000 max-height=1800 max-load={max_load}\n"
    + "storage humidity=80\npattern columns\ntier\n{columns.text}"
  with_tool(() => {
    if Set.of(columns.squares).size < columns.squares.size {
      result = run_command("-", input: text)
      expect result.exit_code == 2 and result.stdout == "" and result.stderr.contains(" overlaps ")
    } else {
      (code, printed) = outcome(text)
      expect code == 0
        and printed.lines()[0]
          == "Pattern columns: {tiers.with_noun("tier", "tiers")}, {(tiers * columns.books).with_commas()} books"
    }
  })
}

test "a refused plan prints no advice" with scenarios {
  with_tool(() => {
    expect run_command("-", input: heading + column + "place novels x=399 y=0") == CommandResult {
      exit_code: 2,
      stderr: "pallet: line 7: novels at (399, 0) overlaps novels at (0, 0)\n",
    }

    expect run_command("-", input: heading)
      == CommandResult { exit_code: 2, stderr: "pallet: the plan has no pattern\n" }
    expect run_command("x")
      == CommandResult { exit_code: 2, stderr: "pallet: \"x\": no such file or folder\n" }
    expect run_command("plan --top 0").exit_code == 2
  })
}

test "a name can't send control codes to the terminal" with scenarios {
  with_tool(() => {
    (code, text) = outcome((heading + column).replace("novels", "\u{1b}[2J"))
    expect code == 0 and not text.contains("\u{1b}")
  })
}

test "a reader that goes away ends the tool with 141" with scenarios {
  with_tool(() => {
    process = start_command("plan")
    process.close_output()
    expect process.wait_for_exit(1m) == 141
  })
}

test "gaps between boards cost tiers, and fail a carton that hangs over one" with scenarios {
  text = """
    pallet length=800 width=600 max-height=2400
    board x=0 y=0 length=800 width=100
    board x=0 y=200 length=800 width=100
    board x=0 y=500 length=800 width=100
    storage humidity=50
    carton novels length=400 width=300 height=200 weight=10 strength=90 books=30
    pattern bridging
      tier
        place novels x=0 y=0 columns=2
    pattern over-the-gap
      tier
        place novels x=0 y=0
        place novels x=400 y=200
    """
  expected = """
    Pallet 800 x 600 mm, loaded to at most 2400 mm.
    At 50% humidity, cartons keep 100% of their strength. The safety factor is 1.

    Pattern bridging: 7 tiers, 420 books
      14 cartons, 1400 mm high, 140 kg.
      Tier 8 would crush novels at (0, 0) in tier 1: 105 kg effective, 90 kg allowed.

      most loaded         tier  carries kg  effective kg  allowed kg  used
      novels at (0, 0)       1        60.0          90.0        90.0  100%
      novels at (400, 0)     1        60.0          90.0        90.0  100%

    Pattern over-the-gap: FAILS
      In tier 1 the center of weight of novels at (400, 200) isn't inside its supports.

    """
  with_tool(() => {
    expect run_command("- --top 2", input: text) == CommandResult { exit_code: 1, stdout: expected }
  })
}

test "boards that overlap refuse the plan" with scenarios {
  text = """
    pallet length=800 width=600 max-height=600
    board x=0 y=0 length=800 width=100
    board x=0 y=99 length=800 width=100
    storage humidity=50
    carton novels length=400 width=300 height=200 weight=10 strength=90 books=30
    pattern one
      tier
        place novels x=0 y=0
    """
  with_tool(() => {
    expect run_command("-", input: text) == CommandResult {
      exit_code: 2,
      stderr: "pallet: line 3: the board at (0, 99) overlaps the one at (0, 0)\n",
    }
  })
}

test "a pile is refused without the pallet's weight" with scenarios {
  text = """
    pallet length=800 width=600 max-height=600
    storage humidity=50 pile=2
    carton novels length=400 width=300 height=200 weight=10 strength=90 books=30
    pattern one
      tier
        place novels x=0 y=0
    """
  with_tool(() => {
    expect run_command("-", input: text) == CommandResult {
      exit_code: 2,
      stderr: "pallet: a pile of 2 needs weight= on the pallet line\n",
    }
  })
}

test "a line that's hidden behind a comment and a lone CR refuses the plan" with scenarios {
  text = """
    pallet length=1200 width=1000 max-height=600
    # deck\rboard x=0 y=0 length=1200 width=100
    storage humidity=50
    carton a length=400 width=300 height=200 weight=10 strength=100 books=10
    pattern p
    tier
    place a x=0 y=0
    """
  with_tool(() => {
    expect run_command("-", input: text) == CommandResult {
      exit_code: 2,
      stderr: "pallet: line 2: the line has a stray CR (carriage return), with more text after it\n",
    }
  })
}

test "a stack that only just tips isn't blamed on a carton that's flat on the deck" with scenarios {
  text = """
    pallet length=1200 width=1000 max-height=300
    storage humidity=50
    carton empty length=400 width=360 height=100 weight=0.05 strength=2000 books=0
    carton a length=320 width=230 height=100 weight=25 strength=2000 books=2
    carton b length=560 width=250 height=100 weight=25 strength=2000 books=4
    pattern p
    tier
    place b x=590 y=330 turned
    place b x=200 y=20
    place a x=-80 y=250 turned
    place empty x=230 y=450 turned
    place empty x=900 y=-100
    place b x=1000 y=670 turned
    place a x=-30 y=800 turned
    tier
    place a x=740 y=600
    place empty x=220 y=0
    place empty x=150 y=530 turned
    place a x=670 y=-40
    place a x=-100 y=260 turned
    tier
    place a x=320 y=710 turned
    place empty x=110 y=110 turned
    place b x=640 y=690
    place b x=470 y=40
    place empty x=-90 y=550
    """
  expected = """
    Pallet 1200 x 1000 mm, loaded to at most 300 mm.
    At 50% humidity, cartons keep 100% of their strength. The safety factor is 1.

    Pattern p: 2 tiers, 22 books
      12 cartons, 200 mm high, 200.2 kg.
      Tier 3 would tip over empty at (150, 530) in tier 2.

      most loaded       tier  carries kg  effective kg  allowed kg  used
      b at (1000, 670)     1        11.3         240.4      2000.0   13%

    """
  with_tool(() => {
    expect run_command("- --top 1", input: text) == CommandResult { stdout: expected }
  })
}

test "the tables round halves up, in a plan that's saved with CR LF" with scenarios {
  text = """
    pallet length=1200 width=1000 max-height=400
    # Two tiers fit.
    storage humidity=50
    carton a length=400 width=300 height=200 weight=14.35 strength=100.05 books=10
    carton b length=400 width=300 height=200 weight=14.25 strength=100.049 books=10
    pattern p
    tier
    place a x=0 y=0
    place b x=400 y=0
    """
  expected = """
    Pallet 1200 x 1000 mm, loaded to at most 400 mm.
    At 50% humidity, cartons keep 100% of their strength. The safety factor is 1.

    Pattern p: 2 tiers, 40 books
      4 cartons, 400 mm high, 57.2 kg.
      Tier 3 would make it 600 mm high, which is over the limit.

      most loaded    tier  carries kg  effective kg  allowed kg  used
      a at (0, 0)       1        14.4          14.4       100.1   15%
      b at (400, 0)     1        14.3          14.3       100.0   15%

      load path      tier  carries kg  passes kg  onto
      a at (0, 0)       2         0.0       14.4  a at (0, 0)
      b at (400, 0)     2         0.0       14.3  b at (400, 0)
      a at (0, 0)       1        14.4       28.7  the pallet
      b at (400, 0)     1        14.3       28.5  the pallet

    """
  with_tool(() => {
    expect run_command("- --paths", input: text.replace("\n", "\r\n"))
      == CommandResult { stdout: expected }
  })
}
