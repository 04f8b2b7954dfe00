// These tests run the real main on a simulated machine. They cover the report's layout, and those
// in command/ use the same helpers for a topic each.
import server/scenarios { CommandResult, run_command, start_command }

// The column's bottom carton may bear 68 kg, and so six cartons of 10 kg.
pub const heading = """
  pallet length=1200 width=1000 max-height=1800
  storage humidity=80
  carton novels length=400 width=300 height=200 weight=10 strength=100 books=24

  """

// Two tiers of these cartons fit, in dry storage.
pub const low_heading = """
  pallet length=1200 width=1000 max-height=400
  storage humidity=50
  carton novels length=400 width=300 height=200 weight=10 strength=100 books=24

  """

pub const column = "pattern column\ntier\nplace novels x=0 y=0\n"

pub fn with_tool(scene: fn()) {
  scenarios.run(main, autostart: false, files: [("plan", heading + column)], scene)
}

// Runs the command with the plan as its standard input.
pub fn run_on(text: Str, options: Str = "") -> CommandResult {
  var result = CommandResult {}
  with_tool(() => { result = run_command("- {options}", input: text) })
  result
}

// What's printed about the patterns. The rest of the run is checked here, exactly: the opening
// lines, the last line's end, standard error and the exit code.
pub fn verdicts(text: Str, options: Str = "--top 1") -> Text {
  result = run_on(text, options)
  printed = result.stdout.lines()[3..].join("\n")
  expect result == CommandResult {
    exit_code: if printed.contains(": FAILS\n") { 1 } else { 0 },
    stdout: "{opening_lines(text)}\n\n{printed}\n",
  }

  printed
}

// How the report on a plan should open, if the plan begins with its pallet.
fn opening_lines(text: Str) -> Text {
  (length, width) = (first_value(text, "length") else "", first_value(text, "width") else "")
  height = first_value(text, "max-height") else ""
  load = if first_value(text, "max-load") is some(kg) { " and {kg} kg" } else { "" }
  (humidity, safety) = (first_value(text, "humidity") else "", first_value(text, "safety") else "1")
  kept = match humidity {
    "50" => 100
    "60" => 91
    "80" => 68
    else => panic("the plan has one of these humidities")
  }

  "Pallet {length} x {width} mm, loaded to at most {height} mm{load}.\n"
    + "At {humidity}% humidity, cartons keep {kept}% of their strength. The safety factor is {safety}."
}

fn first_value(text: Str, key: Str) -> Text? {
  word = try text.words().first_where(word => word.starts_with("{key}="))
  word.trim_prefix("{key}=")
}

test "reports the tallest safe stack and its most loaded cartons" with scenarios {
  expected = """
    Pallet 1200 x 1000 mm, loaded to at most 1800 mm.
    At 80% humidity, cartons keep 68% of their strength. The safety factor is 1.

    Pattern column: 7 tiers, 168 books
      7 cartons, 1400 mm high, 70 kg.
      Tier 8 would crush novels at (0, 0) in tier 1: 70 kg effective, 68 kg allowed.

      most loaded       tier  carries kg  effective kg  allowed kg  used
      novels at (0, 0)     1        60.0          60.0        68.0   89%
      novels at (0, 0)     2        50.0          50.0        68.0   74%

    """
  with_tool(() => {
    expect run_command("plan --top 2") == CommandResult { stdout: expected }
  })
}

// Worked out by hand. 79.8% of 150 kg is 119.7 kg, so 95.76 kg is allowed. The overhang makes the
// effective load in tier 1 40/27 of what's carried.
test "each figure is in its own place, when no two are the same" with scenarios {
  text = """
    pallet length=1200 width=1000 max-height=1800 max-load=900.5
    storage humidity=71 safety=1.25
    carton novels length=400 width=300 height=200 weight=12.52 strength=150 books=240
    pattern overhanging
    tier
    place novels x=400 y=0
    place novels x=-40 y=0
    """
  expected = """
    Pallet 1200 x 1000 mm, loaded to at most 1800 mm and 900.5 kg.
    At 71% humidity, cartons keep 79.8% of their strength. The safety factor is 1.25.

    Pattern overhanging: 6 tiers, 2,880 books
      12 cartons, 1200 mm high, 150.24 kg.
      Tier 7 would crush novels at (-40, 0) in tier 1: 111.289 kg effective, 95.76 kg allowed.

      most loaded         tier  carries kg  effective kg  allowed kg  used
      novels at (-40, 0)     1        62.6          92.7        95.8   97%
      novels at (400, 0)     1        62.6          62.6        95.8   66%
      novels at (400, 0)     2        50.1          50.1        95.8   53%
      novels at (-40, 0)     2        50.1          50.1        95.8   53%
      novels at (400, 0)     3        37.6          37.6        95.8   40%

    """
  expect run_on(text) == CommandResult { stdout: expected }
}

test "a plan in a folder may reach its load limit, but not pass it by two grams" with scenarios {
  text = """
    pallet length=1200 width=1000 max-height=1800 max-load=100
    storage humidity=73 safety=1.25
    carton novels length=400 width=300 height=200 weight=12.5 strength=150 books=24
    carton atlases length=400 width=300 height=200 weight=50.001 strength=400 books=8
    pattern at-the-limit
      tier
        place novels x=400 y=0
        place novels x=-40 y=0
    pattern too-heavy
      tier
        place atlases x=0 y=0 columns=2
    """
  expected = """
    Pallet 1200 x 1000 mm, loaded to at most 1800 mm and 100 kg.
    At 73% humidity, cartons keep 77.4% of their strength. The safety factor is 1.25.

    Pattern at-the-limit: 4 tiers, 192 books
      8 cartons, 800 mm high, 100 kg.
      Tier 5 would make it weigh 125 kg, which is over the limit.

      most loaded         tier  carries kg  effective kg  allowed kg  used
      novels at (-40, 0)     1        37.5          55.6        92.9   60%
      novels at (400, 0)     1        37.5          37.5        92.9   41%
      novels at (400, 0)     2        25.0          25.0        92.9   27%
      novels at (-40, 0)     2        25.0          25.0        92.9   27%
      novels at (400, 0)     3        12.5          12.5        92.9   14%

    Pattern too-heavy: FAILS
      Tier 1 would make it weigh 100.002 kg, which is over the limit.

    """
  scenarios.run(main, autostart: false, files: [("plans/load.plan", text)], () => {
    expect run_command("plans/load.plan") == CommandResult { exit_code: 1, stdout: expected }
  })
}

test "lists the paths that weight takes down to the pallet" with scenarios {
  bridge =
    "pattern bridge\ntier\nplace novels x=0 y=0 columns=2 gap=100\ntier\nplace novels x=250 y=0\n"
  expect verdicts(low_heading + bridge, "--paths") == """
    Pattern bridge: 2 tiers, 72 books
      3 cartons, 400 mm high, 30 kg.
      Tier 3 would make it 600 mm high, which is over the limit.

      most loaded         tier  carries kg  effective kg  allowed kg  used
      novels at (0, 0)       1         5.0          16.7       100.0   17%
      novels at (500, 0)     1         5.0          16.7       100.0   17%

      load path           tier  carries kg  passes kg  onto
      novels at (250, 0)     2         0.0        5.0  novels at (0, 0)
                                                  5.0  novels at (500, 0)
      novels at (0, 0)       1         5.0       15.0  the pallet
      novels at (500, 0)     1         5.0       15.0  the pallet
    """
}

test "the tables round halves up, in a plan that's saved with CR LF" with scenarios {
  text = """
    pallet length=1200 width=1000 max-height=400
    # Two tiers fit.
    storage humidity=50
    carton a length=400 width=300 height=200 weight=14.35 strength=100.05 books=10
    carton b length=400 width=300 height=200 weight=14.25 strength=100.049 books=10
    pattern p
    tier
    place a x=0 y=0
    place b x=400 y=0
    """
  expect verdicts(text.replace("\n", "\r\n"), "--paths") == """
    Pattern p: 2 tiers, 40 books
      4 cartons, 400 mm high, 57.2 kg.
      Tier 3 would make it 600 mm high, which is over the limit.

      most loaded    tier  carries kg  effective kg  allowed kg  used
      a at (0, 0)       1        14.4          14.4       100.1   15%
      b at (400, 0)     1        14.3          14.3       100.0   15%

      load path      tier  carries kg  passes kg  onto
      a at (0, 0)       2         0.0       14.4  a at (0, 0)
      b at (400, 0)     2         0.0       14.3  b at (400, 0)
      a at (0, 0)       1        14.4       28.7  the pallet
      b at (400, 0)     1        14.3       28.5  the pallet
    """
}

test "only an LF ends a comment, and a byte order mark is skipped" with scenarios {
  line_break = each("\u{c}", "\u{b}", "\u{85}", "\u{2028}", "\u{2029}")
  comments = "# was\u{c}place novels x=400 y=0\n# or{line_break}place novels x=800 y=0\r \n"
  expect verdicts("\u{feff}" + low_heading + column + comments, "") == """
    Pattern column: 2 tiers, 48 books
      2 cartons, 400 mm high, 20 kg.
      Tier 3 would make it 600 mm high, which is over the limit.

      most loaded       tier  carries kg  effective kg  allowed kg  used
      novels at (0, 0)     1        10.0          10.0       100.0   10%
    """
}

test "a name can't send control codes to the terminal" with scenarios {
  text = verdicts((heading + column).replace("novels", "\u{1b}[2J"), "--top 5")
  expect text.starts_with("Pattern column: 7 tiers") and not text.contains("\u{1b}")
}

test "a reader that goes away ends the tool with 141" with scenarios {
  with_tool(() => {
    process = start_command("plan")
    process.close_output()
    expect process.wait_for_exit(1m) == 141
  })
}
