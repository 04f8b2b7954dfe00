import random
import ./samples { novels, place }

const heading = """
  pallet length=1200 width=1000 max-height=1800 max-load=900.5
  storage humidity=80 safety=1.5
  carton novels length=400 width=300 height=200 weight=10 strength=100 books=24

  """

// Returns why the lines are refused. They start at line 4, after the heading.
fn refusal(lines: Str) -> Text {
  _ = parse(heading + lines) catch e { return "{e.line else 0}: {e.message}" }
  "accepted"
}

test "reads every kind of line" {
  found = parse(heading + "pattern a\ntier\nplace novels x=-5 y=7\ntier\nplace novels x=0 y=0")
  expect found.pallet == Pallet { length: 1200, width: 1000, max_height: 1800, max_load: 900_500 }
  expect found.storage == Storage { humidity: 80, safety: 1.5 }
  expect found.patterns[0].tiers.map(tier => tier.placements) == [[place(-5, 7)], [place(0, 0)]]
}

test "lays a grid of turned cartons with gaps" {
  found = parse(heading + "pattern a\ntier\nplace novels x=5 y=0 turned columns=2 rows=2 gap=10")
  expect found.patterns[0].tiers[0].placements
    == [(5, 0), (315, 0), (5, 410), (315, 410)].map(((x, y)) => Placement {
      carton: novels,
      x: Position(x),
      y: Position(y),
      is_turned: true,
    })
}

test "reads a file that was saved on Windows" {
  text = heading + "pattern a\ntier\nplace novels x=0 y=0\n"
  expect parse("\u{feff}" + text.replace("\n", "\r\n")) == parse(text)
}

test "a CR is refused if it has text after it on its line, and otherwise changes nothing" (
  seed: u32,
) {
  var rng = random.new(seed)
  plain = heading + "# a comment\n\npattern a  # another\ntier \t\n  place novels x=0 y=0 "
  var lines = plain.lines().map(line => "{line}")
  at = rng.below(lines.size)
  column = rng.between(max(lines[at].size - each(2, 100), 0), lines[at].size)
  has_text_after = not lines[at][column..].is_blank()
  lines[at].insert(column, each("\r", "\r\r", "\r \r"))

  text = lines.join(each("\n", "\r\n"))
  if has_text_after {
    expect parse(text) fails Refusal { line: some(line), message }
      and line == at + 1
      and message.contains("stray CR")
  } else {
    expect parse(text) == parse(plain)
  }
}

test "a plan whose lines all end with a lone CR is refused at its first" {
  expect parse((heading + one_carton).replace("\n", "\r")) fails Refusal { line: some(1), message }
    and message.contains("stray CR")
}

test "refuses cartons that overlap, or differ in height, within a tier" {
  expect refusal("pattern a\ntier\nplace novels x=0 y=0 columns=3\nplace novels x=900 y=299")
    == "7: novels at (900, 299) overlaps novels at (800, 0)"
  atlases = "carton atlases length=400 width=300 height=90 weight=10 strength=100 books=4\n"
  expect refusal(atlases + "pattern a\ntier\nplace novels x=0 y=0\nplace atlases x=400 y=0")
    == "8: atlases at (400, 0) is 90 mm high, but the rest of its tier is 200 mm"
}

const one_carton = "pattern a\ntier\nplace novels x=0 y=0\n"

test "reads boards that touch each other and the pallet's edges, even in the middle of a tier" {
  found = parse(
    heading
      + "board x=0 y=0 length=1200 width=100\n"
      + one_carton
      + "board width=900 length=50 y=100 x=1150\nplace novels x=400 y=0"
  )
  expect found.pallet.boards.parts
    == [Rectangle.at(0, 0, 1200, 100), Rectangle.at(1150, 100, 50, 900)]
  expect found.patterns[0].tiers[0].placements.size == 2
}

test "refuses a board or a runner that's a millimeter past any edge of the pallet" {
  (x, y) = each((-1, 0), (0, -1), (1001, 0), (0, 901), (5000, 5000))
  kind = each("board", "runner")
  expect refusal("{kind} x={x} y={y} length=200 width=100")
    == "4: the {kind} at ({x}, {y}) isn't within the pallet"
}

test "refuses the later of two boards or two runners that overlap" {
  kind = each("board", "runner")
  slats = [0, 500, 99].map(y => "{kind} x=0 y={y} length=800 width=100\n")
  expect refusal(slats.join("")) == "6: the {kind} at (0, 99) overlaps the one at (0, 0)"
}

test "refuses a board that's above the pallet line, or isn't given in full" {
  expect parse("board x=0 y=0 length=1 width=1\n" + heading) fails Refusal {
    line: some(1),
    message: "board needs a pallet line above it",
  }

  expect refusal("board x=0 y=0 length=1") == "4: board needs width="
  expect refusal("board x=0 y=0 length=0 width=1")
    == "4: length must be a whole number from 1 to 10000 mm"
  expect refusal("board x=0 y=0 length=1 width=1 turned")
    == "4: board has an unknown or repeated word: turned"
}

test "reads a pile, with runners that lie under boards" {
  text = heading.replace("max-load=", "weight=22.5 max-load=").replace("safety=", "pile=3 safety=")
    + one_carton
    + "runner x=0 y=0 length=1200 width=100\nboard x=0 y=0 length=50 width=1000"
  found = parse(text)
  expect found.storage == Storage { humidity: 80, safety: 1.5, pile: 3 }
  expect found.pallet.weight == 22_500
  expect found.pallet.runners.parts == [Rectangle.at(0, 0, 1200, 100)]
  expect found.pallet.boards.parts == [Rectangle.at(0, 0, 50, 1000)]
}

test "refuses a runner that's above the pallet line" {
  expect parse("runner x=0 y=0 length=1 width=1\n" + heading) fails Refusal {
    line: some(1),
    message: "runner needs a pallet line above it",
  }
}

test "only a pile above 1 needs the pallet's weight, whichever line comes first" {
  lines = heading.lines()
  (first, second) = each((0, 1), (1, 0))
  text = "{lines[first]}\n{lines[second]}\n{lines[2]}\n{one_carton}"
  expect parse(text.replace("safety=1.5", "pile=1")) succeeds
  expect parse(text.replace("safety=1.5", "pile=4")) fails Refusal {
    line: none,
    message: "a pile of 4 needs weight= on the pallet line",
  }
}

test "refuses a plan with a part missing" {
  expect parse("") fails Refusal { line: none, message: "the plan has no pallet line" }
  expect parse(heading.lines()[0]) fails Refusal {
    line: none,
    message: "the plan has no storage line",
  }

  expect refusal("") == "0: the plan has no pattern"
  expect refusal("pattern a") == "4: pattern a has no tiers"
  expect refusal("pattern a\ntier\ntier\nplace novels x=0 y=0") == "5: the tier has no cartons"
  expect refusal("tier") == "4: tier needs a pattern line above it"
  expect refusal("pattern a\ntier\nplace novels x=0 y=0\npattern b\nplace novels x=400 y=0")
    == "8: place needs a tier line above it, in the same pattern"
  expect refusal("place novels x=0 y=0")
    == "4: place needs a tier line above it, in the same pattern"
  expect refusal("pattern a\ntier\nplace poems x=0 y=0")
    == "6: no carton named poems is described above"
}

test "refuses a part that's given twice" {
  expect refusal(heading.lines()[0]) == "4: there's already a pallet line"
  expect refusal(heading.lines()[1]) == "4: there's already a storage line"
  expect refusal(heading.lines()[2]) == "4: there's already a carton named novels"
  expect refusal("pattern a\npattern a") == "5: there's already a pattern named a"
}

test "refuses unknown words and numbers out of range" {
  expect refusal("layer")
    == "4: a line starts with pallet, board, runner, storage, carton, pattern, tier or place, not layer"
  expect refusal("pattern a\ntier\nplace novels x=0 y=0\nplace novels x=-300 y=0 turnd")
    == "7: place has an unknown or repeated word: turnd"
  expect refusal("pattern a\ntier\nplace novels x=0 y=0 columns=27")
    == "6: the cartons reach past 10000 mm"
  expect parse("storage humidity=101") fails Refusal { line: some(1), .. }
  expect parse("storage humidity=80 safety=0.99") fails Refusal { line: some(1), .. }
}

test "a misspelled word is refused on every kind of line, and never just left out" {
  var lines = (heading + "pattern a\ntier\nplace novels x=0 y=0").lines().map(line => "{line}")
  at = each(0..6)
  lines[at].add(" safty=2")
  expect parse(lines.join("\n")) fails Refusal { line: some(line), message }
    and line == at + 1
    and message.ends_with("has an unknown or repeated word: safty=2")
}

// A plan that has every kind of number, with one of them replaced.
fn is_accepted_with(key: Str, value: Str) -> Bool {
  text = """
    pallet length=1 width=1 max-height=1 max-load=1 weight=1
    storage humidity=1 safety=1 pile=1
    carton dice length=1 width=1 height=1 weight=1 strength=1 books=1
    pattern a
    tier
    place dice x=1 y=1 columns=1 rows=1
    place dice x=-5 y=-5 gap=1
    """
  _ = parse(text.replace(" {key}=1", " {key}={value}")) catch _ { return false }
  true
}

test "each number may reach the ends of its range, but not pass them" {
  (keys, [below, lowest, highest, above]) = each(
    ("length width height max-height", ["0", "1", "10000", "10001"]),
    ("weight strength max-load", ["0", "0.001", "100000", "100000.001"]),
    ("x y", ["-10001", "-10000", "10000", "10001"]),
    ("columns rows", ["0", "1", "100", "101"]),
    ("gap", ["-1", "0", "10000", "10001"]),
    ("books", ["-1", "0", "1000000", "1000001"]),
    ("humidity", ["-1", "0", "100", "101"]),
    ("pile", ["0", "1", "4", "5"]),
    ("safety", ["0.99", "1", "100", "100.01"]),
  )
  for key in keys.words() {
    expect is_accepted_with(key, lowest) and is_accepted_with(key, highest)
    expect not is_accepted_with(key, below) and not is_accepted_with(key, above)
  }
}

test "a damaged plan is read or refused, without a panic" (position: u16, new_byte: u8?) {
  of_a_grid = heading + "pattern a\ntier\nplace novels x=0 y=0 columns=2 rows=2 gap=5 turned"
  of_a_pile = heading
      .replace("max-load=", "weight=25 max-load=")
      .replace("safety=", "pile=2 safety=")
    + "board x=0 y=0 length=1200 width=99\nboard x=0 y=99 length=9 width=901\n"
    + "runner x=1100 y=0 length=100 width=1000\n"
    + one_carton
  for text in [of_a_grid, of_a_pile] {
    var input = copy text.bytes
    index = Int(position) % input.size
    if new_byte is some(byte) { input[index] = byte } else { input.truncate(index) }
    _ = parse(input.utf8_lossy()) catch _ { continue }
  }
}
