// Reads the file that staff write. README.md describes its lines.
part proofs/plan

import ./entry { Entry, Mistake }
import ./geometry { Rectangle, Region }
import ./layout { Carton, Pallet, Pattern, Placement, Tier }
import ./storage { Hundredths, Storage }
import ./units { Position, max_length, max_pile }
import ./wording { Listing, Reading, kind_of, slat_of, spot_of }

pub data Plan { pallet: Pallet, storage: Storage, patterns: List<Pattern> }
  where storage.pile == 1 or pallet.weight is not none

// `line` is none if the mistake is something that the whole file lacks.
pub data Refusal { line: Int?, message: Text }

type DraftTier { line: Int, tier: Tier? = none }
type DraftPattern { line: Int, name: Text, tiers: List<DraftTier> = [] }

type Draft {
  pallet: Pallet? = none,
  storage: Storage? = none,
  cartons: Map<Text, Carton> = Map(),
  patterns: List<DraftPattern> = [],
}

// The most cartons that one `place` line lays in each direction.
const max_repeats = 100

// The plan has the text's pallet, boards, runners, storage and patterns, and each tier has just the
// cartons that its lines place.
pub spec fn Plan.is_written_in(self, text: Str) -> Bool {
  wording.reading_of_text(text) is some(reading)
    and reading.pallet is some(pallet)
    and wording.describes_pallet(pallet, @pallet)
    and wording.describes_slats(reading.boards, @pallet.boards, @pallet)
    and wording.describes_slats(reading.runners, @pallet.runners, @pallet)
    and reading.storage is some(storage)
    and wording.describes_storage(storage, @storage)
    and reading.patterns == @patterns.map(wording.listing_of)
}

pub fn parse(text: Str) -> Plan {
  claim if succeeds { result.is_written_in(text) }

  // A text whose lines put two cartons of a tier on the same ground is refused.
  claim if wording.reading_of_text(text) is some(reading)
      and not reading.patterns.all(pattern => pattern.has_no_overlaps()) {
    fails
  }

  // So is one that lays two boards, or two runners, on the same ground.
  claim if wording.reading_of_text(text) is some(reading)
      and not (wording.are_clear(reading.boards) and wording.are_clear(reading.runners)) {
    fails
  }

  // A plan that's accepted looks the same whether or not a lone CR is shown as the end of a line.
  claim if succeeds {
    every line in text.trim_prefix("\u{feff}").lines() { not wording.may_look_split(line) }
  }

  var draft = Draft {}
  lines = text.trim_prefix("\u{feff}").lines()
  for index, line in lines {
    invariant wording.reading_of(lines[..index]) is some(reading) and draft.agrees_with(reading)
    invariant every done in lines[..index] { not wording.may_look_split(done) }

    if has_stray_cr(line) {
      fail Refusal {
        line: index + 1,
        message: "the line has a stray CR (carriage return), with more text after it",
      }
    }

    draft.read(Entry.of(line) else continue, index + 1) catch mistake {
      fail Refusal { line: index + 1, message: mistake.message }
    }
  }

  pallet = draft.pallet else fail Refusal { line: none, message: "the plan has no pallet line" }
  storage = draft.storage else fail Refusal { line: none, message: "the plan has no storage line" }
  if storage.pile > 1 and pallet.weight is none {
    fail Refusal {
      line: none,
      message: "a pile of {storage.pile} needs weight= on the pallet line",
    }
  }

  if draft.patterns.is_empty() {
    fail Refusal { line: none, message: "the plan has no pattern" }
  }

  Plan { pallet, storage, patterns: draft.patterns.map(pattern => pattern.finished()) }
}

fn has_stray_cr(line: [u8]) -> Bool {
  claim result == wording.may_look_split(line)

  first = line.find('\r') else return false
  line[first + 1..].any(byte => not byte.is_space())
}

fn Draft.read(edit self, take entry: Entry, line: Int) {
  claim if succeeds {
    every before: Reading {
      if (old self).agrees_with(before) {
        before.with_line([old entry.keyword] + old entry.words) is some(now) and @agrees_with(now)
      }
    }
  }

  match entry.keyword {
    "pallet" => {
      if @pallet is not none { fail Mistake { message: "there's already a pallet line" } }
      @pallet = read_pallet(edit entry)
    }
    "board" | "runner" => {
      edit pallet = @pallet
        else fail Mistake { message: "{entry.keyword} needs a pallet line above it" }
      outline = pallet.outline()
      edit slats = if entry.keyword == "board" { pallet.boards } else { pallet.runners }
      read_slat(edit entry, outline, edit slats)
    }
    "storage" => {
      if @storage is not none { fail Mistake { message: "there's already a storage line" } }
      @storage = read_storage(edit entry)
    }
    "carton" => {
      carton = read_carton(edit entry)
      if @cartons.has(carton.name) {
        fail Mistake { message: "there's already a carton named {carton.name}" }
      }

      @cartons[carton.name] = copy carton
    }
    "pattern" => {
      name = entry.name()
      if @patterns.any(pattern => pattern.name == name) {
        fail Mistake { message: "there's already a pattern named {name}" }
      }

      @patterns.push(DraftPattern { line, name })
    }
    "tier" => {
      edit pattern = @patterns.last()
        else fail Mistake { message: "tier needs a pattern line above it" }
      pattern.tiers.push(DraftTier { line })
    }
    "place" => @place_all(read_placements(edit entry, @cartons))
    else => fail Mistake {
      message: "a line starts with pallet, board, runner, storage, carton, pattern, tier or place, not {entry.keyword}",
    }
  }

  entry.finish()
}

fn read_pallet(edit entry: Entry) -> Pallet {
  claim if succeeds { wording.describes_pallet(old entry.words, result) }
  claim if succeeds {
    result.boards.parts.is_empty() and result.runners.parts.is_empty()
  }

  Pallet {
    length: entry.length("length"),
    width: entry.length("width"),
    max_height: entry.length("max-height"),
    max_load: if entry.has("max-load") { entry.weight("max-load") } else { none },
    weight: if entry.has("weight") { entry.weight("weight") } else { none },
  }
}

// Adds a board or a runner to the others of its kind, on a pallet with that outline.
fn read_slat(edit entry: Entry, outline: Rectangle, edit slats: Region) {
  claim if succeeds {
    wording.described_slat(old entry.words) is some(slat)
      and slats.parts.map(slat_of) == (old slats.parts).map(slat_of) + [slat]
      and slat.is_within(slat_of(outline))
  }

  (x, y) = (entry.position("x"), entry.position("y"))
  slat = Rectangle.at(x, y, entry.length("length"), entry.length("width"))
  name = "the {entry.keyword} at ({x}, {y})"
  if slat.intersection(outline) != slat {
    fail Mistake { message: "{name} isn't within the pallet" }
  }

  slats.add(slat) catch overlap {
    fail Mistake {
      message: "{name} overlaps the one at ({overlap.other.left}, {overlap.other.front})",
    }
  }
}

fn read_storage(edit entry: Entry) -> Storage {
  claim if succeeds { wording.describes_storage(old entry.words, result) }

  humidity = entry.whole("humidity", 0, 100, "percent")
  var storage = Storage { humidity }
  if entry.has("safety") {
    storage.safety = entry.decimal<Hundredths>("safety", 1, 100, "1 to 100")
  }

  if entry.has("pile") { storage.pile = entry.whole("pile", 1, max_pile) }
  storage
}

fn read_carton(edit entry: Entry) -> Carton {
  claim if succeeds { wording.described_kind(old entry.words) == kind_of(result) }

  Carton {
    name: entry.name(),
    length: entry.length("length"),
    width: entry.length("width"),
    height: entry.length("height"),
    weight: entry.weight("weight"),
    strength: entry.weight("strength"),
    books: entry.whole("books", 0, layout.max_books),
  }
}

// One carton, or a grid of them with `columns` along x and `rows` along y.
fn read_placements(edit entry: Entry, cartons: Map<Text, Carton>) -> List<Placement> {
  claim if succeeds { result.size > 0 }
  claim if succeeds {
    (old entry.words).first() is some(named)
      and cartons.get(named) is some(kind)
      and wording.placed_spots(kind_of(kind), (old entry.words)[1..]) == result.map(spot_of)
  }

  name = entry.name()
  carton = cartons.get(name)
    else fail Mistake { message: "no carton named {name} is described above" }
  first = Placement {
    carton,
    x: entry.position("x"),
    y: entry.position("y"),
    is_turned: entry.flag("turned"),
  }

  columns = if entry.has("columns") { entry.whole("columns", 1, max_repeats) } else { 1 }
  rows = if entry.has("rows") { entry.whole("rows", 1, max_repeats) } else { 1 }
  gap = if entry.has("gap") { entry.whole("gap", 0, max_length, "mm") } else { 0 }

  // A misspelled `turned` should be reported as that, and not as the overlap that it causes.
  entry.finish()

  outline = first.footprint()
  var placements = List<Placement>()
  for row in 0..rows {
    invariant placements.map(spot_of) == wording.grid(spot_of(first), gap, columns, row)

    for column in 0..columns {
      invariant placements.map(spot_of)
        == wording.grid(spot_of(first), gap, columns, row)
          + range_list(0, column).map(done => wording.spot_in_grid(spot_of(first), gap, done, row))

      x = grid_position(first.x + column * (outline.right - outline.left + gap))
      y = grid_position(first.y + row * (outline.back - outline.front + gap))

      // Without this step, the search for the proof is slow.
      prove spot_of(Placement { ..first, x, y })
        == wording.spot_in_grid(spot_of(first), gap, column, row)
      placements.push(Placement { ..first, x, y })
    }
  }

  placements
}

fn grid_position(distance: Int) -> Position {
  Position.of(distance) else fail Mistake { message: "the cartons reach past {max_length} mm" }
}

fn Draft.place_all(edit self, placements: [Placement]) {
  claim if succeeds and placements.size > 0 {
    wording.with_spots((old self).listings(), placements.map(spot_of)) == @listings()
  }

  claim identical(self, Draft { ..old self, patterns: @patterns })

  for at, placement in placements {
    invariant if at == 0 {
      @listings() == (old self).listings()
    } else {
      wording.with_spots((old self).listings(), placements[..at].map(spot_of)) == @listings()
    }

    @place(placement)
  }
}

fn Draft.place(edit self, placement: Placement) {
  claim if succeeds {
    wording.with_spots((old self).listings(), [spot_of(placement)]) == @listings()
  }

  claim identical(self, Draft { ..old self, patterns: @patterns })

  needs_tier = Mistake { message: "place needs a tier line above it, in the same pattern" }
  edit pattern = @patterns.last() else fail needs_tier
  edit current = pattern.tiers.last() else fail needs_tier
  if edit current.tier is some(tier) {
    tier.add(placement) catch clash {
      fail Mistake {
        message: match clash {
          :overlaps(other) => "{placement} overlaps {other}"
          :other_height(height) => "{placement} is {placement.carton.height} mm high, but the rest of its tier is {height} mm"
        },
      }
    }
  } else {
    current.tier = Tier(placement)
  }
}

fn DraftPattern.finished(self) -> Pattern {
  claim if succeeds { wording.listing_of(result) == @listing() }
  claim if succeeds { @listing().has_no_overlaps() }

  tiers = @tiers.map(draft => draft.tier
    else fail Refusal { line: draft.line, message: "the tier has no cartons" })
  if tiers.is_empty() {
    fail Refusal { line: @line, message: "pattern {@name} has no tiers" }
  }

  pattern = Pattern { name: @name, tiers }
  proof tiers_are_clear(pattern)
  pattern
}
