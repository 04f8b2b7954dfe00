// What the words of a plan say, as README.md describes them. This is only for claims, and shares
// nothing with the code that reads a plan.
import ./geometry { Rectangle, Region }
import ./layout { Carton, Pallet, Pattern, Placement }
import ./storage { Hundredths, Storage }
import ./units { Grams, Kilograms }

pub spec fn words_in(line: [u8]) -> [[u8]] { line.cut('#').0.word_list() }

pub spec fn gives(word: [u8], key: [u8]) -> Bool {
  word.cut('=').1 is not none and word.cut('=').0 == key
}

// What follows `key=`.
pub spec fn value_of(words: [[u8]], key: [u8]) -> [u8]? {
  words[try words.find_where(word => gives(word, key))].cut('=').1
}

pub spec fn number_of(words: [[u8]], key: [u8]) -> Int? { parsed_int(try value_of(words, key)) }

pub spec fn decimal_of<D: Decimal>(words: [[u8]], key: [u8]) -> D? {
  value = try value_of(words, key)
  if value.size <= 1 << 48 and is_utf8(value) { D.read(value) } else { none }
}

spec fn grams_of(words: [[u8]], key: [u8]) -> Int? { (try decimal_of<Kilograms>(words, key)).units }

// Here and below, `words` are those after the line's keyword.
pub spec fn describes_pallet(words: [[u8]], pallet: Pallet) -> Bool {
  number_of(words, "length") == pallet.length
    and number_of(words, "width") == pallet.width
    and number_of(words, "max-height") == pallet.max_height
    and describes_weight(words, "max-load", pallet.max_load)
    and describes_weight(words, "weight", pallet.weight)
}

spec fn describes_weight(words: [[u8]], key: [u8], weight: Grams?) -> Bool {
  if weight is some(grams) { grams_of(words, key) == grams } else { value_of(words, key) is none }
}

// A board or a runner as it's written.
pub spec data Slat { x: Int, y: Int, length: Int, width: Int }

pub spec fn slat_of(area: Rectangle) -> Slat {
  Slat {
    x: area.left,
    y: area.front,
    length: area.right - area.left,
    width: area.back - area.front,
  }
}

pub spec fn described_slat(words: [[u8]]) -> Slat? {
  Slat {
    x: try number_of(words, "x"),
    y: try number_of(words, "y"),
    length: try number_of(words, "length"),
    width: try number_of(words, "width"),
  }
}

pub spec fn Slat.is_within(self, other: Slat) -> Bool {
  other.x <= @x
    and @x + @length <= other.x + other.length
    and other.y <= @y
    and @y + @width <= other.y + other.width
}

spec fn Slat.is_clear_of(self, other: Slat) -> Bool {
  @x + @length <= other.x
    or other.x + other.length <= @x
    or @y + @width <= other.y
    or other.y + other.width <= @y
}

pub spec fn are_clear(slats: [Slat]) -> Bool {
  every i in 0..slats.size, j in 0..i { slats[i].is_clear_of(slats[j]) }
}

// The region has just those slats, and they all lie within the pallet.
pub spec fn describes_slats(slats: [Slat], region: Region, pallet: Pallet) -> Bool {
  slats == region.parts.map(slat_of) and every slat in slats {
    slat.is_within(Slat { x: 0, y: 0, length: pallet.length, width: pallet.width })
  }
}

pub spec fn describes_storage(words: [[u8]], storage: Storage) -> Bool {
  number_of(words, "humidity") == storage.humidity
    and (if value_of(words, "pile") is none {
      storage.pile == 1
    } else {
      number_of(words, "pile") == storage.pile
    })
    and if value_of(words, "safety") is none {
      storage.safety == 1
    } else {
      decimal_of<Hundredths>(words, "safety") == storage.safety
    }
}

// A Carton and a Placement as they're written, with no limits on their numbers.
pub spec data Kind {
  name: [u8],
  length: Int,
  width: Int,
  height: Int,
  weight: Int,
  strength: Int,
  books: Int,
}

pub spec data Spot { kind: Kind, x: Int, y: Int, is_turned: Bool }

pub spec fn kind_of(carton: Carton) -> Kind {
  Kind {
    name: carton.name,
    length: carton.length,
    width: carton.width,
    height: carton.height,
    weight: carton.weight,
    strength: carton.strength,
    books: carton.books,
  }
}

pub spec fn spot_of(placement: Placement) -> Spot {
  Spot {
    kind: kind_of(placement.carton),
    x: placement.x,
    y: placement.y,
    is_turned: placement.is_turned,
  }
}

pub spec fn described_kind(words: [[u8]]) -> Kind? {
  name = try words.first()
  values = words[1..]
  Kind {
    name,
    length: try number_of(values, "length"),
    width: try number_of(values, "width"),
    height: try number_of(values, "height"),
    weight: try grams_of(values, "weight"),
    strength: try grams_of(values, "strength"),
    books: try number_of(values, "books"),
  }
}

spec fn Spot.along_x(self) -> Int {
  if @is_turned { @kind.width } else { @kind.length }
}

spec fn Spot.along_y(self) -> Int {
  if @is_turned { @kind.length } else { @kind.width }
}

pub spec fn Spot.is_clear_of(self, other: Spot) -> Bool {
  @x + @along_x() <= other.x
    or other.x + other.along_x() <= @x
    or @y + @along_y() <= other.y
    or other.y + other.along_y() <= @y
}

pub spec fn spot_in_grid(first: Spot, gap: Int, column: Int, row: Int) -> Spot {
  Spot {
    ..first,
    x: first.x + column * (gap + first.along_x()),
    y: first.y + row * (gap + first.along_y()),
  }
}

pub spec fn grid(first: Spot, gap: Int, columns: Int, rows: Int) -> [Spot] {
  if rows <= 0 { return [] }
  grid(first, gap, columns, rows - 1)
    + range_list(0, columns).map(column => spot_in_grid(first, gap, column, rows - 1))
}

// The cartons that a `place` line lays, from the values after the carton's name.
pub spec fn placed_spots(kind: Kind, values: [[u8]]) -> [Spot]? {
  first = Spot {
    kind,
    x: try number_of(values, "x"),
    y: try number_of(values, "y"),
    is_turned: values.has("turned"),
  }

  grid(
    first,
    number_of(values, "gap") else 0,
    number_of(values, "columns") else 1,
    number_of(values, "rows") else 1,
  )
}

// A Pattern as it's written.
pub spec data Listing { name: [u8], tiers: [[Spot]] }

pub spec fn listing_of(pattern: Pattern) -> Listing {
  Listing { name: pattern.name, tiers: pattern.tiers.map(tier => tier.placements.map(spot_of)) }
}

pub spec fn Listing.has_no_overlaps(self) -> Bool {
  every tier in @tiers, i in 0..tier.size, j in 0..i { tier[i].is_clear_of(tier[j]) }
}

// What some lines say. `pallet` and `storage` hold the words of those lines.
pub spec data Reading {
  pallet: [[u8]]?,
  boards: [Slat],
  runners: [Slat],
  storage: [[u8]]?,
  kinds: [Kind],
  patterns: [Listing],
}

pub spec fn Reading.kind_named(self, name: [u8]) -> Kind? {
  @kinds.last_where(kind => kind.name == name)
}

// Adds cartons to the last tier of the last pattern.
pub spec fn with_spots(patterns: [Listing], spots: [Spot]) -> [Listing]? {
  pattern = try patterns.last()
  tiers = pattern.tiers
  tier = try tiers.last()
  patterns.with_item_at(patterns.size - 1, Listing {
    ..pattern,
    tiers: tiers.with_item_at(tiers.size - 1, tier + spots),
  })
}

// Returns none for a line that has no meaning there.
pub spec fn Reading.with_line(self, line: [[u8]]) -> Reading? {
  keyword = line.first() else return self
  words = line[1..]
  if keyword == "pallet" and @pallet is none {
    Reading { ..self, pallet: words }
  } else if keyword == "board" and @pallet is not none {
    Reading { ..self, boards: @boards + [try described_slat(words)] }
  } else if keyword == "runner" and @pallet is not none {
    Reading { ..self, runners: @runners + [try described_slat(words)] }
  } else if keyword == "storage" and @storage is none {
    Reading { ..self, storage: words }
  } else if keyword == "carton" {
    Reading { ..self, kinds: @kinds + [try described_kind(words)] }
  } else if keyword == "pattern" {
    Reading { ..self, patterns: @patterns + [Listing { name: try words.first(), tiers: [] }] }
  } else if keyword == "tier" {
    pattern = try @patterns.last()
    Reading {
      ..self,
      patterns: @patterns.with_item_at(@patterns.size - 1, Listing {
        ..pattern,
        tiers: pattern.tiers + [[]],
      }),
    }
  } else if keyword == "place" {
    kind = try @kind_named(try words.first())
    Reading { ..self, patterns: try with_spots(@patterns, try placed_spots(kind, words[1..])) }
  } else {
    none
  }
}

pub spec fn reading_of(lines: [[u8]]) -> Reading? {
  line = lines.last() else return Reading {
    pallet: none,
    boards: [],
    runners: [],
    storage: none,
    kinds: [],
    patterns: [],
  }

  (try reading_of(lines[..lines.size - 1])).with_line(words_in(line))
}

// Whether an editor that starts a new line at each CR would show any of it on a later line.
pub spec fn may_look_split(line: [u8]) -> Bool {
  any at in 0..line.size, later in at + 1..line.size {
    line[at] == '\r' and not line[later].is_space()
  }
}

// A byte order mark at the start isn't part of the first line.
pub spec fn reading_of_text(text: Str) -> Reading? {
  reading_of(text.trim_prefix("\u{feff}").lines())
}
