// What the words of a plan say, as README.md describes them. This is only for claims, and shares
// nothing with the code that reads a plan.
import ./layout { Carton, Pallet, Placement }
import ./storage { Hundredths, Storage }
import ./units { Kilograms }

pub spec fn words_in(line: [u8]) -> [[u8]] { line.cut('#').0.word_list() }

pub spec fn gives(word: [u8], key: [u8]) -> Bool {
  word.cut('=').1 is not none and word.cut('=').0 == key
}

// What follows `key=`.
pub spec fn value_of(words: [[u8]], key: [u8]) -> [u8]? {
  words[try words.find_where(word => gives(word, key))].cut('=').1
}

pub spec fn number_of(words: [[u8]], key: [u8]) -> Int? { parsed_int(try value_of(words, key)) }

pub spec fn decimal_of<D: Decimal>(words: [[u8]], key: [u8]) -> D? {
  value = try value_of(words, key)
  if value.size <= 1 << 48 and is_utf8(value) { D.read(value) } else { none }
}

spec fn grams_of(words: [[u8]], key: [u8]) -> Int? { (try decimal_of<Kilograms>(words, key)).units }

// Here and below, `words` are those after the line's keyword.
pub spec fn describes_pallet(words: [[u8]], pallet: Pallet) -> Bool {
  number_of(words, "length") == pallet.length
    and number_of(words, "width") == pallet.width
    and number_of(words, "max-height") == pallet.max_height
    and if pallet.max_load is some(limit) {
      grams_of(words, "max-load") == limit
    } else {
      value_of(words, "max-load") is none
    }
}

pub spec fn describes_storage(words: [[u8]], storage: Storage) -> Bool {
  number_of(words, "humidity") == storage.humidity
    and if value_of(words, "safety") is none {
      storage.safety == 1
    } else {
      decimal_of<Hundredths>(words, "safety") == storage.safety
    }
}

// A Carton and a Placement as they're written, with no limits on their numbers.
pub spec data Kind {
  name: [u8],
  length: Int,
  width: Int,
  height: Int,
  weight: Int,
  strength: Int,
  books: Int,
}

pub spec data Spot { kind: Kind, x: Int, y: Int, is_turned: Bool }

pub spec fn kind_of(carton: Carton) -> Kind {
  Kind {
    name: carton.name,
    length: carton.length,
    width: carton.width,
    height: carton.height,
    weight: carton.weight,
    strength: carton.strength,
    books: carton.books,
  }
}

pub spec fn spot_of(placement: Placement) -> Spot {
  Spot {
    kind: kind_of(placement.carton),
    x: placement.x,
    y: placement.y,
    is_turned: placement.is_turned,
  }
}

pub spec fn described_kind(words: [[u8]]) -> Kind? {
  name = try words.first()
  values = words[1..]
  Kind {
    name,
    length: try number_of(values, "length"),
    width: try number_of(values, "width"),
    height: try number_of(values, "height"),
    weight: try grams_of(values, "weight"),
    strength: try grams_of(values, "strength"),
    books: try number_of(values, "books"),
  }
}

pub spec fn spot_in_grid(first: Spot, gap: Int, column: Int, row: Int) -> Spot {
  kind = first.kind
  Spot {
    ..first,
    x: first.x + column * (gap + if first.is_turned { kind.width } else { kind.length }),
    y: first.y + row * (gap + if first.is_turned { kind.length } else { kind.width }),
  }
}

pub spec fn grid(first: Spot, gap: Int, columns: Int, rows: Int) -> [Spot] {
  if rows <= 0 { return [] }
  grid(first, gap, columns, rows - 1)
    + range_list(0, columns).map(column => spot_in_grid(first, gap, column, rows - 1))
}

// The cartons that a `place` line lays, from the values after the carton's name.
pub spec fn placed_spots(kind: Kind, values: [[u8]]) -> [Spot]? {
  first = Spot {
    kind,
    x: try number_of(values, "x"),
    y: try number_of(values, "y"),
    is_turned: values.has("turned"),
  }

  grid(
    first,
    number_of(values, "gap") else 0,
    number_of(values, "columns") else 1,
    number_of(values, "rows") else 1,
  )
}
