// What the words of a plan say, as README.md describes them. This is only for claims, and shares
// nothing with the code that reads a plan.

pub spec fn words_in(line: [u8]) -> [[u8]] { line.cut('#').0.word_list() }

pub spec fn gives(word: [u8], key: [u8]) -> Bool {
  word.cut('=').1 is not none and word.cut('=').0 == key
}

// What follows `key=`.
pub spec fn value_of(words: [[u8]], key: [u8]) -> [u8]? {
  words[try words.find_where(word => gives(word, key))].cut('=').1
}

pub spec fn number_of(words: [[u8]], key: [u8]) -> Int? { parsed_int(try value_of(words, key)) }

pub spec fn decimal_of<D: Decimal>(words: [[u8]], key: [u8]) -> D? {
  value = try value_of(words, key)
  if value.size <= 1 << 48 and is_utf8(value) { D.read(value) } else { none }
}
