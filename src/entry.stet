// One line of a plan, such as `place novels x=0 y=300 turned`. Each word is taken out as it's read,
// so that a misspelled or repeated one is left over and can be refused.
import ./units { Grams, Kilograms, Length, Position, max_grams, max_length }
import ./wording { decimal_of, gives, number_of, value_of, words_in }

pub data Mistake { message: Text }

pub type Entry { pub readonly keyword: Str, pub readonly words: List<Str> }

// Returns none for a line that has only blanks or a comment.
pub fn Entry.of(line: Str) -> Entry? {
  claim if result is some(found) {
    [found.keyword] + found.words == words_in(line)
  } else {
    words_in(line).size == 0
  }

  var words = line.cut('#').0.words().list()
  if words.is_empty() { return none }
  keyword = words.remove(0)
  Entry { keyword, words }
}

// Whether this is the entry as it was before, but for the value of that key.
pub spec fn Entry.lacks_only(self, before: Entry, key: [u8]) -> Bool {
  @keyword == before.keyword
    and (every other: Str {
      other == key or value_of(@words, other) == value_of(before.words, other)
    })
    and every flag: Str { flag.has('=') or @words.has(flag) == before.words.has(flag) }
}

pub fn Entry.name(edit self) -> Text {
  claim if succeeds { [result] + @words == old @words }

  if @words.is_empty() or @words[0].has('=') { fail Mistake { message: "{@keyword} needs a name" } }
  @words.remove(0)
}

pub fn Entry.flag(edit self, name: Str) -> Bool {
  require not name.has('=')
  claim result == (old @words).has(name)
  claim every key: Str { value_of(@words, key) == value_of(old @words, key) }

  _ = @words.remove(@words.find(name) else return false)
  true
}

fn has_key(word: Str, key: Str) -> Bool {
  claim result == gives(word, key)

  word.cut('=') is (before, some(_)) and before == key
}

pub fn Entry.has(self, key: Str) -> Bool {
  claim result == (value_of(@words, key) is not none)

  @words.any(word => has_key(word, key))
}

fn Entry.value(edit self, key: Str) -> Text {
  claim if succeeds {
    value_of(old @words, key) == result and @lacks_only(old self, key)
  }

  at = @words.find_where(word => has_key(word, key))
    else fail Mistake { message: "{@keyword} needs {key}=" }
  @words.remove(at)[key.size + 1..]
}

pub fn Entry.whole(edit self, key: Str, low: Int, high: Int, unit: Str = "") -> Int {
  claim if succeeds { low <= result <= high }
  claim if succeeds {
    number_of(old @words, key) == result and @lacks_only(old self, key)
  }

  if @value(key).to_int() is some(number) and low <= number <= high { return number }
  range = "from {low} to {high} {unit}"
  fail Mistake { message: "{key} must be a whole number {range.trim()}" }
}

pub fn Entry.length(edit self, key: Str) -> Length { @whole(key, 1, max_length, "mm") }

pub fn Entry.position(edit self, key: Str) -> Position {
  @whole(key, -max_length, max_length, "mm")
}

// `expected` describes the range, for the message.
pub fn Entry.decimal<D: Decimal>(edit self, key: Str, low: D, high: D, expected: Str) -> D {
  claim if succeeds {
    decimal_of<D>(old @words, key) == result and @lacks_only(old self, key)
  }

  if D.read(@value(key)) is some(number) and low <= number <= high { return number }
  fail Mistake { message: "{key} must be from {expected}, with at most {D.places} decimal places" }
}

// Reads kilograms.
pub fn Entry.weight(edit self, key: Str) -> Grams {
  @decimal(
    key,
    Kilograms.units(1),
    Kilograms.units(max_grams),
    "0.001 to {max_grams / 1000} kg",
  ).units
}

pub fn Entry.finish(self) {
  if @words.first() is some(word) {
    fail Mistake { message: "{@keyword} has an unknown or repeated word: {word}" }
  }
}
