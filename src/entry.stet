// One line of a plan, such as `place novels x=0 y=300 turned`. Each word is taken out as it's read,
// so that a misspelled or repeated one is left over and can be refused.
import ./units { Grams, Kilograms, Length, Position, max_grams, max_length }

pub data Mistake { message: Text }

pub type Entry { pub readonly keyword: Str, words: List<Str> }

// Returns none for a line that has only blanks or a comment.
pub fn Entry.of(line: Str) -> Entry? {
  var words = line.cut('#').0.words().list()
  if words.is_empty() { return none }
  keyword = words.remove(0)
  Entry { keyword, words }
}

pub fn Entry.name(edit self) -> Text {
  if @words.is_empty() or @words[0].has('=') { fail Mistake { message: "{@keyword} needs a name" } }
  @words.remove(0)
}

pub fn Entry.flag(edit self, name: Str) -> Bool {
  _ = @words.remove(@words.find(name) else return false)
  true
}

pub fn Entry.has(self, key: Str) -> Bool { @words.any(word => word.starts_with("{key}=")) }

fn Entry.value(edit self, key: Str) -> Text {
  at = @words.find_where(word => word.starts_with("{key}="))
    else fail Mistake { message: "{@keyword} needs {key}=" }
  @words.remove(at).trim_prefix("{key}=")
}

pub fn Entry.whole(edit self, key: Str, low: Int, high: Int, unit: Str = "") -> Int {
  claim if succeeds { low <= result <= high }

  if @value(key).to_int() is some(number) and low <= number <= high { return number }
  range = "from {low} to {high} {unit}"
  fail Mistake { message: "{key} must be a whole number {range.trim()}" }
}

pub fn Entry.length(edit self, key: Str) -> Length { @whole(key, 1, max_length, "mm") }

pub fn Entry.position(edit self, key: Str) -> Position {
  @whole(key, -max_length, max_length, "mm")
}

// `expected` describes the range, for the message.
pub fn Entry.decimal<D: Decimal>(edit self, key: Str, low: D, high: D, expected: Str) -> D {
  if D.read(@value(key)) is some(number) and low <= number <= high { return number }
  fail Mistake { message: "{key} must be from {expected}, with at most {D.places} decimal places" }
}

// Reads kilograms.
pub fn Entry.weight(edit self, key: Str) -> Grams {
  @decimal(
    key,
    Kilograms.units(1),
    Kilograms.units(max_grams),
    "0.001 to {max_grams / 1000} kg",
  ).units
}

pub fn Entry.finish(self) {
  if @words.first() is some(word) {
    fail Mistake { message: "{@keyword} has an unknown or repeated word: {word}" }
  }
}
