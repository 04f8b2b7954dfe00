fn entry(line: Str) -> Entry { Entry.of(line) else panic("the line isn't blank") }

expect Entry.of(each("", " \t", "  # a comment")) is none

test "values may come in any order" {
  var found = entry("  place novels weight=12.5 turned\tx=-40  # y=3")
  expect found.keyword == "place" and found.name() == "novels"
  expect found.position("x") == -40 and found.weight("weight") == 12_500
  expect found.flag("turned") and not found.flag("turned") and not found.has("y")
  found.finish()
}

test "a repeated value is refused" {
  var found = entry("place x=1 x=2")
  _ = found.position("x")
  expect found.finish() fails Mistake { message: "place has an unknown or repeated word: x=2" }
}

test "a missing name or value is refused" {
  var found = entry("carton width=3")
  expect found.name() fails Mistake { message: "carton needs a name" }
  expect found.length("length") fails Mistake { message: "carton needs length=" }
}

test "a bad length is refused" {
  var found =
    entry("carton length={each("", "0", "-1", "1.5", "10001", "40cm", "99999999999999999999")}")
  expect found.length("length") fails Mistake {
    message: "length must be a whole number from 1 to 10000 mm",
  }
}

test "a bad weight is refused, and never rounded" {
  var found = entry("carton weight={each("", "0", "-1", "1.0005", "100000.001", "12,5", "nan")}")
  expect found.weight("weight") fails Mistake {
    message: "weight must be from 0.001 to 100000 kg, with at most 3 decimal places",
  }
}
