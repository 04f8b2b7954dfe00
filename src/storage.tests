fn allowed(humidity: Humidity, safety: SafetyFactor = 1) -> Int {
  Storage { humidity, safety }.allowed_load(100_000)
}

expect allowed(each(0, 49, 50)) == 100_000
expect allowed(51) == 99_200
expect allowed(80) == 68_000
expect allowed(82) == 64_800
expect allowed(90) == 48_000
expect allowed(100) == 15_000

test "keeps the share of strength that README.md lists for each humidity" {
  expect [50, 55, 60, 65, 70, 75, 80, 85, 90, 95, 100].map(
    percent => allowed(Humidity(percent)) / 1000
  ) == [100, 96, 91, 86, 81, 75, 68, 60, 48, 29, 15]
}

test "the safety factor divides the damp strength, and rounds down" {
  expect allowed(80, 1.5) == 45_333
}
