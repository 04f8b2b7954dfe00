// How much of a carton's dry strength can be relied on in storage.
import ./units { Grams, Pallets }

// Relative humidity, in percent.
pub type Humidity = Int where 0 <= it <= 100

pub type Hundredths = Decimal(2)

// What a carton's strength is divided by, for long storage and rough handling.
pub type SafetyFactor = Hundredths where 1 <= it <= 100

// `pile` is how many identically loaded pallets stand on each other.
pub data Storage { humidity: Humidity, safety: SafetyFactor = 1, pile: Pallets = 1 }

type Permille = Int where 0 <= it <= 1000

// The strength that corrugated board keeps at 50%, 55% and so on, up to 100% humidity.
const kept_at_steps: [Permille; 11] = [1000, 960, 910, 860, 810, 750, 680, 600, 480, 290, 150]

// The table as README.md gives it. It's kept apart from the code's, so that a slip in either shows.
spec fn published_percent(humidity: Int) -> Int {
  match humidity {
    55 => 96
    60 => 91
    65 => 86
    70 => 81
    75 => 75
    80 => 68
    85 => 60
    90 => 48
    95 => 29
    100 => 15
    else => 100
  }
}

// The columns on either side count for as much as the humidity is near to them.
spec fn published_permille(humidity: Int) -> Int {
  past = humidity % 5
  2 * (
    (5 - past) * published_percent(humidity - past) + past * published_percent(humidity - past + 5)
  )
}

// Follows a straight line between the table's steps.
pub fn permille_kept(humidity: Humidity) -> Permille {
  claim result == published_permille(humidity)
  claim (result == 1000) == (humidity <= 50)

  if humidity <= 50 { return 1000 }
  step = (humidity - 50).ceil_div(5)
  drop_per_percent = (kept_at_steps[step - 1] - kept_at_steps[step]) / 5
  kept_at_steps[step] + drop_per_percent * (50 + 5 * step - humidity)
}

// The most that a carton may bear, rounded down to a gram.
pub fn Storage.allowed_load(self, strength: Grams) -> Int {
  claim 0 <= result <= strength

  // It's the last whole gram that, times the safety factor, is within the damp strength.
  claim result * @safety.units * 10
    <= strength * published_permille(@humidity)
    < (result + 1) * @safety.units * 10

  strength * permille_kept(@humidity) / (10 * @safety.units)
}

pub proof fn harsher_storage_never_allows_more(mild: Storage, harsh: Storage, strength: Grams) {
  require mild.humidity <= harsh.humidity and mild.safety <= harsh.safety
  claim harsh.allowed_load(strength) <= mild.allowed_load(strength)
}
