// How much of a carton's dry strength can be relied on in storage.
import ./units { Grams }

// Relative humidity, in percent.
pub type Humidity = Int where 0 <= it <= 100

pub type Hundredths = Decimal(2)

// What a carton's strength is divided by, for long storage and rough handling.
pub type SafetyFactor = Hundredths where 1 <= it <= 100

pub data Storage { humidity: Humidity, safety: SafetyFactor = 1 }

type Permille = Int where 0 <= it <= 1000

// The strength that corrugated board keeps at 50%, 55% and so on, up to 100% humidity.
const kept_at_steps: [Permille; 11] = [1000, 960, 910, 860, 810, 750, 680, 600, 480, 290, 150]

// Follows a straight line between the table's steps.
pub fn permille_kept(humidity: Humidity) -> Permille {
  claim (result == 1000) == (humidity <= 50)

  if humidity <= 50 { return 1000 }
  step = (humidity - 50).ceil_div(5)
  drop_per_percent = (kept_at_steps[step - 1] - kept_at_steps[step]) / 5
  kept_at_steps[step] + drop_per_percent * (50 + 5 * step - humidity)
}

// The most that a carton may bear, rounded down to a gram.
pub fn Storage.allowed_load(self, strength: Grams) -> Int {
  claim 0 <= result <= strength

  strength * permille_kept(@humidity) / (10 * @safety.units)
}

pub proof fn harsher_storage_never_allows_more(mild: Storage, harsh: Storage, strength: Grams) {
  require mild.humidity <= harsh.humidity and mild.safety <= harsh.safety
  claim harsh.allowed_load(strength) <= mild.allowed_load(strength)
}
