// Lengths are whole millimeters and weights are whole grams, so that geometry and totals are exact.
// The ranges are far beyond any real pallet. They're there to keep the arithmetic from overflowing.

pub const max_length = 10_000
pub const max_grams = 100_000_000
pub const max_pile = 4

pub type Length = Int where 1 <= it <= max_length
pub type Grams = Int where 1 <= it <= max_grams

// A distance from the pallet's corner. It's negative for a carton that hangs over that side.
pub type Position = Int where -max_length <= it <= max_length

// How many pallets stand on each other, or which of them one is, counting from 1 at the bottom.
pub type Pallets = Int where 1 <= it <= max_pile

// Weights as staff write and read them. Its units are grams.
pub type Kilograms = Decimal(3)
