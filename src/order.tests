import ./layout { Carton, Placement }
import ./samples { novels, pattern_of, place }

// Fills an order from pallets of three tiers.
fn shipped(tiers: [List<Placement>], ordered: Quantity) -> Shipment {
  fill(pattern_of(tiers), 3, ordered) else panic("the pattern holds books")
}

// The pallets, their books and the cartons on the last.
fn counts(tiers: [List<Placement>], ordered: Quantity) -> (Int, Int, Int) {
  shipment = shipped(tiers, ordered)
  (shipment.pallets, shipment.books, shipment.last.totals.cartons)
}

test "one book more can take another carton, or another pallet" {
  pair = [place(0, 0), place(400, 0)].list()
  expect [1, 24, 25, 144, 145, 288].map(ordered => counts([pair], Quantity(ordered)))
    == [(1, 24, 1), (1, 24, 1), (1, 48, 2), (1, 144, 6), (2, 168, 1), (2, 288, 6)]
}

test "a partly filled tier counts as a tier, but weighs only what's in it" {
  expect shipped([[place(0, 0), place(400, 0)]], 49).last == LastPallet {
    tiers: 2,
    on_top: 1,
    totals: Totals { cartons: 3, books: 72, height: 400, weight: 30_000 },
  }
}

const blanks = Carton { ..novels, books: 0 }

test "cartons with no books are laid in their turn, and left off at the end" {
  row = [place(0, 0, blanks), place(400, 0), place(800, 0, blanks)].list()
  expect counts([row], 1) == (1, 24, 2)
  expect counts([row], 144) == (2, 144, 8)
}

test "an order can't be filled if the only books are above the recommended tiers" {
  expect fill(pattern_of([[place(0, 0, blanks)], [place(0, 0)]]), 1, 1) is none
}
