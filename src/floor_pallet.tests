import ./layout { Carton }
import ./samples { novels, place, region_of }

test "one gram keeps a hundred thousand tonnes on the edge of their runner" {
  runners = region_of([Rectangle.at(200, 0, 9800, 10_000)])
  pallet = Pallet { length: 10_000, width: 10_000, max_height: 10_000, runners }
  heavy = place(0, 9700, Carton { ..novels, weight: 100_000_000 })
  load = List.filled_by(1000, at => Block { pallet: 1, tier: at + 1, body: :carton(heavy) })
  expect not is_upright(pallet, load)
  expect is_upright(Pallet { ..pallet, weight: 1 }, load)
}
