import random
import ./geometry { Rectangle }
import ./layout { Carton, Placement }
import ./samples {
  dry, novels, pattern_of, place, placement_of, random_pattern, recommendation, region_of,
  roomy_pallet,
}
import ./storage { Humidity }
import ./units { Grams }

// The verdict's lines, with single spaces between their words.
fn verdict_on(pallet: Pallet, storage: Storage, pattern: Pattern, listed: Int = 5) -> List<Text> {
  verdict(pattern, advice.advise(pallet, storage, pattern), storage, listed)
    .map(line => line.words().list().join(" "))
}

// Two tiers of separate columns, each given as the strength of its lower carton and the weight on
// it.
fn verdict_on_columns(storage: Storage, figures: [(Grams, Grams)]) -> List<Text> {
  var lower = List<Placement>(), upper = List<Placement>()
  for at, (strength, weight) in figures {
    lower.push(place(400 * at, 0, Carton { ..novels, strength }))
    upper.push(place(400 * at, 0, Carton { ..novels, weight }))
  }

  verdict_on(Pallet { ..roomy_pallet, max_height: 400 }, storage, pattern_of([lower, upper]))
}

test "a weak carton with a light load can be the most loaded" {
  expect verdict_on_columns(dry, [(200_000, 50_000), (20_000, 10_000), (100_000, 30_000)])[5..] == [
    "novels at (400, 0) 1 10.0 10.0 20.0 50%",
    "novels at (800, 0) 1 30.0 30.0 100.0 30%",
    "novels at (0, 0) 1 50.0 50.0 200.0 25%",
  ]
}

test "the carton that's said to crush is the one that's furthest past its allowed load" {
  expect verdict_on_columns(dry, [(40_000, 50_000), (5000, 10_000), (20_000, 30_000)])[2]
    == "Tier 2 would crush novels at (400, 0) in tier 1: 10 kg effective, 5 kg allowed."
}

test "of two cartons that would crush alike, the first in the plan is named" {
  expect verdict_on_columns(dry, [(5000, 10_000), (10_000, 20_000)])[2]
    == "Tier 2 would crush novels at (0, 0) in tier 1: 10 kg effective, 5 kg allowed."
}

test "a carton that's allowed no load is further gone than any other" {
  expect verdict_on_columns(Storage { humidity: 80 }, [(1000, 90_000), (1, 1)])[2]
    == "Tier 2 would crush novels at (400, 0) in tier 1: 0.001 kg effective, 0 kg allowed."
}

test "cartons rank by their allowed loads, which are rounded, and not by their dry strengths" {
  // Each bears 34% of its dry strength, but only the second has its allowed load rounded down.
  expect verdict_on_columns(Storage { humidity: 80, safety: 1.5 }, [
    (300_000, 102_000),
    (100_000, 34_000),
  ])[5..] == ["novels at (400, 0) 1 34.0 34.0 45.3 76%", "novels at (0, 0) 1 102.0 102.0 136.0 75%"]
}

test "ties go to the lower tier, and then to the plan's order" {
  weak = Carton { ..novels, strength: 50_000 }
  pattern = pattern_of([[place(400, 0), place(0, 0)], [place(0, 0, weak), place(400, 0, weak)]])
  expect verdict_on(Pallet { ..roomy_pallet, max_height: 600 }, dry, pattern)[5..] == [
    "novels at (400, 0) 1 20.0 20.0 100.0 20%",
    "novels at (0, 0) 1 20.0 20.0 100.0 20%",
    "novels at (0, 0) 2 10.0 10.0 50.0 20%",
    "novels at (400, 0) 2 10.0 10.0 50.0 20%",
  ]
}

const two_high = Storage { ..dry, pile: 2 }

test "in a pile, ties go to the lower pallet, and no pallet is listed" {
  strong = Carton { ..novels, strength: 300_000 }
  pallet = Pallet { length: 400, width: 300, max_height: 400, weight: 10_000 }
  expect verdict_on(pallet, two_high, pattern_of([[place(0, 0)], [place(0, 0, strong)]]))[5..] == [
    "most loaded pallet tier carries kg effective kg allowed kg used",
    "novels at (0, 0) 1 1 40.0 40.0 100.0 40%",
    "novels at (0, 0) 1 2 30.0 30.0 300.0 10%",
    "novels at (0, 0) 2 1 10.0 10.0 100.0 10%",
  ]
}

test "a pile that's balanced on an edge is said to be too near to tipping" {
  // The upper pallet's center is 50 mm inside the second runner, and its carton's is 50 mm outside.
  // The first only touches the floor.
  runners = region_of([Rectangle.at(0, 0, 100, 300), Rectangle.at(350, 0, 150, 300)])
  pallet = Pallet { length: 800, width: 300, max_height: 600, weight: 10_000, runners }
  expect verdict_on(pallet, two_high, pattern_of([[place(100, 0)]]))[1]
    == "Tier 1 would leave a pile of 2 too near to tipping for its loads to be worked out."
}

test "what's wrong with a single pallet is said without naming a pallet or a pile" {
  pallet = Pallet { length: 400, width: 300, max_height: 600, weight: 1000 }
  pattern = pattern_of([[place(0, 0)], [place(0, 0, Carton { ..novels, weight: 101_000 })]])
  expect verdict_on(pallet, two_high, pattern)[2..4] == [
    "A pile of 2 holds 48 books and weighs 22 kg.",
    "Tier 2 would crush novels at (0, 0) in tier 1: 101 kg effective, 100 kg allowed.",
  ]
}

test "a carton is listed if it's pressed hard, even by less than half a gram" {
  // Where four cartons meet, each bears a quarter of a gram on one of its 120,000 square
  // millimeters.
  pin = Carton { ..novels, length: 2, width: 2, weight: 1 }
  four = [place(0, 0), place(400, 0), place(0, 300), place(400, 300)].list()
  pattern = pattern_of([four, [place(399, 299, pin)]])
  expect verdict_on(Pallet { ..roomy_pallet, max_height: 400 }, dry, pattern)[5..]
    == four.map(carton => "{carton} 1 0.0 30.0 100.0 30%")
}

type Tenths = Int where 0 <= it <= 400_000

test "every kg column is rounded to the nearest tenth, with a half going up" (tenths: Tenths) {
  (grams_over, rounded) = each((49, tenths), (50, tenths + 1), (51, tenths + 1))
  (grams, kg) = (100 * tenths + grams_over, "{rounded / 10}.{rounded % 10}")
  column = pattern_of([[place(0, 0, Carton { ..novels, weight: grams, strength: grams })]])
  best = recommendation(Pallet { ..roomy_pallet, max_height: 400 }, dry, column)
  expect most_loaded(best.loads, dry, 1)[2].words().list()[4..] == ["1", kg, kg, kg, "100%"]

  paths = load_paths(best.loads, dry).map(line => line.words().list())
  expect paths[2][6] == kg and paths[3][5] == kg
}

fn uses_as_much(storage: Storage, load: Load, other: Load) -> Bool {
  load.effective * storage.allowed_load(placement_of(other.block).carton.strength)
    >= other.effective * storage.allowed_load(placement_of(load.block).carton.strength)
}

test "lists the cartons that use most of their allowed loads" (seed: u32, humidity: Humidity) {
  var rng = random.new(seed)
  (pallet, pattern) = (Pallet { ..roomy_pallet, max_height: 900 }, random_pattern(edit rng))
  (storage, listed) = (Storage { humidity, safety: 1.5 }, rng.between(1, 12))
  best = recommendation(pallet, storage, pattern)

  // Each row should have the worst carton that's left.
  var left = best.loads.filter(load => load.effective > 0)
  rows = verdict_on(pallet, storage, pattern, listed).last_items(min(listed, left.size))
  for row in rows {
    at = left.find_where(load => left.all(other => uses_as_much(storage, load, other)))
      else panic("one is the worst")
    worst = left.remove(at)
    expect row.starts_with("{placement_of(worst.block)} {worst.block.tier} ")
  }
}
