// Judges whether one stack is safe, on a single pallet or in a pile.
import ./balance
import ./floor_pallet { stays_on_runners }
import ./layout { Pallet, Pattern }
import ./loads { Load }
import ./stack { Block, Stack }
import ./storage { Storage }
import ./toppling { cannot_topple }
import ./totals { Totals, add_up, height_of, weight_of }
import ./units { Pallets }
import ./upper_pallet

// `tips` only names the carton that falls once it has been through `explain`.
pub type Fault =
  | too_tall(Int)
  | too_heavy(Int)
  | crushes(Load)
  | tips(Block?)
  | unsettled
  | tips_pallet

pub type Assessment = safe(List<Load>) | unsafe(Fault)

// How near a loaded carton is to crushing. It's infinite for one that's allowed no load at all.
pub fn share_used(storage: Storage, load: Load) -> F64 {
  F64(load.effective) / F64(allowed_load(storage, load))
}

// A pallet never crushes, so it has no limit.
pub fn allowed_load(storage: Storage, load: Load) -> Int {
  match load.block.body {
    :carton(placement) => storage.allowed_load(placement.carton.strength)
    :pallet(_, _) => Int.max_value()
  }
}

pub spec fn is_borne(storage: Storage, load: Load) -> Bool {
  if load.block.body is :carton(placement) {
    load.effective <= storage.allowed_load(placement.carton.strength)
  }
}

pub spec fn is_within_limits(pallet: Pallet, pattern: Pattern, tiers: Int) -> Bool {
  height_of(pattern, tiers) <= pallet.max_height
    and if pallet.max_load is some(limit) { weight_of(pattern, tiers) <= limit }
}

// Judges that many tiers on each of that many pallets. It gives the first fault that it finds, and
// solves the stack last, since an order may try many stacks that tip.
pub fn assess(
  pallet: Pallet,
  storage: Storage,
  pattern: Pattern,
  tiers: Size,
  pallets: Pallets = 1,
) -> Assessment {
  require pallets == 1 or (tiers > 0 and pallet.weight is not none)

  spec whole = Stack(pallet, pattern, tiers, pallets)
  spec is_pallet_held = if pallets == 1 {
    stays_on_runners(pallet, stack.cartons_in(pattern, tiers, 1))
  } else {
    cannot_topple(pallet.outline(), upper_pallet.supports_on_top_tier(pallet, pattern, tiers))
  }

  // This is what "safe" means in every other claim.
  claim if result is :safe(found) {
    is_within_limits(pallet, pattern, tiers)
      and is_pallet_held
      and loads.solve(whole) returns solved
      and solved == found
      and found.map(load => load.block) == stack.blocks_in(pallet, pattern, tiers, pallets)
      and every load in found { is_borne(storage, load) }
  }

  // Each fault has its grounds, so a stack that stands and bears its loads is never turned down.
  claim if result is :unsafe(fault) {
    match fault {
      :too_tall(height) => height == height_of(pattern, tiers) and height > pallet.max_height
      :too_heavy(weight) =>
        weight == weight_of(pattern, tiers) and pallet.max_load is some(limit) and weight > limit
      :tips_pallet => pallets == 1 and not is_pallet_held
      :tips(named) => named is none
        and if is_pallet_held { loads.solve(whole) fails :tips } else { pallets > 1 }
      :unsettled => is_pallet_held and loads.solve(whole) fails :unsettled
      :crushes(load) => is_pallet_held
        and loads.solve(whole) returns solved
        and solved.has(load)
        and not is_borne(storage, load)
    }
  }

  // A limit that's passed comes before any other fault.
  claim (result is :unsafe(:too_tall(_) | :too_heavy(_)))
    == not is_within_limits(pallet, pattern, tiers)

  if limit_passed(pallet, add_up(pattern, tiers)) is some(fault) { return :unsafe(fault) }
  if pallets > 1 and not upper_pallet.rests_on_top_tier(pallet, pattern, tiers) {
    return :unsafe(:tips(none))
  }

  // A pile has the same center as each of its pallets, which are judged alone first.
  built = Stack(pallet, pattern, tiers, pallets)
  if pallets == 1 and not floor_pallet.is_upright(pallet, built.blocks) {
    return :unsafe(:tips_pallet)
  }

  assess_loads(storage, built)
}

// Turns the fault that `assess` found on a single pallet into the one to report. That can take
// several more solves, so it's left until a search has ended.
pub fn explain(
  pallet: Pallet,
  storage: Storage,
  pattern: Pattern,
  tiers: Size,
  fault: Fault,
) -> Fault {
  proved require if fault is :tips(_) { balance.settle(Stack(pallet, pattern, tiers)) fails :tips }

  // A carton that tips is named, and the pallet is only said to tip if its cartons stand and bear
  // their loads. Any other fault stays as it is.
  spec whole = Stack(pallet, pattern, tiers)
  claim if fault is :tips(_) | :tips_pallet {
    match result {
      :tips(named) =>
        balance.settle(whole) fails :tips and named == whole.blocks[balance.find_falling(whole)]
      :tips_pallet => result == fault
        and loads.solve(whole) returns solved
        and every load in solved { is_borne(storage, load) }
      :unsettled => loads.solve(whole) fails :unsettled
      :crushes(load) =>
        loads.solve(whole) returns solved and solved.has(load) and not is_borne(storage, load)
      :too_tall(_) | :too_heavy(_) => false
    }
  } else {
    result == fault
  }

  if fault is not :tips(_) | :tips_pallet { return fault }
  built = Stack(pallet, pattern, tiers)
  first = if fault is :tips_pallet and assess_loads(storage, built) is :unsafe(other) {
    other
  } else {
    fault
  }

  if first is :tips(_) { :tips(built.blocks[balance.find_falling(built)]) } else { first }
}

fn assess_loads(storage: Storage, built: Stack) -> Assessment {
  found = loads.solve(built) catch collapse {
    return match collapse {
      :tips => :unsafe(:tips(none))
      :unsettled => :unsafe(:unsettled)
    }
  }

  if worst_crushed(storage, found) is some(worst) { :unsafe(:crushes(worst)) } else { :safe(found) }
}

fn limit_passed(pallet: Pallet, totals: Totals) -> Fault? {
  if totals.height > pallet.max_height { return :too_tall(totals.height) }
  if pallet.max_load is some(limit) and totals.weight > limit { return :too_heavy(totals.weight) }
  none
}

fn worst_crushed(storage: Storage, found: [Load]) -> Load? {
  claim if result is some(worst) {
    found.has(worst) and not is_borne(storage, worst)
  } else {
    every load in found { is_borne(storage, load) }
  }

  crushed = found.filter(load => load.effective > allowed_load(storage, load))
  crushed.max_by(load => share_used(storage, load))
}
