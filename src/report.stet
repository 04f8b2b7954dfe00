// Puts the advice into words. Tiers and pallets are numbered from 1, at the bottom.
import ./advice { Advice }
import ./columns { Column, indented_table }
import ./layout { Pallet, Pattern }
import ./loads { Load }
import ./order { Order, Shipment }
import ./safety
import ./search { Recommendation }
import ./stack { Block }
import ./storage { Storage, permille_kept }
import ./support { Unsupported }
import ./totals { books_in, books_of }
import ./units { Kilograms, Pallets }

pub fn conditions(pallet: Pallet, storage: Storage) -> List<Text> {
  load_limit = if pallet.max_load is some(grams) { " and {exact_kg(grams)}" } else { "" }
  kept = F64(permille_kept(storage.humidity)) / 10.0
  safety = storage.safety.text().without_trailing_zeros()
  [
    "Pallet {pallet.length} x {pallet.width} mm, loaded to at most {pallet.max_height} mm{load_limit}.",
    "At {storage.humidity}% humidity, cartons keep {kept}% of their strength. The safety factor is {safety}.",
  ]
}

// Whether the line gives the pattern's tiers and the books in them, or else says that it fails.
pub spec fn is_heading(line: Str, pattern: Pattern, found: Advice) -> Bool {
  if found is :stack(best) and best.tiers > 0 {
    books = books_in(pattern, best.tiers)
    line
      == "Pattern "
        + pattern.name
        + ": "
        + decimal_with_commas(best.tiers)
        + (if best.tiers == 1 { " tier, " } else { " tiers, " })
        + decimal_with_commas(books)
        + if books == 1 { " book" } else { " books" }
  } else {
    line == "Pattern " + pattern.name + ": FAILS"
  }
}

// Whether the line gives a pile's size, and the books in all of its cartons.
pub spec fn is_pile_line(line: Str, pallets: Int, blocks: [Block]) -> Bool {
  books = blocks.sum(books_of)
  line.starts_with(
    "  A pile of "
      + decimal_with_commas(pallets)
      + " holds "
      + decimal_with_commas(books)
      + if books == 1 { " book and " } else { " books and " }
  )
}

// Whether the lines begin with an order's pallets and books, and the last pallet's cartons, tiers
// and books, or else say that it can't be filled. A warning follows if the last pallet has cartons
// that it doesn't need, and otherwise the paragraph ends.
pub spec fn begins_with_order(lines: [Text], books: Int, shipment: Shipment?) -> Bool {
  subject = "  An order of " + counted(books, "book")
  sent = shipment else return lines.size > 0 and lines[0] == subject + " can't be filled."
  lines.size > 1
    and lines[0]
      == subject
        + " takes "
        + counted(sent.pallets, "pallet")
        + ", holding "
        + counted(sent.books, "book")
        + "."
    and lines[1].starts_with(
      "  The last has "
        + counted(sent.last.totals.cartons, "carton")
        + " in "
        + counted(sent.last.tiers, "tier")
        + ": "
        + counted(sent.last.totals.books, "book")
        + ", "
    )
    and if sent.last.totals.cartons > sent.last.needed {
      lines.size > 2
        and lines[2]
          == "  Don't take any off: "
            + counted(sent.last.needed, "carton")
            + " would finish the order, but wouldn't be safe."
    } else {
      lines.size == 2 or lines[2] == ""
    }
}

spec fn counted(count: Int, noun: [u8]) -> [u8] {
  decimal_with_commas(count) + " " + noun + if count == 1 { "" } else { "s" }
}

// `listed` is how many of the most loaded cartons to show.
pub fn verdict(
  pattern: Pattern,
  found: Advice,
  storage: Storage,
  listed: Int,
  ordered: Order? = none,
) -> List<Text> {
  proved require if found is :stack(best) { best.totals.books == books_in(pattern, best.tiers) }

  proved require if found is :stack(best) and best.pile is some(pile) {
    pile.books == best.loads.map(load => load.block).sum(books_of)
  }

  claim result.size > 0 and is_heading(result[0], pattern, found)
  claim if found is :stack(best) and best.tiers > 0 and best.pile is not none {
    result.size > 2 and is_pile_line(result[2], storage.pile, best.loads.map(load => load.block))
  }

  claim if found is :stack(best) and best.tiers > 0 and ordered is some(asked) {
    spec at = if best.pile is none { 3 } else { 4 }
    result.size > at and begins_with_order(result[at..], asked.books, asked.shipment)
  }

  match found {
    :unsupported(carton) => failure(pattern, why_unsupported(pattern, carton))
    :stack(best) if best.tiers == 0 => failure(pattern, why_no_more(best, storage))
    :stack(best) => summary(pattern, best, storage)
      + order_lines(ordered)
      + most_loaded(best.loads, storage, listed)
  }
}

fn failure(pattern: Pattern, reason: Str) -> List<Text> {
  ["Pattern {pattern.name}: FAILS", "  {reason}"]
}

fn why_unsupported(pattern: Pattern, carton: Unsupported) -> Text {
  place = if carton.tier == pattern.tiers.size + 1 {
    "tier {carton.tier}, where the pattern starts again,"
  } else {
    "tier {carton.tier}"
  }

  "In {place} the center of weight of {carton.placement} isn't inside its supports."
}

fn summary(pattern: Pattern, best: Recommendation, storage: Storage) -> List<Text> {
  totals = best.totals
  var lines: List<Text> = [
    "Pattern {pattern.name}: {best.tiers.with_noun("tier", "tiers")}, {totals.books.with_noun("book", "books")}",
    "  {totals.cartons.with_noun("carton", "cartons")}, {totals.height} mm high, {exact_kg(totals.weight)}.",
  ]
  if best.pile is some(pile) {
    books = pile.books.with_noun("book", "books")
    lines.push("  A pile of {storage.pile} holds {books} and weighs {exact_kg(pile.weight)}.")
  }

  lines + ["  {why_no_more(best, storage)}"]
}

fn why_no_more(best: Recommendation, storage: Storage) -> Text {
  pallets = best.obstacle.pallets
  whole = if pallets == 1 { "it" } else { "a pile of {pallets}" }
  harm = match best.obstacle.fault {
    :too_tall(height) => "make it {height} mm high, which is over the limit"
    :too_heavy(grams) => "make it weigh {exact_kg(grams)}, which is over the limit"
    :crushes(load) => {
      in_pile = if pallets == 1 { "" } else { " of pallet {load.block.pallet}, in {whole}" }
      "crush {located(load.block)}{in_pile}: {overload(load, storage)}"
    }
    :tips(falling) => "tip over {falling.map(located) else whole}"
    :unsettled => "leave {whole} too near to tipping for its loads to be worked out"
    :tips_pallet => "tip over the pallet"
  }

  "Tier {best.tiers + 1} would {harm}."
}

fn order_lines(ordered: Order?) -> List<Text> {
  claim if ordered is some(given) { begins_with_order(result, given.books, given.shipment) }

  asked = ordered else return []
  subject = "An order of {asked.books.with_noun("book", "books")}"
  shipment = asked.shipment else return ["  {subject} can't be filled."]
  pallets = shipment.pallets.with_noun("pallet", "pallets")
  totals = shipment.last.totals
  cartons = totals.cartons.with_noun("carton", "cartons")
  tiers = shipment.last.tiers.with_noun("tier", "tiers")
  var lines: List<Text> = [
    "  {subject} takes {pallets}, holding {shipment.books.with_noun("book", "books")}.",
    "  The last has {cartons} in {tiers}: {totals.books.with_noun("book", "books")}, {totals.height} mm high, {exact_kg(totals.weight)}.",
  ]
  if totals.cartons > shipment.last.needed {
    needed = shipment.last.needed.with_noun("carton", "cartons")
    lines.push("  Don't take any off: {needed} would finish the order, but wouldn't be safe.")
  }

  lines
}

fn overload(load: Load, storage: Storage) -> Text {
  "{exact_kg(load.effective)} effective, {exact_kg(safety.allowed_load(storage, load))} allowed"
}

fn most_loaded(loads: [Load], storage: Storage, listed: Int) -> List<Text> {
  claim result.is_empty() or result[0] == ""

  ranked =
    loads.filter(load => load.effective > 0).sorted_by(load => -safety.share_used(storage, load))
  if ranked.is_empty() { return [] }

  shown = ranked.first_items(listed)
  var columns = block_columns("most loaded", shown, storage.pile)
  columns.push(Column("effective kg", :right, shown.map(load => rounded_kg(load.effective))))
  columns.push(Column("allowed kg", :right, shown.map(load => allowed_kg(load, storage))))
  columns.push(Column("used", :right, shown.map(load => percent_used(load, storage))))
  indented_table(columns)
}

fn allowed_kg(load: Load, storage: Storage) -> Text {
  rounded_kg(safety.allowed_load(storage, load))
}

fn percent_used(load: Load, storage: Storage) -> Text {
  "{(100 * load.effective).ceil_div(safety.allowed_load(storage, load))}%"
}

// Every block from the top down, with a row for the weight that it passes to each of its supports.
pub fn load_paths(loads: [Load], storage: Storage) -> List<Text> {
  from_top = loads.sorted_by(load => (-load.block.pallet, -load.block.tier))
  rows: List<Size> = from_top.map(load => load.shares.size)
  var columns = block_columns("load path", from_top, storage.pile)
  for edit column in columns { column.spread(rows) }

  shares = from_top.flat_map(load => load.shares)
  columns.push(Column("passes kg", :right, shares.map(share => rounded_kg(share.grams))))
  columns.push(Column("onto", :left, shares.map(it => it.onto.map(name_of) else "the pallet")))
  indented_table(columns)
}

// The columns that both tables begin with, which say where each block is and what it carries.
fn block_columns(heading: Str, loads: [Load], pile: Pallets) -> List<Column> {
  var columns = [Column(heading, :left, loads.map(load => name_of(load.block)))].list()
  if pile > 1 {
    columns.push(Column("pallet", :right, loads.map(load => "{load.block.pallet}")))
  }

  columns.push(Column("tier", :right, loads.map(load => "{load.block.tier}")))
  columns.push(Column("carries kg", :right, loads.map(load => rounded_kg(load.carried))))
  columns
}

fn name_of(block: Block) -> Text {
  match block.body {
    :carton(placement) => "{placement}"
    :pallet(_, _) => "the pallet"
  }
}

fn located(block: Block) -> Text { "{name_of(block)} in tier {block.tier}" }

fn exact_kg(grams: Int) -> Text {
  "{Kilograms.units(grams).text().without_trailing_zeros()} kg"
}

type TableKilograms = Decimal(1)

fn rounded_kg(grams: Int) -> Text {
  rounded = TableKilograms.from_decimal(Kilograms.units(grams), :half_up)
    else panic("a number with fewer places fits")
  rounded.text()
}
