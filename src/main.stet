// The pallet command. It exits with 1 if a pattern fails, with 2 if the command line or the plan is
// refused, and with 3 if the report couldn't be written. A closed pipe ends it with 141.
import cli
import io
import printf
import system
import ./advice
import ./order { Order }
import ./plan { Plan, Refusal }
import ./report
import ./stack

// The report is the only advice that's printed.
claim never uses Stdout except [print_report, cli.read, cli.report]

// Finds the tallest safe stack and the most loaded cartons for each pattern in a plan.
data Options {
  file: cli.FileOrDash,    // the plan, or - for standard input
  top: Count = 5,          // how many of the most loaded cartons to list
  paths: Bool,             // also list the weight that each carton passes to each one below it
  order: order.Quantity?,  // also say how many pallets this many books take, and what's on the last
}

type Count = Int where it >= 1

Options is cli.Cli { file as "PLAN" }

fn read_plan(file: cli.FileOrDash) -> Plan {
  claim if succeeds {
    any io.Reader.read_all returned contents {
      contents.utf8() is some(text) and result.is_written_in(text)
    }
  }

  bytes = io.reader_or_stdin(file.path()).read_all()
  plan.parse(bytes.utf8() else fail Refusal { line: none, message: "the plan isn't UTF-8 text" })
}

// Returns whether every pattern gave a stack.
fn print_report(given: Plan, options: Options) -> Bool {
  claim never uses Stdout except [print_lines]
  claim if succeeds {
    every pattern in given.patterns {
      any print_lines(lines) returned _ {
        lines.size > 0
          and report.is_heading(
            lines[0],
            pattern,
            advice.advise(given.pallet, given.storage, pattern),
          )
      }
    }
  }

  // A pile's stated books are those in all of its cartons.
  claim if succeeds and given.storage.pile > 1 {
    every pattern in given.patterns {
      if advice.advise(given.pallet, given.storage, pattern) is :stack(best) and best.tiers > 0 {
        any print_lines(lines) returned _ {
          lines.size > 2
            and report.is_heading(lines[0], pattern, :stack(best))
            and report.is_pile_line(
              lines[2],
              given.storage.pile,
              stack.blocks_in(given.pallet, pattern, best.tiers, given.storage.pile),
            )
        }
      }
    }
  }

  // An order is stated as it's filled from the recommended tiers, just after the pattern's summary.
  claim if succeeds and options.order is some(books) {
    spec at = if given.storage.pile == 1 { 3 } else { 4 }
    every pattern in given.patterns {
      if advice.advise(given.pallet, given.storage, pattern) is :stack(best) and best.tiers > 0 {
        any print_lines(lines) returned _ {
          lines.size > at
            and report.is_heading(lines[0], pattern, :stack(best))
            and report.begins_with_order(
              lines[at..],
              books,
              order.fill(given.pallet, given.storage, pattern, best.tiers, books),
            )
        }
      }
    }
  }

  claim if succeeds {
    result == every pattern in given.patterns {
      advice.advise(given.pallet, given.storage, pattern) is :stack(best) and best.tiers > 0
    }
  }

  var is_all_usable = true
  print_lines(report.conditions(given.pallet, given.storage))
  for pattern in given.patterns {
    found = advice.advise(given.pallet, given.storage, pattern)
    if not found.is_usable() { is_all_usable = false }
    ordered = if options.order is some(books) and found is :stack(best) {
      Order { books, shipment: order.fill(given.pallet, given.storage, pattern, best.tiers, books) }
    } else {
      none
    }

    print_lines([""])
    print_lines(report.verdict(pattern, found, given.storage, options.top, ordered))
    if options.paths and found is :stack(best) and best.tiers > 0 {
      print_lines(report.load_paths(best.loads, given.storage))
    }
  }

  is_all_usable
}

// Names come from the plan, so they could hold a terminal's control codes.
fn print_lines(lines: [Text]) {
  claim if succeeds {
    io.printed() == lines.flat_map(line => "{printf.replace_control_chars(line)}\n".bytes)
  }

  io.with_stdout(add => for line in lines { add("{printf.replace_control_chars(line)}\n") })
}

fn report_error(exit_code: u8, message: Str) -> u8 {
  io.report(exit_code, "pallet: {system.unquoted_line(message)}")
}

fn main() -> u8 {
  // A plan that's read gets its own report, and a refused plan gets none.
  claim after read_plan(_) returned _ { print_report called }
  claim before print_report(reported, _) { last read_plan returned found and found == reported }
  claim if read_plan failed _ { result == 2 }
  claim if print_report failed _ { result == 3 }
  claim every print_report returned is_usable {
    result == if is_usable { 0 } else { 1 }
  }

  options = cli.read<Options>("pallet") catch e { return cli.report(e) }
  given = read_plan(options.file) catch e {
    return match e {
      Refusal { line: some(line), message } => report_error(2, "line {line}: {message}")
      Refusal { line: none, message } => report_error(2, message)
      io.Error(reason) => report_error(2, "{reason}")
    }
  }

  is_all_usable = print_report(given, options) catch e {
    return report_error(3, "the report is incomplete: {e}")
  }

  if is_all_usable { 0 } else { 1 }
}
