// The pallet command. It exits with 1 if a pattern fails, with 2 if the command line or the plan is
// refused, and with 3 if the report couldn't be written.
import cli
import io
import printf
import system
import ./advice
import ./plan { Plan, Refusal }
import ./report

// Finds the tallest safe stack and the most loaded cartons for each pattern in a plan.
data Options {
  file: cli.FileOrDash,  // the plan, or - for standard input
  top: Count = 5,        // how many of the most loaded cartons to list
  paths: Bool,           // also list the weight that each carton passes to each one below it
}

type Count = Int where it >= 1

Options is cli.Cli { file as "PLAN" }

fn read_plan(file: cli.FileOrDash) -> Plan {
  bytes = io.reader_or_stdin(file.path()).read_all()
  plan.parse(bytes.utf8() else fail Refusal { line: none, message: "the plan isn't UTF-8 text" })
}

// Returns whether every pattern gave a stack.
fn print_report(given: Plan, options: Options) -> Bool {
  var is_all_usable = true
  print_lines(report.conditions(given.pallet, given.storage))
  for pattern in given.patterns {
    found = advice.advise(given.pallet, given.storage, pattern)
    if not found.is_usable() { is_all_usable = false }
    print_lines([""])
    print_lines(report.verdict(pattern, found, given.storage, options.top))
    if options.paths and found is :stack(best) and best.tiers > 0 {
      print_lines(report.load_paths(best.loads))
    }
  }

  is_all_usable
}

// Names come from the plan, so they could hold a terminal's control codes.
fn print_lines(lines: [Text]) {
  io.with_stdout(add => for line in lines { add("{printf.replace_control_chars(line)}\n") })
}

fn report_error(exit_code: u8, message: Str) -> u8 {
  io.report(exit_code, "pallet: {system.unquoted_line(message)}")
}

fn main() -> u8 {
  options = cli.read<Options>("pallet") catch e { return cli.report(e) }
  given = read_plan(options.file) catch e {
    return match e {
      Refusal { line: some(line), message } => report_error(2, "line {line}: {message}")
      Refusal { line: none, message } => report_error(2, message)
      io.Error(reason) => report_error(2, "{reason}")
    }
  }

  is_all_usable = print_report(given, options) catch e {
    return report_error(3, "the report is incomplete: {e}")
  }

  if is_all_usable { 0 } else { 1 }
}
