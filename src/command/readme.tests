// Checks that the samples in README.md run just as they're shown.
import server/scenarios
import ../main { run_on }
import ./piles { seven_boards }

const readme: Str = embed "../../README.md"
const first_plan: Str = embed "../../examples/first.plan"
const interlocked_plan: Str = embed "../../examples/interlocked.plan"

// The text as a whole indented block, with the blank line after it.
fn as_block(text: Str) -> Text {
  text.lines().map(line => if line.is_empty() { "\n" } else { "    {line}\n" }).join("") + "\n"
}

test "the plans that are shown are those in examples/" {
  expect readme.contains("\n\n" + as_block(each(first_plan, interlocked_plan)))
}

test "each command is followed by its whole report" with scenarios {
  (name, text, options) = each(
    ("first", first_plan, ""),
    ("piled", seven_boards, " --top 1"),
    ("interlocked", interlocked_plan, " --order 390 --top 1"),
  )
  command = as_block("out/pallet examples/{name}.plan{options}")
  report = as_block(run_on(text, options).stdout)
  expect readme.contains("{command}It prints this report:\n\n{report}")
}
