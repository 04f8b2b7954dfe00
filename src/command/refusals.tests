// Tests of the whole command on plans and options that it refuses.
import server/scenarios { CommandResult, run_command }
import ../main { column, heading, low_heading, run_on, with_tool }

fn refused(message: Str) -> CommandResult {
  CommandResult { exit_code: 2, stderr: "pallet: {message}\n" }
}

test "a refused plan prints no advice" with scenarios {
  expect run_on(heading + column + "place novels x=399 y=0")
    == refused("line 7: novels at (399, 0) overlaps novels at (0, 0)")
  expect run_on(heading) == refused("the plan has no pattern")
}

test "a turned carton that overlaps by a square millimeter is refused" with scenarios {
  expect run_on(low_heading + column + "place novels x=399 y=299 turned")
    == refused("line 7: novels at (399, 299) overlaps novels at (0, 0)")
}

test "a misspelled word is named, and not the overlap that it causes" with scenarios {
  expect run_on(low_heading + column + "place novels x=-300 y=0 turnd")
    == refused("line 7: place has an unknown or repeated word: turnd")
}

test "a missing file and a wrong option are refused" with scenarios {
  with_tool(() => {
    expect run_command("x") == refused("\"x\": no such file or folder")
    expect run_command("plan --top 0").exit_code == 2
  })
}

fn after_pallet_line(lines: Str) -> Text { heading.replace("storage", "{lines}\nstorage") + column }

test "boards that overlap refuse the plan" with scenarios {
  boards = "board x=0 y=0 length=800 width=100\nboard x=0 y=99 length=800 width=100"
  expect run_on(after_pallet_line(boards))
    == refused("line 3: the board at (0, 99) overlaps the one at (0, 0)")
}

test "a pile is refused without the pallet's weight" with scenarios {
  expect run_on(heading.replace("humidity=80", "humidity=50 pile=2") + column)
    == refused("a pile of 2 needs weight= on the pallet line")
}

test "a line that's hidden behind a comment and a lone CR refuses the plan" with scenarios {
  expect run_on(after_pallet_line("# deck\rboard x=0 y=0 length=1200 width=100"))
    == refused("line 2: the line has a stray CR (carriage return), with more text after it")
}
