// Help, and what's accepted and refused. `--first-set` has its own tests, in first_set.tests.

import server/scenarios { run_command }
import ./tool { with_tool }

test "each way to ask for help prints that command's usage" with scenarios {
  (arguments, usage) = each(
    ("--help", "usage: unjam [options] COMMAND"),
    ("compare -h", "usage: unjam compare [options] PARTS..."),
    ("help sweep", "usage: unjam sweep [options] PARTS..."),
  )
  with_tool(() => {
    outcome = run_command(arguments)
    expect outcome.exit_code == 0 and outcome.stderr == "" and outcome.stdout.lines()[0] == usage
    expect outcome.stdout.ends_with("\n  -h, --help\n")
  })
}

test "both commands take the sets and the cuts" with scenarios {
  with_tool(() => {
    text = run_command("{each("compare", "sweep")} tab --sets 2 --cuts 4").stdout
    expect text.starts_with("2 sets of 1 page on 1 sheet, with 1 divider on 4-cut tabs\n")
  })
}

test "a bad command line is refused" with scenarios {
  (arguments, message) = each(
    ("compare", "too few arguments"),
    ("compare cover 0", "has to be cover, tab or a number of pages"),
    ("compare 2147483648", "has to be cover, tab or a number of pages"),
    ("compare 2147483647 tab", "more pages than the controller can number"),
    ("sweep 2147483647 tab", "more pages than the controller can number"),
    ("compare 1 --sets 0", "--sets must be 1 to"),
    ("compare 1 --cuts 0", "--cuts must be 1 to"),
    ("compare 1 --jam front", "has to be a place and a tick"),
    ("compare 1 --jam roof@1", "has to be a place and a tick"),
    ("compare 1 --jam front@-1", "has to be a place and a tick"),
    ("compare 1 --jam front@9223372036854775808", "has to be a place and a tick"),
    ("compare 4 --jam reload@3", "--jam has to be a place and a tick"),
    ("compare 4 --double +3", "--double has to be a tick"),
  )
  with_tool(() => {
    outcome = run_command(arguments)
    expect outcome.exit_code == 2 and outcome.stdout == "" and outcome.stderr.contains(message)
  })
}

test "the tray's options accept just the ticks that a jam does" with scenarios {
  option = each("--double", "--reload")
  with_tool(() => {
    for tick in ["0", "007", "9223372036854775807"] {
      expect run_command("compare 1 --jam exit@{tick} {option} {tick}").exit_code == 0
    }

    for tick in ["", "+1", "-0", "-1", "1_0", "1.0", "exit@1", "9223372036854775808"] {
      expect run_command("compare 1 --jam exit@{tick}").exit_code == 2
      outcome = run_command("compare 1 {option}={tick}")
      expect outcome.exit_code == 2 and outcome.stderr.contains("{option} has to be a tick")
    }
  })
}
