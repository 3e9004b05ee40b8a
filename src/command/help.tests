// What --help prints.
import server/scenarios
import ../main { run }

with scenarios

test "the help is whole lines on standard output, and exits with 0" {
  outcome = run(each("--help", "-h"))
  expect outcome.exit_code == 0 and outcome.stderr == ""
  expect outcome.stdout.starts_with("usage: round [options] [FILE]\nSolves")
  expect outcome.stdout.ends_with("\n  -h, --help\n")
}

test "the help shows --csv" { expect run("--help").stdout.contains("--csv") }

test "the terms shown by --help can be solved" {
  help = run("--help").stdout
  start = help.find('{') else panic("the help has a sample")
  end = help.find_last('}') else panic("the help has a sample")
  stdout = run(input: help[start..=end]).stdout
  expect stdout.contains("(exactly $1)") and stdout.contains("Unused pool")
}
