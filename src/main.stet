// round [--csv] [FILE]
//
// Reads a funding round's terms from the file, or from standard input, and prints the solution.
must only panic explicitly

import cli
import io
import json
import scan
import system
import ./cap_table
import ./holdings { Holding }
import ./report
import ./rounding
import ./spreadsheet
import ./terms { Terms }

// Solves a funding round's share price, with converting notes and a new employee pool.
// Reads the terms as JSON, from FILE or standard input:
//
//   {"pre_money": 8000000,
//    "investor": {"name": "Fund", "amount": 2000000},
//    "pool_percent": 10, "unused_pool": 400000,
//    "holders": [{"name": "Ada", "shares": 6000000}],
//    "notes": [{"name": "Angel", "amount": 500000,
//               "discount_percent": 20, "cap": 4000000}]}
//
// unused_pool is optional: the shares that are reserved for employees and not yet
// granted or promised. The new pool tops them up to pool_percent.
data Options {
  file: cli.FileOrDash?,
  csv: Bool,  // print just the holdings, as CSV, with any warnings on standard error
}

Options is cli.Cli { file as "FILE" }

type Request = help(Text) | solve(Options)

table Problem | exit_code: u8 {
  refused     | 1
  bad_input   | 2
  lost_output | 3
}

data Complaint { problem: Problem, message: Text }

fn main() -> u8 {
  // The input is parsed just as it was read, and any terms that parse are settled, unchanged.
  claim before terms.parse(bytes) { io.Reader.read_all returned bytes }
  claim before cap_table.settle(given) { terms.parse returned given }
  claim after io.Reader.read_all(_, _) returned _ { terms.parse called }
  claim after terms.parse(_) returned _ { cap_table.settle called }

  // What's written is the help or the CSV if that was asked for, and otherwise the report. A CSV or
  // a report is that of the terms that were read, as they were settled.
  claim before io.write_stdout(written) {
    (any cli.read<Options> failed stop {
      stop.reason is :help and written == help_text(stop).bytes
    })
      or any cli.read<Options> returned asked {
        if asked.csv {
          any spreadsheet.holdings_csv(listed, total) returned text {
            written == text.bytes and any cap_table.settle(given) returned answer {
              terms.parse returned given
                and listed == holdings.list(given, answer)
                and total == answer.total
            }
          }
        } else {
          any report.solved(given, answer) returned text {
            written == text.bytes
              and terms.parse returned given
              and cap_table.settle(given) returned answer
          }
        }
      }
  }

  // Nobody is handed a CSV without its round's warnings.
  claim after spreadsheet.holdings_csv(listed, _) returned _ {
    warn_on_stderr(listed) called or io.write_stdout failed _
  }

  // Nothing goes to standard output in any other way, so lost output always exits with 3. The
  // library's two calls would only print the help, and neither is allowed to.
  claim io.write_stdout.calls.size <= 1
  claim if io.write_stdout failed _ { result == 3 }
  claim never uses Stdout except [io.write_stdout, cli.read, cli.report]
  claim never uses Console except [io.write_stdout, cli.read, cli.report]
  claim before cli.read<Options>(prints_help: prints_help) { not prints_help }
  claim before cli.report(stop) { stop.reason is not :help }

  // A script can tell from the exit code whether the terms were unreadable, the round was refused,
  // or its report or CSV was written.
  claim if io.Reader.read_all failed _ or terms.parse failed _ { result == 2 }
  claim if cap_table.settle failed _ { result == 1 and io.write_stdout never called }
  claim if cap_table.settle returned _ {
    result == if io.write_stdout returned _ { 0 } else { 3 }
  }

  request = read_request() catch e { return cli.report(e) }
  carry_out(request) catch e {
    return io.report(e.problem.exit_code, "round: {system.unquoted_line(e.message)}")
  }

  0
}

fn read_request() -> Request {
  options = cli.read<Options>("round", prints_help: false) catch e {
    if e.reason is :help { return :help(help_text(e)) }
    fail e
  }

  :solve(options)
}

fn help_text(stop: cli.Error) -> Text { stop.help.map(line => "{line}\n").join("") }

fn carry_out(request: Request) {
  match request {
    :help(text) => write(text)
    :solve(options) => solve(options)
  }
}

fn solve(options: Options) {
  round = read_terms(options.file)
  settled = cap_table.settle(round) catch e {
    fail Complaint { problem: :refused, message: report.refusal(round, e.split) }
  }

  if options.csv {
    rows = holdings.list(round, settled)
    write(spreadsheet.holdings_csv(rows, settled.total))
    warn_on_stderr(rows)
  } else {
    write(report.solved(round, settled))
  }
}

fn read_terms(file: cli.FileOrDash?) -> Terms {
  source = io.reader_or_stdin(file?.path()).read_all() catch e {
    fail Complaint { problem: :bad_input, message: "{e}" }
  }

  terms.parse(source) catch e {
    fail Complaint { problem: :bad_input, message: describe_mistake(e, source) }
  }
}

// Some editors begin a file with this, but don't count it as a column.
const byte_order_mark = "\u{feff}"

// People write the terms by hand, so a syntax error is given by its line and not by its byte.
fn describe_mistake(mistake: json.Error, source: [u8]) -> Text {
  if mistake.cause is :not_json and mistake.offset is some(offset) and source.utf8() is some(text) {
    preceding = text.first_bytes(offset).trim_prefix(byte_order_mark)
    place = scan.position(preceding, preceding.size)
    return "line {place.line}, column {place.column}: the terms aren't valid JSON"
  }

  "{mistake}"
}

fn write(output: Str) {
  io.write_stdout(output) catch e {
    fail Complaint { problem: :lost_output, message: "the output is incomplete: {e}" }
  }
}

// The CSV has standard output to itself, but a buyer's loss still mustn't go unmentioned.
fn warn_on_stderr(rows: [Holding]) {
  claim io.print_error.calls.size == if rounding.buyers_to_warn_of(rows).is_empty() { 0 } else { 1 }
  claim before io.print_error(printed) {
    printed == report.warnings(rounding.buyers_to_warn_of(rows)).trim_suffix("\n")
  }

  warned_of = rounding.buyers_to_warn_of(rows)
  if not warned_of.is_empty() { io.print_error(report.warnings(warned_of).trim_suffix("\n")) }
}
