// migcheck MIGRATIONS... --from NAME [--rows FILE] [--blocking FILE] [--large N] [--explain FILE]
import cli
import io
import system
import ./explanations
import ./migrations { BadInput, statements_of }
import ./policy { Policy, RowCount }
import ./report
import ./review
import ./sign_offs

// Flags migration steps that would lose data, block a large table or break running code.
data Options {
  migrations: Operands,  // every migration so far: .sql files in order, or folders of them
  first: Text,  // the release's first migration; those before it are already deployed
  rows: cli.File?,  // row counts, as CSV with the header table,rows
  blocking: cli.File?,  // which operations block, as CSV with the header operation,blocks_writes
  large: RowCount = policy.default_large,  // how many rows make a table large
  // what deployed, unchecked statements did, as CSV with the header file,line,sql
  explain: cli.File?,
}

type Operands = List<cli.File> where it.size > 0

Options is cli.Cli { migrations as "MIGRATIONS", first as "--from NAME" }

fn main() -> u8 {
  // Unless it only printed its help, it exits with 0 only for a release that passed.
  claim if result == 0 and run called { run returned true }

  options = cli.read<Options>("migcheck") catch e { return cli.report(e) }
  passes = run(options) catch e {
    message = match e {
      BadInput(bad) => bad.problem
      io.Error(reason) => "{reason.unquoted()}"
    }

    return io.report(2, "migcheck: {system.unquoted_line(message)}")
  }

  if passes { 0 } else { 1 }
}

// Prints the report, and returns whether all of the release is safe or accepted.
fn run(options: Options) -> Bool {
  claim if succeeds {
    any review.check_release returned outcome { result == outcome.passes() }
  }

  rules = read_policy(options)
  all = migrations.load(options.migrations)
  (deployed, release) = migrations.divide(all, options.first)
  signed = sign_offs.read(release)
  history = if options.explain is some(file) {
    text = io.read_text(file.path())
    explanations.apply(text, all, deployed.size, rules) catch e { fail bad_file(file, "{e}") }
  } else {
    statements_of(deployed)
  }

  outcome = review.check_release(history, statements_of(release), rules, signed)
  io.write_stdout(report.render(outcome, rules))
  outcome.passes()
}

fn read_policy(options: Options) -> Policy {
  var rules = Policy { large: options.large }
  if options.rows is some(file) {
    text = io.read_text(file.path())
    rules.rows = policy.parse_row_counts(text) catch e { fail bad_file(file, "{e}") }
  }

  if options.blocking is some(file) {
    text = io.read_text(file.path())
    rules.blocking = policy.parse_blocking(text) catch e { fail bad_file(file, "{e}") }
  }

  rules
}

fn bad_file(file: cli.File, problem: Str) -> BadInput {
  BadInput { problem: "{file.text()}: {problem}" }
}
