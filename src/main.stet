// Compares two XML exports as trees. Like diff, it exits with 0 if they're the same, with 1 if they
// differ, and with 2 if there's trouble.
import cli

import io
import system
import ./comparison { Comparison }
import ./document { Document }
import ./parser { Malformed }
import ./report { report }

// Compares two XML exports as trees, and reports a move as a move.
type Command = diff(Diff)  // print what was removed, added, edited and moved

data Diff { before: cli.File, after: cli.File }

Command is cli.Cli
Diff is cli.Cli { before as "OLD", after as "NEW" }

type Trouble { message: LogLine }

fn read_document(file: cli.File) -> Document {
  document.load(io.read(file.path())) catch Malformed(e) {
    fail Trouble { message: "{file}: {system.unquoted_line(e.message)}" }
  }
}

fn run_diff(options: Diff) -> u8 {
  comparison = Comparison(read_document(options.before), read_document(options.after))
  io.write_stdout(report(comparison))
  if comparison.changes.is_empty() { 0 } else { 1 }
}

fn main() -> u8 {
  command = cli.read<Command>("xml-changes") catch e { return cli.report(e) }
  match command {
    :diff(options) => run_diff(options)
  } catch e {
    match e {
      Trouble(trouble) => io.report(2, "xml-changes: {trouble.message}")
      io.Error(reason) => io.report(2, "xml-changes: {reason}")
    }
  }
}
