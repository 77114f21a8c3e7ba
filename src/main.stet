// Compares two XML exports as trees. Like diff, it exits with 0 if they're the same, with 1 if they
// differ, and with 2 if there's trouble.
import cli

import io
import scan
import system
import ./change_file
import ./changes { Change, replay }
import ./comparison { Comparison, leads_to }
import ./coverage { Refusal }
import ./document { Document }
import ./key_syntax { parse_ignore, parse_key }
import ./outcome { Outcome }
import ./parser { Malformed }
import ./report { diff_report, report }

// Compares two XML exports as trees, and reports a move as a move.
type Command =
  | diff(Diff)      // print what was removed, added, edited and moved
  | replay(Replay)  // check that a change list turns OLD into NEW

data Diff {
  before: cli.File,
  after: cli.File,
  changes: cli.File?,   // also write the change list to FILE
  keys: List<Text>,     // know records by KEY, as in 'prices/p by @sku + @cur'
  ignores: List<Text>,  // leave FIELD out of the report, as in 'c/exported' or 'export/@at'
}

data Replay { before: cli.File, changes: cli.File, after: cli.File }

Command is cli.Cli

Diff is cli.Cli {
  before as "OLD",
  after as "NEW",
  changes as "--changes FILE",
  keys as "--key KEY",
  ignores as "--ignore FIELD"
}

Replay is cli.Cli { before as "OLD", changes as "CHANGES", after as "NEW" }

// Neither export on the command line is ever overwritten, and no file is changed in any other way.
claim before io.save(saved, _) {
  any cli.read<Command>(_, _, _, _, _) returned command {
    command is :diff(options)
      and options.changes is some(target)
      and saved == target.path()
      and io.is_same_file(saved, options.before.path()) returned false
      and io.is_same_file(saved, options.after.path()) returned false
  }
}

// Only the files on the command line are read.
claim before io.read(path, _) {
  any cli.read<Command>(_, _, _, _, _) returned command { is_input(command, path) }
}

claim never uses files except [io.read, io.is_same_file, io.save]
claim never uses programs

spec fn is_input(command: Command, path: Path) -> Bool {
  match command {
    :diff(options) => path == options.before.path() or path == options.after.path()
    :replay(options) => path == options.before.path()
      or path == options.changes.path()
      or path == options.after.path()
  }
}

type Trouble { message: LogLine }

// The document still has its indentation.
fn read_document(file: cli.File) -> Document {
  claim if succeeds {
    any io.read(path, _) returned bytes {
      any document.load_indented(xml) returned tree {
        path == file.path() and xml == bytes and identical(tree, result)
      }
    }
  }

  document.load_indented(io.read(file.path())) catch Malformed(e) {
    fail Trouble { message: "{file}: {system.unquoted_line(e.message)}" }
  }
}

fn read_changes(file: cli.File) -> List<Change> {
  change_file.decode(io.read(file.path())) catch change_file.Damaged(e) {
    fail Trouble { message: "{file}: line {e.line} isn't a change: {e.reason}" }
  }
}

fn option_trouble(option: LogLine, written: Str, problem: LogLine) -> Trouble {
  Trouble { message: "{option} '{system.unquoted_line(written)}': {problem}" }
}

fn malformed(option: LogLine, written: Str, fault: scan.ParseError) -> Trouble {
  option_trouble(option, written, "column {fault.column}: {system.unquoted_line(fault.message)}")
}

fn refused(refusal: Refusal, options: Diff) -> Trouble {
  reason = system.unquoted_line(refusal.reason)
  option_trouble("--key", refusal.key, match refusal.export {
    some(:before) => "{options.before}: {reason}"
    some(:after) => "{options.after}: {reason}"
    none => reason
  })
}

fn save_changes(target: Path, list: [Change], old_export: Path, new_export: Path) {
  claim before io.save(saved, _) {
    io.is_same_file(saved, old_export) returned false
      and io.is_same_file(saved, new_export) returned false
  }

  if io.is_same_file(target, old_export) or io.is_same_file(target, new_export) {
    fail Trouble { message: "--changes names one of the documents" }
  }

  io.save(target, change_file.encode(list))
}

fn run_diff(options: Diff) -> u8 {
  // A key that's refused leaves no report and no change list.
  claim before io.write_stdout(_) { Comparison.with_keys returned _ }
  claim before io.save(_, _) { Comparison.with_keys returned _ }
  claim if succeeds {
    any read_document(old_file) returned was {
      any read_document(new_file) returned now {
        (old_file, new_file) == (options.before, options.after)
          and result == if was.unindented() == now.unindented() { 0 } else { 1 }
      }
    }
  }

  keys = options.keys.map(it => parse_key(it) catch e { fail malformed("--key", it, e) })
  ignores =
    options.ignores.map(it => parse_ignore(it) catch e { fail malformed("--ignore", it, e) })
  before = read_document(options.before)
  after = read_document(options.after)
  outcome = Outcome(before, after, keys, ignores) catch e { fail refused(e, options) }
  if options.changes is some(file) {
    save_changes(file.path(), outcome.changes(), options.before.path(), options.after.path())
  }

  io.write_stdout(diff_report(outcome))
  if outcome.changes().is_empty() { 0 } else { 1 }
}

fn run_replay(options: Replay) -> u8 {
  claim if succeeds {
    any read_document(old_file) returned was {
      any read_changes(list_file) returned list {
        any read_document(new_file) returned now {
          (old_file, list_file, new_file) == (options.before, options.changes, options.after)
            and result == if leads_to(was.unindented(), list, now.unindented()) { 0 } else { 1 }
        }
      }
    }
  }

  before = read_document(options.before).unindented()
  list = read_changes(options.changes)
  after = read_document(options.after).unindented()
  replayed = replay(before, list) catch misfit {
    io.write_stdout(
      "the changes don't fit OLD: element {misfit.element} {misfit.problem.message}\n"
    )
    return 1
  }

  if replayed == after {
    io.write_stdout("the changes turn OLD into NEW\n")
    return 0
  }

  io.write_stdout(
    "the changes don't turn OLD into NEW. What remains:\n" + report(Comparison(replayed, after))
  )
  1
}

fn main() -> u8 {
  claim if result == 0 and cli.read<Command> never failed {
    any cli.read<Command>(_, _, _, _, _) returned command {
      match command {
        :diff(options) => run_diff(options) returned 0
        :replay(options) => run_replay(options) returned 0
      }
    }
  }

  command = cli.read<Command>("xml-changes") catch e { return cli.report(e) }
  match command {
    :diff(options) => run_diff(options)
    :replay(options) => run_replay(options)
  } catch e {
    match e {
      Trouble(trouble) => io.report(2, "xml-changes: {trouble.message}")
      io.Error(reason) => io.report(2, "xml-changes: {reason}")
    }
  }
}
