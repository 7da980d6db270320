// shipmirror: copies the most valuable bundles to a ship, within each night's allowance.
import cli
import io
import system
import ./catalog
import ./shore

// Copies the most valuable bundles from shore to ship, within each night's allowance.
type Command =
  | index(shore: cli.File)  // ashore: record the size and checksum of each file in the catalog

Command is cli.Cli

const exit_trouble: u8 = 1
const exit_bad_input: u8 = 2

fn main() -> u8 {
  command = cli.read<Command>("shipmirror") catch e { return cli.report(e) }
  run(command) catch failure {
    match failure {
      catalog.Invalid(e) => complain(exit_bad_input, e.message)
      io.Error(e) => complain(exit_trouble, e.unquoted())
    }
  }
}

fn run(command: Command) -> u8 {
  match command {
    :index(folder) => index(folder.path())
  }
}

fn index(folder: Path) -> u8 {
  summary = shore.write_index(folder)
  Console.print("Indexed {summary.file_count.with_noun("file", "files")}.")
  for e in summary.left_out { warn("not indexed: {e.unquoted()}") }
  if summary.left_out.is_empty() { 0 } else { exit_trouble }
}

fn warn(message: Str) { Log.line("shipmirror: {system.unquoted_line(message)}") }

fn complain(exit_code: u8, message: Str) -> u8 {
  warn(message)
  exit_code
}
