// shipmirror: copies the most valuable bundles to a ship, within each night's allowance.
import cli
import error
import io
import system
import time { Date }
import zone
import ./amount
import ./catalog
import ./clearing
import ./complaints { warn }
import ./library
import ./night { Night }
import ./plan
import ./records
import ./report
import ./ship { Ship }
import ./shore { Shore }
import ./size_limit
import ./state
import ./store
import ./survey
import ./transfer { Transfer }

// Copies the most valuable bundles from shore to ship, within each night's allowance.
type Command =
  | index(shore: cli.File)  // record the checksums of the catalog's files (run this ashore)
  | plan(shore: cli.File, ship: cli.File, Options)  // show what will arrive and what will miss out
  | run(shore: cli.File, ship: cli.File, Options)  // show the plan, and copy tonight's portion
  | clear(shore: cli.File, ship: cli.File, Options)  // delete the files the ship has finished with

data Options {
  night: Date?,  // act as on the night that begins on this date, and use that night's allowance
}

Command is cli.Cli
Options is cli.Cli { night as "--night DATE" }

// Only these read any file's bytes. The first four are given the shore, and the next seven the
// ship.
claim never uses Fs.read except [
  shore.write_index,
  shore.read_catalog,
  shore.read_index,
  shore.ShoreFile.read,
  state.read,
  records.read,
  store.has_whole,
  store.finish,
  library.holds_exactly,
  library.add_to_draft,
  library.checksums_in,
  system.time_zone,
]

claim never uses Disk.copy_range except [library.add_to_draft]

// There's one way for bytes to cross the link, and one for a bundle to reach the passengers.
claim never uses shore.ShoreFile.read except [transfer.copy_piece]
claim never uses transfer.copy_piece except [Transfer.copy_file]
claim never uses Transfer.copy_file except [Transfer.follow]
claim never uses shore.write_index except [index]
claim never uses library.reveal_draft except [library.put_up]
claim never uses library.put_up except [library.show_whole]
claim never uses io.Folder.swap except [library.reveal_draft]
claim never uses io.Folder.rename except [library.reveal_draft, library.discard, store.finish]
claim never uses store.write_piece except [Ship.receive]
claim never uses store.finish except [Ship.receive]

// A run clears nothing by itself.
claim never uses store.delete except [clearing.clear]
claim never uses clearing.clear except [clear]

// Each charge is to tonight, and keeps it within the allowance in the catalog that was read.
claim before Ship.charge(vessel, charged, size, _) {
  last Night.new returned tonight
    and charged == tonight.date
    and last catalog.parse returned listed
    and vessel.state.ledger.spent_on(charged) + size <= listed.allowances.on(charged)
}

const exit_trouble: u8 = 1
const exit_bad_input: u8 = 2

fn main() -> u8 {
  command = cli.read<Command>("shipmirror") catch e { return cli.report(e) }
  dispatch(command) catch failure {
    match failure {
      catalog.Invalid(e) => complain(exit_bad_input, e.message)
      io.Error(e) => complain(exit_trouble, e.unquoted())
      error.Error(e) => complain(exit_trouble, "{e}")
      zone.UnknownZone(e) => complain(exit_bad_input, "{e}")
    }
  }
}

fn dispatch(command: Command) -> u8 {
  match command {
    :index(folder) => index(folder.path())
    :plan(from, to, options) => preview(from.path(), to.path(), options)
    :run(from, to, options) => run_or_check_library(from.path(), to.path(), options)
    :clear(from, to, options) => clear(from.path(), to.path(), options)
  }
}

fn index(folder: Path) -> u8 {
  summary = shore.write_index(folder)
  Console.print("Indexed {summary.file_count.with_noun("file", "files")}.")
  for e in summary.left_out { warn("not indexed: {e.unquoted()}") }
  if summary.left_out.is_empty() { 0 } else { exit_trouble }
}

fn preview(from: Path, to: Path, options: Options) -> u8 {
  // A preview changes no file, and copies nothing.
  claim never uses files except [files.read, io.Folder.lock]
  claim never uses transfer.copy_piece

  vessel = Ship.open_to_read(to, options.night)
  situation = survey.look(Shore.open(from), vessel, Night.new(options.night).date)
  io.write_stdout(report.preview(situation, plan.make(situation)))
  0
}

// Whatever stops a run, such as the link being down, passengers mustn't be left a broken bundle.
fn run_or_check_library(from: Path, to: Path, options: Options) -> u8 {
  claim before Ship.open_to_edit(path, _) { path == to }

  run(from, to, options) catch failure {
    // If the ship's own folder is the trouble, the run's failure already says so.
    {
      var vessel = Ship.open_to_edit(to, options.night)
      library.check_without_catalog(edit vessel)
    } catch _ {}

    fail failure
  }
}

fn run(from: Path, to: Path, options: Options) -> u8 {
  // Indexing reads every file uncharged, so it's only done ashore.
  claim never uses shore.write_index

  // The shore's folder isn't taken for the ship's, whose files are free to read.
  claim before Ship.open_to_edit(path, _) { path == to }
  claim before Shore.open(path) { path == from }

  // The ship comes first, since the night and the catalog may change while we wait for its lock.
  var vessel = Ship.open_to_edit(to, options.night)
  source = Shore.open(from)
  this_night = Night.new(options.night)
  tonight = this_night.date
  allowance = source.catalog.allowances.on(tonight)
  spent_before = vessel.state.ledger.spent_on(tonight)

  size_limit.retry_refused(edit vessel)
  situation = survey.look(source, vessel, tonight)
  planned = plan.make(situation)
  io.write_stdout(report.preview(situation, planned) + "\n")
  var copying = Transfer.new(source, vessel, this_night, situation)
  copying.run(planned)

  ledger = copying.vessel.state.ledger
  used = amount.show(ledger.spent_on(tonight) - spent_before)
  left = amount.show(ledger.left_on(tonight, allowance))
  Console.print("Used {used} of tonight's allowance, and {left} is left.")
  if copying.had_trouble { exit_trouble } else { 0 }
}

fn clear(from: Path, to: Path, options: Options) -> u8 {
  // Clearing copies nothing, and uses no allowance.
  claim never uses shore.ShoreFile.read
  claim never uses shore.write_index
  claim never uses Ship.charge
  claim before Ship.save_state(saved) {
    last state.read returned found and identical(saved.state.ledger, found.state.ledger)
  }

  // It changes the disk only through these three, whose own claims keep them within .mirror/.
  claim never uses files except [
    files.read,
    io.Folder.open_to_edit,
    io.Folder.lock,
    io.Folder.sync,
    store.delete,
    Ship.save_state,
    library.delete_leftover,
  ]

  // It deletes nothing until it has the ship to itself, and has read the catalog and the index.
  claim before clearing.clear(_, _, tonight) {
    Ship.open_to_edit(to, _) returned _
      and Shore.open(from) returned _
      and last Night.new returned found
      and tonight == found.date
  }

  // The ship comes first, as it does for a run.
  var vessel = Ship.open_to_edit(to, options.night)
  cleared = clearing.clear(Shore.open(from), edit vessel, Night.new(options.night).date)
  Console.print(cleared.line())
  if cleared.had_trouble { exit_trouble } else { 0 }
}

fn complain(exit_code: u8, message: Str) -> u8 {
  warn(message)
  exit_code
}
