// Runs the real main on a simulated machine, and meters what it reads ashore.
import tasks
import time
import server/scenarios { CommandResult, main_host, move_clock, run_command, write_file }
import /src/helpers { january }
import /src/link { Meter }
import /src/main { metered_main }
import ./aboard { on_show }

// Runs a scene on a machine that has an empty ship, and these files ashore.
pub fn with_shore(files: [(Text, Text)], scene: fn()) {
  scenarios.run(metered_main, autostart: false, files: [("ship/keep", "")], () => {
    for (path, text) in files { write_file("shore/{path}", text) }
    scene()
  })
}

pub fn index_shore() { expect run_command("index shore").exit_code == 0 }

pub fn on_night(day: Int, command: Str) -> CommandResult {
  run_command("{command} shore ship --night {january(day)}")
}

pub fn sail(first_night: Int, end: Int) {
  for day in first_night..end { _ = on_night(day, "run") }
}

pub fn run_and_look(day: Int) -> List<Text> {
  expect on_night(day, "run").exit_code == 0
  on_show()
}

pub fn run_three_at_once(day: Int) {
  results = simulate(only: [], () => tasks.map_index(3, _ => on_night(day, "run")))
  expect results.all(result => result.exit_code == 0)
}

// The work's result, and the bytes of the shore's files that are read while it goes on.
pub fn metered<T>(work: fn() -> T) -> (T, Int) {
  before = Meter.total()
  result = work()
  (result, Meter.total() - before)
}

pub fn read_ashore(work: fn()) -> Int { metered(work).1 }

pub fn set_clock(time_text: Str) {
  target = time.parse(time_text) else panic("that's a time")
  move_clock(target - main_host().run_function(() => Clock.now()))
}

pub const record_was_lost =
  "shipmirror: the ship's record was lost, so copying waits for the next night\n"

pub fn keeping_line(path: Str) -> Text {
  "shipmirror: keeping the files that could be {path}, until that's in the index"
}

pub fn expect_cleared(day: Int, line: Str) {
  shown = on_show()
  expect read_ashore(() => expect on_night(day, "clear") == CommandResult { stdout: "{line}\n" })
    == 0
  expect on_show() == shown
}

pub fn expect_spared(day: Int, path: Str, line: Str = "Nothing to clear.") {
  expect on_night(day, "clear")
    == CommandResult { stdout: "{line}\n", stderr: keeping_line(path) + "\n" }
}
