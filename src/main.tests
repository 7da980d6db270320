// Tests of the command line. Those of each rule are in scenes/, by subject, and they too run the
// real main on a simulated machine.
import server/scenarios { CommandResult, remove_file, run_command }
import ./link { Meter, Tally, Tap }
import ./scenes/helpers/aboard { names_in }
import ./scenes/helpers/catalogs { entry, write_catalog }
import ./scenes/helpers/commands { with_shore }

with Meter = Tally.new()

pub fn metered_main() -> u8 {
  with Fs = Tap {}, Disk = Tap {} { main() }
}

test "a bad catalog or command line is refused" with scenarios {
  with_shore([], () => {
    write_catalog(10, [entry("one", 1, 9, [])])
    expect run_command("index shore") == CommandResult {
      exit_code: 2,
      stderr: "shipmirror: shore/catalog.json: bundle one has no files\n",
    }

    remove_file("shore/catalog.json")
    expect run_command("index shore") == CommandResult {
      exit_code: 1,
      stderr: "shipmirror: shore/catalog.json: no such file or folder\n",
    }

    expect run_command("index").exit_code == 2
  })
}

test "a run with its folders swapped leaves nothing ashore" with scenarios {
  with_shore([("a", "a")], () => {
    expect run_command("run ship shore").exit_code == 1
    expect names_in("shore") == ["a"]
  })
}

test "a ship's folder has to exist" with scenarios {
  with_shore([], () => {
    expect run_command("run shore sihp")
      == CommandResult { exit_code: 1, stderr: "shipmirror: sihp: no such file or folder\n" }
  })
}
