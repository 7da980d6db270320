// These tests run the real main on a simulated machine.
import server/scenarios { CommandResult, read_file, remove_file, run_command, write_file }

// A bundle's entry in the catalog. Its dates are in January 2027.
fn entry(name: Str, value: Int, until: Int, files: [Str], more: Str = "") -> Text {
  paths = files.map(path => "\"{path}\"").join(", ")
  dates = "\"until\": \"2027-01-{until.zero_pad(2)}\"{more}"
  "\{\"name\": \"{name}\", \"value\": {value}, \"files\": [{paths}], {dates}}"
}

fn write_catalog(allowance: Int, entries: [Text], more: Str = "") {
  bundles = entries.join(", ")
  write_file("shore/catalog.json", "\{\"allowance\": {allowance}, \"bundles\": [{bundles}]{more}}")
}

// Runs a scene on a machine that has an empty ship, and these files ashore.
fn with_shore(files: [(Text, Text)], scene: fn()) {
  scenarios.run(main, autostart: false, files: [("ship/keep", "")], () => {
    for (path, text) in files { write_file("shore/{path}", text) }
    scene()
  })
}

test "the index has each listed file's checksum, once" with scenarios {
  with_shore([("a", "abc"), ("unlisted", "x")], () => {
    write_catalog(10, [entry("one", 1, 9, ["a"]), entry("two", 1, 9, ["a"])])
    expect run_command("index shore") == CommandResult { stdout: "Indexed 1 file.\n" }
    expect read_file("shore/index.json") is some(saved)
      and saved.contains("ba7816bf8f01cfea414140de5dae2223b00361a396177a9cb410ff61f20015ad")
  })
}

test "a missing file is reported, and the others are indexed" with scenarios {
  with_shore([("b", "abc")], () => {
    write_catalog(10, [entry("one", 1, 9, ["a", "b"])])
    expect run_command("index shore") == CommandResult {
      exit_code: 1,
      stdout: "Indexed 1 file.\n",
      stderr: "shipmirror: not indexed: shore/a: no such file or folder\n",
    }
  })
}

test "a bad catalog or command line is refused" with scenarios {
  with_shore([], () => {
    write_catalog(10, [entry("one", 1, 9, [])])
    expect run_command("index shore") == CommandResult {
      exit_code: 2,
      stderr: "shipmirror: shore/catalog.json: bundle one has no files\n",
    }

    remove_file("shore/catalog.json")
    expect run_command("index shore") == CommandResult {
      exit_code: 1,
      stderr: "shipmirror: shore/catalog.json: no such file or folder\n",
    }

    expect run_command("index").exit_code == 2
  })
}
