// What `clear` deletes and keeps. unindexed_paths.tests has what it keeps for a path that the index
// lacks.
import server/scenarios {
  CommandResult, check_concurrent, main_host, read_file, remove_file, run_command, write_file,
}
import /src/link { Meter, Tally }
import ./helpers/aboard { checksum, copied, files_below, names_in, on_show, state_file }
import ./helpers/catalogs { daily, entry, starting, write_catalog, write_dailies }
import ./helpers/commands {
  expect_cleared, index_shore, metered, on_night, read_ashore, run_and_look, set_clock, with_shore,
}
import ./helpers/harm { Obstacle, chmod, obstruct, remove_tree, scribble_on }
import ./helpers/setups { Hitch, with_bundle_on_show, with_files_to_clear }

with Meter = Tally.new()

test "what has expired, left the catalog or been replaced is cleared once it's off show"
    with scenarios {
  files: List<(Text, Text)> = [
    ("menu.pdf", "menu ".repeat(4)),
    ("quiz/screen.txt", "quiz ".repeat(3)),
    ("quiz/print.txt", "quiz ".repeat(3)),
    ("guide.pdf", "lisbon ".repeat(4) + "li"),
    ("film.mp4", "film ".repeat(40)),
  ]
  with_shore(files, () => {
    ports = `, "ports": {"Lisbon": "2027-01-12"}`
    entries: List<Text> = [
      entry("menu", 10, 8, ["menu.pdf"]),
      entry("quiz", 5, 8, ["quiz/screen.txt", "quiz/print.txt"]),
      `{"name": "lisbon-guide", "value": 80, "port": "Lisbon", "files": ["guide.pdf"]}`,
    ]
    write_catalog(100, entries + [entry("film", 45, 14, ["film.mp4"])], ports)
    expect run_command("index shore") == CommandResult { stdout: "Indexed 5 files.\n" }
    expect on_night(7, "run") == CommandResult {
      stdout: """
        Night of 2027-01-07: 100 B allowed, 0 B used so far.

        Night       Allowance  To copy
        2027-01-07      100 B    100 B
        2027-01-08      100 B    100 B
        2027-01-09      100 B     65 B

        Will arrive   Value  To copy  On the night of  Needed for
        menu             10     20 B  2027-01-07       2027-01-08
        quiz              5     15 B  2027-01-07       2027-01-08
        lisbon-guide     80     30 B  2027-01-07       Lisbon on 2027-01-12
        film             45    200 B  2027-01-09       2027-01-14

        Now in the library: menu
        Now in the library: quiz
        Now in the library: lisbon-guide
        Used 100 B of tonight's allowance, and 0 B is left.

        """,
    }

    new_guide = "lisboa ".repeat(5) + "lisbo"
    write_file("shore/guide.pdf", new_guide)
    write_catalog(100, entries, ports)
    expect run_command("index shore") == CommandResult { stdout: "Indexed 4 files.\n" }
    expect_cleared(9, "Cleared 1 file, 35 B.")
    expect on_night(9, "run") == CommandResult {
      stdout: """
        Night of 2027-01-09: 100 B allowed, 0 B used so far.

        Night       Allowance  To copy
        2027-01-09      100 B     40 B

        Will arrive   Value  To copy  On the night of  Needed for
        lisbon-guide     80     40 B  2027-01-09       Lisbon on 2027-01-12

        Taken out of the library: menu
        Taken out of the library: quiz
        Now in the library: lisbon-guide
        Used 40 B of tonight's allowance, and 60 B is left.

        """,
    }

    write_file("shore/catalog.json", `{"allowance": 100, "bundles": [`)
    refused = on_night(9, "clear")
    expect refused.exit_code == 2 and refused.stdout == ""
    expect refused.stderr.contains("catalog.json")

    write_catalog(100, entries, ports)
    expect_cleared(9, "Cleared 3 files, 65 B.")
    expect_cleared(9, "Nothing to clear.")
    expect copied() == [new_guide]
  })
}

test "clearing a new ship leaves nothing on it" with scenarios {
  with_shore([], () => {
    write_catalog(4, [])
    index_shore()
    expect_cleared(7, "Nothing to clear.")
    expect names_in("ship") == ["keep"]
  })
}

test "a begun bundle keeps its files through its last useful day, though it gets no allowance"
    with scenarios {
  with_shore([("a", "aa"), ("b", "0123456789")], () => {
    write_catalog(4, [entry("one", 1, 12, ["a", "b"])])
    index_shore()
    _ = run_and_look(7)
    match each("too large", "too late", "changed", "missing", "name taken") {
      "too large" => write_catalog(1, [entry("one", 1, 12, ["a", "b"])])
      "too late" => write_catalog(
        4,
        [entry("one", 1, 12, ["a", "b"], `, "port": "Lisbon"`)],
        `, "ports": {"Lisbon": "2027-01-08"}`,
      )
      "changed" => write_file("shore/a", "newer")
      "missing" => remove_file("shore/b")
      else => write_file("ship/library/one/note", "mine")
    }

    for day in [8, 12] { expect_cleared(day, "Nothing to clear.") }
    expect_cleared(13, "Cleared 2 files, 4 B.")
    expect copied().is_empty()
  })
}

test "a file stays for a bundle that was copied ahead, or for an issue that's days away"
    with scenarios {
  with_shore([("font", "ff"), ("map", "mmm"), ("news", "n")], () => {
    write_dailies(10, dailies: [daily("times", 3, 15, 15, 4, ["font"])], entries: [
      entry("paper", 1, 8, ["font", "map", "news"]),
      entry("guide", 1, 20, ["map"], starting(18)),
    ])
    index_shore()
    _ = run_and_look(7)
    expect run_and_look(9).is_empty()
    expect_cleared(9, "Cleared 1 file, 1 B.")
    expect copied() == ["ff", "mmm"]
  })
}

test "by the ship's clock, a bundle's files stay until six after its last useful day"
    with scenarios {
  with_shore([("a", "0123456789")], () => {
    write_catalog(4, [entry("one", 1, 10, ["a"])])
    index_shore()
    _ = run_and_look(7)
    set_clock("2027-01-11T05:59:00+09:00")
    expect run_command("TZ=JST-9 clear shore ship").stdout == "Nothing to clear.\n"
    set_clock("2027-01-11T06:01:00+09:00")
    expect run_command("TZ=JST-9 clear shore ship").stdout == "Cleared 1 file, 4 B.\n"
  })
}

test "a file that's there whole and in part counts once, and a stranger's is left" with scenarios {
  with_files_to_clear(() => {
    write_file("ship/.mirror/parts/{checksum("bb")}", each("b", "bb"))
    write_file("ship/.mirror/files/note", "mine")
    expect_cleared(9, "Cleared 3 files, 5 B.")
    expect copied() == ["ccc", "mine"]
  })
}

test "a cleared file that's listed anew is copied from its start, and with no head start in value"
    with scenarios {
  with_shore([("a", "01234567"), ("b", "bbbbbbbb")], () => {
    write_catalog(4, [entry("one", 10, 20, ["a"])])
    index_shore()
    _ = run_and_look(7)
    write_catalog(4, [])
    expect_cleared(7, "Cleared 1 file, 4 B.")
    expect read_file(state_file) is some(saved) and not saved.contains(checksum("01234567"))

    write_catalog(8, [entry("one", 10, 20, ["a"]), entry("two", 15, 20, ["b"])])
    index_shore()
    expect read_ashore(() => expect run_and_look(8) == ["two/b=bbbbbbbb"]) == 8
    expect read_ashore(() => expect run_and_look(9).has("one/a=01234567")) == 8
  })
}

test "an old edition on show can still be mended after clearing" with scenarios {
  with_bundle_on_show(each(Hitch.all), () => {
    expect_cleared(7, "Nothing to clear.")
    remove_tree("ship/library/one/a")
    _ = on_night(7, "run")
    expect on_show() == ["one/a=aa", "one/b=bb"]
  })
}

test "an edition on show keeps its files though it isn't on record" with scenarios {
  with_bundle_on_show(Hitch.new_edition, () => {
    match each("lost", "damaged", "out of reach") {
      "lost" => remove_tree("ship/.mirror/editions")
      "damaged" => scribble_on("ship/.mirror/editions/one")
      else => {
        obstruct("ship/.mirror/editions/one", :folder)
        write_file("ship/.mirror/editions/one/inner/note", "mine")
      }
    }

    expect_cleared(7, "Nothing to clear.")
    expect run_and_look(7).is_empty()
    expect_cleared(7, "Cleared 1 file, 2 B.")
    expect copied() == ["bb"]
  })
}

test "a folder on show that has no record, and is of no use, doesn't stop the clearing"
    with scenarios {
  with_files_to_clear(() => {
    remove_tree("ship/.mirror/editions")
    write_file("ship/library/two/d/note", "mine")
    path: Path = each("ship/library/two", "ship/library/two/c", "ship/library/two/d")
    if each(none, some(Obstacle.no_access), some(Obstacle.link)) is some(obstacle) {
      obstruct(path, obstacle)
    } else {
      remove_tree(path)
    }

    expect on_night(9, "clear") == CommandResult { stdout: "Cleared 3 files, 5 B.\n" }
  })
}

test "where a preview would refuse to start, clearing does the same and changes nothing"
    with scenarios {
  with_files_to_clear(() => {
    remove_tree("ship/library/two/c")  // A run would put this right, even with no shore.
    var command = "clear shore ship --night 2027-01-09"
    match each(0..8) {
      0 => remove_tree("shore")
      1 => remove_file("shore/catalog.json")
      2 => write_catalog(8, [entry("one", 1, 9, [])])
      3 => remove_file("shore/index.json")
      4 => write_file("shore/index.json", "\{")
      5 => write_file(state_file, "\{")
      6 => command = "clear shore sihp"
      else => command = "TZ=Nowhere/Atlantis clear shore ship"
    }

    before = files_below("")
    result = run_command(command)
    expect result.exit_code != 0 and result == run_command(command.replace("clear", "plan"))
    expect files_below("") == before
  })
}

test "a file that can't be deleted is named and left out, and the rest are cleared" with scenarios {
  with_files_to_clear(() => {
    stuck: Path = "ship/.mirror/files/{checksum("a")}"
    obstruct(stuck, :folder)
    result = on_night(9, "clear")
    expect result.exit_code == 1 and result.stdout == "Cleared 2 files, 4 B.\n"
    expect result.stderr.starts_with("shipmirror: can't delete {stuck.display()}: ")
    expect result.stderr.lines().size == 1 and copied() == ["ccc"]
    expect on_night(9, "clear") == CommandResult { ..result, stdout: "Nothing to clear.\n" }
  })
}

test "each file in a read-only store is named, and is cleared once that's mended" with scenarios {
  with_files_to_clear(() => {
    obstruct("ship/.mirror/files", :read_only)
    result = on_night(9, "clear")
    expect result.exit_code == 1 and result.stdout == "Cleared 1 file, 2 B.\n"
    expect ["a", "bb"].all(text => result.stderr.contains(checksum(text)))

    chmod("ship/.mirror/files", 0o755)
    expect_cleared(9, "Cleared 2 files, 3 B.")
  })
}

// The contents of the files that are anywhere aboard, apart from the ship's own records.
fn anywhere_aboard() -> List<Text> {
  var files = files_below("")
  files.retain((path, text) => path != "keep" and not text.starts_with("\{") and text != "")
  Set.of(files.values()).keys().sorted()
}

test "a file isn't said to be cleared while a folder that can't be deleted holds it"
    with scenarios {
  with_shore([("d/a", "a"), ("b", "bb")], () => {
    write_catalog(4, [entry("one", 1, 8, ["d/a", "b"])])
    index_shore()
    _ = run_and_look(7)
    obstruct("ship/library/one/d", :read_only)
    _ = on_night(9, "run")

    result = on_night(9, "clear")
    expect result.exit_code == 1 and result.stdout == "Cleared 1 file, 2 B.\n"
    expect result.stderr.contains("discard/0/d") and result.stderr.contains(checksum("a"))
    expect anywhere_aboard() == ["a"]

    chmod("ship/.mirror/discard/0/d", 0o755)
    expect_cleared(9, "Cleared 1 file, 1 B.")
    expect anywhere_aboard().is_empty()
  })
}

// The night of the 7th has been spent on a file that has since left the catalog.
fn with_spent_night(scene: fn()) {
  with_shore([("a", "0123456789")], () => {
    write_catalog(4, [entry("one", 1, 20, ["a"])])
    index_shore()
    _ = run_and_look(7)
    write_catalog(4, [])
    scene()
    write_catalog(4, [entry("one", 1, 20, ["a"])])
    expect read_ashore(() => _ = on_night(7, "run")) == 0
    expect read_ashore(() => expect on_night(8, "run").exit_code == 0) == 4
  })
}

test "a full disk can be cleared" with scenarios {
  with_spent_night(() => {
    main_host().edit_disk(disk => disk.free_bytes = 0)
    result = on_night(7, "clear")
    expect result.stdout == "Cleared 1 file, 4 B.\n" and copied().is_empty()

    // Four bytes are too few for the state, so the next `clear` has to bring that up to date.
    expect result.exit_code == 1 and result.stderr.contains("state.json")
    main_host().edit_disk(disk => disk.free_bytes = 1_000_000)
    expect_cleared(7, "Nothing to clear.")
  })
}

test "whatever fails, clearing gives no new allowance, even if the ship's record is lost"
    with scenarios {
  set_time_limit(120s)
  with_spent_night(() => {
    if each(false, true) { remove_file(state_file) }
    _ = simulate(() => on_night(7, "clear"))
    expect on_night(7, "clear").exit_code == 0 and copied().is_empty()
  })
}

test "whatever fails as it clears, passengers see the same, and clearing again finishes the job"
    with scenarios {
  set_time_limit(120s)
  with_files_to_clear(() => {
    (result, first_read) = metered(() => simulate(() => on_night(9, "clear")))
    expect on_show() == ["two/c=ccc"] and copied().has("ccc")
    if result.exit_code == 0 { expect copied() == ["ccc"] }

    expect first_read + read_ashore(() => expect on_night(9, "clear").exit_code == 0) == 0
    expect on_show() == ["two/c=ccc"] and copied() == ["ccc"]
    expect on_night(9, "plan").stdout.contains("8 B allowed, 0 B used so far.")
  })
}

test "whatever a failed run leaves, no bundle is seen in part and cleared files are really gone"
    with scenarios {
  set_time_limit(120s)
  with_shore([("a", "old"), ("b", "b")], () => {
    write_catalog(4, [entry("one", 1, 20, ["a"]), entry("two", 1, 7, ["b"])])
    index_shore()
    expect run_and_look(6) == ["one/a=old", "two/b=b"]
    write_file("shore/a", "new")
    index_shore()
    _ = simulate(() => on_night(8, "run"))

    // After a kill, the simulation cuts the power at the end of this command.
    write_catalog(4, [])
    expect on_night(8, "clear").exit_code == 0
    shown = on_show()
    expect shown.all(line => line == "one/a=old" or line == "one/a=new" or line == "two/b=b")
    expect names_in("ship/library").size == shown.size

    // If the run failed to sync a move, and then removed the folder that it was to, no later sync
    // can stop the power cut from undoing it. So the next clearing has to find what came back.
    expect on_night(8, "clear").exit_code == 0 and on_show() == shown
    expect files_below(".mirror/draft/").is_empty() and files_below(".mirror/discard/").is_empty()

    expect run_and_look(8).is_empty()
    expect on_night(8, "clear").exit_code == 0 and anywhere_aboard().is_empty()
  })
}

test "clearing waits its turn beside a run, a preview or another clearing" with scenarios {
  set_time_limit(120s)
  (first, second) = each(("clear", "run"), ("run", "clear"), ("clear", "plan"), ("clear", "clear"))
  arguments = "shore ship --night 2027-01-08"
  with_shore([("a", "aa"), ("b", "bbbb")], () => {
    write_catalog(4, [entry("one", 1, 7, ["a"]), entry("two", 1, 20, ["b"])])
    index_shore()
    _ = run_and_look(6)
    write_catalog(4, [])
    check_concurrent("{first} {arguments}", "{second} {arguments}")
  })
}
