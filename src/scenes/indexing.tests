// What `index` records, and which catalogs are refused.
import file_details
import io
import server/scenarios { CommandResult, main_host, read_file, run_command, write_file }
import /src/link { Meter, Tally }
import ./helpers/aboard { on_show }
import ./helpers/catalogs { daily, entry, write_catalog, write_dailies }
import ./helpers/commands { metered, on_night, read_ashore, with_shore }

with Meter = Tally.new()

test "the index has each listed file's checksum, once" with scenarios {
  with_shore([("a", "abc"), ("unlisted", "x")], () => {
    write_catalog(10, [entry("one", 1, 9, ["a"]), entry("two", 1, 9, ["a"])])
    expect run_command("index shore") == CommandResult { stdout: "Indexed 1 file.\n" }
    expect read_file("shore/index.json") is some(saved)
      and saved.contains("ba7816bf8f01cfea414140de5dae2223b00361a396177a9cb410ff61f20015ad")
  })
}

test "a missing file is reported, and the others are indexed" with scenarios {
  with_shore([("b", "abc")], () => {
    write_catalog(10, [entry("one", 1, 9, ["a", "b"])])
    expect run_command("index shore") == CommandResult {
      exit_code: 1,
      stdout: "Indexed 1 file.\n",
      stderr: "shipmirror: not indexed: shore/a: no such file or folder\n",
    }
  })
}

test "the index has the dated files that exist, and says nothing of the others" with scenarios {
  with_shore([("font", "f"), ("times/2027-01-09", "t"), ("post", "not a folder")], () => {
    write_dailies(10, ["times", "post", "sun"].map(name => daily(name, 1, 8, 10, 4, ["font"])))
    expect run_command("index shore") == CommandResult { stdout: "Indexed 2 files.\n" }
  })
}

test "an undated file, another bundle's or one that can't be read is still reported"
    with scenarios {
  with_shore([("times/2027-01-09/inner", "t")], () => {
    write_dailies(10, dailies: [daily("times", 1, 8, 10, 4, ["font"])], entries: [
      entry("extra", 1, 9, ["times/2027-01-10"]),
    ])
    result = run_command("index shore")
    expect result.exit_code == 1
    expect result.stderr.lines().map(line => Text(line.split(':').get(2) else ""))
      == [" shore/times/2027-01-10", " shore/font", " shore/times/2027-01-09"]
  })
}

test "every command refuses a bundle that lists index.json, and leaves that file alone"
    with scenarios {
  pages = `{"pages":["deck plan"]}`
  with_shore([("index.html", "deck "), ("index.json", pages)], () => {
    write_catalog(100, [entry("deck-plan", 20, 9, ["index.html", "index.json"])])
    refusal = CommandResult {
      exit_code: 2,
      stderr: "shipmirror: shore/catalog.json: bundle deck-plan lists index.json, which is where "
        + "the shore's index goes\n",
    }

    expect run_command("index shore") == refusal
    for command in ["plan", "run", "clear"] { expect on_night(7, command) == refusal }
    expect read_file("shore/index.json") == pages
  })
}

test "index changes no listed file, however that's spelled or linked" with scenarios {
  (path, link, exit_code) = each(
    ("INDEX.JSON", "none", 2),
    ("Index.json", "none", 2),
    ("site/index.json", "none", 0),
    ("index.json.gz", "none", 0),
    ("page", "hard", 0),
    ("page", "symbolic", 1),
  )
  with_shore([], () => {
    ignores_case = each(true, false)
    main_host().edit_disk(disk => disk.ignores_case = ignores_case)
    write_file("shore/{path}", "mine")
    main_host().run_function(() => {
      if link == "hard" {
        file_details.make_hard_link("shore/page", "shore/index.json")
      }

      if link == "symbolic" { file_details.make_symlink("page", "shore/index.json") }
    })

    if each(true, false) {
      write_catalog(10, [entry("one", 1, 9, [path])])
    } else {
      write_dailies(10, [daily("times", 1, 8, 9, 4, [path])])
    }

    expect run_command("index shore").exit_code == exit_code
    expect main_host().run_function(() => io.Folder.open_to_read("shore").read_text(path)) == "mine"
  })
}

test "no allowance goes to a bundle whose paths a disk can't tell apart" with scenarios {
  with_shore([], () => {
    main_host().edit_disk(disk => disk.ignores_case = true)
    write_file("shore/Maps/a", "a")
    write_file("shore/maps/b", "b")
    write_catalog(4, [entry("one", 1, 9, ["Maps/a", "maps/b"])])
    indexing = run_command("index shore")
    expect read_ashore(() => _ = on_night(7, "run")) == 0
    expect indexing == CommandResult {
      exit_code: 2,
      stderr: "shipmirror: shore/catalog.json: bundle one has both Maps and maps, which some disks "
        + "take for one name\n",
    }
  })
}

test "on a disk that ignores case, any two paths are either refused or shown" with scenarios {
  set_time_limit(120s)
  paths: List<Text> = ["a", "A", "d/a", "d/A", "D/b", "é/a", "e\u{301}/b"]
  first = each(0..paths.size - 1)
  second = each(first + 1..paths.size)
  clashes = (first, second) is (0, 1) | (2, 3) | (2, 4) | (3, 4) | (5, 6)
  with_shore([], () => {
    main_host().edit_disk(disk => disk.ignores_case = true)
    for at in [first, second] { write_file("shore/{paths[at]}", "{at}") }
    write_catalog(4, [entry("one", 1, 9, [paths[first], paths[second]])])
    _ = run_command("index shore")

    (result, bytes_read) = metered(() => on_night(7, "run"))
    outcome = (result.exit_code, bytes_read, on_show().size)
    expect outcome == if clashes { (2, 0, 0) } else { (0, 2, 2) }
  })
}

test "a catalog with a bad daily is refused by the daily's name" with scenarios {
  with_shore([("today.pdf", "news"), ("extra.pdf", "news")], () => {
    herald = daily("herald", 30, 8, 12, 40)
    write_dailies(100, [herald.replace(`herald/{date}`, "today.pdf")])
    expect run_command("index shore") == CommandResult {
      exit_code: 2,
      stderr: "shipmirror: shore/catalog.json: daily herald has no path with \{date}\n",
    }

    write_dailies(100, [herald], [entry("Herald-2027-01-09", 5, 9, ["extra.pdf"])])
    expect run_command("index shore") == CommandResult {
      exit_code: 2,
      stderr: "shipmirror: shore/catalog.json: daily herald: bundle herald-2027-01-09 is listed "
        + "twice\n",
    }
  })
}
