// The room that's kept for a daily's issues until they come ashore.
import server/scenarios { CommandResult, remove_file, run_command, write_file }
import /src/link { Meter, Tally }
import ./helpers/aboard { copied }
import ./helpers/catalogs { daily, entry, write_catalog, write_dailies }
import ./helpers/commands {
  index_shore, on_night, read_ashore, run_and_look, run_three_at_once, with_shore,
}
import ./helpers/harm { change_unseen, obstruct }

with Meter = Tally.new()

// A short cruise with two dailies, of which only the first issue of the Times is ashore.
fn with_two_dailies(scene: fn()) {
  files: List<(Text, Text)> = [
    ("serif.ttf", "serif seri"),
    ("guide.pdf", "lisbon ".repeat(20)),
    ("film.mp4", "film ".repeat(40)),
    ("times/2027-01-08.pdf", "times8 ".repeat(5)),
  ]
  with_shore(files, () => {
    write_catalog(
      100,
      entries: [
        `{"name": "lisbon-guide", "value": 80, "port": "Lisbon", "files": ["guide.pdf"]}`,
        entry("film", 45, 12, ["film.mp4"]),
      ],
      more: `, "nights": {"2027-01-10": 60}, "ports": {"Lisbon": "2027-01-10"}, "dailies": [`
        + `{"name": "times", "value": 30, "from": "2027-01-08", "until": "2027-01-12", `
        + `"skip": ["Sunday"], "expect": 40, "files": ["serif.ttf", "times/{date}.pdf"]}, `
        + `{"name": "post", "value": 20, "from": "2027-01-08", "until": "2027-01-11", `
        + `"skip": ["2027-01-09"], "expect": 30, "files": ["serif.ttf", "post/{date}.pdf"]}]`,
    )
    expect run_command("index shore") == CommandResult { stdout: "Indexed 4 files.\n" }
    scene()
  })
}

fn bring_two_more_issues_ashore() {
  write_file("shore/post/2027-01-08.pdf", "post8 ".repeat(4) + "post")
  write_file("shore/times/2027-01-09.pdf", "times9 ".repeat(6) + "ti")
  expect run_command("index shore") == CommandResult { stdout: "Indexed 6 files.\n" }
}

test "room is kept for a late paper, and a later run that night brings it" with scenarios {
  with_two_dailies(() => {
    expect on_night(7, "run") == CommandResult {
      stdout: """
        Night of 2027-01-07: 100 B allowed, 0 B used so far.

        Night       Allowance  To copy
        2027-01-07      100 B     70 B
        2027-01-08      100 B     60 B
        2027-01-09      100 B     55 B

        Will arrive       Value  To copy  On the night of  Needed for
        times-2027-01-08     30     45 B  2027-01-07       2027-01-08
        lisbon-guide         80    140 B  2027-01-09       Lisbon on 2027-01-10

        Awaited  Value  Expect  Room for  First without
        times       30    40 B  3 of 3    -
        post        20    30 B  2 of 3    2027-01-11

        Keeping 30 B tonight for post-2027-01-08.

        Will miss out  Value  Why
        film              45  needs 200 B before 2027-01-12, and others make better use of it

        Now in the library: times-2027-01-08
        Used 70 B of tonight's allowance, and 30 B is left.

        """,
    }

    bring_two_more_issues_ashore()
    expect on_night(7, "run") == CommandResult {
      stdout: """
        Night of 2027-01-07: 100 B allowed, 70 B used so far.

        Night       Allowance  To copy
        2027-01-07      100 B     30 B
        2027-01-08      100 B    100 B
        2027-01-09      100 B     57 B

        Will arrive       Value  To copy  On the night of  Needed for
        post-2027-01-08      20     28 B  2027-01-07       2027-01-08
        times-2027-01-09     30     44 B  2027-01-08       2027-01-09
        lisbon-guide         80    115 B  2027-01-09       Lisbon on 2027-01-10

        Awaited  Value  Expect  Room for  First without
        times       30    40 B  2 of 2    -
        post        20    30 B  1 of 2    2027-01-11

        Will miss out  Value  Why
        film              45  needs 200 B before 2027-01-12, and others make better use of it

        Already aboard
        times-2027-01-08

        Now in the library: post-2027-01-08
        Used 30 B of tonight's allowance, and 0 B is left.

        """,
    }
  })
}

test "tonight's room covers undated files, and an issue that never came is held up" with scenarios {
  with_two_dailies(() => {
    bring_two_more_issues_ashore()
    expect on_night(10, "run") == CommandResult {
      exit_code: 1,
      stderr: "shipmirror: post-2027-01-10 is held up: shore/post/2027-01-10.pdf: no such file or "
        + "folder\n",
      stdout: """
        Night of 2027-01-10: 60 B allowed, 0 B used so far.

        Nothing to copy.

        Awaited  Value  Expect  Room for  First without
        times       30    40 B  2 of 2    -
        post        20    30 B  0 of 1    2027-01-11

        Keeping 50 B tonight for times-2027-01-11.

        Will miss out    Value  Why
        lisbon-guide        80  too late for Lisbon on 2027-01-10
        film                45  needs 200 B, which is 40 B too much before 2027-01-12
        post-2027-01-10     20  shore/post/2027-01-10.pdf: no such file or folder

        Used 0 B of tonight's allowance, and 60 B is left.

        """,
    }
  })
}

test "an undated file that a chosen bundle needs is copied tonight for that bundle" with scenarios {
  with_shore([("serif.ttf", "serif seri"), ("guide.pdf", "lisbon ".repeat(20))], () => {
    write_dailies(
      100,
      dailies: [
        daily("times", 30, 14, 15, 40, ["serif.ttf"]),
        daily("post", 20, 14, 14, 30, ["serif.ttf"]),
      ],
      entries: [entry("deck-plan", 10, 20, ["guide.pdf", "serif.ttf"])],
    )
    index_shore()
    expect on_night(13, "plan") == CommandResult {
      stdout: """
        Night of 2027-01-13: 100 B allowed, 0 B used so far.

        Night       Allowance  To copy
        2027-01-13      100 B     30 B
        2027-01-14      100 B     60 B
        2027-01-15      100 B     60 B

        Will arrive  Value  To copy  On the night of  Needed for
        deck-plan       10    150 B  2027-01-15       2027-01-20

        Awaited  Value  Expect  Room for  First without
        times       30    40 B  2 of 2    -
        post        20    30 B  1 of 1    -

        Keeping 70 B tonight for times-2027-01-14, post-2027-01-14.

        """,
    }

    expect read_ashore(() => expect run_and_look(13).is_empty()) == 30
    expect copied() == ["serif seri", "lisbon lisbon lisbon"]
  })
}

test "only tonight's issue is held up by an undated file, and then it has no room" with scenarios {
  with_shore([("font", "ff")], () => {
    write_dailies(10, [daily("times", 3, 8, 10, 4, ["font"])])
    index_shore()
    remove_file("shore/font")
    expect on_night(6, "run").exit_code == 0

    result = on_night(7, "run")
    expect result.exit_code == 1 and result.stdout.ends_with("""
      Awaited  Value  Expect  Room for  First without
      times        3     4 B  2 of 3    2027-01-08

      Will miss out     Value  Why
      times-2027-01-08      3  shore/font: no such file or folder

      Used 0 B of tonight's allowance, and 10 B is left.

      """)
  })
}

test "no room is kept for an issue whose name is taken in the library" with scenarios {
  with_shore([], () => {
    write_file("ship/library/times-2027-01-09/note", "mine")
    write_dailies(10, [daily("times", 3, 8, 9, 4)])
    index_shore()
    shown = on_night(7, "plan").stdout
    expect shown.contains("1 of 2    2027-01-09\n")
    expect shown.ends_with("times-2027-01-09      3  something else in the library has its name\n")
  })
}

test "an issue is awaited until all of its dated files are indexed, and may then go early"
    with scenarios {
  with_shore([("times/2027-01-09", "front")], () => {
    write_dailies(10, [daily("times", 3, 9, 9, 4, [`sport/{date}`])])
    index_shore()
    write_file("shore/sport/2027-01-09", "ss")
    expect read_ashore(() => expect run_and_look(7).is_empty()) == 0
    expect on_night(8, "plan").stdout.ends_with("Keeping 4 B tonight for times-2027-01-09.\n")

    index_shore()
    expect read_ashore(() => expect run_and_look(7).is_empty()) == 7
    expect run_and_look(8).size == 2
  })
}

// Each night allows 10 bytes, of which the night of the 7th keeps 4 for a paper.
fn with_paper_to_come(scene: fn()) {
  with_shore([("menu", "mm"), ("film", "0123456789ab")], () => {
    write_dailies(10, dailies: [daily("times", 3, 8, 8, 4)], entries: [
      entry("menu", 1, 8, ["menu"]),
      entry("film", 1, 20, ["film"]),
    ])
    index_shore()
    scene()
  })
}

fn expect_late_paper_to_arrive() {
  write_file("shore/times/2027-01-08", "news")
  index_shore()
  expect on_night(7, "run").stdout.contains("Now in the library: times-2027-01-08\n")
}

test "an issue keeps its room while the library can't be looked at" with scenarios {
  with_paper_to_come(() => {
    write_file("ship/library/other/note", "mine")
    obstruct("ship/library", :no_access)
    shown = on_night(7, "plan").stdout
    expect shown.contains("Keeping 4 B tonight for times-2027-01-08.\n")
    expect shown.contains("ship/library/menu: ") and not shown.contains("ship/library/times")
  })
}

test "a second plan after a setback keeps room too" with scenarios {
  with_paper_to_come(() => {
    change_unseen("shore/menu", "##")
    expect read_ashore(() => expect on_night(7, "run").exit_code == 1) == 6
    expect_late_paper_to_arrive()
  })
}

test "whatever fails, the room that's kept is there for the paper" with scenarios {
  set_time_limit(120s)
  with_paper_to_come(() => {
    first_read = read_ashore(() => _ = simulate(() => on_night(7, "run")))
    expect first_read + read_ashore(() => expect on_night(7, "run").exit_code == 0) <= 6
    expect_late_paper_to_arrive()
  })
}

test "three runs at once leave the kept room between them" with scenarios {
  set_time_limit(120s)
  with_paper_to_come(() => {
    expect read_ashore(() => run_three_at_once(7)) == 6
    expect_late_paper_to_arrive()
  })
}

test "a huge estimate is planned for or refused, and doesn't overflow" with scenarios {
  with_shore([], () => {
    huge = 1 << 56
    dailies = ["sun", "post", "times", "mail", "star"].map(name => daily(name, 1, 2, 31, huge))
    write_dailies(huge - 1, dailies)
    index_shore()
    expect on_night(1, "plan").stdout.count("0 of 30") == 5

    write_dailies(huge, dailies[..2])
    expect on_night(1, "plan").stdout.contains("30 of 30")

    write_dailies(huge, dailies)
    expect on_night(1, "plan") == CommandResult {
      exit_code: 2,
      stderr: "shipmirror: shore/catalog.json: daily times expects more bytes than can be added up\n",
    }
  })
}
