// Voyages that are written out command by command, and that meet several rules at once.
import server/scenarios { CommandResult, run_command, write_file }
import /src/link { Meter, Tally }
import ./helpers/aboard { checksum, purposes_file, state_file, witness_file }
import ./helpers/catalogs { entry, starting, write_catalog }
import ./helpers/commands { expect_cleared, expect_spared, on_night, record_was_lost, with_shore }

with Meter = Tally.new()

test "a voyage meets a late paper, a moved film and an earlier version's backup" with scenarios {
  film = "film ".repeat(40)
  files: List<(Text, Text)> = [
    ("menu.pdf", "menu "),
    ("site/index.json", `{"pages":["deck plan"]}`),
    ("site/index.html", "deck ".repeat(19) + "de"),
    ("film.mp4", film),
  ]
  with_shore(files, () => {
    deck_plan = entry("deck-plan", 20, 9, ["site/index.json", "site/index.html"])
    others = [deck_plan, entry("film", 45, 11, ["film.mp4"])]
    write_catalog(100, [entry("menu", 10, 8, ["menu.pdf"])] + others)
    expect run_command("index shore") == CommandResult { stdout: "Indexed 4 files.\n" }
    expect on_night(7, "run") == CommandResult {
      stdout: """
        Night of 2027-01-07: 100 B allowed, 0 B used so far.

        Night       Allowance  To copy
        2027-01-07      100 B    100 B
        2027-01-08      100 B    100 B
        2027-01-09      100 B    100 B
        2027-01-10      100 B     25 B

        Will arrive  Value  To copy  On the night of  Needed for
        menu            10      5 B  2027-01-07       2027-01-08
        deck-plan       20    120 B  2027-01-08       2027-01-09
        film            45    200 B  2027-01-10       2027-01-11

        Now in the library: menu
        Used 100 B of tonight's allowance, and 0 B is left.

        """,
    }

    paper = entry("paper", 30, 12, ["paper.pdf"], starting(12))
    write_catalog(100, [paper] + others)
    expect run_command("index shore") == CommandResult {
      exit_code: 1,
      stdout: "Indexed 3 files.\n",
      stderr: "shipmirror: not indexed: shore/paper.pdf: no such file or folder\n",
    }

    expect on_night(8, "run") == CommandResult {
      exit_code: 1,
      stderr: "shipmirror: paper is held up: shore/paper.pdf: no such file or folder\n",
      stdout: """
        Night of 2027-01-08: 100 B allowed, 0 B used so far.

        Night       Allowance  To copy
        2027-01-08      100 B    100 B
        2027-01-09      100 B    100 B
        2027-01-10      100 B     25 B

        Will arrive  Value  To copy  On the night of  Needed for
        deck-plan       20     25 B  2027-01-08       2027-01-09
        film            45    200 B  2027-01-10       2027-01-11

        Will miss out  Value  Why
        paper             30  shore/paper.pdf: no such file or folder

        Taken out of the library: menu
        Now in the library: deck-plan
        Used 100 B of tonight's allowance, and 0 B is left.

        """,
    }

    write_file("shore/films/film.mp4", film)
    write_catalog(100, [paper, deck_plan, entry("film", 45, 11, ["films/film.mp4"])])
    expect_spared(8, "films/film.mp4", "Cleared 1 file, 5 B.")

    write_file("shore/paper.pdf", "paper paper paper pa")
    expect run_command("index shore") == CommandResult { stdout: "Indexed 4 files.\n" }
    write_file(
      state_file,
      `{"ledger":{"spent":{"2027-01-07":100}},"received":{"`
        + checksum("deck ".repeat(19) + "de")
        + `":72},"begun":["deck-plan"],"shelved":["menu"],"rejected":{}}`,
    )
    expect on_night(8, "run") == CommandResult {
      exit_code: 1,
      stderr: record_was_lost,
      stdout: """
        Night of 2027-01-08: 100 B allowed, all taken to be used.

        Night       Allowance  To copy
        2027-01-08      100 B      0 B
        2027-01-09      100 B    100 B
        2027-01-10      100 B     45 B

        Will arrive  Value  To copy  On the night of  Needed for
        paper           30     20 B  2027-01-10       2027-01-12
        film            45    125 B  2027-01-10       2027-01-11

        Already aboard
        deck-plan

        Used 0 B of tonight's allowance, and 0 B is left.

        """,
    }
  })
}

test "a voyage meets a taken name, a better newcomer, a recut film and damaged records"
    with scenarios {
  files: List<(Text, Text)> = [
    ("film.mp4", "film ".repeat(33)),
    ("guide.pdf", "lisbon"),
    ("menu.pdf", "menu"),
  ]
  with_shore(files, () => {
    entries = [
      entry("film", 10, 31, ["film.mp4"]),
      entry("guide", 20, 12, ["guide.pdf"], starting(10)),
    ]
    write_catalog(10, entries + [entry("menus", 5, 12, ["menu.pdf"])])
    write_file("ship/library/menus/lunch.txt", "soup")
    unindexed = on_night(7, "plan")
    expect unindexed.exit_code == 2 and unindexed.stdout == ""
    expect unindexed.stderr.contains("index.json")

    expect run_command("index shore") == CommandResult { stdout: "Indexed 3 files.\n" }
    expect on_night(7, "run") == CommandResult {
      exit_code: 1,
      stderr: "shipmirror: menus is held up: something else in the library has its name\n",
      stdout: """
        Night of 2027-01-07: 10 B allowed, 0 B used so far.

        Night       Allowance  To copy
        2027-01-07       10 B     10 B
        2027-01-08       10 B     10 B
        2027-01-09       10 B     10 B
        2027-01-10       10 B     10 B
        2027-01-11       10 B     10 B
        2027-01-12       10 B     10 B
        2027-01-13       10 B     10 B
        2027-01-14       10 B     10 B
        2027-01-15       10 B     10 B
        2027-01-16       10 B     10 B
        2027-01-17       10 B     10 B
        2027-01-18       10 B     10 B
        2027-01-19       10 B     10 B
        2027-01-20       10 B     10 B
        4 more                    31 B

        Will arrive  Value  To copy  On the night of  Needed for
        guide           20      6 B  2027-01-07       2027-01-12
        film            10    165 B  2027-01-24       2027-01-31

        Will miss out  Value  Why
        menus              5  something else in the library has its name

        Used 10 B of tonight's allowance, and 0 B is left.

        """,
    }

    write_file("shore/concert.mp4", "song ".repeat(20))
    write_catalog(10, entries + [entry("concert", 19, 31, ["concert.mp4"])])
    expect run_command("index shore") == CommandResult { stdout: "Indexed 3 files.\n" }
    write_file(witness_file, "\{")
    write_file(purposes_file, "\{")
    expect on_night(9, "run") == CommandResult {
      stdout: """
        Night of 2027-01-09: 10 B allowed, 0 B used so far.

        Night       Allowance  To copy
        2027-01-09       10 B     10 B
        2027-01-10       10 B     10 B
        2027-01-11       10 B     10 B
        2027-01-12       10 B     10 B
        2027-01-13       10 B     10 B
        2027-01-14       10 B     10 B
        2027-01-15       10 B     10 B
        2027-01-16       10 B     10 B
        2027-01-17       10 B     10 B
        2027-01-18       10 B     10 B
        2027-01-19       10 B     10 B
        2027-01-20       10 B     10 B
        2027-01-21       10 B     10 B
        2027-01-22       10 B     10 B
        3 more                    21 B

        Will arrive  Value  To copy  On the night of  Needed for
        film            10    161 B  2027-01-25       2027-01-31

        Will miss out  Value  Why
        concert           19  needs 100 B before 2027-01-31, and others make better use of it

        Already aboard
        guide

        Now in the library: guide
        Used 10 B of tonight's allowance, and 0 B is left.

        """,
    }

    write_file("shore/film.mp4", "recut ".repeat(20))
    expect on_night(10, "plan") == CommandResult {
      stdout: """
        Night of 2027-01-10: 10 B allowed, 0 B used so far.

        Night       Allowance  To copy
        2027-01-10       10 B     10 B
        2027-01-11       10 B     10 B
        2027-01-12       10 B     10 B
        2027-01-13       10 B     10 B
        2027-01-14       10 B     10 B
        2027-01-15       10 B     10 B
        2027-01-16       10 B     10 B
        2027-01-17       10 B     10 B
        2027-01-18       10 B     10 B
        2027-01-19       10 B     10 B

        Will arrive  Value  To copy  On the night of  Needed for
        concert         19    100 B  2027-01-19       2027-01-31

        Will miss out  Value  Why
        film              10  shore/film.mp4: changed since it was indexed

        Already aboard
        guide

        """,
    }

    expect_cleared(10, "Nothing to clear.")
    write_file(state_file, "\{")
    refused = on_night(10, "clear")
    expect refused.exit_code == 1 and refused.stdout == "" and refused.stderr.contains("damaged")
  })
}
