// What `plan` shows.
import server/scenarios { CommandResult, remove_file, write_file }
import /src/link { Meter, Tally }
import ./helpers/catalogs { daily, entry, write_catalog, write_dailies }
import ./helpers/commands { index_shore, on_night, with_shore }

with Meter = Tally.new()

test "the preview shows each night, what will arrive and what will miss out" with scenarios {
  files: List<(Text, Text)> = [
    ("font", "ffff"),
    ("times", "ttt"),
    ("post", "pp"),
    ("map", "mmmmmmmm"),
    ("quiz", "qqqq"),
    ("film", "x".repeat(50)),
  ]
  with_shore(files, () => {
    write_catalog(
      10,
      entries: [
        entry("guide", 50, 20, ["map"], `, "port": "Lisbon"`),
        entry("times", 30, 8, ["font", "times"]),
        entry("post", 20, 8, ["font", "post"]),
        entry("quiz", 5, 9, ["quiz"]),
        entry("film", 90, 10, ["film"]),
        entry("today", 90, 7, ["quiz"]),
        entry("yesterday", 90, 6, ["quiz"]),
      ],
      more: `, "nights": {"2027-01-08": 8}, "ports": {"Lisbon": "2027-01-09"}`,
    )
    index_shore()
    expect on_night(7, "plan") == CommandResult {
      stdout: """
        Night of 2027-01-07: 10 B allowed, 0 B used so far.

        Night       Allowance  To copy
        2027-01-07       10 B     10 B
        2027-01-08        8 B      7 B

        Will arrive  Value  To copy  On the night of  Needed for
        times           30      7 B  2027-01-07       2027-01-08
        post            20      2 B  2027-01-07       2027-01-08
        guide           50      8 B  2027-01-08       Lisbon on 2027-01-09

        Will miss out  Value  Why
        quiz               5  needs 4 B before 2027-01-09, and others make better use of it
        film              90  needs 50 B, which is 22 B too much before 2027-01-10
        today             90  too late for 2027-01-07

        """,
    }
  })
}

test "a long plan's later nights are summed up" with scenarios {
  with_shore([("a", "a".repeat(33))], () => {
    write_catalog(2, [entry("one", 1, 31, ["a"])])
    index_shore()
    expect on_night(7, "plan").stdout
      .contains("2027-01-20        2 B      2 B\n3 more                     5 B\n")
  })
}

test "a bundle misses out if a file of its isn't ready ashore" with scenarios {
  with_shore([("a", "a"), ("b", "b"), ("c", "c"), ("d", "d")], () => {
    write_catalog(10, [entry("old", 1, 9, ["a", "b", "c"])])
    expect on_night(7, "plan") == CommandResult {
      exit_code: 2,
      stderr: "shipmirror: shore/index.json is missing. Run `shipmirror index` ashore first\n",
    }

    index_shore()
    write_catalog(10, ["b", "c", "d"].map(name => entry(name, 1, 9, ["a", name])))
    remove_file("shore/b")
    write_file("shore/c", "longer")
    expect on_night(7, "plan").stdout.ends_with("""
      Nothing to copy.

      Will miss out  Value  Why
      b                  1  shore/b: no such file or folder
      c                  1  shore/c: changed since it was indexed
      d                  1  shore/d: not indexed yet

      """)
  })
}

test "two dailies of one name have a row each" with scenarios {
  with_shore([], () => {
    write_dailies(10, [daily("times", 3, 10, 10, 11), daily("times", 2, 8, 9, 4)])
    index_shore()
    expect on_night(7, "plan").stdout.ends_with("""
      Awaited  Value  Expect  Room for  First without
      times        3    11 B  0 of 1    2027-01-10
      times        2     4 B  2 of 2    -

      Keeping 4 B tonight for times-2027-01-08.

      """)
  })
}
