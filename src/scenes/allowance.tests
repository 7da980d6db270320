// What a night's allowance is spent on, and that it's never exceeded.
import server/scenarios { CommandResult, check_concurrent, read_file, run_command, set_disk_fault }
import /src/link { Meter, Tally }
import ./helpers/aboard { bytes_copied, copied, files_below, on_show }
import ./helpers/catalogs { entry, write_catalog }
import ./helpers/commands {
  index_shore, on_night, read_ashore, run_and_look, run_three_at_once, set_clock, with_shore,
}
import ./helpers/setups { after_busy_nights, with_busy_night }

with Meter = Tally.new()

test "a run shows the plan, and a file carries on from night to night" with scenarios {
  with_shore([("a", "0123456789")], () => {
    write_catalog(4, [entry("one", 1, 10, ["a"])])
    index_shore()
    plan_shown = on_night(7, "plan").stdout
    expect files_below("").keys() == ["keep"]
    expect on_night(7, "run") == CommandResult {
      stdout: "{plan_shown}\nUsed 4 B of tonight's allowance, and 0 B is left.\n",
    }

    expect copied() == ["0123"]
    _ = on_night(8, "run")
    expect copied() == ["01234567"]
    expect on_night(9, "run").stdout
      .ends_with("Used 2 B of tonight's allowance, and 2 B is left.\n")
    expect copied() == ["0123456789"]
  })
}

test "only tonight's portion is read ashore, and a preview reads none" with scenarios {
  files: List<(Text, Text)> = [("font", "fff"), ("twin", "fff"), ("a/1", "aaaaaa"), ("b", "bb")]
  with_shore(files + [("film", "x".repeat(99))], () => {
    write_catalog(4, [
      entry("one", 2, 20, ["font", "a/1"]),
      entry("two", 1, 20, ["twin", "font", "b"]),
      entry("film", 9, 20, ["film"]),
    ])
    expect read_ashore(index_shore) == 3 + 3 + 6 + 2 + 99  // The meter sees whole files too.
    for (day, portion) in [(7, 4), (7, 0), (8, 4), (9, 3), (10, 0)] {
      expect read_ashore(() => expect on_night(day, "plan").exit_code == 0) == 0
      expect read_ashore(() => expect on_night(day, "run").exit_code == 0) == portion
    }
  })
}

test "a file of several pieces is read once, and no further than the allowance" with scenarios {
  film = "0123456".repeat(300_000)
  with_shore([("film", film)], () => {
    write_catalog(1_000_001, [entry("film", 1, 20, ["film"])])
    index_shore()
    expect [7, 8, 9].map(day => read_ashore(() => expect on_night(day, "run").exit_code == 0))
      == [1_000_001, 1_000_001, 99_998]
    expect read_file("ship/library/film/film") == film
  })
}

test "the runs of one night share its allowance, even if that changes" with scenarios {
  with_shore([("a", "0123456789")], () => {
    for (allowance, expected) in [(4, "0123"), (4, "0123"), (3, "0123"), (6, "012345")] {
      write_catalog(allowance, [entry("one", 1, 20, ["a"])])
      index_shore()
      expect on_night(7, "run").exit_code == 0
      expect copied() == [expected]
    }
  })
}

test "no more goes to a bundle once a missed night has made it too late" with scenarios {
  with_shore([("a", "0123456789"), ("b", "bb")], () => {
    write_catalog(4, [entry("one", 9, 10, ["a"]), entry("two", 1, 20, ["b"])])
    index_shore()
    _ = on_night(7, "run")
    expect on_night(9, "run").stdout.contains("needs 6 B, which is 2 B too much before 2027-01-10")
    expect copied() == ["bb", "0123"]
  })
}

test "a begun bundle holds its place against a slightly better newcomer" with scenarios {
  with_shore([("a", "01234567"), ("b", "bbbb")], () => {
    write_catalog(4, [entry("one", 10, 9, ["a"])])
    index_shore()
    _ = on_night(7, "run")
    write_catalog(4, [entry("one", 10, 9, ["a"]), entry("two", 15, 9, ["b"])])
    index_shore()
    _ = on_night(8, "run")
    expect copied() == ["01234567"]
  })
}

test "by the ship's clock, a night's allowance lasts past midnight until six" with scenarios {
  with_shore([("a", "0123456789")], () => {
    write_catalog(4, [entry("one", 1, 20, ["a"])])
    index_shore()
    for (clock, expected) in [
      ("2027-01-07T23:00:00+09:00", "0123"),
      ("2027-01-08T05:59:00+09:00", "0123"),
      ("2027-01-08T06:01:00+09:00", "01234567"),
      ("2027-01-08T05:00:00+09:00", "01234567"),
    ] {
      set_clock(clock)
      expect run_command("TZ=JST-9 run shore ship").exit_code == 0
      expect copied() == [expected]
    }
  })
}

test "a slow run stops in the morning, and leaves the next night's allowance alone" with scenarios {
  with_shore([("a", "a"), ("b", "b")], () => {
    write_catalog(4, [entry("one", 2, 20, ["a"]), entry("two", 1, 20, ["b"])])
    index_shore()
    set_clock("2027-01-08T05:59:50Z")
    set_disk_fault(:slow(1s))
    result = run_command("run shore ship")
    expect result.exit_code == 1
    expect result.stderr
      == "shipmirror: the night of 2027-01-07 ended before its portion was copied\n"
    expect on_show() == ["one/a=a"] and copied() == ["a"]
  })
}

test "whatever fails, no night is overspent and no bundle is seen in part" with scenarios {
  set_time_limit(120s)
  with_busy_night(() => {
    first_read = read_ashore(() => _ = simulate(() => on_night(8, "run")))
    whole_bundles = [
      "film/film=0123456789ab",
      "gone/gone=g",
      "paper/font=ff paper/news=old",
      "paper/font=ff paper/news=newer",
      "sequel/film2=ABCDEFGH sequel/font=ff",  // This takes the film's turn if that can't be read.
    ]
    for _, lines in on_show().group_by(line => Text(line.cut('/').0)) {
      expect whole_bundles.has(lines.join(" "))
    }

    second_read = read_ashore(() => expect on_night(8, "run").exit_code == 0)
    expect bytes_copied() <= 9 + 16
    expect first_read + second_read <= 16
    _ = run_and_look(9)
    expect run_and_look(10) == after_busy_nights
  })
}

test "two commands at once act as if one ran after the other" with scenarios {
  set_time_limit(120s)
  (first, second) = each(("run", "run"), ("run", "plan"), ("plan", "run"))
  arguments = "shore ship --night 2027-01-08"
  with_shore([("a", "aa"), ("b", "bbbb")], () => {
    write_catalog(4, [entry("one", 1, 9, ["a"]), entry("two", 1, 20, ["b"])])
    index_shore()
    check_concurrent("{first} {arguments}", "{second} {arguments}")
  })
}

test "three runs at once read one allowance between them" with scenarios {
  set_time_limit(120s)
  with_shore([("a", "aa"), ("b", "bbbbbbbb")], () => {
    write_catalog(4, [entry("one", 1, 9, ["a"]), entry("two", 1, 20, ["b"])])
    index_shore()
    expect read_ashore(() => run_three_at_once(8)) == 4
    expect on_show() == ["one/a=aa"]
  })
}
