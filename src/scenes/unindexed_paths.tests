// What `clear` keeps for a path that the index lacks, and that it keeps no more.
import io
import server/scenarios { main_host, remove_file, run_command, write_file }
import /src/link { Meter, Tally }
import ./helpers/aboard { copied, purposes_file, state_file }
import ./helpers/catalogs { daily, entry, starting, write_catalog, write_dailies }
import ./helpers/commands {
  expect_cleared, expect_spared, index_shore, on_night, read_ashore, run_and_look, sail, with_shore,
}
import ./helpers/harm { obstruct }
import ./helpers/setups { with_files_to_clear }

with Meter = Tally.new()

test "a file that drops out of the index isn't cleared, and needn't cross again" with scenarios {
  with_shore([("a", "012345"), ("b", "b"), ("c", "cc")], () => {
    // The file is begun, or is copied ahead, or is copied for a bundle that expires.
    cases: List<(Int, List<Text>)> = [
      (2, [entry("one", 1, 20, ["a"])]),
      (0, [entry("one", 1, 20, ["a"], starting(11))]),
      (0, [entry("one", 1, 20, ["a", "late"]), entry("sharer", 1, 8, ["a"])]),
    ]
    (left, listed) = cases[each(0..cases.size)]
    allowance = 9 - left
    entries = listed + [entry("expired", 1, 8, ["b"])]
    write_catalog(allowance, entries + [entry("withdrawn", 1, 8, ["c"])])
    _ = run_command("index shore")
    _ = on_night(7, "run")
    has_record = each(true, false)
    if not has_record { remove_file(purposes_file) }

    write_catalog(allowance, entries)
    remove_file("shore/a")
    _ = run_command("index shore")
    _ = on_night(10, "run")
    expect_spared(
      10,
      "a",
      if has_record { "Cleared 2 files, 3 B." } else { "Cleared 1 file, 1 B." },
    )

    write_file("shore/a", "012345")
    write_file("shore/late", "")
    index_shore()
    expect_cleared(10, if has_record { "Nothing to clear." } else { "Cleared 1 file, 2 B." })
    expect read_ashore(() => expect run_and_look(10).has("one/a=012345")) == left
  })
}

// 200 of a film's 250 bytes are aboard when it's moved ashore. It has to arrive on the next night.
fn with_moved_film(scene: fn()) {
  film = "film ".repeat(50)
  with_shore([("film.mp4", film)], () => {
    write_catalog(100, [entry("film", 1, 10, ["film.mp4"])])
    index_shore()
    sail(7, 9)
    remove_file("shore/film.mp4")
    write_file("shore/films/film.mp4", film)
    write_catalog(100, [entry("film", 1, 10, ["films/film.mp4"])])
    scene()
    index_shore()
    expect run_and_look(9) == ["film/films/film.mp4={film}"]
  })
}

test "a begun film that's moved ashore isn't cleared before it's indexed" with scenarios {
  with_moved_film(() => {
    if each(false, true) { _ = on_night(8, "run") }
    expect_spared(8, "films/film.mp4")
  })
}

test "an issue that was copied early isn't cleared when it drops out of the index" with scenarios {
  with_shore([("times/2027-01-11", "news")], () => {
    write_dailies(100, [daily("times", 3, 10, 12, 4)])
    index_shore()
    _ = run_and_look(7)
    remove_file("shore/times/2027-01-11")
    index_shore()
    expect_spared(8, "times/2027-01-11")
  })
}

test "a file that was copied for a withdrawn bundle is kept for another that lists its path"
    with scenarios {
  with_shore([("map", "mmm"), ("menu", "soup")], () => {
    write_catalog(100, [entry("one", 1, 20, ["map", "menu"])])
    index_shore()
    _ = run_and_look(7)
    remove_file("shore/map")
    write_catalog(100, [entry("two", 1, 20, ["map"])])
    _ = run_command("index shore")
    _ = on_night(8, "run")
    expect_spared(8, "map", "Cleared 1 file, 4 B.")

    write_catalog(100, [entry("two", 1, 20, ["maps/map"])])
    expect_spared(8, "maps/map")
  })
}

test "a path keeps the last of its editions that came aboard, and no earlier one" with scenarios {
  with_shore([], () => {
    for (day, allowance, edition) in [(7, 9, "first"), (8, 9, "second"), (9, 0, "never came")] {
      write_file("shore/a", edition)
      write_catalog(allowance, [entry("one", 1, 20, ["a"], starting(20))])
      index_shore()
      _ = run_and_look(day)
    }

    remove_file("shore/a")
    write_catalog(9, [entry(each("one", "other"), 1, 20, ["a"])])
    _ = run_command("index shore")
    expect_spared(9, "a", "Cleared 1 file, 5 B.")
    expect copied() == ["second"]
  })
}

test "awaited issues keep a font that may have moved, but not one that's been replaced"
    with scenarios {
  with_shore([("font", "ff"), ("times/2027-01-08", "news")], () => {
    write_dailies(10, [daily("times", 3, 8, 15, 4, ["font"])])
    index_shore()
    _ = run_and_look(7)
    write_file("shore/serif", "sss")
    write_dailies(10, [daily("times", 3, 10, 15, 4, ["serif"])])
    _ = on_night(9, "run")
    expect_spared(9, "serif", "Cleared 1 file, 4 B.")
    index_shore()
    expect_cleared(9, "Cleared 1 file, 2 B.")
  })
}

test "whatever fails in a run, what it brought is kept when its path changes" with scenarios {
  set_time_limit(120s)
  with_shore([("a", "aa"), ("b", "01234")], () => {
    write_catalog(4, [entry("one", 1, 20, ["a", "b"])])
    index_shore()
    _ = simulate(() => on_night(7, "run"))

    // After a kill, the simulation cuts the power at the end of this command or the next. So the
    // store is synced between them, and then only the clearing could change it.
    index_shore()
    main_host().run_function(() => {
      vessel = io.Folder.open_to_edit("ship")
      for folder in [".mirror/files", ".mirror/parts"] {
        if vessel.exists(folder) { vessel.sync_tree(folder) }
      }
    })

    brought = copied()
    write_catalog(4, [entry("one", 1, 20, ["moved/a", "moved/b"])])
    expect on_night(7, "clear").stdout == "Nothing to clear.\n" and copied() == brought
  })
}

test "a moved film is kept though its record, or the ship's state, is lost" with scenarios {
  with_moved_film(() => {
    match each("lost", "damaged", "out of reach", "no state") {
      "lost" => remove_file(purposes_file)
      "damaged" => write_file(purposes_file, "\{")
      "out of reach" => obstruct("ship/.mirror/purposes.json", :no_access)
      else => {
        remove_file(state_file)
        _ = on_night(8, "run")  // The night that finds it missing copies nothing.
      }
    }

    if each(false, true) { _ = on_night(8, "run") }
    expect_spared(8, "films/film.mp4")
  })
}

test "a file that came with no record isn't given up because one of its purposes is found"
    with scenarios {
  with_moved_film(() => {
    remove_file(purposes_file)
    write_file("shore/twin", "film ".repeat(50))
    write_catalog(100, [entry("film", 1, 10, ["absent"]), entry("twin", 1, 10, ["twin"])])
    _ = run_command("index shore")
    _ = on_night(8, "run")
    write_catalog(100, [entry("film", 1, 10, ["films/film.mp4"])])
    expect_spared(8, "films/film.mp4")
  })
}

test "a file that never came, or whose bundle is on show, doesn't hold up the clearing"
    with scenarios {
  with_files_to_clear(() => {
    remove_file("shore/c")
    write_dailies(8, dailies: [daily("times", 3, 9, 15, 4)], entries: [
      entry("two", 1, 19, ["c"]),
      entry("new", 1, 19, ["late"]),
      entry("newer", 1, 19, ["later"], starting(8)),
    ])
    expect run_command("index shore").exit_code == 1
    expect_cleared(9, "Cleared 3 files, 5 B.")
    expect copied() == ["ccc"]
  })
}

test "a paper that's listed before it's written doesn't stop the clearing" with scenarios {
  with_shore([("menu.pdf", "menu ")], () => {
    write_catalog(100, [entry("menu", 1, 8, ["menu.pdf"])])
    index_shore()
    _ = run_and_look(7)
    write_catalog(100, [entry("paper", 1, 12, ["paper.pdf"], starting(12))])
    _ = run_command("index shore")
    _ = on_night(10, "run")
    expect_cleared(10, "Cleared 1 file, 5 B.")
  })
}

test "over 21 nights of papers that are listed early, only those on show are stored"
    with scenarios {
  with_shore([], () => {
    for day in 1..=21 {
      write_file("shore/p{day + 1}", "news of day {day + 1}")
      entries =
        [day, day + 1, day + 2].map(due => entry("p{due}", 1, due, ["p{due}"], starting(due)))
      write_catalog(100, entries)
      _ = run_command("index shore")
      _ = on_night(day, "run")
      expect on_night(day, "clear").stderr == "" and copied().size == min(day, 2)
    }
  })
}
