// When a bundle goes into the library, is replaced and is taken out.
import server/scenarios { main_host, remove_file, write_file }
import /src/link { Meter, Tally }
import ./helpers/aboard { copied, on_show }
import ./helpers/catalogs { entry, starting, write_catalog }
import ./helpers/commands { index_shore, on_night, run_and_look, with_shore }

with Meter = Tally.new()

test "a bundle appears once all its files have arrived, on any kind of disk" with scenarios {
  with_shore([("font", "ff"), ("a/1", "aaa"), ("a/empty", ""), ("b", "bbb"), ("c", "ff")], () => {
    has_links = each(true, false)
    main_host().edit_disk(disk => disk.supports_links = has_links)
    write_catalog(4, [entry("a", 2, 9, ["font", "a/1", "a/empty"]), entry("b", 1, 9, ["c", "b"])])
    index_shore()
    expect run_and_look(7).is_empty()
    expect on_night(8, "run").stdout.contains("Now in the library: a\nNow in the library: b\n")
    expect on_show() == ["a/a/1=aaa", "a/a/empty=", "a/font=ff", "b/b=bbb", "b/c=ff"]
    expect on_night(9, "run").stdout
      .ends_with("Already aboard\na\nb\n\nUsed 0 B of tonight's allowance, and 4 B is left.\n")
  })
}

test "a bundle is shown from the night before its first day until its last day is over"
    with scenarios {
  with_shore([("a", "a")], () => {
    write_catalog(4, [entry("one", 1, 11, ["a"], starting(10))])
    index_shore()
    expect [7, 8, 9, 10, 11, 12].map(day => run_and_look(day).size) == [0, 0, 1, 1, 1, 0]
  })
}

test "a bundle that was copied ahead needs nothing more from the shore's files" with scenarios {
  with_shore([("a", "a")], () => {
    write_catalog(4, [entry("one", 1, 11, ["a"], starting(10))])
    index_shore()
    expect run_and_look(7).is_empty()
    remove_file("shore/a")
    expect run_and_look(9) == ["one/a=a"]
  })
}

test "an edition stays until the next is whole, and a changed file isn't spliced" with scenarios {
  with_shore([("a", "old"), ("b", "b")], () => {
    has_swaps = each(true, false)
    main_host().edit_disk(disk => disk.supports_swaps = has_swaps)
    write_catalog(4, [entry("one", 1, 20, ["a", "b"])])
    index_shore()
    expect run_and_look(7) == ["one/a=old", "one/b=b"]

    write_catalog(4, [entry("one", 1, 20, ["a"])])
    for (day, edition) in [(8, "second"), (9, "third!")] {
      write_file("shore/a", edition)
      index_shore()
      expect run_and_look(day) == ["one/a=old", "one/b=b"]
    }

    expect run_and_look(10) == ["one/a=third!"]
  })
}

test "whatever fails as an edition is replaced, one of the two stays on show" with scenarios {
  set_time_limit(120s)
  with_shore([("a", "old")], () => {
    write_catalog(4, [entry("one", 1, 20, ["a"])])
    index_shore()
    expect run_and_look(7) == ["one/a=old"]
    write_file("shore/a", "new")
    index_shore()
    _ = simulate(() => on_night(8, "run"))

    // After a kill, the simulation cuts the power at the end of the next command, which is either
    // this run or the index. That may undo a swap, so look at the library after it.
    if each(true, false) { expect on_night(8, "run").exit_code == 0 }
    write_file("shore/a", "newest")
    index_shore()
    left_on_show = on_show()
    expect left_on_show == ["one/a=old"] or left_on_show == ["one/a=new"]

    // Neither is the catalog's now, so only the ship's own record can vouch for it.
    expect run_and_look(9) == left_on_show
  })
}

test "a bundle that leaves the catalog is taken out, and costs nothing to put back" with scenarios {
  with_shore([("a", "aaaa")], () => {
    for count in [1, 0, 1] {
      write_catalog(4, List.filled(count, entry("one", 1, 9, ["a"])))
      index_shore()
      expect run_and_look(7).size == count
    }
  })
}

test "what someone else put in the library is left alone" with scenarios {
  with_shore([("a", "a")], () => {
    write_file("ship/library/menus/lunch", "soup")
    write_catalog(4, [entry("menus", 1, 9, ["a"])])
    index_shore()
    expect on_night(7, "run").stdout.contains("something else in the library has its name")
    expect on_show() == ["menus/lunch=soup"]
    expect run_and_look(10) == ["menus/lunch=soup"] and copied().is_empty()
  })
}

test "a bundle can have the longest name that a disk allows" with scenarios {
  with_shore([("a", "a")], () => {
    name = "n".repeat(255)
    write_catalog(4, [entry(name, 1, 7, ["a"]), entry("two", 1, 8, ["a"])])
    index_shore()
    expect run_and_look(7) == ["{name}/a=a", "two/a=a"]
    expect run_and_look(8) == ["two/a=a"]
  })
}
