// Bundles that get no allowance, because a file of theirs is missing, changed or bad ashore.
import sim
import server/scenarios { remove_file, write_file }
import /src/link { Meter, Tally }
import ./helpers/aboard { copied, on_show }
import ./helpers/catalogs { entry, write_catalog }
import ./helpers/commands { index_shore, metered, on_night, run_and_look, with_shore }
import ./helpers/harm { change_unseen, scribble_on }

with Meter = Tally.new()

test "a run copies the rest, but exits with 1 if a bundle is held up" with scenarios {
  with_shore([("a", "a"), ("b", "b"), ("c", "c")], () => {
    write_catalog(4, [entry("one", 1, 9, ["a", "b"]), entry("two", 1, 9, ["c"])])
    index_shore()
    remove_file("shore/b")
    result = on_night(7, "run")
    expect result.exit_code == 1
    expect result.stderr == "shipmirror: one is held up: shore/b: no such file or folder\n"
    expect on_show() == ["two/c=c"] and copied() == ["c"]
  })
}

test "an earlier file that's aboard doesn't stand in for one that has changed ashore"
    with scenarios {
  with_shore([("today", each("monday", ""))], () => {
    write_catalog(8, [entry("monday", 1, 8, ["today"])])
    index_shore()
    _ = run_and_look(7)

    write_file("shore/today", "tuesday")
    write_catalog(8, [entry("tuesday", 1, 9, ["today"])])
    result = on_night(8, "run")
    expect on_show().is_empty() and result.exit_code == 1
    expect result.stderr
      == "shipmirror: tuesday is held up: shore/today: changed since it was indexed\n"

    index_shore()
    expect run_and_look(8) == ["tuesday/today=tuesday"]
  })
}

test "a file that changes ashore during a run gets no more bytes, and the change is never shown"
    with scenarios {
  set_time_limit(120s)
  with_shore([("a", "aaaa"), ("rest", "rr"), ("b", "bbb")], () => {
    write_catalog(6, [entry("one", 9, 8, ["a", "rest"]), entry("two", 1, 8, ["b"])])
    index_shore()
    last_operation = 100
    operation = each(1..=last_operation)
    ((result, _), bytes_read) = metered(
      () => sim.pause_at_file_operation(
        operation,
        1m,
        () => on_night(7, "run"),
        _ => scribble_on("shore/a"),
      )
    )

    // The change came too late to matter, or before the file was charged, or as it was being read.
    outcome = (result.exit_code, bytes_read, on_show().join(" "))
    expect outcome is (0, 6, "one/a=aaaa one/rest=rr") | (1, 3, "two/b=bbb") | (1, 4, "")
    if operation == last_operation { expect result.exit_code == 0 }
  })
}

test "once a file fails its checksum, its bundle's share goes to another" with scenarios {
  with_shore([("a", "aaaa"), ("rest", "rrrr"), ("b", "bbb")], () => {
    write_catalog(8, [entry("one", 9, 8, ["a", "rest"]), entry("two", 1, 8, ["b"])])
    index_shore()
    change_unseen("shore/a", "a#aa")

    (result, bytes_read) = metered(() => on_night(7, "run"))
    expect result.exit_code == 1
    expect bytes_read == 4 + 3
    expect result.stderr
      == "shipmirror: a: its copy doesn't match the index's checksum; planning again without it\n"
    expect on_show() == ["two/b=bbb"] and copied() == ["bbb"]
  })
}

test "a file that has failed its checksum doesn't take the next night too" with scenarios {
  with_shore([("a", "aaaa"), ("b", "bbb")], () => {
    write_catalog(4, [entry("one", 9, 12, ["a"]), entry("two", 1, 12, ["b"])])
    index_shore()
    change_unseen("shore/a", "a#aa")
    expect on_night(7, "run").exit_code == 1

    result = on_night(8, "run")
    expect on_show() == ["two/b=bbb"] and result.exit_code == 1
    expect result.stderr
      == "shipmirror: one is held up: a: its copy failed its checksum, so index the shore again\n"
  })
}
