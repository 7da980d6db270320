// A state that's damaged, missing or restored gives no night its allowance back.
import random
import server/scenarios { CommandResult, read_file, remove_file, write_file }
import /src/link { Meter, Tally }
import ./helpers/aboard { state_file, witness_file }
import ./helpers/catalogs { entry, starting, write_catalog, write_world_catalog }
import ./helpers/commands {
  expect_cleared, index_shore, metered, on_night, read_ashore, record_was_lost, run_and_look,
  with_shore,
}
import ./helpers/draws { Event, draw_rough_world, happen }
import ./helpers/harm { Obstacle, obstruct }
import ./helpers/setups { with_voyage_under_way }

with Meter = Tally.new()

fn back_up_state() -> Text { read_file(state_file) else panic("a run has saved it") }

test "a damaged record of what's been spent doesn't give a new allowance" with scenarios {
  with_shore([("a", "0123456789")], () => {
    write_catalog(4, [entry("one", 1, 20, ["a"])])
    index_shore()
    _ = on_night(7, "run")
    write_file(state_file, each("", "\{}", `{"ledger": {"spent": {"2027-01-07": -4}}}`))
    expect read_ashore(() => expect on_night(7, "run").exit_code == 1) == 0
  })
}

test "a lost record gives no new allowance, and the voyage goes on the next night" with scenarios {
  with_shore([("a", "aa"), ("b", "01234")], () => {
    write_catalog(4, [entry("one", 9, 8, ["a"]), entry("two", 1, 20, ["b"])])
    index_shore()
    expect run_and_look(7) == ["one/a=aa"]
    remove_file(state_file)

    preview_shown = on_night(7, "plan").stdout
    for _ in 0..2 {
      (result, bytes_read) = metered(() => on_night(7, "run"))
      expect bytes_read == 0
      expect result == CommandResult {
        exit_code: 1,
        stdout: "{preview_shown}\nUsed 0 B of tonight's allowance, and 0 B is left.\n",
        stderr: record_was_lost,
      }
    }

    expect preview_shown.starts_with("Night of 2027-01-07: 4 B allowed, all taken to be used.\n")
    expect read_ashore(() => expect run_and_look(9) == ["two/b=01234"]) == 3
  })
}

test "restoring last night's state gives no new allowance, and strands no bundle" with scenarios {
  with_shore(["a", "b", "c"].map(name => (Text(name), name.repeat(100))), () => {
    write_catalog(100, [entry("a", 1, 8, ["a"]), entry("b", 1, 9, ["b"]), entry("c", 1, 20, ["c"])])
    index_shore()
    _ = run_and_look(7)
    backup = back_up_state()
    _ = run_and_look(8)

    write_file(state_file, backup)
    (result, bytes_read) = metered(() => on_night(8, "run"))
    expect bytes_read == 0
    expect result.exit_code == 1 and result.stderr == record_was_lost
    expect run_and_look(10) == ["c/c={"c".repeat(100)}"]

    write_file(state_file, "\{")
    expect on_night(10, "run").stderr
      .starts_with(`shipmirror: "ship/.mirror/state.json" is damaged, so remove it: `)
  })
}

test "a state that's behind gives each command the same answer as a missing one" with scenarios {
  with_shore([("a", "aa"), ("b", "0123456789")], () => {
    write_catalog(4, [entry("one", 1, 8, ["a"]), entry("two", 1, 20, ["b"])])
    index_shore()
    _ = run_and_look(7)
    backup = back_up_state()
    _ = run_and_look(9)
    if each(true, false) { write_file(state_file, backup) } else { remove_file(state_file) }

    expect on_night(9, "plan").stdout.contains("all taken to be used")
    expect_cleared(9, "Cleared 1 file, 2 B.")
    expect read_ashore(() => expect run_and_look(10) == ["two/b=0123456789"]) == 4
  })
}

test "an earlier version's state is trusted, unless something was copied or shown since"
    with scenarios {
  with_shore([("a", "aa")], () => {
    // The night of the 8th either only copies or only shows.
    (allowance, from) = each((1, 10), (2, 9))
    write_catalog(allowance, [entry("one", 1, 20, ["a"], starting(from))])
    index_shore()
    _ = run_and_look(7)
    backup = back_up_state().cut_text(`,"serial"`).0 + "}"
    write_file(state_file, backup)
    remove_file(witness_file)
    _ = run_and_look(8)

    write_file(state_file, backup)
    if each(true, false) { remove_file(witness_file) }
    expect on_night(8, "run").stderr == record_was_lost
    expect run_and_look(21).is_empty()
  })
}

test "a witness that's of no use is replaced, and then gives an old state away" with scenarios {
  with_voyage_under_way(() => {
    backup = back_up_state()
    obstruct(witness_file, each(Obstacle.all))
    expect read_ashore(() => _ = run_and_look(8)) == 3
    write_file(state_file, backup)
    expect on_night(8, "run").stderr == record_was_lost
  })
}

test "whatever fails in a run, restoring the state from before it doesn't overspend"
    with scenarios {
  set_time_limit(120s)
  with_shore([("a", "012345"), ("b", "abcdefgh")], () => {
    write_catalog(4, [entry("one", 1, 19, ["a"]), entry("two", 1, 20, ["b"])])
    index_shore()
    _ = run_and_look(7)
    backup = back_up_state()
    bytes_read = read_ashore(() => {
      _ = simulate(() => on_night(8, "run"))
      expect on_night(8, "plan").stdout.contains(" used so far.")
      write_file(state_file, backup)
      _ = on_night(8, "run")
    })

    expect bytes_read <= 4
  })
}

test "whichever state is restored, no night is overspent, and one that's behind counts as lost" (
  seed: u64,
) with scenarios {
  set_time_limit(120s)
  var rng = random.new(seed), model = draw_rough_world(edit rng, nightly: 3)

  with_shore(model.ashore.map((path, text) => (path, text)), () => {
    // The first `behind` backups are from before a run that copied or showed something.
    var backups = List<Text>(), behind = 0
    for _ in 0..10 {
      event = rng.choice([Event.new_listing, :withdrawal, :new_contents]) else panic("it has some")
      happen(event, edit model, edit rng)
      write_world_catalog(model)
      index_shore()

      // The clock may go back, and the night that finds the old state may not be the next to run.
      model.day += rng.below(2)
      night = model.day - rng.below(3)
      if not backups.is_empty() and rng.below(2) == 0 {
        chosen = rng.below(backups.size)
        write_file(state_file, backups[chosen])
        expect on_night(31, "plan").stdout.contains("all taken to be used") == (chosen < behind)
        if rng.below(2) == 0 { expect on_night(model.day, "clear").exit_code == 0 }
      }

      (result, bytes_read) = metered(() => on_night(night, "run"))
      expect bytes_read <= model.left_on(night)
      model.spent.get_or_insert(night, 0) += bytes_read
      if bytes_read > 0 or result.stdout.contains("Now in the library") { behind = backups.size }
      backups.push(back_up_state())
    }

    expect run_and_look(31).is_empty()
  })
}
