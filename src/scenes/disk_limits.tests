// A ship's disk that's full, or that limits the size of a file.
import random
import server/scenarios { main_host, read_file }
import /src/link { Meter, Tally }
import ./helpers/aboard { files_below, on_show }
import ./helpers/catalogs { entry, write_catalog }
import ./helpers/commands {
  index_shore, metered, on_night, read_ashore, run_and_look, sail, with_shore,
}
import ./helpers/draws { pick_some, rough_names }
import ./rough_voyages { look_aboard }

with Meter = Tally.new()

fn limit_file_size(bytes: Int) { main_host().edit_disk(disk => disk.max_file_size = bytes) }

test "a file that the disk won't take doesn't stop the guide behind it, and is resumed later"
    with scenarios {
  set_time_limit(120s)
  (film, guide) = ("film ".repeat(1_200_000), "port ".repeat(400_000))
  with_shore([("film.mp4", film), ("guide.pdf", guide)], () => {
    write_catalog(
      5_000_000,
      [entry("film", 50, 12, ["film.mp4"]), entry("guide", 40, 12, ["guide.pdf"], `, "port": "P"`)],
      `, "ports": {"P": "2027-01-12"}`,
    )
    index_shore()
    limit_file_size(4_000_000)

    reason = "film.mp4: it's too large for the ship's disk"
    for (day, bytes, complaint) in [
      (7, 5_000_000, "{reason}; planning again without it"),
      (8, 1_000_000, "film is held up: {reason}"),
      (9, 0, "film is held up: {reason}"),
    ] {
      (result, bytes_read) = metered(() => on_night(day, "run"))
      expect result.exit_code == 1 and result.stderr == "shipmirror: {complaint}\n"
      expect bytes_read == bytes
      expect result.stdout.contains("Now in the library: guide") == (day == 8)
    }

    limit_file_size(6_000_000)
    expect read_ashore(() => expect on_night(10, "run").exit_code == 0) == 2_000_000
    expect read_file("ship/library/film/film.mp4") == film
  })
}

test "a refusal holds up a bundle's other files, and any file that's as large" with scenarios {
  files: List<(Text, Text)> = [("a", "a".repeat(6000)), ("subs", "s"), ("b", "b".repeat(5000))]
  with_shore(files, () => {
    write_catalog(2500, [entry("film", 2, 19, ["a", "subs"]), entry("sequel", 1, 20, ["b"])])
    index_shore()
    limit_file_size(4000)
    expect read_ashore(() => sail(7, 10)) == 2500
    expect on_night(10, "plan").stdout.count("too large for the ship's disk") == 2

    limit_file_size(5999)
    expect read_ashore(() => sail(10, 14)) == 5000
    limit_file_size(6000)
    expect read_ashore(() => sail(14, 16)) == 3501
    expect on_show().size == 3 and not files_below("").has(".mirror/probe")
  })
}

test "whatever size of file the disk takes, all that fits arrives and the rest costs no more" (
  seed: u64,
) with scenarios {
  set_time_limit(120s)

  // The files are in kilobytes, so that the ship's own records are within the limit.
  var rng = random.new(seed)
  paths: List<Text> = ["a", "b", "c", "d", "e"]
  texts = Map.of(paths, path => (path, path.repeat(1000 + rng.below(9000))))
  bundles = Map.of(rough_names, name => (name, pick_some(edit rng, paths, 2)))

  with_shore(texts.map((path, text) => (path, text)), () => {
    entries = bundles.map((name, files) => entry(name, 1 + rng.below(9), 31, files))
    write_catalog(6000 + rng.below(6000), entries)
    index_shore()

    // The limit is raised twice, and each time nine nights are enough for every file.
    for stage, limit in [4000 + rng.below(3000), 7000 + rng.below(3000), 10_000] {
      limit_file_size(limit)
      last_night = 10 * (stage + 1)
      sail(last_night - 9, last_night)

      fitting = rough_names.filter(name => bundles[name].all(path => texts[path].size <= limit))
      exit_code: u8 = if fitting == rough_names { 0 } else { 1 }
      expect read_ashore(() => expect on_night(last_night, "run").exit_code == exit_code) == 0
      expect look_aboard().library.keys().sorted() == fitting.sorted()
    }
  })
}

test "a full disk stops the run, and holds nothing up once there's room" with scenarios {
  with_shore([("a", "a".repeat(6000)), ("b", "b")], () => {
    write_catalog(7000, [entry("film", 2, 19, ["a"]), entry("guide", 1, 20, ["b"])])
    index_shore()
    main_host().edit_disk(disk => disk.free_bytes = 4000)
    (result, bytes_read) = metered(() => on_night(7, "run"))
    expect result.exit_code == 1 and result.stderr.ends_with(": the disk is full\n")
    expect bytes_read == 6000

    main_host().edit_disk(disk => disk.free_bytes = 1_000_000)
    expect run_and_look(8).size == 2
  })
}
