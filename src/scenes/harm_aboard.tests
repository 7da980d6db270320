// What a run does about files and folders aboard that are damaged, gone or of no use.
import file_details
import io
import server/scenarios { CommandResult, main_host, read_file, remove_file, write_file }
import /src/link { Meter, Tally }
import ./helpers/aboard { checksum, exists, files_below, names_in, on_show }
import ./helpers/catalogs { entry, write_catalog }
import ./helpers/commands { index_shore, on_night, read_ashore, run_and_look, with_shore }
import ./helpers/harm { Obstacle, chmod, obstruct, remove_tree, scribble_on }
import ./helpers/setups {
  Hitch, after_busy_nights, with_bundle_on_show, with_busy_night, with_voyage_under_way,
}

with Meter = Tally.new()

test "a bundle that loses a file aboard is put right" with scenarios {
  with_shore([("a", "aa"), ("b", "bb")], () => {
    write_catalog(4, [entry("one", 1, 20, ["a", "b"])])
    index_shore()
    whole = run_and_look(7)
    main_host().run_function(() => io.remove("ship/library/one/a"))
    expect run_and_look(7) == whole

    // This also damages the stored file, and tonight has no allowance left to copy it again.
    scribble_on("ship/library/one/a")
    expect run_and_look(7).is_empty()
    expect run_and_look(8) == whole
  })
}

test "a bundle that can't be made whole again is taken out, whatever else is amiss" with scenarios {
  with_bundle_on_show(each(none, some(Hitch.new_edition), some(Hitch.held_up)), () => {
    if each(true, false) {
      scribble_on("ship/library/one/a")
    } else {
      remove_tree("ship/library/one/a")
    }

    remove_tree("ship/.mirror/files")
    expect on_night(7, "run").stdout.contains("Taken out of the library: one\n")
    expect on_show().is_empty()
  })
}

test "the edition on show is put right while the catalog's can't be had" with scenarios {
  with_bundle_on_show(each(Hitch.all), () => {
    write_file("ship/library/one/note", "hello")
    if each(true, false) { remove_tree("ship/library/one/a") }
    _ = on_night(7, "run")
    expect on_show() == ["one/a=aa", "one/b=bb"]
  })
}

test "a bundle is put right when its folders have been meddled with" with scenarios {
  with_shore([("d/e", "e")], () => {
    write_catalog(4, [entry("one", 1, 20, ["d/e"])])
    index_shore()
    _ = run_and_look(7)
    meddled: Path =
      each("ship/library/one", "ship/library/one/d", "ship/library/one/d/e", "ship/library/one/new")
    (stand_in, adds_folder) = (each("file", "folder", "link"), each(false, true))
    main_host().run_function(() => {
      if adds_folder { io.make_folders("ship/library/one/extra") }
      io.remove_tree(meddled)
      match stand_in {
        "file" => io.save(meddled, "e")
        "folder" => io.make_folders(meddled)
        else => file_details.make_symlink("nowhere", meddled)
      }
    })

    expect run_and_look(7) == ["one/d/e=e"]
    expect main_host().run_function(() => io.walk("ship/library/one", _ => true).size) == 2
  })
}

test "a whole bundle stays on show though its stored files are lost" with scenarios {
  with_bundle_on_show(each(none, some(Hitch.new_edition), some(Hitch.held_up)), () => {
    remove_tree("ship/.mirror/files")
    _ = on_night(7, "run")
    expect on_show() == ["one/a=aa", "one/b=bb"]
  })
}

test "a bundle that isn't whole is taken out even if putting it right fails" with scenarios {
  with_bundle_on_show(none, () => {
    remove_tree("ship/library/one/a")
    main_host().edit_disk(disk => disk.denied = ["ship/.mirror/draft"])
    expect on_night(7, "run").exit_code == 1
    expect on_show().is_empty()
  })
}

test "a bundle that isn't whole is taken out while the shore can't be reached" with scenarios {
  with_bundle_on_show(none, () => {
    scribble_on("ship/library/one/a")
    remove_tree("ship/.mirror/files")
    remove_tree("shore")
    expect on_night(8, "run") == CommandResult {
      exit_code: 1,
      stdout: "Taken out of the library: one\n",
      stderr: "shipmirror: shore: no such file or folder\n",
    }

    expect on_show().is_empty()
  })
}

test "an edition that isn't on record only stays if it's the catalog's" with scenarios {
  hitch = each(none, some(Hitch.new_edition))
  with_bundle_on_show(hitch, () => {
    if each(true, false) {
      remove_tree("ship/.mirror/editions")
    } else {
      scribble_on("ship/.mirror/editions/one")
    }

    expected: List<Text> = if hitch is none { ["one/a=aa", "one/b=bb"] } else { [] }
    expect run_and_look(7) == expected

    // That run has put it on record.
    write_file("shore/a", "newest")
    index_shore()
    expect run_and_look(7) == expected
  })
}

test "a folder in the place of an edition's record is reported, and goes with its bundle"
    with scenarios {
  with_voyage_under_way(() => {
    obstruct("ship/.mirror/editions/one", :folder)
    result = on_night(8, "run")
    expect result.exit_code == 1 and result.stderr.contains("can't update one in the library")
    expect on_show() == ["one/a=a", "one/d/b=b", "three/c=c", "two/film=0123"]
    expect exists("ship/.mirror/editions/one/inner")
    expect run_and_look(19) == ["three/c=c", "two/film=0123"]
    expect not exists("ship/.mirror/editions/one")
  })
}

test "a bundle that has lost a file isn't kept on show by a record or a folder that can't be read"
    with scenarios {
  with_voyage_under_way(() => {
    remove_tree("ship/library/one/a")
    remove_tree("ship/.mirror/files/{checksum("a")}")
    remove_file("shore/a")
    obstruct(each("ship/.mirror/editions/one", "ship/library/one/d"), :no_access)
    _ = on_night(8, "run")
    expect not exists("ship/library/one")
  })
}

test "a bundle that can't be put in the library doesn't hold up the others" with scenarios {
  with_shore([("a", "a"), ("b", "b"), ("c", "c")], () => {
    write_catalog(8, [entry("one", 1, 8, ["a"]), entry("two", 1, 9, ["b"])])
    index_shore()
    _ = on_night(6, "run")
    write_catalog(8, [entry("one", 1, 8, ["c"]), entry("two", 1, 9, ["a", "b"])])
    index_shore()
    chmod("ship/library/one", 0)

    result = on_night(7, "run")
    expect result.exit_code == 1 and result.stderr.contains("can't update one in the library")
    expect read_file("ship/library/two/a") == "a"
  })
}

test "a stored or partial file that can't be opened doesn't stop the other bundles" with scenarios {
  with_voyage_under_way(() => {
    (folder, text) = each(("files", "a"), ("parts", "0123"))
    obstruct("ship/.mirror/{folder}/{checksum(text)}", :no_access)
    result = on_night(8, "run")
    expect result.exit_code == 1 and result.stderr.contains(checksum(text))
    expect read_file("ship/library/three/c") == "c"
  })
}

// The files of the bundle "one" as a passenger finds them, or none if it isn't on show.
fn open_one() -> List<Text>? {
  main_host().run_function(() => {
    vessel = io.Folder.open_to_read("ship")
    if not vessel.exists("library/one") { return none }
    ["a", "d/b"].map(path => vessel.read_text("library/one/{path}") catch _ { "unreadable" })
  })
}

test "whichever file aboard is of no use, the other bundles arrive and none is seen in part"
    with scenarios {
  set_time_limit(120s)
  with_voyage_under_way(() => {
    names = files_below("").keys().filter(name => name.has('/') and name != ".mirror/state.json")
    vessel: Path = "ship"
    obstruct(
      vessel.inside(names[each(0..names.size)]) else panic("it's aboard"),
      each(Obstacle.all),
    )
    if each(false, true) { remove_tree("ship/library/one/a") }

    bytes_read = read_ashore(() => {
      for day in 8..=10 {
        _ = on_night(day, "run")
        expect (open_one() else ["a", "b"]) == ["a", "b"]
      }
    })

    // That's the most that "two" and "three" can need.
    expect bytes_read <= 4 + 1
    expect read_file("ship/library/three/c") == "c"
  })
}

test "a folder that can't be deleted doesn't keep other bundles in or out of the library"
    with scenarios {
  with_shore([("d/a", "a"), ("b", "b"), ("c", "c")], () => {
    write_catalog(4, [entry("one", 1, 8, ["d/a"]), entry("two", 1, 9, ["b"])])
    index_shore()
    _ = run_and_look(7)
    obstruct("ship/library/one/d", :read_only)

    // The folder is either taken out for its age, or replaced by a new edition.
    renewed = List.filled(each(0, 1), entry("one", 1, 9, ["c"]))
    write_catalog(4, renewed + [entry("two", 1, 9, ["b"]), entry("three", 1, 20, ["c"])])
    index_shore()
    _ = on_night(8, "run")
    result = on_night(10, "run")
    expect on_show() == ["three/c=c"]
    expect result.exit_code == 1 and result.stderr.contains("can't delete")
  })
}

test "whichever folder aboard is of no use, the other bundles still come and go" with scenarios {
  set_time_limit(120s)
  with_voyage_under_way(() => {
    has_swaps = each(true, false)
    main_host().edit_disk(disk => disk.supports_swaps = has_swaps)

    // These last two are what an interrupted run leaves behind.
    folder: Path = each(
      "ship/library/one",
      "ship/library/one/d",
      "ship/.mirror/draft/d",
      "ship/.mirror/discard/d",
    )
    write_file("{folder}/stray", "x")
    obstruct(folder, each(Obstacle.all))

    for (day, shown) in [(8, "two three"), (20, "three"), (21, "")] {
      _ = on_night(day, "run")
      names = names_in("ship/library")
      expect ["two", "three"].filter(name => names.has(name)).join(" ") == shown
    }
  })
}

test "whichever one thing is lost from .mirror, no night is overspent and the voyage ends well"
    with scenarios {
  set_time_limit(120s)
  with_busy_night(() => {
    first_read = if each(false, true) { read_ashore(() => _ = run_and_look(8)) } else { 0 }
    names =
      main_host().run_function(() => io.walk("ship/.mirror", _ => true).map(found => found.name))
    mirror: Path = "ship/.mirror"
    remove_tree(mirror.inside(names[each(0..names.size)]) else panic("it's aboard"))

    expect first_read + read_ashore(() => _ = on_night(8, "run")) <= 16
    for day in 9..=10 {
      expect read_ashore(() => expect on_night(day, "run").exit_code == 0) <= 16
    }

    expect on_show() == after_busy_nights
  })
}
