// Ships that are partway through a voyage, from which tests of several subjects start.
import server/scenarios { main_host, remove_file, run_command, write_file }
import ./aboard { bytes_copied, copied }
import ./catalogs { entry, write_catalog }
import ./commands { index_shore, on_night, run_and_look, with_shore }

// Why a bundle that's on show can't simply be put up afresh from the catalog.
pub type Hitch = new_edition | held_up

// Shows a bundle of the files a and b on the night of the 7th, which then has no allowance left.
pub fn with_bundle_on_show(hitch: Hitch?, scene: fn()) {
  with_shore([("a", "aa"), ("b", "bb")], () => {
    has_links = each(true, false)
    main_host().edit_disk(disk => disk.supports_links = has_links)
    write_catalog(4, [entry("one", 1, 20, ["a", "b"])])
    index_shore()
    expect run_and_look(7) == ["one/a=aa", "one/b=bb"]
    match hitch {
      none => {}
      some(:new_edition) => write_file("shore/a", "newer")
      some(:held_up) => remove_file("shore/b")
    }

    _ = run_command("index shore")
    scene()
  })
}

// After the night of the 7th, "one" is on show, "two" is begun and "three" is waiting.
pub fn with_voyage_under_way(scene: fn()) {
  with_shore([("a", "a"), ("d/b", "b"), ("film", "0123"), ("c", "c")], () => {
    write_catalog(4, [
      entry("one", 1, 18, ["a", "d/b"]),
      entry("two", 1, 19, ["film"]),
      entry("three", 1, 20, ["c"]),
    ])
    index_shore()
    expect run_and_look(7) == ["one/a=a", "one/d/b=b"]
    scene()
  })
}

// On the night of the 8th, this ship has a bundle to take out, one to replace, a partial file to
// finish and another to begin. 9 bytes are aboard, and each night allows 16 more.
pub fn with_busy_night(scene: fn()) {
  with_shore([("gone", "g"), ("font", "ff"), ("news", "old"), ("film", "0123456789ab")], () => {
    entries = [
      entry("gone", 1, 7, ["gone"]),
      entry("paper", 1, 12, ["font", "news"]),
      entry("film", 1, 20, ["film"]),
    ]
    write_catalog(9, entries)
    index_shore()
    expect on_night(6, "run").exit_code == 0 and bytes_copied() == 9

    write_file("shore/news", "newer")
    write_file("shore/film2", "ABCDEFGH")
    write_catalog(16, entries + [entry("sequel", 1, 21, ["font", "film2"])])
    index_shore()
    scene()
  })
}

pub const after_busy_nights: List<Text> = [
  "film/film=0123456789ab",
  "paper/font=ff",
  "paper/news=newer",
  "sequel/film2=ABCDEFGH",
  "sequel/font=ff",
]

// On the night of the 9th, the ship has finished with "a" and "bb", and with 2 bytes of a film.
// "ccc" is still on show.
pub fn with_files_to_clear(scene: fn()) {
  with_shore([("a", "a"), ("d/b", "bb"), ("c", "ccc"), ("film", "0123456789")], () => {
    entries = [entry("one", 1, 8, ["a", "d/b"]), entry("two", 1, 19, ["c"])]
    write_catalog(8, entries + [entry("film", 1, 20, ["film"])])
    index_shore()
    _ = run_and_look(7)
    write_catalog(8, entries)
    index_shore()
    expect run_and_look(9) == ["two/c=ccc"] and copied() == ["a", "bb", "ccc", "01"]
    scene()
  })
}
