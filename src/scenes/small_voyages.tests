// Small random voyages, in which the catalog doesn't change. The best value is found by brute
// force.
import random { Rng }
import server/scenarios
import /src/helpers { january }
import /src/link { Meter, Tally }
import /src/world { Listing, World }
import ./helpers/aboard { bytes_copied, on_show }
import ./helpers/catalogs { write_world_catalog }
import ./helpers/commands { index_shore, metered, on_night, read_ashore, sail, with_shore }
import ./helpers/draws { pick_some }
import ./helpers/harm { change_unseen }

with Meter = Tally.new()

// Each of its files is a run of one letter, and is named by its contents.
fn draw_plain_listing(edit rng: Rng, number: Int, until: Int, texts: [Text]) -> Listing {
  Listing {
    name: "bundle{number}",
    value: 1 + rng.below(9),
    paths: pick_some(edit rng, texts, 3),
    from: none,
    until,
    port_day: none,
  }
}

fn bytes_of(bundles: [Listing]) -> Int {
  Set.of(bundles.flat_map(bundle => bundle.paths)).keys().sum(text => text.size)
}

// The most value that any voyage could deliver, where allowances[0] is for the night of the 7th.
fn best_value(bundles: [Listing], allowances: [Int]) -> Int {
  var best = 0
  for subset in 0..1 << bundles.size {
    var chosen = List<Listing>()
    for at, bundle in bundles {
      if ((subset >> at) & 1) == 1 { chosen.push(bundle) }
    }

    fits = chosen.all(
      last => bytes_of(chosen.filter(bundle => bundle.due() <= last.due()))
        <= allowances[..last.due() - 7].sum()
    )
    if fits { best = max(best, chosen.sum(bundle => bundle.value)) }
  }

  best
}

// What `on_show` gives if just these bundles are in the library.
fn lines_of(bundles: [Listing]) -> List<Text> {
  bundles.flat_map(bundle => bundle.paths.map(text => "{bundle.name}/{text}={text}")).sorted()
}

test "a voyage keeps every rule, wastes no byte and delivers the most value" (seed: u64)
    with scenarios {
  set_time_limit(120s)
  var rng = random.new(seed)
  texts = ["a", "b", "c", "d", "e", "f"].map(letter => letter.repeat(1 + rng.below(9)))
  allowances = List.filled_by(3, _ => rng.below(12))
  bundles = List.filled_by(5, n => {
    due = 7 + rng.below(4)
    listing = draw_plain_listing(edit rng, n, due, texts)
    is_guide = rng.below(2) == 0
    if is_guide { Listing { ..listing, until: 20, port_day: due } } else { listing }
  })

  with_shore(texts.map(text => (text, text)), () => {
    exceptions = Map.of_pairs(List.filled_by(allowances.size, n => (7 + n, allowances[n])))
    write_world_catalog(World { day: 7, nightly: 0, exceptions, listings: bundles })
    index_shore()
    var on_time = List<Listing>(), total_read = 0
    for n, allowance in allowances {
      before = bytes_copied()
      (result, bytes_read) = metered(() => on_night(7 + n, "run"))
      total_read += bytes_read
      expect result.exit_code == 0 and bytes_copied() - before <= allowance
      expect total_read == bytes_copied()

      shown = on_show()
      for bundle in bundles {
        its_files = shown.filter(line => line.starts_with("{bundle.name}/"))
        expect its_files.is_empty()
          or its_files == bundle.paths.map(text => "{bundle.name}/{text}={text}").sorted()
        is_new = not its_files.is_empty() and 7 + n < bundle.due() and not on_time.has(bundle)
        if is_new { on_time.push(bundle) }

        // What the preview promised for tonight is what arrived.
        expect is_new == result.stdout.lines()
          .any(line => line.starts_with(bundle.name) and line.contains(" B  {january(7 + n)}"))
      }
    }

    expect on_time.sum(bundle => bundle.value) == best_value(bundles, allowances)
    expect bytes_copied() == bytes_of(on_time)
  })
}

test "whichever files have gone bad ashore, none crosses twice until it's indexed again" (seed: u64)
    with scenarios {
  set_time_limit(120s)
  var rng = random.new(seed)
  texts = ["a", "b", "c", "d", "e"].map(letter => letter.repeat(1 + rng.below(6)))
  bad = texts.filter(_ => rng.below(3) == 0)
  bundles = List.filled_by(4, n => draw_plain_listing(edit rng, n, 31, texts))

  // Six nights are enough for every file to cross once.
  allowance = max(bytes_of(bundles).ceil_div(6), 1 + rng.below(9))
  with_shore(texts.map(text => (text, text)), () => {
    write_world_catalog(World { day: 7, nightly: allowance, listings: bundles })
    index_shore()
    for text in bad { change_unseen("shore/{text}", "#".repeat(text.size)) }
    expect read_ashore(() => sail(7, 13)) <= bytes_of(bundles)
    expect on_show()
      == lines_of(bundles.filter(bundle => not bad.any(text => bundle.paths.has(text))))

    // The index comes out the same as before, as it would if the link had done the damage.
    for text in bad { change_unseen("shore/{text}", text) }
    index_shore()
    sail(13, 19)
    expect on_show() == lines_of(bundles)
  })
}
