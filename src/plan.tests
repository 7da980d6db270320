import random
import ./helpers { january }
import ./catalog
import ./world { Aboard, Daily, Listing, World }

// Files of one size have the same contents, so bundles share a file by naming the same size.
fn offer(name: Str, value: Int, until: Int, sizes: [Int]) -> Offer {
  parts = sizes.map(size => Part {
    path: "{name}/{size}",
    content: Content { sha256: size.zero_pad(64), size },
  })

  files = parts.map(part => part.path)
  bundle = Bundle { name, value, files, from: none, until: january(until), port_call: none }
  Offer { bundle, supply: :ready(parts) }
}

// It's the night of the 7th, each night allows 10 bytes, and nothing is aboard.
fn empty_ship(offers: [Offer]) -> Situation {
  var lacking = Map<Content, Size>()
  for each_offer in offers {
    (:ready(parts) | :awaited(_, :ready(parts))) = each_offer.supply else continue
    for part in parts { lacking[part.content] = part.content.size }
  }

  allowances = Allowances { nightly: 10 }
  Situation { tonight: january(7), allowances, offers, lacking, ledger: Ledger.new(), begun: Set() }
}

fn outcomes(offers: [Offer]) -> List<Outcome> { make(empty_ship(offers)).outcomes }

test "the most urgent bundle goes first, and a large one takes several nights" {
  expect outcomes([offer("film", 9, 20, [25]), offer("paper", 1, 8, [10])])
    == [:arrives(january(10), 25), :arrives(january(7), 10)]
}

test "a shared file counts once, even if a bundle has it under two paths" {
  expect outcomes([offer("a", 2, 8, [7, 1, 7]), offer("b", 1, 8, [7, 2])])
    == [:arrives(january(7), 8), :arrives(january(7), 2)]
}

test "a bundle arrives with its last file, whichever bundle brings that" {
  expect outcomes([offer("a", 1, 9, [4, 16]), offer("b", 1, 20, [4])])
    == [:arrives(january(8), 20), :arrives(january(7), 0)]
}

test "each bundle that misses out has its reason, and gets no bytes" {
  plan = make(empty_ship([
    offer("late", 9, 7, [1]),
    offer("large", 9, 9, [21]),
    offer("poor", 1, 8, [6]),
    offer("rich", 2, 8, [5]),
    Offer { ..offer("absent", 9, 9, [2]), supply: :held_up("gone") },
  ]))
  expect plan.outcomes
    == [:too_late, :too_large(21, 20), :crowded_out(6), :arrives(january(7), 5), :held_up("gone")]
  expect plan.shipments.map(shipment => (shipment.offer, shipment.bytes)) == [(3, 5)]
}

test "a guide has to arrive before its port, however long it's useful" {
  var guide = offer("guide", 1, 30, [11])
  guide.bundle.port_call = catalog.PortCall { name: "Lisbon", date: january(8) }
  expect outcomes([guide]) == [:too_large(11, 10)]
}

test "only the bytes that aren't aboard are planned" {
  var situation = empty_ship([offer("whole", 1, 7, [3]), offer("partial", 1, 8, [3, 90])])
  situation.lacking.retain((file, _) => file.size == 90)
  for _, edit bytes in situation.lacking { bytes = 10 }
  expect make(situation).outcomes == [:aboard, :arrives(january(7), 10)]
}

test "a begun bundle is only given up for more than twice its value" {
  (rival_value, winner) = each((19, 0), (21, 1))
  var situation = empty_ship([offer("begun", 10, 8, [10]), offer("rival", rival_value, 8, [9])])
  _ = situation.begun.add("begun")
  expect make(situation).shipments.map(shipment => shipment.offer) == [winner]
}

// An issue for a day in January, with undated files of these sizes.
fn awaited(value: Int, day: Int, expected: Int, undated: [Int] = []) -> Offer {
  Offer { bundle, supply, .. } = offer("paper-{day}", value, day, undated)
  Offer { bundle, supply: :awaited(expected, supply) }
}

// Each reservation's offer, the day of the month of its night, and its bytes.
fn reserved(plan: Plan) -> List<(Int, Int, Int)> {
  plan.kept.reservations.map(made => (Int(made.offer), Int(made.night.day), Int(made.bytes)))
}

fn shipped(plan: Plan) -> List<(Int, Int)> {
  plan.shipments.map(shipment => (Int(shipment.offer), Int(shipment.bytes)))
}

test "an awaited issue is chosen by value, and a bundle fills what it leaves" {
  roomy = make(empty_ship([offer("film", 5, 11, [25]), awaited(1, 9, 6)]))
  expect reserved(roomy) == [(1, 8, 6)] and roomy.outcomes == [:arrives(january(10), 25), :awaited]

  poor = make(empty_ship([offer("film", 5, 10, [25]), awaited(4, 9, 6)]))
  expect reserved(poor).is_empty() and poor.outcomes[0] == :arrives(january(9), 25)

  rich = make(empty_ship([offer("film", 5, 10, [25]), awaited(6, 9, 6)]))
  expect reserved(rich) == [(1, 8, 6)] and rich.outcomes[0] == :crowded_out(25)
}

test "earlier nights are no use to an awaited issue" {
  plan = make(empty_ship([awaited(9, 20, 11), awaited(2, 20, 6), awaited(3, 20, 5)]))
  expect reserved(plan) == [(2, 19, 5)] and plan.shipments.is_empty()
}

test "an issue only gets what its night has left" {
  var situation = empty_ship([awaited(1, 8, 7), awaited(1, 9, 7), awaited(1, 10, 7)])
  situation.ledger.charge(january(7), 3, 10)
  situation.ledger.charge(january(8), 4, 10)
  expect reserved(make(situation)) == [(0, 7, 7), (2, 9, 7)]
}

test "an undated file is kept for once, and isn't copied for awaited issues alone" {
  plan =
    make(empty_ship([offer("huge", 1, 9, [4, 99]), awaited(1, 8, 3, [4]), awaited(1, 8, 3, [4])]))
  expect reserved(plan) == [(1, 7, 7), (2, 7, 3)] and plan.shipments.is_empty()
  expect reserved(make(empty_ship([awaited(1, 8, 7, [4])]))).is_empty()
}

test "an undated file that a bundle needs is copied tonight, after what's due tonight" {
  plan = make(empty_ship([
    offer("menu", 1, 8, [1]),
    offer("guide", 1, 9, [9]),
    offer("map", 1, 20, [5, 4]),
    awaited(1, 8, 3, [4]),
  ]))
  expect reserved(plan) == [(3, 7, 3)]
  expect shipped(plan) == [(0, 1), (2, 4), (1, 9), (2, 5)]
  expect plan.outcomes[..3]
    == [:arrives(january(7), 1), :arrives(january(8), 9), :arrives(january(9), 9)]
}

// A world on the night of the 7th with a few bundles and dailies, of which no issue is ashore.
// A file's path is also its contents, and no two are of one size.
fn draw_world(seed: u64) -> World {
  var rng = random.new(seed), model = World { day: 7, nightly: 0 }
  for day in 7..11 { model.exceptions[day] = rng.below(14) }
  for size in 1..=6 { model.indexed["x".repeat(size)] = "x".repeat(size) }
  for n in 0..3 {
    paths = model.indexed.keys().filter(path => path.size == 4 + n or rng.below(4) == 0)
    (value, until) = (1 + rng.below(9), 8 + rng.below(4))
    model.listings.push(Listing { name: "bundle{n}", value, paths, from: 7, until, port_day: none })
  }

  for name in ["sun", "post"] {
    from = 8 + rng.below(2)
    model.dailies.push(Daily {
      name,
      value: 1 + rng.below(9),
      from,
      until: from + rng.below(3),
      expected: 1 + rng.below(7),
      undated: model.indexed.keys().filter(_ => rng.below(5) == 0),
    })
  }

  model
}

fn situation_in(model: World) -> Situation {
  var situation = empty_ship(model.bundles().map(listing => {
    sizes = listing.undated().paths.map(path => Int(path.size))
    one = listing.daily else return offer(listing.name, listing.value, listing.until, sizes)
    awaited(one.value, listing.until, one.expected, if listing.until == 8 { sizes } else { [] })
  }))

  for day, bytes in model.exceptions { situation.allowances.exceptions[january(day)] = bytes }
  situation
}

fn value_of(listings: [Listing]) -> Int { listings.sum(listing => listing.value) }

test "the bundles and the issues that have room are worth the most that can be" (seed: u64) {
  model = draw_world(seed)
  (listed, nothing) = (model.bundles(), Aboard { progress: Map(), library: Map() })
  plan = make(situation_in(model))
  issues = plan.kept.reservations.map(made => listed[made.offer])
  var bundles = List<Listing>()
  for at, outcome in plan.outcomes {
    if outcome is :arrives(_, _) { bundles.push(listed[at]) }
  }

  expect plan.is_optimal and model.has_room_for(issues, bundles, nothing)
  for day in 7..11 {
    expect plan.kept.on(january(day)) == model.kept_on(day, issues, bundles, nothing)
  }

  for others in world.subsets(model.listings) {
    for other_issues in world.subsets(listed[model.listings.size..]) {
      expect value_of(others + other_issues) <= value_of(bundles + issues)
        or not model.has_room_for(other_issues, others, nothing)
    }
  }
}
