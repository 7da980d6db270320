import random
import ./queue

// A demand in which the link can carry about a third of the files.
fn random_demand(seed: u64, want_count: Size, file_count: Size) -> Demand {
  var rng = random.new(seed), wants = List<Want>(), room = 0
  sizes: List<Size> = List.filled_by(file_count, _ => 1 + rng.below(40))
  for _ in 0..want_count {
    if rng.below(3) == 0 { room += rng.below(1 + 40 * file_count / want_count) }
    files: List<Size> = List.filled_by(1 + rng.below(3), _ => rng.below(file_count))
    wants.push(Want { files: Set.of(files).keys(), worth: 1 + rng.below(20), room })
  }

  Demand { sizes, wants }
}

// The model: by each chosen want's deadline, the files of all that are due by then have to fit.
// Those that are tied to a night have to fit in it too.
fn is_feasible(demand: Demand, chosen: [Want]) -> Bool {
  for night, room in demand.nights {
    files = chosen.filter(want => want.night == night).flat_map(want => want.files)
    if files.sum(file => Int(demand.sizes[file])) > room { return false }
  }

  chosen.all(last => {
    files = Set.of(chosen.filter(want => want.room <= last.room).flat_map(want => want.files))
    files.keys().sum(file => Int(demand.sizes[file])) <= last.room
  })
}

fn best_by_brute_force(demand: Demand) -> Int {
  var best = 0
  for subset in 0..1 << demand.wants.size {
    var chosen = List<Want>()
    for at, want in demand.wants {
      if ((subset >> at) & 1) == 1 { chosen.push(want) }
    }

    worth = chosen.sum(want => want.worth)
    if worth > best and is_feasible(demand, chosen) { best = worth }
  }

  best
}

fn worth_of(demand: Demand, choice: Choice) -> Int {
  expect is_feasible(demand, choice.wants.map(want => demand.wants[want]))
  expect queue.line_up(demand, choice.wants.sorted_by(want => demand.wants[want].room)) is not none
  choice.wants.sum(want => demand.wants[want].worth)
}

type FewWants = Int where 0 <= it <= 9
type FewFiles = Int where 1 <= it <= 20

test "a small choice is the best there is" (seed: u64, want_count: FewWants, file_count: FewFiles) {
  demand = random_demand(seed, want_count, file_count)
  choice = choose(demand)
  expect choice.is_optimal
  expect worth_of(demand, choice) == best_by_brute_force(demand)
}

test "two papers that share a large file beat a film that's worth more than either" {
  demand = Demand {
    sizes: [80, 10, 10, 90],
    wants: [
      Want { files: [3], worth: 15, room: 100 },
      Want { files: [0, 1], worth: 8, room: 100 },
      Want { files: [0, 2], worth: 8, room: 100 },
    ],
  }

  expect choose(demand) == Choice { wants: [1, 2], is_optimal: true }
}

test "of two wants that are worth the same, the smaller is chosen" {
  wants = [Want { files: [0], worth: 5, room: 10 }, Want { files: [1], worth: 5, room: 10 }]
  expect choose(Demand { sizes: [9, 8], wants }).wants == [1]
}

test "a search that's cut short leaves out nothing that would still fit" (seed: u64, effort: u16) {
  demand = random_demand(seed, 40, 60)
  choice = choose(demand, effort)
  _ = worth_of(demand, choice)
  chosen = choice.wants.map(want => demand.wants[want])
  for at, want in demand.wants {
    expect choice.wants.has(at) or not is_feasible(demand, chosen + [want])
  }
}

test "the search for large demands comes within 1% of the best on middling ones" {
  demand = random_demand(u64(each(0..10)), 30, 60)
  exact = choose(demand)
  expect exact.is_optimal

  var found = Best {}
  improve(demand, possible_wants(demand), 2_000_000, edit found)
  expect found.worth * 100 >= worth_of(demand, exact) * 99
}

// A demand over a few nights, in which most wants are tied to one of them.
fn random_tied_demand(seed: u64, want_count: Size, night_count: Size) -> Demand {
  var rng = random.new(seed), wants = List<Want>()
  var sizes: List<Size> = List.filled_by(6, _ => 1 + rng.below(40))
  nights = List.filled_by(night_count, _ => if rng.below(6) == 0 { 0 } else { rng.below(50) })
  for _ in 0..want_count {
    night: Size = rng.below(night_count)
    (worth, room) = (1 + rng.below(20), nights[..night + 1].sum())
    if rng.below(3) == 0 {
      files: List<Size> = List.filled_by(1 + rng.below(2), _ => rng.below(6))
      wants.push(Want { files: Set.of(files).keys(), worth, room })
    } else {
      wants.push(Want { files: [sizes.size], worth, room, night })
      sizes.push(1 + rng.below(30))
    }
  }

  Demand { sizes, wants, nights }
}

type FewNights = Int where 1 <= it <= 4

test "a want that's tied to a night gets nothing from an earlier one" {
  wants = [
    Want { files: [0], worth: 9, room: 20, night: 0 },
    Want { files: [1], worth: 2, room: 20, night: 0 },
    Want { files: [2], worth: 3, room: 20, night: 0 },
    Want { files: [3], worth: 1, room: 20 },
  ]
  expect choose(Demand { sizes: [11, 6, 6, 14], wants, nights: [10] })
    == Choice { wants: [2, 3], is_optimal: true }
}

test "a small choice is the best there is when wants are tied to nights" (
  seed: u64,
  want_count: FewWants,
  night_count: FewNights,
) {
  demand = random_tied_demand(seed, want_count, night_count)
  choice = choose(demand)
  expect choice.is_optimal
  expect worth_of(demand, choice) == best_by_brute_force(demand)
}

test "a search that's cut short leaves out no tied want that would still fit" (
  seed: u64,
  effort: u16,
) {
  demand = random_tied_demand(seed, 40, 8)
  choice = choose(demand, effort)
  _ = worth_of(demand, choice)
  chosen = choice.wants.map(want => demand.wants[want])
  for at, want in demand.wants {
    expect choice.wants.has(at) or not is_feasible(demand, chosen + [want])
  }
}

// A year of nights that allow 100 bytes. Each has a want tied to it for each size and worth.
fn year_of(papers: [(Int, Int)]) -> Demand {
  var demand = Demand { sizes: [], wants: [], nights: List.filled(366, 100) }
  for (size, worth) in papers {
    for night in 0..366 {
      demand.wants.push(Want { files: [demand.sizes.size], worth, room: 100 * (night + 1), night })
      demand.sizes.push(size)
    }
  }

  demand
}

fn Demand.add_film(edit self, size: Int, worth: Int, nights: Int) {
  @wants.push(Want { files: [@sizes.size], worth, room: 100 * nights })
  @sizes.push(size)
}

fn total_worth(demand: Demand, choice: Choice) -> Int {
  choice.wants.sum(want => demand.wants[want].worth)
}

test "each night of a year gets its best papers, though they aren't the cheapest" {
  var demand = year_of([(40, 35), (30, 20), (70, 50)])
  demand.add_film(1, 1, each(3, 366))

  // The film would cost a night 15.
  expect total_worth(demand, choose(demand, 20_000_000)) == 366 * 70
}

test "a paper gives way to a better film, however many others there are" {
  set_time_limit(120s)
  var demand = year_of(List.filled(10, (7, 20)))
  demand.add_film(393, 100, 13)
  demand.add_film(1, 1, each(14, 366))
  expect total_worth(demand, choose(demand, 20_000_000)) == 3660 * 20 - 20 + 100 + 1
}

test "a choice is known to be the best when the nights are all that's short" {
  var demand = year_of([(60, 30), (60, 20)])
  demand.add_film(500, 10, 366)
  choice = choose(demand)
  expect choice.is_optimal and total_worth(demand, choice) == 366 * 30 + 10
}
