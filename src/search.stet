// Chooses the wants that are worth the most among those that can all arrive in time.
//
// That's a knapsack problem whose items overlap, so no method is always both exact and quick. The
// search is limited by its steps and not by the clock, so the same demand gets the same answer.
import random
import ./demand { Demand, Want }
import ./load { Candidate, Load }

// The steps allowed to each of the two searches, which take about a second together.
const usual_effort = 200_000_000

pub data Choice {
  wants: List<Size>,  // in the demand's order
  is_optimal: Bool,  // false if the search ran out of steps before it had ruled out a better choice
}

// The best load that has been seen.
type Best { chosen: List<Size> = [], worth: Int = 0, bytes: Int = 0 }

fn Best.consider(edit self, load: Load) {
  if load.worth > @worth or (load.worth == @worth and load.bytes() < @bytes) {
    self = Best { chosen: load.chosen, worth: load.worth, bytes: load.bytes() }
  }
}

pub fn choose(demand: Demand, effort: Int = usual_effort) -> Choice {
  possible = possible_wants(demand)
  untied = possible.filter(want => demand.wants[want].night is none)
  nights = best_of_each_night(demand, possible, effort)
  favorites = nights.flat_map(night => night.wants)

  // Nothing else competes for a night that's after every untied want's deadline.
  horizon = untied.map(want => demand.wants[want].room).max() else 0
  settled = favorites.filter(want => demand.wants[want].room > horizon)
  contested = favorites.filter(want => demand.wants[want].room <= horizon)
  wants = possible.filter(want => demand.wants[want].room <= horizon)

  var load = Load.new(demand), best = Best {}
  load.fill(wants)
  best.consider(load)
  if not contested.is_empty() {
    // The cheapest wants can leave a gap in every night, which are too many to mend one by one.
    for preferred in [untied + contested, contested] {
      load.clear()
      complete(edit load, preferred, wants)
      best.consider(load)
    }
  }

  limits = nights.map(night => night.wants.sum(want => demand.wants[want].worth))
  has_all = best.chosen.size == wants.size
  is_optimal = nights.all(night => night.is_optimal)
    and (has_all or try_every_choice(demand, wants, limits, effort, edit best))
  if not is_optimal and not has_all { improve(demand, wants, effort, edit best) }
  Choice { wants: (best.chosen + settled).sorted(), is_optimal }
}

// For each night, the choice among the wants that are tied to it, if there were no others.
fn best_of_each_night(demand: Demand, wants: [Size], effort: Int) -> List<Choice> {
  by_night = wants.group_by(want => demand.wants[want].night)
  List.filled_by(demand.nights.size, night => {
    tied = by_night.get(night) else return Choice { wants: [], is_optimal: true }
    alone = Demand {
      sizes: tied.map(want => Size(demand.bytes_alone(demand.wants[want]))),
      wants: List.filled_by(tied.size, at => Want {
        files: [at],
        worth: demand.wants[tied[at]].worth,
        room: demand.nights[night],
      }),
    }

    choice = choose(alone, effort / demand.nights.size)
    Choice { ..choice, wants: choice.wants.map(at => tied[at]) }
  })
}

// The wants that would fit if there were no others.
fn possible_wants(demand: Demand) -> List<Size> {
  var possible = List<Size>()
  for at, want in demand.wants {
    room = if want.night is some(night) { demand.nights[night] } else { want.room }
    if demand.bytes_alone(want) <= room { possible.push(at) }
  }

  possible
}

// Tries each want in and out, but leaves any branch that can't beat the best. Returns false if it
// runs out of steps. `limits` has the most that the wants which are tied to each night can be
// worth.
fn try_every_choice(
  demand: Demand,
  wants: [Size],
  limits: [Int],
  effort: Int,
  edit best: Best,
) -> Bool {
  candidates = rank(demand, wants)
  var load = Load.new(demand), added = List<Size>(), next: Size = 0
  while load.steps < effort {
    if next < candidates.size and load.ceiling(candidates[next..], limits) > best.worth {
      if load.try_add(candidates[next].want) {
        added.push(next)
        best.consider(load)
      }

      next += 1
    } else {
      last = added.pop() else return true
      load.remove_last()
      next = last + 1
    }
  }

  false
}

// Orders the wants as `Load.ceiling` needs. It compares exactly, since that has to be a true limit.
fn rank(demand: Demand, wants: [Size]) -> List<Candidate> {
  users = demand.users(wants)
  var candidates = wants.map(want => Candidate {
    want,
    worth: demand.wants[want].worth,
    own_bytes: demand.wants[want].files.sum(file => if users[file] == 1 {
      Int(demand.sizes[file])
    } else {
      0
    }),
  })

  candidates.sort_with((a, b) => i128(a.worth) * b.own_bytes > i128(b.worth) * a.own_bytes)
  candidates
}

// For a demand that's too large to try every choice. Again and again, it forces one want into the
// current choice, drops a few others and fills the gaps, and keeps the result unless it's worse.
fn improve(demand: Demand, wants: [Size], effort: Int, edit best: Best) {
  var load = Load.new(demand), rng = random.new(1)
  complete(edit load, best.chosen, wants)
  best.consider(load)

  var current = load.chosen, current_worth = load.worth
  while load.steps < effort {
    forced = pick_forced(demand, wants, current, edit rng)
    load.clear()
    _ = load.try_add(forced)

    var kept = Set.of(current.filter(_ => rng.below(current.size) >= usual_drops))
    if rng.below(2) == 0 {
      // A large shared file may only pay if several of its bundles come in together.
      files = demand.wants[forced].files
      shared = files[rng.below(files.size)]
      kept.extend(wants.filter(want => demand.wants[want].files.has(shared)))
    }

    _ = kept.swap_remove(forced)
    complete(edit load, kept.keys(), wants)
    best.consider(load)
    if load.worth >= current_worth {
      current = load.chosen
      current_worth = load.worth
    }
  }
}

const usual_drops = 2

// Thousands of tied wants would take nearly every turn, so where there are any, half of the turns
// go to an untied want that's left out.
fn pick_forced(demand: Demand, wants: [Size], current: [Size], edit rng: random.Rng) -> Size {
  if not demand.nights.is_empty() and rng.below(2) == 0 {
    chosen = Set.of(current)
    left_out = wants.filter(want => demand.wants[want].night is none and not chosen.has(want))
    if rng.choice(left_out) is some(want) { return want }
  }

  wants[rng.below(wants.size)]
}

// Fills the load from the preferred wants, and then from all the others.
fn complete(edit load: Load, preferred: [Size], wants: [Size]) {
  load.fill(preferred)
  chosen = Set.of(load.chosen)
  load.fill(wants.filter(want => not chosen.has(want)))
}
