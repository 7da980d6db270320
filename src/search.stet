// Chooses the wants that are worth the most among those that can all arrive in time.
//
// That's a knapsack problem whose items overlap, so no method is always both exact and quick. The
// search is limited by its steps and not by the clock, so the same demand gets the same answer.
import ./demand { Demand }
import ./load { Candidate, Load }

pub const usual_effort = 200_000_000

pub data Choice {
  wants: List<Size>,  // in the demand's order
  is_optimal: Bool,  // false if the search ran out of steps before it had ruled out a better choice
}

// The best load that has been seen.
type Best { chosen: List<Size> = [], worth: Int = 0, bytes: Int = 0 }

fn Best.consider(edit self, load: Load) {
  if load.worth > @worth or (load.worth == @worth and load.bytes() < @bytes) {
    self = Best { chosen: load.chosen, worth: load.worth, bytes: load.bytes() }
  }
}

pub fn choose(demand: Demand, effort: Int = usual_effort) -> Choice {
  var best = Best {}
  is_optimal = try_every_choice(demand, possible_wants(demand), effort, edit best)
  Choice { wants: best.chosen.sorted(), is_optimal }
}

// The wants that would fit if there were no others.
fn possible_wants(demand: Demand) -> List<Size> {
  var possible = List<Size>()
  for at, want in demand.wants {
    if want.files.sum(file => Int(demand.sizes[file])) <= want.room { possible.push(at) }
  }

  possible
}

// Tries each want in and out, but leaves any branch that can't beat the best. Returns false if it
// runs out of steps.
fn try_every_choice(demand: Demand, wants: [Size], effort: Int, edit best: Best) -> Bool {
  candidates = rank(demand, wants)
  var load = Load.new(demand), added = List<Size>(), next: Size = 0
  while load.steps < effort {
    if next < candidates.size and load.ceiling(candidates[next..]) > best.worth {
      if load.try_add(candidates[next].want) {
        added.push(next)
        best.consider(load)
      }

      next += 1
    } else {
      last = added.pop() else return true
      load.remove_last()
      next = last + 1
    }
  }

  false
}

// Orders the wants as `Load.ceiling` needs. It compares exactly, since that has to be a true limit.
fn rank(demand: Demand, wants: [Size]) -> List<Candidate> {
  var users = List.filled(demand.sizes.size, 0)
  for want in wants {
    for file in demand.wants[want].files { users[file] += 1 }
  }

  var candidates = wants.map(want => Candidate {
    want,
    worth: demand.wants[want].worth,
    own_bytes: demand.wants[want].files.sum(file => if users[file] == 1 {
      Int(demand.sizes[file])
    } else {
      0
    }),
  })

  candidates.sort_with((a, b) => i128(a.worth) * b.own_bytes > i128(b.worth) * a.own_bytes)
  candidates
}
