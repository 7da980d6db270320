// Chooses among the bundles and the awaited issues together, and keeps room for the chosen issues.
part of plan

type Selection {
  wants: List<Size>,  // the chosen needs, in their order
  rooms: List<Int>,   // by need: the bytes that could be copied in time if no room were kept
  kept: Kept,
  due_tonight: Set<Size>,  // the files that a chosen bundle or issue can't wait for
  is_optimal: Bool,
}

// An awaited issue whose night has room for what's expected, if nothing else is chosen.
type Bid { offer: Size, night: Date, expected: Size, undated: List<Size> }

spec fn Bid.is_for(self, situation: Situation) -> Bool {
  situation.is_served_by(Reservation { offer: @offer, night: @night, bytes: @expected })
}

fn select(situation: Situation, needs: [Need], missing: Missing) -> Selection {
  proved require missing.is_for(situation.lacking)
  claim every night: Date { result.kept.on(night) <= situation.left_on(night) }
  claim every reservation in result.kept.reservations { situation.is_served_by(reservation) }

  // A file has the same number here as in `missing`, so one that's shared counts once.
  var wanted = copy missing
  bids = find_bids(situation, edit wanted)
  demand = joint_demand(situation, needs, bids, wanted.sizes)
  choice = search.choose(demand)
  wants = choice.wants.filter(want => want < needs.size)
  winners = choice.wants[wants.size..].map(want => bids[want - needs.size])

  urgent = wants.filter(want => needs[want].bundle.nights_left(situation.tonight) == 1)
  var due_tonight = Set.of(urgent.flat_map(want => needs[want].files))
  due_tonight.extend(winners.flat_map(bid => bid.undated))

  copied = Set.of(wants.flat_map(want => needs[want].files))
  Selection {
    wants,
    rooms: demand.wants[..needs.size].map(want => want.room),
    kept: keep_room(situation, winners, wanted.sizes, copied),
    due_tonight,
    is_optimal: choice.is_optimal,
  }
}

fn find_bids(situation: Situation, edit wanted: Missing) -> List<Bid> {
  proved require wanted.is_for(situation.lacking)
  claim every bid in result { bid.is_for(situation) }

  var bids = List<Bid>()
  for at, offer in situation.offers {
    :awaited(expected, :ready(parts)) = offer.supply else continue
    night = offer.bundle.until.plus_days(-1) else panic("an awaited issue's night is still to come")
    if expected > situation.left_on(night) { continue }
    bids.push(Bid { offer: at, night, expected, undated: wanted.add(parts, situation.lacking) })
  }

  bids
}

// Has a want for each need, and then one for each bid, whose expected bytes count as one more file.
fn joint_demand(situation: Situation, needs: [Need], bids: [Bid], sizes: [Size]) -> Demand {
  days = bids.map(bid => situation.offers[bid.offer].bundle.deadline())
  last_day = (needs.map(need => need.bundle.deadline()) + days).max() else situation.tonight
  all_sizes = sizes + bids.map(bid => bid.expected)
  budget = situation.budget(Kept.new(), last_day, all_sizes.sum(size => Int(size)))

  var wants = needs.map(need => need.to_want(situation, budget)), nights = Map<Date, Size>()
  for at, bid in bids {
    bundle = situation.offers[bid.offer].bundle
    var want = Want {
      files: bid.undated + [Size(sizes.size + at)],
      worth: situation.worth_of(bundle),
      room: budget.room(bundle.nights_left(situation.tonight)),
    }

    // Tonight's issues have no earlier night to be kept from, and may share their undated files.
    if bid.night != situation.tonight { want.night = nights.get_or_insert(bid.night, nights.size) }
    wants.push(want)
  }

  Demand {
    sizes: all_sizes,
    wants,
    nights: nights.map((night, _) => Int(situation.left_on(night))),
  }
}

// Each issue has what's expected, and any of its undated files that isn't `covered` already.
fn keep_room(situation: Situation, winners: [Bid], sizes: [Size], take covered: Set<Size>) -> Kept {
  proved require every bid in winners { bid.is_for(situation) }
  claim every night: Date { result.on(night) <= situation.left_on(night) }
  claim every reservation in result.reservations { situation.is_served_by(reservation) }

  var kept = Kept.new()
  for bid in winners {
    var bytes = bid.expected
    for file in bid.undated {
      if covered.add(file) { bytes += sizes[file] }
    }

    if kept.on(bid.night) + bytes > situation.left_on(bid.night) {
      panic("the search only chooses what fits")
    }

    kept.add(Reservation { offer: bid.offer, night: bid.night, bytes })
  }

  kept
}
