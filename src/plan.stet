// Decides what to copy on each of the coming nights, and what becomes of each bundle.
part selection, proofs/plan

import json { Json }
import time { Date }
import ./budget { Budget }
import ./catalog { Allowances, Bundle, FilePath }
import ./content { Content }
import ./demand { Demand, Want }
import ./kept { Kept, Reservation }
import ./ledger { Ledger }
import ./queue
import ./search

pub data Part { path: FilePath, content: Content }
pub Part is Json

pub type Supply =
  | ready(List<Part>)
  | held_up(reason: Text)

  // An issue whose dated files are still to come. The rest of it is ready or held up as a bundle
  // is, though only tonight's issues list their undated files.
  | awaited(expected: Size, rest: Supply)

pub data Offer { bundle: Bundle, supply: Supply }

// All that a plan depends on.
pub data Situation {
  tonight: Date,
  allowances: Allowances,
  offers: List<Offer>,
  lacking: Map<Content, Size>,  // the bytes still to copy, of each file that isn't whole aboard
  ledger: Ledger,
  begun: Set<Text>,  // the bundles that some allowance has already gone to
}

pub fn Situation.is_aboard(self, offer: Offer) -> Bool {
  offer.supply is :ready(parts) and not parts.any(part => @lacking.has(part.content))
}

pub fn Situation.left_on(self, night: Date) -> Size {
  @ledger.left_on(night, @allowances.on(night))
}

fn Situation.budget(self, kept: Kept, last_day: Date, enough: Int) -> Budget {
  Budget.new(@allowances, @ledger, kept, @tonight, last_day, enough)
}

// A bundle that has been begun is only given up for more than this many times its value.
const begun_weight = 2

fn Situation.worth_of(self, bundle: Bundle) -> Int {
  bundle.value * if @begun.has(bundle.name) { begun_weight } else { 1 }
}

pub type Outcome =
  | aboard
  | awaited                           // The plan's reservations say whether it has room.
  | arrives(night: Date, bytes: Int)  // The bytes leave out files that an earlier bundle brings.
  | held_up(reason: Text)
  | too_late
  | too_large(bytes: Int, room: Int)
  | crowded_out(bytes: Int)

// A file to copy, or the rest of one, and the offer that it's copied for.
pub data Shipment { offer: Size, part: Part, bytes: Size }

pub data Plan {
  outcomes: List<Outcome>,    // by offer
  shipments: List<Shipment>,  // in the order of copying, which runs on from night to night
  kept: Kept,
  budget: Budget,  // what the nights have left for the shipments
  is_optimal: Bool,
}

// The bytes that can be copied from tonight until the morning of a bundle's deadline.
pub spec fn Situation.room_for(self, bundle: Bundle, kept: Kept) -> Int {
  end = bundle.deadline().day_number()
  budget.left_between(@allowances, @ledger, kept, @tonight.day_number(), end)
}

// Whether these shipments, copied in order from tonight on, bring all that a bundle lacks before
// its deadline, without using the room that's kept.
pub spec fn Situation.is_finished_by(
  self,
  offer: Offer,
  shipments: [Shipment],
  kept: Kept,
) -> Bool {
  offer.supply is :ready(parts) and every part in parts {
    if @lacking.has(part.content) {
      arrives_within(@room_for(offer.bundle, kept), part.content, shipments)
    }
  }
}

pub spec fn arrives_within(room: Int, file: Content, shipments: [Shipment]) -> Bool {
  any at, shipment in shipments {
    shipment.part.content == file and shipments[..at + 1].sum(ahead => Int(ahead.bytes)) <= room
  }
}

pub spec fn Offer.has_file(self, file: Content) -> Bool {
  @supply is :ready(parts) and any part in parts { part.content == file }
}

pub spec fn Situation.lists(self, part: Part) -> Bool {
  any offer in @offers { offer.supply is :ready(parts) and parts.has(part) }
}

// No allowance goes to a bundle that can't be finished in time. Each shipment is just what's
// lacking of a file in its bundle, and the shipments finish that bundle.
pub spec fn Situation.is_well_spent_on(self, shipments: [Shipment], kept: Kept) -> Bool {
  every shipment in shipments {
    shipment.offer < @offers.size
      and @offers[shipment.offer].has_file(shipment.part.content)
      and @lacking.get(shipment.part.content) == shipment.bytes
      and @is_finished_by(@offers[shipment.offer], shipments, kept)
  }
}

// Whether a reservation is for an awaited issue, on the night before its day, and has room for all
// that's expected.
pub spec fn Situation.is_served_by(self, reservation: Reservation) -> Bool {
  reservation.offer < @offers.size
    and @offers[reservation.offer].supply is :awaited(expected, :ready(_))
    and reservation.bytes >= expected
    and reservation.night.day_number() + 1 == @offers[reservation.offer].bundle.until.day_number()
}

// An offer that still lacks files, and has a night left to get them.
type Need { offer: Size, bundle: Bundle, files: List<Size> }

pub fn make(situation: Situation) -> Plan {
  claim situation.is_well_spent_on(result.shipments, result.kept)
  claim every shipment in result.shipments { situation.lists(shipment.part) }

  // A bundle is only said to arrive if the shipments finish it in time.
  claim every at, offer in situation.offers {
    if result.outcomes.get(at) is some(:arrives(_, _)) {
      situation.is_finished_by(offer, result.shipments, result.kept)
    }
  }

  // No night keeps more than it has left, and the shipments are only spread over the rest.
  claim every night: Date { result.kept.on(night) <= situation.left_on(night) }
  claim every n in 1..result.budget.totals.size {
    day = situation.tonight.day_number() + n - 1
    result.budget.totals[n] - result.budget.totals[n - 1]
      == budget.left_of(situation.allowances, situation.ledger, result.kept, day)
  }

  claim every reservation in result.kept.reservations { situation.is_served_by(reservation) }

  // Files with the same contents cross the link once, whatever their paths and bundles.
  claim every at, shipment in result.shipments {
    every ahead in result.shipments[..at] { ahead.part.content != shipment.part.content }
  }

  var missing = Missing {}
  needs = find_needs(situation, edit missing)
  Selection { wants, rooms, kept, due_tonight, is_optimal } = select(situation, needs, missing)

  // The bundles have to be in time without the room that's kept.
  last_day = needs.last()?.bundle.deadline() else situation.tonight
  budget = situation.budget(kept, last_day, missing.sizes.sum(size => Int(size)))
  demand = Demand {
    sizes: missing.sizes,
    wants: needs.map(need => need.to_want(situation, budget)),
  }

  slots = queue.line_up(demand, wants, due_tonight) else panic("the search only chooses what fits")
  by_want = outcomes_of_wants(demand, rooms, wants, slots, budget, situation.tonight)
  outcomes = outcomes_of_offers(situation, needs, by_want)
  shipments = to_shipments(slots, needs, missing)
  prove every slot in slots {
    situation.offers[needs[slot.want].offer].has_file(missing.parts[slot.file].content)
  } by {
    prove needs[slot.want].files.has(slot.file)
  }

  prove every want in wants {
    situation.is_finished_by(situation.offers[needs[want].offer], shipments, kept)
  } by {
    on_time_is_finished(
      situation,
      needs[want],
      demand.wants[want],
      slots,
      missing.parts,
      shipments,
      kept,
    )
  }

  Plan { outcomes, shipments, kept, budget, is_optimal }
}

fn to_shipments(slots: [queue.Slot], needs: [Need], missing: Missing) -> List<Shipment> {
  proved require queue.is_back_to_back(slots, missing.sizes)
  claim carries(result, slots, missing.parts)
  claim every at, slot in slots {
    slot.want < needs.size
      and result[at].offer == needs[slot.want].offer
      and result[at].bytes == missing.sizes[slot.file]
  }

  slots.map(slot => Shipment {
    offer: needs[slot.want].offer,
    part: missing.parts[slot.file],
    bytes: missing.sizes[slot.file],
  })
}

fn outcomes_of_offers(situation: Situation, needs: [Need], by_want: [Outcome]) -> List<Outcome> {
  require needs.size == by_want.size
  claim every at, outcome in result {
    if outcome is :arrives(_, _) {
      any want, need in needs { need.offer == at and by_want[want] is :arrives(_, _) }
    }
  }

  var decided = Map<Size, Outcome>()
  for want, outcome in by_want {
    invariant every at, known in decided {
      any done, need in needs { need.offer == at and by_want[done] == known }
    }

    decided[needs[want].offer] = outcome
  }

  List.filled_by(
    situation.offers.size,
    at => (decided.get(at) else settled_outcome(situation.offers[at], situation))
      else panic("an offer that isn't settled is a need"),
  )
}

// The outcome of an offer that there's nothing to copy for, whatever we choose.
fn settled_outcome(offer: Offer, situation: Situation) -> Outcome? {
  match offer.supply {
    :held_up(reason) | :awaited(_, :held_up(reason)) => :held_up(reason)
    :awaited(_, _) => :awaited
    :ready(_) if situation.is_aboard(offer) => :aboard
    :ready(_) if offer.bundle.nights_left(situation.tonight) == 0 => :too_late
    :ready(_) => none
  }
}

// The most urgent come first, since copying in that order meets every deadline if any order does.
fn find_needs(situation: Situation, edit missing: Missing) -> List<Need> {
  proved require missing.is_for(situation.lacking)
  proved require missing.parts.is_empty()
  claim missing.is_for(situation.lacking)
  claim every part in missing.parts { situation.lists(part) }
  claim every need in result { need.is_for(situation, missing.parts) }

  var needs = List<Need>()
  for at, offer in situation.offers {
    invariant every need in needs { need.is_for(situation, missing.parts) }

    if settled_outcome(offer, situation) is none and offer.supply is :ready(parts) {
      files = missing.add(parts, situation.lacking)
      needs.push(Need { offer: at, bundle: offer.bundle, files })
    }
  }

  needs.sort_by(need => (need.bundle.deadline(), -need.bundle.value))
  needs
}

// The files that aren't whole aboard, numbered so that equal contents get one number.
type Missing { numbers: Map<Content, Size> = Map(), parts: List<Part> = [], sizes: List<Size> = [] }
  claim @sizes.size == @parts.size
  claim every number, part in @parts { @numbers.get(part.content) == number }
  claim every file, number in @numbers { number < @parts.size and @parts[number].content == file }

// Returns the numbers of the files that a bundle lacks.
fn Missing.add(edit self, parts: [Part], lacking: Map<Content, Size>) -> List<Size> {
  proved require @is_for(lacking)
  claim @is_for(lacking) and (old @parts).is_prefix_of(@parts)
  claim are_lacking(result, parts, lacking, @parts)
  claim every part in @parts { (old @parts).has(part) or parts.has(part) }

  var files = Set<Size>()
  for at, part in parts {
    invariant @is_for(lacking) and (old @parts).is_prefix_of(@parts)
    invariant @sizes.size == @parts.size
    invariant every known in @parts { (old @parts).has(known) or parts.has(known) }
    invariant every number, known in @parts { @numbers.get(known.content) == number }
    invariant every file, number in @numbers {
      number < @parts.size and @parts[number].content == file
    }

    invariant every file in files {
      file < @parts.size and any done in parts { done.content == @parts[file].content }
    }

    invariant every done in parts[..at] {
      if lacking.has(done.content) {
        @numbers.get(done.content) is some(number) and files.has(number)
      }
    }

    bytes = lacking.get(part.content) else continue
    number = @numbers.get_or_insert(part.content, @parts.size)
    if number == @parts.size {
      @parts.push(part)
      @sizes.push(bytes)
    }

    _ = files.add(number)
  }

  files.keys()
}

fn Need.to_want(self, situation: Situation, budget: Budget) -> Want {
  room = budget.room(@bundle.nights_left(situation.tonight))
  Want { files: @files, worth: situation.worth_of(@bundle), room }
}

fn outcomes_of_wants(
  demand: Demand,
  rooms: [Int],
  chosen: [Size],
  slots: [queue.Slot],
  budget: Budget,
  tonight: Date,
) -> List<Outcome> {
  claim every want, outcome in result {
    if outcome is :arrives(_, _) { chosen.has(want) }
  }

  var outcomes: List<Outcome> = List.filled_by(demand.wants.size, want => {
    bytes = demand.bytes_alone(demand.wants[want])
    if bytes > rooms[want] { :too_large(bytes, rooms[want]) } else { :crowded_out(bytes) }
  })

  ends = Map.of(slots, slot => (slot.file, slot.end))
  var carried = List.filled(demand.wants.size, 0)
  for slot in slots { carried[slot.want] += demand.sizes[slot.file] }
  for want in chosen {
    end = demand.wants[want].files.filter_map(file => ends.get(file)).max()
      else panic("a chosen want's files are in the queue")
    night = tonight.plus_days(budget.nights_for(end) - 1) else panic("it's before a deadline")
    outcomes[want] = :arrives(night, carried[want])
  }

  outcomes
}
