// Decides what to copy on each of the coming nights, and what becomes of each bundle.
import json { Json }
import time { Date }
import ./budget { Budget }
import ./catalog { Allowances, Bundle, FilePath }
import ./content { Content }
import ./demand { Demand, Want }
import ./ledger { Ledger }
import ./queue
import ./search

pub data Part { path: FilePath, content: Content }
pub Part is Json

pub type Supply = ready(List<Part>) | held_up(reason: Text)
pub data Offer { bundle: Bundle, supply: Supply }

// All that a plan depends on.
pub data Situation {
  tonight: Date,
  allowances: Allowances,
  offers: List<Offer>,
  lacking: Map<Content, Size>,  // the bytes still to copy, of each file that isn't whole aboard
  ledger: Ledger,
  begun: Set<Text>,  // the bundles that some allowance has already gone to
}

pub fn Situation.is_aboard(self, offer: Offer) -> Bool {
  offer.supply is :ready(parts) and not parts.any(part => @lacking.has(part.content))
}

pub type Outcome =
  | aboard
  | arrives(night: Date, bytes: Int)  // The bytes leave out files that an earlier bundle brings.
  | held_up(reason: Text)
  | too_late
  | too_large(bytes: Int, room: Int)
  | crowded_out(bytes: Int)

// A file to copy, or the rest of one, and the offer that it's copied for.
pub data Shipment { offer: Size, part: Part, bytes: Size }

pub data Plan {
  outcomes: List<Outcome>,    // by offer
  shipments: List<Shipment>,  // in the order of copying, which runs on from night to night
  budget: Budget,
  is_optimal: Bool,
}

// A bundle that has been begun is only given up for more than this many times its value.
const begun_weight = 2

// An offer that still lacks files, and has a night left to get them.
type Need { offer: Size, bundle: Bundle, files: List<Size> }

pub fn make(situation: Situation) -> Plan {
  var missing = Missing {}
  needs = find_needs(situation, edit missing)
  last_day = needs.last()?.bundle.deadline() else situation.tonight
  enough = missing.sizes.sum(size => Int(size))
  budget = Budget.new(situation.allowances, situation.ledger, situation.tonight, last_day, enough)

  demand = Demand {
    sizes: missing.sizes,
    wants: needs.map(need => need.to_want(situation, budget)),
  }

  choice = search.choose(demand)
  transfers = queue.line_up(demand, choice.wants) else panic("the search only chooses what fits")

  var decided = Map<Size, Outcome>()
  for want, outcome in outcomes_of_wants(
    demand, choice.wants, transfers, budget, situation.tonight,
  ) {
    decided[needs[want].offer] = outcome
  }

  outcomes = List.filled_by(
    situation.offers.size,
    at => (decided.get(at) else settled_outcome(situation.offers[at], situation))
      else panic("an offer that isn't settled is a need"),
  )
  shipments = transfers.map(transfer => Shipment {
    offer: needs[transfer.want].offer,
    part: missing.parts[transfer.file],
    bytes: demand.sizes[transfer.file],
  })

  Plan { outcomes, shipments, budget, is_optimal: choice.is_optimal }
}

// The outcome of an offer that no choice of ours can affect.
fn settled_outcome(offer: Offer, situation: Situation) -> Outcome? {
  match offer.supply {
    :held_up(reason) => :held_up(reason)
    :ready(_) if situation.is_aboard(offer) => :aboard
    :ready(_) if offer.bundle.nights_left(situation.tonight) == 0 => :too_late
    :ready(_) => none
  }
}

// The most urgent come first, since copying in that order meets every deadline if any order does.
fn find_needs(situation: Situation, edit missing: Missing) -> List<Need> {
  var needs = List<Need>()
  for at, offer in situation.offers {
    if settled_outcome(offer, situation) is none and offer.supply is :ready(parts) {
      files = missing.add(parts, situation.lacking)
      needs.push(Need { offer: at, bundle: offer.bundle, files })
    }
  }

  needs.sort_by(need => (need.bundle.deadline(), -need.bundle.value))
  needs
}

// The files that aren't whole aboard, numbered so that equal contents get one number.
type Missing { numbers: Map<Content, Size> = Map(), parts: List<Part> = [], sizes: List<Size> = [] }

// Returns the numbers of the files that a bundle lacks.
fn Missing.add(edit self, parts: [Part], lacking: Map<Content, Size>) -> List<Size> {
  var files = Set<Size>()
  for part in parts {
    bytes = lacking.get(part.content) else continue
    number = @numbers.get_or_insert(part.content, @parts.size)
    if number == @parts.size {
      @parts.push(part)
      @sizes.push(bytes)
    }

    _ = files.add(number)
  }

  files.keys()
}

fn Need.to_want(self, situation: Situation, budget: Budget) -> Want {
  weight = if situation.begun.has(@bundle.name) { begun_weight } else { 1 }
  room = budget.room(@bundle.nights_left(situation.tonight))
  Want { files: @files, worth: @bundle.value * weight, room }
}

fn outcomes_of_wants(
  demand: Demand,
  chosen: [Size],
  transfers: [queue.Transfer],
  budget: Budget,
  tonight: Date,
) -> List<Outcome> {
  var outcomes: List<Outcome> = demand.wants.map(want => {
    bytes = demand.bytes_alone(want)
    if bytes > want.room { :too_large(bytes, want.room) } else { :crowded_out(bytes) }
  })

  ends = Map.of(transfers, transfer => (transfer.file, transfer.end))
  var carried = List.filled(demand.wants.size, 0)
  for transfer in transfers { carried[transfer.want] += demand.sizes[transfer.file] }
  for want in chosen {
    end = demand.wants[want].files.filter_map(file => ends.get(file)).max()
      else panic("a chosen want's files are in the queue")
    night = tonight.plus_days(budget.nights_for(end) - 1) else panic("it's before a deadline")
    outcomes[want] = :arrives(night, carried[want])
  }

  outcomes
}
