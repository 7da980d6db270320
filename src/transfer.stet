// Carries out tonight's portion of a plan.
import io
import time { Date }
import ./complaints
import ./library
import ./night { Night }
import ./obstacles
import ./plan { Offer, Part, Plan, Shipment, Situation }
import ./purposes
import ./ship { Ship }
import ./shore { Shore, ShoreFile }
import ./size_limit
import ./store
import ./survey

// Each piece is charged before it's read, so this is the most allowance that a crash can waste.
const max_piece_bytes = 1_000_000

pub type Transfer {
  source: Shore,
  pub readonly vessel: Ship,
  night: Night,
  situation: Situation,  // Its `lacking` is kept up to date as files arrive.
  pub readonly had_trouble: Bool = false,
}
  // Plans and charges go by the night and the catalog that the transfer began with.
  claim @situation.tonight == @night.date
  claim identical(@situation.allowances, @source.catalog.allowances)
  claim every offer in @situation.offers { survey.is_from(offer, @source) }
  claim every method {
    @night.date == old @night.date and identical(@source.catalog, old @source.catalog)
  }

pub fn Transfer.new(
  take source: Shore,
  take vessel: Ship,
  take night: Night,
  take situation: Situation,
) -> Transfer {
  proved require situation.tonight == night.date
  proved require identical(situation.allowances, source.catalog.allowances)
  proved require every offer in situation.offers { survey.is_from(offer, source) }

  Transfer { source, vessel, night, situation }
}

// Whether a charge is to tonight, and keeps it within its allowance in the catalog.
spec fn Transfer.allows(self, vessel: Ship, date: Date, size: Int) -> Bool {
  date == @night.date
    and vessel.state.ledger.spent_on(date) + size <= @source.catalog.allowances.on(date)
}

// Whether a plan only spends on bundles that it finishes in time, given all that's been charged.
pub spec fn Transfer.may_follow(self, plan: Plan) -> Bool {
  identical(@situation.ledger, @vessel.state.ledger)
    and @situation.is_well_spent_on(plan.shipments, plan.kept)
    and every shipment in plan.shipments { @situation.lists(shipment.part) }
}

// A file can't be had tonight after all.
type Setback { path: Text, reason: Text }

// Copies the plan's files in order until tonight's allowance is used up, apart from the room that
// the plan keeps, or until morning comes.
pub fn Transfer.run(edit self, take first_plan: Plan) {
  proved require @may_follow(first_plan)
  claim before Ship.charge(vessel, date, size, _) { (old self).allows(vessel, date, size) }

  // Nothing is copied until it's on record what the files are for.
  claim before Ship.charge(_, _, _, _) { purposes.note returned _ }

  if @situation.ledger.was_lost_on(@night.date) {
    @complain("the ship's record was lost, so copying waits for the next night")
  }

  for offer in copy @situation.offers {
    if offer.supply is :held_up(reason) | :awaited(_, :held_up(reason)) {
      @complain("{offer.bundle.name} is held up: {reason}")
    }
  }

  store.prepare(@vessel.folder)
  @update_library()
  purposes.note(@source, @vessel.folder, @night.date)
  var current = first_plan
  while @follow(current) is some(setback) {
    // The bundles that need this file can't be finished now, so the rest goes to others.
    @complain("{setback.reason}; planning again without it")
    @source.rule_out(setback.path, setback.reason)
    @situation = survey.look(@source, @vessel, @situation.tonight)
    current = plan.make(@situation)
  }

  @update_library()
  unfinished = @situation.offers.filter(offer => not @situation.is_aboard(offer))
  @vessel.retain_begun(Set.of(unfinished.map(offer => Text(offer.bundle.name))))
  @vessel.save_state()
  library.delete_discards(@vessel) catch e { @complain("can't delete {e.unquoted()}") }
}

fn Transfer.follow(edit self, plan: Plan) -> Setback? {
  proved require @may_follow(plan)

  // The plan's files are copied in its order, and each is whole before the next is begun.
  claim before Transfer.copy_file(_, shipment, _) {
    plan.shipments.get(Transfer.copy_file.calls.size) == shipment
      and Transfer.copy_file never failed
      and Transfer.copy_file never returned false
  }

  // Each charge leaves the night all the room that the plan keeps.
  claim before Ship.charge(vessel, date, size, _) {
    (old self).allows(vessel, date, size + plan.kept.on(date))
  }

  for at, shipment in plan.shipments {
    invariant Transfer.copy_file.calls.size == at

    path = shipment.part.path
    is_whole = @copy_file(shipment, plan.kept.on(@night.date)) catch failure {
      reason: Text = match failure {
        shore.Unavailable(e) => e.reason
        obstacles.Obstructed(e) => e.reason
        store.Damaged(_) => {
          @vessel.reject(path, @source.indexed_at)
          "{path}: its copy doesn't match the index's checksum"
        }
        io.Error(e) => fail e
      }

      return Setback { path, reason }
    }

    if not is_whole { break }

    // A bundle goes up as soon as it's whole, in case the run is cut off later.
    if plan.shipments.get(at + 1)?.offer != shipment.offer {
      offer = @situation.offers[shipment.offer]
      @update_shelf(offer.bundle.name, offer)
    }
  }

  none
}

// Leaves `kept` bytes of tonight's allowance unspent. Returns whether the file is now whole.
fn Transfer.copy_file(edit self, shipment: Shipment, kept: Size) -> Bool {
  proved require @situation.lists(shipment.part)
  claim identical(@situation.offers, old @situation.offers)

  // It copies the shipment's file from where that had stopped, with no byte twice or left out.
  claim before copy_piece(from, _, at, size, _, _) {
    file = shipment.part.content
    from.content == file
      and at + size <= file.size
      and if copy_piece called {
        last copy_piece(_, _, last_at, last_size, _, _) returned _ and at == last_at + last_size
      } else {
        at == file.size - shipment.bytes
      }
  }

  claim before Ship.charge(vessel, date, size, _) { (old self).allows(vessel, date, size + kept) }

  // The night that's charged is tonight, and the limit is the catalog's for that night.
  claim before copy_piece(_, _, _, _, date, limit) {
    date == old @situation.tonight and limit == (old @situation.allowances).on(date)
  }

  // It's only called whole once its last piece has been received.
  claim if succeeds and result and shipment.bytes > 0 {
    last copy_piece(_, _, at, size, _, _) returned _ and at + size == shipment.part.content.size
  }

  file = shipment.part.content
  tonight = @situation.tonight
  allowance = @situation.allowances.on(tonight)
  var lacking = shipment.bytes
  while lacking > 0 {
    invariant if copy_piece called {
      last copy_piece(_, _, at, count, _, _) returned _ and at + count == file.size - lacking
    } else {
      lacking == shipment.bytes
    }

    room = @vessel.state.ledger.left_on(tonight, allowance) - kept
    if room <= 0 { return false }
    size = min(min(lacking, max_piece_bytes), room)
    if @night.has_ended() {
      @complain("the night of {tonight} ended before its portion was copied")
      return false
    }

    @copy_if_it_fits(shipment, file.size - lacking, size, allowance)
    lacking -= size
    @situation.lacking[file] = lacking
  }

  _ = @situation.lacking.swap_remove(file)
  true
}

// Copies one piece, unless the ship's disk won't let its file grow that far. A begun file is tried
// before the piece is charged. A new one isn't there to try, so its refusal comes as it's written.
fn Transfer.copy_if_it_fits(edit self, shipment: Shipment, at: Size, size: Size, allowance: Size) {
  proved require @vessel.state.ledger.spent_on(@situation.tonight) + size <= allowance

  Part { path, content: file } = shipment.part
  {
    if at > 0 { size_limit.check_can_resume(@vessel.folder, file, at, size) }
    opened = @source.open_file(path)
    @vessel.note_begun(@situation.offers[shipment.offer].bundle.name)
    copy_piece(opened, edit @vessel, at, size, @situation.tonight, allowance)
  } catch io.Error { reason: :too_large, .. } {
    size_limit.note_refusal(edit @vessel, file, at + size)
    fail obstacles.Obstructed { reason: size_limit.too_large(path) }
  }
}

// This is the only place where a file's bytes cross the link.
fn copy_piece(
  from: ShoreFile,
  edit vessel: Ship,
  at: Size,
  size: Size,
  tonight: Date,
  allowance: Size,
) {
  proved require vessel.state.ledger.spent_on(tonight) + size <= allowance

  // Bytes are read once, and only after just that many have been charged to tonight.
  claim before ShoreFile.read(_, _, wanted) { last Ship.charge(_, tonight, wanted, _) returned _ }
  claim ShoreFile.read.calls.size <= 1
  claim before ShoreFile.read(file, start, wanted) {
    file.content == from.content and start == at and wanted == size
  }

  claim if succeeds {
    last Ship.receive(_, file, start, piece) returned _
      and file == from.content
      and start == at
      and piece.size == size
  }

  vessel.charge(tonight, size, allowance)
  vessel.receive(from.content, at, from.read(at, size))
}

fn Transfer.update_library(edit self) {
  claim identical(@situation, old @situation)
    and identical(@vessel.state.ledger, old @vessel.state.ledger)

  offers = copy @situation.offers
  listed = Set.of(offers.map(offer => Text(offer.bundle.name)))
  for name in @vessel.state.shelved.difference(listed) { @update_shelf(name, none) }
  for offer in offers { @update_shelf(offer.bundle.name, offer) }
}

// Trouble with one bundle's folder shouldn't cost the others their night.
fn Transfer.update_shelf(edit self, name: Str, offer: read Offer?) {
  claim identical(@situation, old @situation)
    and identical(@vessel.state.ledger, old @vessel.state.ledger)

  library.update(edit @vessel, name, offer, @situation) catch io.Error(e) {
    @complain("can't update {name} in the library: {e.unquoted()}")
  }
}

fn Transfer.complain(edit self, message: Str) {
  @had_trouble = true
  complaints.warn(message)
}
