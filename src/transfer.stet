// Carries out tonight's portion of a plan.
import time { Date }
import ./library
import ./plan { Plan, Shipment, Situation }
import ./ship { Ship }
import ./shore { Shore, ShoreFile }

// Each piece is charged before it's read, so this is the most allowance that a crash can waste.
const max_piece_bytes = 1_000_000

// Copies the plan's files in order until tonight's allowance is used up. It keeps the situation's
// `lacking` up to date.
pub fn run(source: Shore, edit vessel: Ship, edit situation: Situation, plan: Plan) {
  update_library(edit vessel, situation)
  for at, shipment in plan.shipments {
    if not copy_file(source, edit vessel, edit situation, shipment) { break }

    // A bundle goes up as soon as it's whole, in case the run is cut off later.
    if plan.shipments.get(at + 1)?.offer != shipment.offer {
      offer = situation.offers[shipment.offer]
      library.update(edit vessel, offer.bundle.name, offer, situation)
    }
  }

  update_library(edit vessel, situation)
  unfinished = situation.offers.filter(offer => not situation.is_aboard(offer))
  vessel.retain_begun(Set.of(unfinished.map(offer => Text(offer.bundle.name))))
  vessel.save_state()
}

fn update_library(edit vessel: Ship, situation: Situation) {
  listed = Set.of(situation.offers.map(offer => Text(offer.bundle.name)))
  for name in vessel.state.shelved.difference(listed) {
    library.update(edit vessel, name, none, situation)
  }

  for offer in situation.offers {
    library.update(edit vessel, offer.bundle.name, offer, situation)
  }
}

// Returns whether the file is now whole.
fn copy_file(
  source: Shore,
  edit vessel: Ship,
  edit situation: Situation,
  shipment: Shipment,
) -> Bool {
  file = shipment.part.content
  allowance = situation.allowances.on(situation.tonight)
  var lacking = shipment.bytes
  while lacking > 0 {
    size =
      min(min(lacking, max_piece_bytes), vessel.state.ledger.left_on(situation.tonight, allowance))
    if size == 0 { return false }

    opened = source.open_file(shipment.part.path)
    vessel.note_begun(situation.offers[shipment.offer].bundle.name)
    copy_piece(opened, edit vessel, file.size - lacking, size, situation.tonight, allowance)
    lacking -= size
    situation.lacking[file] = lacking
  }

  _ = situation.lacking.swap_remove(file)
  true
}

// This is the only place where a file's bytes cross the link.
fn copy_piece(
  from: ShoreFile,
  edit vessel: Ship,
  at: Size,
  size: Size,
  tonight: Date,
  allowance: Size,
) {
  proved require vessel.state.ledger.spent_on(tonight) + size <= allowance

  vessel.charge(tonight, size, allowance)
  vessel.receive(from.content, at, from.read(at, size))
}
