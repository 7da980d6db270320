// Why a plan keeps its claims: how the numbers in a demand stand for the bundles and their files.
part of plan

// Whether this is the need of one of the offers, with a number for just the files that it lacks.
spec fn Need.is_for(self, situation: Situation, numbered: [Part]) -> Bool {
  @offer < situation.offers.size
    and @bundle == situation.offers[@offer].bundle
    and @bundle.nights_left(situation.tonight) > 0
    and situation.offers[@offer].supply is :ready(parts)
    and are_lacking(@files, parts, situation.lacking, numbered)
}

spec fn are_lacking(
  files: [Size],
  parts: [Part],
  lacking: Map<Content, Size>,
  numbered: [Part],
) -> Bool {
  (every file in files {
    file < numbered.size and any part in parts { part.content == numbered[file].content }
  })
    and every part in parts {
      if lacking.has(part.content) {
        any file in files {
          file < numbered.size and numbered[file].content == part.content
        }
      }
    }
}

spec fn Missing.is_for(self, lacking: Map<Content, Size>) -> Bool {
  every number, part in @parts { lacking.get(part.content) == @sizes[number] }
}

// Whether each shipment is its slot's file, and is complete when the queue says.
spec fn carries(shipments: [Shipment], slots: [queue.Slot], numbered: [Part]) -> Bool {
  shipments.size == slots.size and every at, slot in slots {
    slot.file < numbered.size
      and shipments[at].part == numbered[slot.file]
      and shipments[..at + 1].sum(ahead => Int(ahead.bytes)) == slot.end
  }
}

// What the queue says of a want's numbers and room holds for its bundle's files and deadline.
proof fn on_time_is_finished(
  situation: Situation,
  need: Need,
  want: Want,
  slots: [queue.Slot],
  numbered: [Part],
  shipments: [Shipment],
  kept: Kept,
) {
  require need.is_for(situation, numbered) and carries(shipments, slots, numbered)
  require want.files == need.files and want.room <= situation.room_for(need.bundle, kept)
  require queue.is_on_time(want, slots)
  claim situation.is_finished_by(situation.offers[need.offer], shipments, kept)
}
