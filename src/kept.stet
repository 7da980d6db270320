// The room that a plan leaves unspent, for issues that aren't ashore yet.
import time { Date }

pub data Reservation { offer: Size, night: Date, bytes: Size }

pub type Kept { pub readonly reservations: List<Reservation> = [], totals: Map<Date, Size> = Map() }
  // No two issues are promised the same bytes.
  claim every night: Date {
    (@totals.get(night) else 0) == bytes_on(night, @reservations)
  }

spec fn bytes_on(night: Date, reservations: [Reservation]) -> Int {
  reservations.sum(made => if made.night == night { Int(made.bytes) } else { 0 })
}

pub fn Kept.new() -> Kept { Kept {} }

pub fn Kept.on(self, night: Date) -> Size {
  claim result == bytes_on(night, @reservations)

  @totals.get(night) else 0
}

pub fn Kept.add(edit self, reservation: Reservation) {
  @totals[reservation.night] = @on(reservation.night) + reservation.bytes
  @reservations.push(reservation)
}
