// Gives a vehicle nothing but brief meetings, each of which is cut off in the middle of a parcel.

import ../courier { Courier }
import ../core/reports { Urgency }
import ./helpers { hear_from, now, vehicle }

type Length = Int where 1 <= it <= 20
type Airtime = Int where 0 <= it <= 20
type Lengths = List<Length> where it.size <= 8

// Sends the best offers, until the radio has carried `airtime` bytes of their bodies.
fn meet(edit sender: Courier, edit receiver: Courier, airtime: Int) {
  hear_from(edit sender, edit receiver)
  var left = airtime
  while sender.offers(receiver.id()).first() is some(offer) {
    parcel = sender.start_transfer(receiver.id(), offer.report.id)
    left -= parcel.report.size
    if left < 0 { break }
    _ = sender.finish_transfer(receiver.receive(parcel).reply)
  }

  sender.end_meeting(receiver.id())
}

test "each report that fits in a meeting gets through, whatever broke before" (
  lengths: Lengths,
  urgency: Urgency,
  earlier: List<Airtime>,
  airtime: Airtime,
) {
  var author = vehicle(1)
  var peer = each(Courier.base(2), vehicle(2))
  ids = lengths.map(length => author.write(urgency, length, now).id)
  for each_airtime in earlier { meet(edit author, edit peer, each_airtime) }

  // If they take turns, one gets through in each round of as many meetings as there are reports.
  for _ in 0..lengths.size * lengths.size {
    author = Courier.restore(author.save())
    meet(edit author, edit peer, airtime)
  }

  for at, id in ids {
    if lengths[at] <= airtime { expect peer.holds(id) or peer.has_receipt(id) }
  }
}
