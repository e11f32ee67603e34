// Has stations swap summaries, and checks what they then know and offer.

import ../courier { Courier }
import ../core/messages { Summary }
import ../core/reports { Urgency }
import ./helpers { allowances, greet, now, transfer_under_way, vehicle }

test "a receipt spreads back through another vehicle, and clears just its own report" {
  var author = vehicle(1, capacity: 100), messenger = vehicle(2), base = Courier.base(0)
  waiting = author.write(:routine, 50, now).id
  delivered = author.write(:routine, 50, now).id
  greet(edit author, edit base)
  _ = base.receive(author.start_transfer(0, delivered))  // The reply is lost.

  greet(edit messenger, edit base)
  expect author.hear_summary(messenger.encounter(1, now), now) == [delivered]
  expect author.holds(waiting) and not author.holds(delivered) and author.has_receipt(delivered)
  expect author.write(:routine, 50, now) succeeds
}

test "meetings teach a vehicle its way to base" {
  var near = vehicle(1), far = vehicle(2), base = Courier.base(0)
  greet(edit near, edit base)
  greet(edit near, edit far)
  expect base.standing(now) == :base
  expect near.standing(now) == :vehicle(250_000)
  expect far.standing(now) == :vehicle(31_250)
  expect near.standing(now + 336h) == :vehicle(125_000)
}

test "a summary for another station, or from a twin, is refused" {
  var first = vehicle(1), second = vehicle(2)
  expect second.hear_summary(first.encounter(3, now), now) fails :misaddressed
  expect first.encounter(1, now) fails :id_reused
  expect first.hear_summary(Summary { ..second.encounter(1, now), from: 1 }, now) fails :id_reused
}

test "offers last from a peer's summary to the end of the meeting" {
  var author = vehicle(1), peer = vehicle(2)
  _ = author.write(:routine, 10, now)
  _ = author.write(:urgent, 10, now)
  expect author.offers(2) == []

  greet(edit author, edit peer)
  expect author.offers(2).map(offer => offer.terms) == [:carry(3), :carry(1)]
  author.end_meeting(2)
  expect author.offers(2) == []
}

test "routine reports flow toward the vehicle that has been to base, and urgent ones both ways" {
  var near = vehicle(1), far = vehicle(2), base = Courier.base(0)
  greet(edit near, edit base)
  for urgency in Urgency.all {
    _ = near.write(urgency, 10, now)
    _ = far.write(urgency, 10, now)
  }

  greet(edit near, edit far)
  expect near.offers(2).map(offer => offer.terms) == [:carry(1)]
  expect far.offers(1).map(offer => offer.terms) == [:carry(5), :carry(2)]
}

test "a summary tells all that a vehicle holds, its own reports too, and the room that's left" {
  var (author, peer, parcel) = transfer_under_way()
  _ = peer.receive(parcel)
  own = peer.write(:routine, 15, now).id

  summary = peer.encounter(1, now)
  expect summary.holds == Set.of([parcel.report.id, own])
  expect (summary.room.routine, summary.room.urgent) == (25, 25)

  _ = author.hear_summary(summary, now)
  expect author.offers(2) == []
}

test "a report isn't offered back to its author" {
  var author = vehicle(1), peer = vehicle(2)
  id = author.write(:urgent, 10, now).id
  greet(edit author, edit peer)
  _ = peer.receive(author.start_transfer(2, id))

  greet(edit author, edit peer)
  expect allowances([peer]) == [3] and peer.offers(1) == []
}

test "nor to a peer that got it after sending its summary, and has just handed it over" {
  var author = vehicle(1), peer = vehicle(2)
  greet(edit author, edit peer)
  id = author.write(:urgent, 10, now).id
  _ = peer.receive(author.start_transfer(2, id))
  expect allowances([peer]) == [3] and peer.offers(1) == []
}

test "offers shrink as the peer's replies show it filling up" {
  var author = vehicle(1), peer = vehicle(2, capacity: 50)
  for size in [30, 21, 20] { _ = author.write(:routine, size, now) }

  greet(edit author, edit peer)
  expect author.offers(2).map(offer => offer.report.size) == [30, 21, 20]
  parcel = author.start_transfer(2, author.offers(2)[0].report.id)
  _ = author.finish_transfer(peer.receive(parcel).reply)
  expect author.offers(2).map(offer => offer.report.size) == [20]
}
