// Raises routine reports to urgent, and checks where they then go.

import ../courier { Courier }
import ../core/inventory { Held }
import ../core/reports { Allowance, Report, ReportId, Urgency }
import ./helpers { greet, now, vehicle }

fn hand_over(edit sender: Courier, edit receiver: Courier) -> List<ReportId> {
  var sent = List<ReportId>()
  while sender.offers(receiver.id()).first() is some(offer) {
    parcel = sender.start_transfer(receiver.id(), offer.report.id)
    _ = sender.finish_transfer(receiver.receive(parcel).reply)
    sent.push(offer.report.id)
  }

  sender.end_meeting(receiver.id())
  sent
}

// Has an unbroken meeting, and returns the reports that were sent either way.
fn meet(edit first: Courier, edit second: Courier) -> List<ReportId> {
  greet(edit first, edit second)
  sent = hand_over(edit first, edit second)
  sent + hand_over(edit second, edit first)
}

fn offered_to_base(station: Courier) -> List<Int> {
  station.offers(0).map(offer => offer.report.id.number)
}

fn copies(station: Courier) -> List<(Urgency, Allowance)> {
  station.held().map(held => (held.report.urgency, held.allowance))
}

test "a raised report takes its place among the urgent offers at once, and after a restart" {
  var author = vehicle(1), base = Courier.base(0)
  first = author.write(:routine, 300, now - 2h).id
  _ = author.write(:urgent, 300, now - 1h)
  third = author.write(:routine, 300, now).id
  greet(edit author, edit base)
  expect offered_to_base(author) == [2, 1, 3]

  author.raise(third)
  expect offered_to_base(author) == [2, 3, 1]
  author.raise(first)
  expect offered_to_base(author) == [1, 2, 3]

  author = Courier.restore(author.save())
  greet(edit author, edit base)
  expect offered_to_base(author) == [1, 2, 3]
}

test "it goes to a vehicle with a worse score, out of the allowance that it had" {
  var author = vehicle(1), far = vehicle(2), base = Courier.base(0)
  _ = meet(edit author, edit base)
  id = author.write(:routine, 300, now).id
  expect meet(edit author, edit far) == []

  author.raise(id)
  expect meet(edit author, edit far) == [id]
  expect copies(author) == [(:urgent, 2)] and copies(far) == [(:urgent, 0)]
}

test "it displaces a carried routine report" {
  var author = vehicle(1), full = vehicle(2, capacity: 1000), other = vehicle(3)
  carried = other.write(:routine, 1000, now).id
  expect meet(edit other, edit full) == [carried]

  id = author.write(:routine, 600, now).id
  greet(edit author, edit full)
  expect author.offers(2) == []

  author.raise(id)
  expect hand_over(edit author, edit full) == [id]
  expect full.holds(id) and not full.holds(carried)
}

// Returns an author that has handed its only report, a routine one, to a carrier.
fn handed_over() -> (Courier, Courier, ReportId) {
  var author = vehicle(1), carrier = vehicle(2)
  id = author.write(:routine, 300, now).id
  expect meet(edit author, edit carrier) == [id]
  (author, carrier, id)
}

test "a copy that was handed over stays routine, and its receipt clears the raised report" {
  var (author, carrier, id) = handed_over()
  var base = Courier.base(0)
  author.raise(id)
  expect meet(edit author, edit carrier) == [] and copies(carrier) == [(:routine, 1)]

  expect meet(edit carrier, edit base) == [id]
  expect meet(edit author, edit base) == [] and author.held() == []
  expect author.raise(id) fails :not_raisable
}

test "base reports it as delivered once, whichever copy comes first" {
  var (author, carrier, id) = handed_over()
  var base = Courier.base(0)
  author.raise(id)
  greet(edit author, edit base)
  greet(edit carrier, edit base)

  var parcels = [author.start_transfer(0, id), carrier.start_transfer(0, id)]
  if each(false, true) { parcels.reverse() }
  expect base.receive(parcels[0]).reply.outcome == :delivered
  expect base.receive(parcels[1]).reply.outcome == :already_delivered
  expect meet(edit author, edit base) == [] and meet(edit author, edit carrier) == []
  expect author.held() == [] and carrier.held() == []
}

test "raising someone else's report, or one that isn't held, is refused and changes nothing" {
  (author, carrier, id) = handed_over()
  var (station, wanted) = each(
    (carrier, id),
    (Courier.base(0), id),
    (Courier.base(0), ReportId { author: 0, number: 1 }),
    (author, ReportId { author: 1, number: 2 }),
  )

  before = station.save()
  expect station.raise(wanted) fails :not_raisable
  expect station.save() == before
}

test "a raise changes just the urgency, and a second one changes nothing" {
  var (author, _, id) = handed_over()
  was = author.held()[0]
  author.raise(id)
  expect author.held() == [Held { ..was, report: Report { ..was.report, urgency: :urgent } }]

  saved = author.save()
  author.raise(id)
  expect author.save() == saved
}

test "a parcel that's on the air stays routine, and its cost comes back if it's lost" {
  var author = vehicle(1), peer = vehicle(2)
  id = author.write(:routine, 300, now).id
  greet(edit author, edit peer)
  parcel = author.start_transfer(2, id)
  author.raise(id)

  has_arrived = each(false, true)
  if has_arrived { _ = peer.receive(parcel) }
  greet(edit author, edit peer)
  expect copies(author) == [(:urgent, if has_arrived { 1 } else { 3 })]
  expect copies(peer) == if has_arrived { [(:routine, 1)] } else { [] }
}
