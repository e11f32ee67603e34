import ./tests/helpers { allowances, greet, now, photo_of, vehicle }

test "reports are numbered from 1, and urgent ones may be copied more" {
  var author = vehicle(7)
  expect author.write(:routine, 10, now).id == ReportId { author: 7, number: 1 }
  expect author.write(:urgent, 10, now).id == ReportId { author: 7, number: 2 }
  expect author.held().map(held => held.allowance) == [3, 7]
}

test "a report begins with the allowance in its vehicle's settings, even after a restart" (
  routine_allowance: Allowance,
  urgent_allowance: Allowance,
) {
  var author = Courier.vehicle(7, Settings { capacity: 2, routine_allowance, urgent_allowance })
  if each(false, true) { author = Courier.restore(author.save()) }
  _ = author.write(:routine, 1, now)
  _ = author.write(:urgent, 1, now)
  expect allowances([author]) == [routine_allowance, urgent_allowance]
}

test "a vehicle that's full of its own reports refuses another, and skips no number" {
  var author = vehicle(7, capacity: 100)
  _ = author.write(:routine, 99, now)
  expect author.write(:urgent, 2, now) fails :storage_full
  expect author.write(:urgent, 1, now).id.number == 2
}

test "a base writes no reports" {
  var base = Courier.base(0)
  expect base.write(:urgent, 1, now) fails :written_at_base
}

test "a receipt spreads back through another vehicle, and clears just its own report" {
  var author = vehicle(1, capacity: 100), messenger = vehicle(2), base = Courier.base(0)
  waiting = author.write(:routine, 50, now).id
  delivered = author.write(:routine, 50, now).id
  greet(edit author, edit base)
  _ = base.receive(author.start_transfer(0, delivered))  // The reply is lost.

  greet(edit messenger, edit base)
  expect author.hear_summary(messenger.encounter(1, now), now) == [delivered]
  expect author.holds(waiting) and not author.holds(delivered) and author.has_receipt(delivered)
  expect author.write(:routine, 50, now) succeeds
}

test "meetings teach a vehicle its way to base" {
  var near = vehicle(1), far = vehicle(2), base = Courier.base(0)
  greet(edit near, edit base)
  greet(edit near, edit far)
  expect base.standing(now) == :base
  expect near.standing(now) == :vehicle(250_000)
  expect far.standing(now) == :vehicle(31_250)
  expect near.standing(now + 336h) == :vehicle(125_000)
}

test "a summary for another station, or from a twin, is refused" {
  var first = vehicle(1), second = vehicle(2)
  expect second.hear_summary(first.encounter(3, now), now) fails :misaddressed
  expect first.encounter(1, now) fails :id_reused
  expect first.hear_summary(Summary { ..second.encounter(1, now), from: 1 }, now) fails :id_reused
}

test "a vehicle that lost its state doesn't let an old receipt clear a new report" {
  var wiped = vehicle(1), base = Courier.base(0)
  for number in [1, each(2, 3)] { base.receipts.add(ReportId { author: 1, number }) }

  id = wiped.write(:urgent, 10, now).id
  expect wiped.hear_summary(base.encounter(1, now), now) fails :id_reused
  expect wiped.holds(id)
}

test "nor does one that went back to a backup, and has since written as many as it forgot" {
  var author = vehicle(1), base = Courier.base(0)
  backup = author.save()
  forgotten = author.write(:routine, 10, now).id
  greet(edit author, edit base)
  _ = base.receive(author.start_transfer(0, forgotten))

  var restored = Courier.restore(backup)
  pump = restored.write(:urgent, 20, now + 24h).id
  _ = restored.encounter(0, now)
  expect restored.hear_summary(base.encounter(1, now), now) fails :id_reused
  expect restored.holds(pump)
}

test "offers last from a peer's summary to the end of the meeting" {
  var author = vehicle(1), peer = vehicle(2)
  _ = author.write(:routine, 10, now)
  _ = author.write(:urgent, 10, now)
  expect author.offers(2) == []

  greet(edit author, edit peer)
  expect author.offers(2).map(offer => offer.terms) == [:carry(3), :carry(1)]
  author.end_meeting(2)
  expect author.offers(2) == []
}

test "routine reports flow toward the vehicle that has been to base, and urgent ones both ways" {
  var near = vehicle(1), far = vehicle(2), base = Courier.base(0)
  greet(edit near, edit base)
  for urgency in Urgency.all {
    _ = near.write(urgency, 10, now)
    _ = far.write(urgency, 10, now)
  }

  greet(edit near, edit far)
  expect near.offers(2).map(offer => offer.terms) == [:carry(1)]
  expect far.offers(1).map(offer => offer.terms) == [:carry(5), :carry(2)]
}

// Returns an author that has started to hand an urgent report to a peer, the peer, and the parcel.
fn transfer_under_way() -> (Courier, Courier, Parcel) {
  var author = vehicle(1), peer = vehicle(2, capacity: 100)
  id = author.write(:urgent, 60, now).id
  greet(edit author, edit peer)
  parcel = author.start_transfer(2, id)
  (author, peer, parcel)
}

test "a transfer splits the allowance, and repeating its messages changes nothing" {
  var (author, peer, parcel) = transfer_under_way()
  expect author.start_transfer(2, parcel.report.id) fails :transfer_open

  for outcome in [Outcome.carried, :already_held] {
    reply = peer.receive(parcel).reply
    expect reply.outcome == outcome and author.finish_transfer(reply) is none
    expect allowances([author]) == [3] and allowances([peer]) == [3]
  }

  expect author.start_transfer(2, parcel.report.id) fails :not_offered
}

test "a lost parcel's cost comes back at the next meeting, and it can't be taken after that" {
  var (author, peer, parcel) = transfer_under_way()
  author.end_meeting(2)
  expect allowances([author]) == [3]

  greet(edit author, edit peer)
  expect allowances([author]) == [7]
  expect peer.receive(parcel).reply.outcome == :expired and peer.held() == []
}

test "a lost reply earns no refund, even if the peer has since dropped its copy" {
  var (author, peer, parcel) = transfer_under_way()
  _ = peer.receive(parcel)
  expect peer.write(:routine, 50, now).dropped == [parcel.report.id]

  greet(edit author, edit peer)
  expect allowances([author]) == [3]
  expect peer.receive(parcel).reply.outcome == :expired
}

test "a peer that has filled up refuses, and the cost comes straight back" {
  var (author, peer, parcel) = transfer_under_way()
  _ = peer.write(:routine, 50, now)

  reply = peer.receive(parcel).reply
  expect reply.outcome == :no_room and author.finish_transfer(reply) is none
  expect allowances([author]) == [7] and author.offers(2) == []
}

test "a summary tells all that a vehicle holds, its own reports too, and the room that's left" {
  var (author, peer, parcel) = transfer_under_way()
  _ = peer.receive(parcel)
  own = peer.write(:routine, 15, now).id

  summary = peer.encounter(1, now)
  expect summary.holds == Set.of([parcel.report.id, own])
  expect (summary.room.routine, summary.room.urgent) == (25, 25)

  _ = author.hear_summary(summary, now)
  expect author.offers(2) == []
}

test "a report isn't offered back to its author" {
  var author = vehicle(1), peer = vehicle(2)
  id = author.write(:urgent, 10, now).id
  greet(edit author, edit peer)
  _ = peer.receive(author.start_transfer(2, id))

  greet(edit author, edit peer)
  expect allowances([peer]) == [3] and peer.offers(1) == []
}

test "nor to a peer that got it after sending its summary, and has just handed it over" {
  var author = vehicle(1), peer = vehicle(2)
  greet(edit author, edit peer)
  id = author.write(:urgent, 10, now).id
  _ = peer.receive(author.start_transfer(2, id))
  expect allowances([peer]) == [3] and peer.offers(1) == []
}

test "a carrier hands a report on, out of the allowance that came with it" {
  var (_, carrier, parcel) = transfer_under_way()
  var third = vehicle(3)
  _ = carrier.receive(parcel)
  greet(edit carrier, edit third)
  expect carrier.offers(3) == [Offer { report: parcel.report, terms: :carry(1) }]
}

test "offers shrink as the peer's replies show it filling up" {
  var author = vehicle(1), peer = vehicle(2, capacity: 50)
  for size in [30, 21, 20] { _ = author.write(:routine, size, now) }

  greet(edit author, edit peer)
  expect author.offers(2).map(offer => offer.report.size) == [30, 21, 20]
  parcel = author.start_transfer(2, author.offers(2)[0].report.id)
  _ = author.finish_transfer(peer.receive(parcel).reply)
  expect author.offers(2).map(offer => offer.report.size) == [20]
}

test "a summary that's repeated doesn't get a report sent twice" {
  var author = vehicle(1), peer = vehicle(2)
  id = author.write(:urgent, 10, now).id
  summary = peer.encounter(1, now)
  _ = author.hear_summary(summary, now)
  _ = author.finish_transfer(peer.receive(author.start_transfer(2, id)).reply)

  _ = author.hear_summary(summary, now)
  expect author.offers(2) == []
}

test "a late reply from when the peer was full doesn't stop the offers to it" {
  var author = vehicle(1, capacity: 100), peer = vehicle(2, capacity: 100), base = Courier.base(0)
  first = author.write(:urgent, 100, now).id
  greet(edit author, edit peer)
  late = peer.receive(author.start_transfer(2, first)).reply

  greet(edit peer, edit base)
  _ = peer.finish_transfer(base.receive(peer.start_transfer(0, first)).reply)
  greet(edit author, edit peer)
  pump = author.write(:urgent, 10, now).id
  _ = author.finish_transfer(late)
  expect author.offers(2).map(offer => offer.report.id) == [pump]
}

test "base gets a report once, and its author keeps it until the receipt is back" {
  var (author, peer, parcel) = transfer_under_way()
  var base = Courier.base(0)
  id = parcel.report.id
  _ = peer.receive(parcel)
  greet(edit author, edit base)
  greet(edit peer, edit base)

  expect base.receive(peer.start_transfer(0, id)).reply.outcome == :delivered
  reply = base.receive(author.start_transfer(0, id)).reply
  expect reply.outcome == :already_delivered and author.holds(id)
  expect author.finish_transfer(reply) == id and author.held() == []
  expect author.finish_transfer(reply) is none
}

test "base takes a late parcel, unless another base's receipt has got there first" {
  var author = vehicle(1), base = Courier.base(0), other_base = Courier.base(9)
  id = author.write(:routine, 10, now).id
  greet(edit author, edit base)
  late = author.start_transfer(0, id)
  greet(edit author, edit base)
  greet(edit author, edit other_base)
  expect other_base.receive(author.start_transfer(9, id)).reply.outcome == :delivered

  has_heard = each(false, true)
  if has_heard { greet(edit base, edit other_base) }
  expect base.receive(late).reply.outcome == if has_heard { :already_delivered } else { :delivered }
  expect base.receive(late).reply.outcome == :already_delivered
}

test "a vehicle refuses a parcel that's meant for someone else" {
  var (_, peer, parcel) = transfer_under_way()
  expect peer.receive(Parcel { ..parcel, to: 3 }) fails :misaddressed
  expect peer.receive(Parcel { ..parcel, terms: :deliver }) fails :misaddressed
}

test "a report whose transfer broke goes behind the others of its urgency" {
  var (author, peer, _) = transfer_under_way()
  _ = author.write(:routine, 10, now + 1h)
  _ = author.write(:urgent, 10, now + 2h)

  greet(edit author, edit peer)
  expect author.offers(2).map(offer => offer.report.id.number) == [3, 1, 2]
}

test "a report that's too long for a meeting stays behind the others, each time that it breaks" {
  var author = vehicle(1), peer = each(vehicle(2), Courier.base(2))
  long = author.write(:urgent, 60, now).id
  short = author.write(:urgent, 10, now + 1h).id
  greet(edit author, edit peer)

  for _ in 0..3 {
    _ = author.start_transfer(2, long)
    greet(edit author, edit peer)
    expect author.offers(2).map(offer => offer.report.id) == [short, long]
  }
}

test "a short report that broke once isn't stuck behind a long one that always does" {
  var author = vehicle(1), base = Courier.base(0)
  long = author.write(:urgent, 60, now).id
  short = author.write(:urgent, 10, now + 1h).id
  greet(edit author, edit base)

  for broken in [long, short, long] {
    expect author.offers(0)[0].report.id == broken
    _ = author.start_transfer(0, broken)
    greet(edit author, edit base)
  }

  expect author.offers(0).map(offer => offer.report.id) == [short, long]
}

test "a message reads back as it was sent" (message: Message) {
  expect decode(encode(message)) == message
}

test "a message with a flipped bit, or that's cut short, is refused" {
  (_, _, parcel) = transfer_under_way()
  sent = encode(:parcel(parcel))
  expect decode(sent) == :parcel(parcel)

  for at in 0..sent.size {
    expect decode(sent[..at]) fails :damaged
    for bit in 0..8 {
      var heard = copy sent
      heard[at] ^= u8(1 << bit)
      expect decode(heard) fails :damaged
    }
  }
}

test "a body that's cut short, altered or another report's isn't whole" {
  var author = vehicle(1)
  body = "The pump at Okondeka is broken".bytes
  id = author.write(:urgent, body.size, now).id
  (report, checksum) = (author.held()[0].report, body_checksum(id, body))
  expect is_whole_body(report, body, checksum)

  for at in 0..body.size {
    expect not is_whole_body(report, body[..at], checksum)
    expect not is_whole_body(report, body[..at], body_checksum(id, body[..at]))
    for bit in 0..8 {
      var altered = copy body
      altered[at] ^= u8(1 << bit)
      expect not is_whole_body(report, altered, checksum)
    }
  }

  for other in [ReportId { ..id, author: 2 }, ReportId { ..id, number: 2 }] {
    expect not is_whole_body(report, body, body_checksum(other, body))
  }
}

type PhotoSize = Int where 1 <= it <= 100_000
type Bit = Int where 0 <= it <= 7

test "nor is a long one, whichever of its bits is flipped" (size: PhotoSize, pick: u32, bit: Bit) {
  var author = vehicle(1, capacity: size)
  var body = photo_of(size)
  id = author.write(:routine, size, now).id
  (report, checksum) = (author.held()[0].report, body_checksum(id, body))
  expect is_whole_body(report, body, checksum)

  body[each(Int(pick) % size, size - 1)] ^= u8(1 << bit)
  expect not is_whole_body(report, body, checksum)
}

test "a restart keeps everything but the meetings, so an open transfer is still settled" {
  var (author, peer, parcel) = transfer_under_way()
  var restarted = Courier.restore(author.save())
  expect restarted == Courier { ..author, meetings: Map() }
  expect restarted.start_transfer(2, parcel.report.id) fails :transfer_open

  greet(edit restarted, edit peer)
  expect allowances([restarted]) == [7]
}

test "damaged state is refused, and so is a message in its place" {
  (author, _, parcel) = transfer_under_way()
  expect Courier.restore(encode(:parcel(parcel))) fails :damaged

  saved = author.save()
  for at in 0..saved.size {
    var altered = copy saved
    altered[at] ^= 1
    expect Courier.restore(altered) fails :damaged
    expect Courier.restore(saved[..at]) fails :damaged
  }
}

test "a base that lost its state is told so, since its old tickets would stall every transfer" {
  var visitor = vehicle(1), base = Courier.base(0), wiped = Courier.base(0)
  for _ in 0..2 { greet(edit visitor, edit base) }

  _ = wiped.encounter(1, now)
  expect wiped.hear_summary(visitor.encounter(0, now), now) fails :id_reused
}

test "a vehicle that lost its state refuses every message that names a report it forgot" {
  var (_, peer, parcel) = transfer_under_way()
  var wiped = vehicle(1)
  reply = peer.receive(parcel).reply
  summary = Summary { ..peer.encounter(1, now), ticket_seen: 0 }

  expect wiped.finish_transfer(reply) fails :id_reused
  expect wiped.receive(Parcel { ..parcel, from: 2, to: 1 }) fails :id_reused
  expect wiped.hear_summary(summary, now) fails :id_reused
}

test "a station that lost its state refuses a parcel on a ticket that it doesn't recall issuing" {
  (_, _, parcel) = transfer_under_way()
  var wiped = each(vehicle(2), Courier.base(2))
  expect wiped.receive(parcel) fails :id_reused
}
