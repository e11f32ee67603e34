// Hands pieces straight to a vehicle or a base, and checks what becomes of its part.

import ../courier { Arrival, Courier, body_checksum, decode, encode }
import ../core/messages { Parcel, Piece, Reply }
import ../core/reports { Report, ReportId, Urgency }
import ./helpers { now, photo_of, vehicle }

const photo = photo_of(5000)
const id = ReportId { author: 1, number: 1 }
const pump = Report { id, urgency: :urgent, size: 5000, written: now, first_allowance: 7 }

// Tries a vehicle that has room for just the photo, and a base.
fn each_station() -> Courier { each(vehicle(2, capacity: photo.size), Courier.base(2)) }

// Returns a piece from vehicle 1, on the station's good ticket.
fn piece_for(station: Courier, start: Int, report: Report = pump) -> Piece {
  ticket = station.gate(1).ticket
  Piece {
    parcel: Parcel { from: 1, to: station.id(), ticket, report, terms: :carry(3) },
    start,
    contents: photo[start..report.size].first_items(2000),
    checksum: body_checksum(report.id, photo[..report.size]),
  }
}

// Sends a piece to a station whose disk is sound.
fn send(edit station: Courier, start: Int, report: Report = pump) -> Arrival {
  station.receive_piece(piece_for(station, start, report), photo[..station.arrived(report.id)])
}

test "a part outlasts a restart, and is no copy and has no receipt until its last piece" {
  var station = each_station()
  for start in [0, 2000] {
    arrival = send(edit station, start)
    expect arrival.reply.outcome == :partial(start + 2000) and arrival.part == :extend

    station = Courier.restore(station.save())
    expect station.parts().map(part => (part.report, part.arrived)) == [(pump, start + 2000)]
    expect not station.holds(id) and not station.has_receipt(id)
  }

  last = send(edit station, 4000)
  expect last.reply.outcome == if station.is_base() { :delivered } else { :carried }
  expect last.part == :delete and station.parts() == []
}

test "a piece that doesn't begin where the part ends adds nothing, and is told where that is" {
  var station = each_station()
  (arrived, start) = (each(0, 2000, 4000), each(0, 2000, 4000))
  if start == arrived { return }
  for earlier in 0..arrived by 2000 { _ = send(edit station, earlier) }

  arrival = send(edit station, start)
  expect arrival.reply.outcome == :partial(arrived) and arrival.part == :leave
  expect station.arrived(id) == arrived
}

test "base takes a piece from an earlier meeting, and a vehicle doesn't" {
  var station = each_station()
  late = piece_for(station, 0)
  _ = station.encounter(1, now)
  expect station.receive_piece(late, []).reply.outcome
    == :partial(if station.is_base() { 2000 } else { 0 })
}

test "a part takes its report's full size in a vehicle, and base has room for every part" {
  var station = each_station()
  _ = send(edit station, 0, Report { ..pump, id: ReportId { author: 1, number: 2 } })
  expect send(edit station, 0).reply.outcome
    == if station.is_base() { :partial(2000) } else { :no_room }
  expect station.parts().map(part => part.report.id.number)
    == if station.is_base() { [1, 2] } else { [2] }
}

test "a part that's missing, cut short or altered is thrown away" {
  var station = each_station(), altered = copy photo[..4000]
  for start in [0, 2000] { _ = send(edit station, start) }
  altered[each(0, 3999)] ^= 1

  stored = each(altered[..], photo[..3999], photo[..0])
  arrival = station.receive_piece(piece_for(station, 4000), stored)
  expect arrival.reply.outcome == :partial(0) and arrival.part == :delete
  expect station.parts() == [] and not station.holds(id) and not station.has_receipt(id)
}

test "bytes that a crash left after the end of a part don't count" {
  var station = vehicle(2, capacity: photo.size)
  for start in [0, 2000] { _ = send(edit station, start) }
  arrival = station.receive_piece(piece_for(station, 4000), photo[..4000] + [1, 2, 3])
  expect arrival.reply.outcome == :carried
}

test "a part isn't continued by another report that has its id" {
  var station = each_station()
  other = each(
    Report { ..pump, size: 3000 },
    Report { ..pump, written: now - 1h },
    Report { ..pump, urgency: :routine, first_allowance: 4 },
  )

  _ = send(edit station, 0, other)
  expect send(edit station, 2000).part == :delete and station.parts() == []
}

test "routine and urgent pieces make one part, which is urgent from its first urgent piece" {
  var station = each_station(), expected = Report { ..pump, urgency: :routine }
  for start in [0, 2000, 4000] {
    urgency = each(Urgency.all)
    if urgency == :urgent { expected = pump }

    arrival = send(edit station, start, Report { ..pump, urgency })
    expect arrival.dropped == []
    if start < 4000 {
      expect station.parts().map(part => (part.report, part.arrived)) == [(expected, start + 2000)]
      expect arrival.reply.room.urgent
        == if station.is_base() or expected == pump { 0 } else { 5000 }
    } else if station.is_base() {
      expect arrival.reply.outcome == :delivered
    } else {
      expect station.held().map(held => held.report) == [expected]
    }
  }
}

test "a whole routine report takes the urgency of its own part, and not of another's with its id" {
  var station = vehicle(2, capacity: photo.size)
  _ = send(edit station, 0)
  size = each(5000, 3000)
  _ = station.receive(piece_for(station, 0, Report { ..pump, urgency: :routine, size }).parcel)
  expect station.held().map(held => held.report.urgency)
    == [if size == pump.size { :urgent } else { :routine }]
}

test "the whole report clears a part, and needs no more room" {
  var station = each_station()
  _ = send(edit station, 0)
  arrival = station.receive(piece_for(station, 0).parcel)
  expect arrival.reply.outcome == if station.is_base() { :delivered } else { :carried }
  expect arrival.part == :delete and arrival.dropped == [] and station.parts() == []
}

test "a receipt in a summary or a reply clears a part, and no new one begins" {
  var station = each_station(), base = Courier.base(0)
  _ = send(edit station, 0)
  receipt = base.receive(piece_for(base, 0).parcel).reply
  if each(true, false) {
    expect station.hear_summary(base.encounter(2, now), now) == [id]
  } else {
    expect station.finish_transfer(Reply { ..receipt, to: 2 }) == id
  }

  expect send(edit station, 0).reply.outcome == :already_delivered and station.parts() == []
}

test "a piece with a flipped bit is refused, wherever that is" {
  var sent = encode(:piece(piece_for(vehicle(2, capacity: photo.size), 0)))
  expect decode(sent) succeeds
  for at in 0..sent.size {
    sent[at] ^= 1
    expect decode(sent) fails :damaged
    sent[at] ^= 1
  }
}

test "a summary tells where each part ends, in a few bytes for each" {
  var base = Courier.base(2)
  without_parts = encode(:summary(base.encounter(3, now))).size
  ids = List.filled_by(10, at => ReportId { author: 1, number: at + 1 })
  for other in ids { _ = send(edit base, 0, Report { ..pump, id: other }) }
  _ = send(edit base, 2000)

  summary = base.encounter(3, now)
  expect ids.map(other => summary.parts?.get(other) else 0) == [4000] + List.filled(9, 2000)
  expect encode(:summary(summary)).size == without_parts + 10 * ids.size
}
