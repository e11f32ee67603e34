import ./courier { body_checksum }

// The proof would hold of a Fleet whose steps did nothing, so this shows that they do something.
test "the proof's fleet carries a report to base" {
  id = ReportId { author: 1, number: 1 }
  now = Moment.epoch()
  var fleet = Fleet.new(id)
  fleet.add_base(0)
  fleet.add_vehicle(1, Settings { capacity: 10 })
  fleet.add_vehicle(2, Settings { capacity: 10 })
  fleet.write(1, :urgent, 10, now)
  expect fleet.budget == 8

  for hop, (sender, receiver) in [(StationId(1), StationId(2)), (2, 0)] {
    fleet.encounter(receiver, sender, now)
    fleet.hear_summary(sender, hop, now)
    fleet.start_transfer(sender, receiver, id)
    expect fleet.under_way[(sender, receiver)] == [4, 0][hop]

    fleet.restart(sender)
    fleet.receive(receiver, hop)
    fleet.restart(receiver)
    fleet.finish_transfer(sender, hop)
    fleet.end_meeting(sender, receiver)
  }

  expect fleet.delivered_at == [0]
    and fleet.stations[2].has_receipt(id)
    and fleet.stations[1].holds(id)
}

test "and a long one, in pieces" {
  id = ReportId { author: 1, number: 1 }
  now = Moment.epoch()
  body = List.filled(2001, u8(7))
  var fleet = Fleet.new(id)
  fleet.add_base(0)
  fleet.add_vehicle(1, Settings { capacity: body.size })
  fleet.add_vehicle(2, Settings { capacity: body.size })
  fleet.write(1, :urgent, body.size, now)

  for hop, (sender, receiver) in [(StationId(1), StationId(2)), (2, 0)] {
    fleet.encounter(receiver, sender, now)
    fleet.hear_summary(sender, hop, now)
    for piece in 0..2 {
      fleet.start_piece(sender, receiver, id, body, body_checksum(id, body))
      expect fleet.under_way[(sender, receiver)] == [4, 0][hop] * piece

      fleet.receive_piece(receiver, 2 * hop + piece, body[..2000 * piece])
      fleet.finish_transfer(sender, 2 * hop + piece)
    }
  }

  expect fleet.delivered_at == [0]
}

test "and raises one" {
  id = ReportId { author: 1, number: 1 }
  var fleet = Fleet.new(id)
  fleet.add_vehicle(1, Settings { capacity: 10 })
  fleet.write(1, :routine, 10, Moment.epoch())
  fleet.raise(1, id)
  expect fleet.is_raised and fleet.budget == 4
  expect fleet.stations[1].held().map(held => held.report.urgency) == [:urgent]
}

test "a vehicle and a base take all that they're offered" {
  now = Moment.epoch()
  var sender = Courier.vehicle(1, Settings { capacity: 10 })
  attempts = [4, 3, 2].map(size => Attempt { id: sender.write(:urgent, size, now).id })
  receiver = each(Courier.base(0), Courier.vehicle(2, Settings { capacity: 6 }))
  expect takes_every_parcel(sender, receiver, attempts + attempts, now)
}
