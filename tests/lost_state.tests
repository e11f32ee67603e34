// Wipes a station or takes it back to a backup, which the daemon is told never to do without a new
// id. The library can't always notice, but it has to when a report would otherwise vanish unsent.

import ../courier { Courier }
import ../core/messages { Message, Parcel, Summary }
import ../core/reports { ReportId, StationId }
import ./helpers {
  deliver, greet, hear_from, next_piece, now, photo_of, transfer_under_way, vehicle,
}

test "a vehicle that lost its state doesn't let an old receipt clear a new report" {
  var wiped = vehicle(1), base = Courier.base(0)
  for number in [1, each(2, 3)] { deliver(edit base, ReportId { author: 1, number }) }

  id = wiped.write(:urgent, 10, now).id
  expect wiped.hear_summary(base.encounter(1, now), now) fails :id_reused
  expect wiped.holds(id)
}

test "nor does one that went back to a backup, and has since written as many as it forgot" {
  var author = vehicle(1), base = Courier.base(0)
  backup = author.save()
  forgotten = author.write(:routine, 10, now).id
  greet(edit author, edit base)
  _ = base.receive(author.start_transfer(0, forgotten))

  var restored = Courier.restore(backup)
  pump = restored.write(:urgent, 20, now + 24h).id
  _ = restored.encounter(0, now)
  expect restored.hear_summary(base.encounter(1, now), now) fails :id_reused
  expect restored.holds(pump)
}

test "a base that lost its state is told so, since its old tickets would stall every transfer" {
  var visitor = vehicle(1), base = Courier.base(0), wiped = Courier.base(0)
  for _ in 0..2 { greet(edit visitor, edit base) }

  _ = wiped.encounter(1, now)
  expect wiped.hear_summary(visitor.encounter(0, now), now) fails :id_reused
}

test "a vehicle that lost its state refuses every message that names a report it forgot" {
  var (_, peer, parcel) = transfer_under_way()
  var wiped = vehicle(1)
  reply = peer.receive(parcel).reply
  summary = Summary { ..peer.encounter(1, now), ticket_seen: 0 }

  expect wiped.finish_transfer(reply) fails :id_reused
  expect wiped.receive(Parcel { ..parcel, from: 2, to: 1 }) fails :id_reused
  expect wiped.hear_summary(summary, now) fails :id_reused
}

test "a station that lost its state refuses a parcel on a ticket that it doesn't recall issuing" {
  (_, _, parcel) = transfer_under_way()
  var wiped = each(vehicle(2), Courier.base(2))
  expect wiped.receive(parcel) fails :id_reused
}

test "a vehicle that lost its state doesn't go on with a part that it doesn't recall sending" {
  var author = vehicle(1), wiped = vehicle(1), base = Courier.base(0)
  photo = photo_of(5000)
  id = author.write(:urgent, photo.size, now).id
  hear_from(edit author, edit base)
  _ = base.receive_piece(next_piece(edit author, 0, id, photo), [])

  _ = wiped.write(:urgent, photo.size, now)
  expect wiped.hear_summary(base.encounter(1, now), now) fails :id_reused
}

// The rest takes one vehicle back to any of its backups, at any point in a run of meetings.

const ranger: StationId = 1

type Peer = base | carrier
type Step = write | meet(Peer) | carry_home | hear_again(u8) | restart | go_back(u8)

data Park {
  // Base, the ranger and a carrier, each at its id.
  stations: List<Courier>,
  backups: List<List<u8>> = [],
  air: List<Message> = [],
  // What the ranger has written since it last went back, and hasn't yet put in a parcel.
  unsent: Set<ReportId> = Set(),
}

// Sends a message, and then any reply. A refusal ends the exchange, and the daemon carries on.
fn Park.send(edit self, message: Message) {
  @air.push(message)
  {
    match message {
      :summary(summary) => _ = @stations[summary.to].hear_summary(summary, now)
      :parcel(parcel) => @send(:reply(@stations[parcel.to].receive(parcel).reply))
      :piece(_) => panic("these reports are all short")
      :reply(reply) => _ = @stations[reply.to].finish_transfer(reply)
    }
  } catch problem {
    expect problem == :id_reused
  }
}

fn Park.meet(edit self, sender: StationId, receiver: StationId) {
  summaries = [
    @stations[sender].encounter(receiver, now),
    @stations[receiver].encounter(sender, now),
  ]
  for summary in summaries { @send(:summary(summary)) }

  for offer in @stations[sender].offers(receiver) {
    parcel = @stations[sender].start_transfer(receiver, offer.report.id) catch _ { break }
    if sender == ranger { @unsent.swap_remove(offer.report.id) }
    @send(:parcel(parcel))
  }

  @stations[sender].end_meeting(receiver)
  @stations[receiver].end_meeting(sender)
}

fn Park.take_step(edit self, step: Step) {
  @backups.push(@stations[ranger].save())
  match step {
    :write => @unsent.add(@stations[ranger].write(:urgent, 1, now).id)
    :meet(:base) => @meet(ranger, 0)
    :meet(:carrier) => @meet(ranger, 2)
    :carry_home => @meet(2, 0)
    :hear_again(pick) => if not @air.is_empty() { @send(@air[Int(pick) % @air.size]) }
    :restart => @stations[ranger] = Courier.restore(@stations[ranger].save())
    :go_back(pick) => {
      @stations[ranger] = Courier.restore(@backups[Int(pick) % @backups.size])
      @unsent.clear()
    }
  }
}

test "a report that has never been sent is never given up, whatever state was lost" (
  steps: List<Step>,
) {
  var park = Park { stations: [Courier.base(0), vehicle(ranger), vehicle(2)] }

  for step in steps {
    park.take_step(step)
    for id in park.unsent { expect park.stations[ranger].holds(id) }
  }
}
