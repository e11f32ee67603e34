// Takes one vehicle back to old backups, which the daemon is told never to do without a new id. The
// library can't always notice, but it has to when a report would otherwise vanish unsent.

import ../courier { Courier }
import ../core/messages { Message }
import ../core/reports { ReportId, StationId }
import ./helpers { now, vehicle }

const author: StationId = 1

type Peer = base | carrier
type Step = write | meet(Peer) | carry_home | hear_again(u8) | restart | go_back(u8)

data Park {
  // Base, the author and a carrier, each at its id.
  stations: List<Courier>,
  backups: List<List<u8>> = [],
  air: List<Message> = [],
  // What the author has written since it last went back, and hasn't yet put in a parcel.
  unsent: Set<ReportId> = Set(),
}

// Sends a message, and then any reply. A refusal ends the exchange, and the daemon carries on.
fn Park.send(edit self, message: Message) {
  @air.push(message)
  {
    match message {
      :summary(summary) => _ = @stations[summary.to].hear_summary(summary, now)
      :parcel(parcel) => @send(:reply(@stations[parcel.to].receive(parcel).reply))
      :piece(_) => panic("these reports are all short")
      :reply(reply) => _ = @stations[reply.to].finish_transfer(reply)
    }
  } catch problem {
    expect problem == :id_reused
  }
}

fn Park.meet(edit self, sender: StationId, receiver: StationId) {
  summaries = [
    @stations[sender].encounter(receiver, now),
    @stations[receiver].encounter(sender, now),
  ]
  for summary in summaries { @send(:summary(summary)) }

  for offer in @stations[sender].offers(receiver) {
    parcel = @stations[sender].start_transfer(receiver, offer.report.id) catch _ { break }
    if sender == author { @unsent.swap_remove(offer.report.id) }
    @send(:parcel(parcel))
  }

  @stations[sender].end_meeting(receiver)
  @stations[receiver].end_meeting(sender)
}

fn Park.take_step(edit self, step: Step) {
  @backups.push(@stations[author].save())
  match step {
    :write => @unsent.add(@stations[author].write(:urgent, 1, now).id)
    :meet(:base) => @meet(author, 0)
    :meet(:carrier) => @meet(author, 2)
    :carry_home => @meet(2, 0)
    :hear_again(pick) => if not @air.is_empty() { @send(@air[Int(pick) % @air.size]) }
    :restart => @stations[author] = Courier.restore(@stations[author].save())
    :go_back(pick) => {
      @stations[author] = Courier.restore(@backups[Int(pick) % @backups.size])
      @unsent.clear()
    }
  }
}

test "a report that has never been sent is never given up, whatever state was lost" (
  steps: List<Step>,
) {
  var park = Park { stations: [Courier.base(0), vehicle(author), vehicle(2)] }

  for step in steps {
    park.take_step(step)
    for id in park.unsent { expect park.stations[author].holds(id) }
  }
}
