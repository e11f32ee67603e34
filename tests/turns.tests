// Breaks the transfers of short reports, and checks the order in which they're then offered.

import random
import ../courier { Courier }
import ../core/messages { Parcel }
import ../core/reports { ReportId, StationId, Urgency }
import ./helpers { greet, hear_from, now, transfer_under_way, vehicle }

test "a report whose transfer broke goes behind the others of its urgency" {
  var (author, peer, _) = transfer_under_way()
  _ = author.write(:routine, 10, now + 1h)
  _ = author.write(:urgent, 10, now + 2h)

  greet(edit author, edit peer)
  expect author.offers(2).map(offer => offer.report.id.number) == [3, 1, 2]
}

test "a short report that fits in no meeting stays behind the others, each time that it breaks" {
  var author = vehicle(1), peer = each(vehicle(2), Courier.base(2))
  large = author.write(:urgent, 60, now).id
  small = author.write(:urgent, 10, now + 1h).id
  greet(edit author, edit peer)

  for _ in 0..3 {
    _ = author.start_transfer(2, large)
    greet(edit author, edit peer)
    expect author.offers(2).map(offer => offer.report.id) == [small, large]
  }
}

test "a small report that broke once isn't stuck behind a larger one that always does" {
  var author = vehicle(1), base = Courier.base(0)
  large = author.write(:urgent, 60, now).id
  small = author.write(:urgent, 10, now + 1h).id
  greet(edit author, edit base)

  for broken in [large, small, large] {
    expect author.offers(0)[0].report.id == broken
    _ = author.start_transfer(0, broken)
    greet(edit author, edit base)
  }

  expect author.offers(0).map(offer => offer.report.id) == [small, large]
}

test "a report whose transfer broke before it was raised goes behind just the ones held then" {
  var author = vehicle(1), base = Courier.base(0)
  id = author.write(:routine, 300, now - 1h).id
  _ = author.write(:urgent, 300, now - 1m)
  greet(edit author, edit base)
  _ = author.start_transfer(0, id)
  greet(edit author, edit base)

  for urgency in Urgency.all { _ = author.write(urgency, 300, now) }
  author.raise(id)
  expect author.offers(0).map(offer => offer.report.id.number) == [2, 1, 4, 3]
}

// The rest checks that order against a plain queue. A new report joins the back, and so does one
// whose transfer breaks or is refused.

const ranger: StationId = 5

// A parcel whose sender doesn't yet know what became of it.
data Transfer { parcel: Parcel, is_taken: Bool = false, has_moved: Bool = false }

data Patrol {
  courier: Courier = vehicle(ranger),
  // Each is at its id.
  peers: List<Courier>,
  // Their ids are on either side of the ranger's.
  authors: List<Courier>,
  now: Moment = now,
  queue: List<ReportId> = [],
  transfers: Map<StationId, Transfer> = Map(),
}

fn Patrol.write(edit self, urgency: Urgency) { @queue.push(@courier.write(urgency, 10, @now).id) }

fn Patrol.carry_new_report(edit self, from: Int, urgency: Urgency) {
  edit author = @authors[from]
  id = author.write(urgency, 10, @now + 1h).id
  @now += 2h
  _ = author.hear_summary(@courier.encounter(author.id(), @now), @now)
  _ = @courier.receive(author.start_transfer(ranger, id))
  @queue.push(id)
}

fn Patrol.count_break(edit self, peer: StationId) {
  edit transfer = @transfers.get(peer) else return
  if not transfer.has_moved and @queue.find(transfer.parcel.report.id) is some(at) {
    @queue.push(@queue.remove(at))
  }

  transfer.has_moved = true
}

fn Patrol.close_transfer(edit self, peer: StationId) {
  if @transfers.get(peer)?.is_taken == false { @count_break(peer) }
  @transfers.swap_remove(peer)
}

fn Patrol.hear_summary(edit self, peer: StationId) {
  _ = @courier.hear_summary(@peers[peer].encounter(ranger, @now), @now)
  @close_transfer(peer)
}

fn Patrol.send(edit self, peer: StationId, edit rng: random.Rng) {
  if @transfers.has(peer) { return }
  offers = @courier.offers(peer)
  offer = rng.choice(offers) else return
  @transfers[peer] = Transfer { parcel: @courier.start_transfer(peer, offer.report.id) }
}

// Lets the parcel to a peer arrive, perhaps late or for a second time.
fn Patrol.arrive(edit self, peer: StationId, is_reply_lost: Bool) {
  edit transfer = @transfers.get(peer) else return
  reply = @peers[peer].receive(transfer.parcel).reply
  if reply.outcome == :carried { transfer.is_taken = true }
  if is_reply_lost { return }

  _ = @courier.finish_transfer(reply)
  @close_transfer(peer)
}

fn Patrol.take_random_step(edit self, edit rng: random.Rng) {
  peer = StationId(rng.below(@peers.size))
  urgency = Urgency.all[rng.below(2)]
  match rng.below(14) {
    0 => @write(urgency)
    1 => @carry_new_report(rng.below(@authors.size), urgency)
    2 => @now += 1h
    3 => if rng.choice(@queue) is some(id) {
      @courier.raise(id) catch :not_raisable {}
    }
    4 | 5 => @hear_summary(peer)
    6 => _ = @peers[peer].encounter(ranger, @now)  // It's lost, so a vehicle refuses what comes.
    7 => @arrive(peer, rng.below(3) == 0)
    8 | 9 => {
      @courier.end_meeting(peer)
      @count_break(peer)
    }
    10 => @courier = Courier.restore(@courier.save())
    else => @send(peer, edit rng)
  }
}

fn Patrol.check_order(self) {
  var courier = copy @courier, base = Courier.base(100)
  hear_from(edit courier, edit base, @now)

  held = Map.of(courier.held(), each => (each.report.id, each.report))
  expect courier.offers(100).map(offer => offer.report.id)
    == @queue.filter(id => held.has(id)).sorted_by(id => held[id].urgency == :routine)
}

test "short reports of one urgency take their turns as in a queue" (seed: u32) {
  var rng = random.new(seed)
  var patrol = Patrol {
    peers: [Courier.base(0), vehicle(1), vehicle(2)],
    authors: [vehicle(4), vehicle(6)],
  }

  for _ in 0..120 {
    patrol.take_random_step(edit rng)
    patrol.check_order()
  }
}
