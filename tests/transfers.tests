// Hands over short reports, and checks what becomes of their allowances when messages are lost,
// late or repeated.

import ../courier { Courier }
import ../core/messages { Outcome, Parcel }
import ../core/routing { Offer }
import ./helpers { allowances, greet, now, transfer_under_way, vehicle }

test "a transfer splits the allowance, and repeating its messages changes nothing" {
  var (author, peer, parcel) = transfer_under_way()
  expect author.start_transfer(2, parcel.report.id) fails :transfer_open

  for outcome in [Outcome.carried, :already_held] {
    reply = peer.receive(parcel).reply
    expect reply.outcome == outcome and author.finish_transfer(reply) is none
    expect allowances([author]) == [3] and allowances([peer]) == [3]
  }

  expect author.start_transfer(2, parcel.report.id) fails :not_offered
}

test "a lost parcel's cost comes back at the next meeting, and it can't be taken after that" {
  var (author, peer, parcel) = transfer_under_way()
  author.end_meeting(2)
  expect allowances([author]) == [3]

  greet(edit author, edit peer)
  expect allowances([author]) == [7]
  expect peer.receive(parcel).reply.outcome == :expired and peer.held() == []
}

test "a lost reply earns no refund, even if the peer has since dropped its copy" {
  var (author, peer, parcel) = transfer_under_way()
  _ = peer.receive(parcel)
  expect peer.write(:routine, 50, now).dropped == [parcel.report.id]

  greet(edit author, edit peer)
  expect allowances([author]) == [3]
  expect peer.receive(parcel).reply.outcome == :expired
}

test "a peer that has filled up refuses, and the cost comes straight back" {
  var (author, peer, parcel) = transfer_under_way()
  _ = peer.write(:routine, 50, now)

  reply = peer.receive(parcel).reply
  expect reply.outcome == :no_room and author.finish_transfer(reply) is none
  expect allowances([author]) == [7] and author.offers(2) == []
}

test "a carrier hands a report on, out of the allowance that came with it" {
  var (_, carrier, parcel) = transfer_under_way()
  var third = vehicle(3)
  _ = carrier.receive(parcel)
  greet(edit carrier, edit third)
  expect carrier.offers(3) == [Offer { report: parcel.report, terms: :carry(1) }]
}

test "base gets a report once, and its author keeps it until the receipt is back" {
  var (author, peer, parcel) = transfer_under_way()
  var base = Courier.base(0)
  id = parcel.report.id
  _ = peer.receive(parcel)
  greet(edit author, edit base)
  greet(edit peer, edit base)

  expect base.receive(peer.start_transfer(0, id)).reply.outcome == :delivered
  reply = base.receive(author.start_transfer(0, id)).reply
  expect reply.outcome == :already_delivered and author.holds(id)
  expect author.finish_transfer(reply) == id and author.held() == []
  expect author.finish_transfer(reply) is none
}

test "base takes a late parcel, unless another base's receipt has got there first" {
  var author = vehicle(1), base = Courier.base(0), other_base = Courier.base(9)
  id = author.write(:routine, 10, now).id
  greet(edit author, edit base)
  late = author.start_transfer(0, id)
  greet(edit author, edit base)
  greet(edit author, edit other_base)
  expect other_base.receive(author.start_transfer(9, id)).reply.outcome == :delivered

  has_heard = each(false, true)
  if has_heard { greet(edit base, edit other_base) }
  expect base.receive(late).reply.outcome == if has_heard { :already_delivered } else { :delivered }
  expect base.receive(late).reply.outcome == :already_delivered
}

test "a vehicle refuses a parcel that's meant for someone else" {
  var (_, peer, parcel) = transfer_under_way()
  expect peer.receive(Parcel { ..parcel, to: 3 }) fails :misaddressed
  expect peer.receive(Parcel { ..parcel, terms: :deliver }) fails :misaddressed
}
