// Has a vehicle hear summaries and replies that are late or repeated.

import ../courier { Courier }
import ./helpers { greet, hear_from, next_piece, now, photo_of, vehicle }

test "one summary from base counts as one visit, however often it's heard" {
  var ranger = vehicle(1), base = Courier.base(0)
  summary = base.encounter(1, now)
  restarts = each(false, true)
  for hour in 0..=63 by 7 {
    _ = ranger.hear_summary(summary, now + 1h * hour)
    ranger.end_meeting(0)
    if restarts { ranger = Courier.restore(ranger.save()) }
  }

  expect ranger.standing(now + 63h) == :vehicle(226_563)
}

test "a summary that's repeated doesn't get a report sent twice" {
  var author = vehicle(1), peer = vehicle(2)
  id = author.write(:urgent, 10, now).id
  summary = peer.encounter(1, now)
  _ = author.hear_summary(summary, now)
  _ = author.finish_transfer(peer.receive(author.start_transfer(2, id)).reply)

  _ = author.hear_summary(summary, now)
  expect author.offers(2) == []
}

test "a summary that's repeated after its meeting has no confirmed piece sent again" {
  var ranger = vehicle(1), base = Courier.base(0)
  photo = photo_of(10_000)
  id = ranger.write(:routine, photo.size, now).id
  summary = base.encounter(1, now)
  _ = ranger.hear_summary(summary, now)
  for _ in 0..2 {
    piece = next_piece(edit ranger, 0, id, photo)
    _ = ranger.finish_transfer(base.receive_piece(piece, photo[..piece.start]).reply)
  }

  ranger.end_meeting(0)
  _ = ranger.hear_summary(summary, now)
  expect ranger.offers(0) == []

  hear_from(edit ranger, edit base)
  expect next_piece(edit ranger, 0, id, photo).start == 4000
}

test "a summary that a reply has overtaken opens no meeting, but its receipts count" {
  var ranger = vehicle(1), base = Courier.base(0)
  var truck = vehicle(2)
  carried = ranger.write(:urgent, 10, now).id
  sent = ranger.write(:urgent, 10, now).id
  waiting = ranger.write(:urgent, 10, now).id

  hear_from(edit ranger, edit truck)
  _ = truck.receive(ranger.start_transfer(2, carried))
  hear_from(edit ranger, edit base)
  hear_from(edit truck, edit base)
  _ = base.receive(truck.start_transfer(0, carried))

  late = base.encounter(1, now)
  _ = ranger.finish_transfer(base.receive(ranger.start_transfer(0, sent)).reply)
  ranger.end_meeting(0)
  expect ranger.hear_summary(late, now + 63h) == [carried]
  expect ranger.holds(waiting) and ranger.offers(0) == []
  expect ranger.standing(now + 63h) == :vehicle(226_563)
}

test "a late reply from when the peer was full doesn't stop the offers to it" {
  var author = vehicle(1, capacity: 100), peer = vehicle(2, capacity: 100), base = Courier.base(0)
  first = author.write(:urgent, 100, now).id
  greet(edit author, edit peer)
  late = peer.receive(author.start_transfer(2, first)).reply

  greet(edit peer, edit base)
  _ = peer.finish_transfer(base.receive(peer.start_transfer(0, first)).reply)
  greet(edit author, edit peer)
  pump = author.write(:urgent, 10, now).id
  _ = author.finish_transfer(late)
  expect author.offers(2).map(offer => offer.report.id) == [pump]
}
