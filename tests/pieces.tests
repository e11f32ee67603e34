// Sends a long report between two stations, and checks which pieces go and who pays for them.

import ../courier { Courier, body_checksum }
import ../core/messages { Piece, Reply, Summary }
import ../core/reports { ReportId }
import ./helpers { allowances, hear_from, next_piece, now, photo_of, vehicle }

const photo = photo_of(10_000)
const id = ReportId { author: 1, number: 1 }

fn answer(edit receiver: Courier, piece: Piece) -> Reply {
  receiver.receive_piece(piece, photo[..receiver.arrived(id)]).reply
}

// Has a meeting of at most `count` pieces, and returns where each began.
fn meet(edit sender: Courier, edit receiver: Courier, count: Int = 9) -> List<Int> {
  hear_from(edit sender, edit receiver)
  var starts = List<Int>()
  while starts.size < count and not sender.offers(2).is_empty() {
    piece = next_piece(edit sender, 2, id, photo)
    starts.push(piece.start)
    _ = sender.finish_transfer(answer(edit receiver, piece))
  }

  starts
}

// Returns an author, and a vehicle that has confirmed some of its pieces.
fn after_pieces(count: Int) -> (Courier, Courier) {
  var author = vehicle(1), peer = vehicle(2)
  _ = author.write(:urgent, photo.size, now)
  _ = meet(edit author, edit peer, count)
  (author, peer)
}

test "a part costs nothing and is offered to nobody, and goes on from its end after a restart" {
  var (author, peer) = after_pieces(2)
  var third = vehicle(3)
  hear_from(edit peer, edit third)
  expect peer.parts().map(part => (part.arrived, part.report.size)) == [(4000, 10_000)]
  expect peer.offers(3) == [] and allowances([author, peer]) == [7]

  author = Courier.restore(author.save())
  peer = Courier.restore(peer.save())
  expect meet(edit author, edit peer) == [4000, 6000, 8000]
  expect allowances([author, peer]) == [3, 3]
}

test "a last piece that's lost is sent again, and one whose reply is lost isn't" {
  var (author, peer) = after_pieces(4)
  last = next_piece(edit author, 2, id, photo)
  has_arrived = each(false, true)
  if has_arrived { _ = answer(edit peer, last) }

  expect meet(edit author, edit peer) == if has_arrived { [] } else { [8000] }
  _ = author.finish_transfer(answer(edit peer, last))
  expect allowances([author, peer]) == [3, 3]
}

test "a last piece makes no copy once its cost has come back" {
  var (author, peer) = after_pieces(4)
  late = next_piece(edit author, 2, id, photo)
  hear_from(edit author, edit peer)
  expect answer(edit peer, late).outcome == :partial(8000) and allowances([author, peer]) == [7]
}

test "a piece that's sent again because its reply was lost lets the next one go" {
  var (author, peer) = after_pieces(1)
  piece = next_piece(edit author, 2, id, photo)
  _ = answer(edit peer, piece)
  expect next_piece(edit author, 2, id, photo) fails :transfer_open

  _ = author.finish_transfer(answer(edit peer, piece))
  expect next_piece(edit author, 2, id, photo).start == 4000
}

test "whoever sends the last piece pays, on that meeting's terms" {
  var (author, peer) = after_pieces(4)
  var carrier = vehicle(3)
  hear_from(edit author, edit carrier)
  for _ in 0..5 {
    piece = next_piece(edit author, 3, id, photo)
    _ = author.finish_transfer(answer(edit carrier, piece))
  }

  expect meet(edit carrier, edit peer) == [8000]
  expect allowances([author, carrier, peer]) == [3, 1, 1]
}

test "a report that's raised between two pieces goes on from the same part" {
  var author = vehicle(1), peer = vehicle(2)
  _ = author.write(:routine, photo.size, now)
  _ = meet(edit author, edit peer, 2)
  author.raise(id)

  expect meet(edit author, edit peer) == [4000, 6000, 8000]
  expect peer.held().map(held => held.report.urgency) == [:urgent]
  expect allowances([author, peer]) == [1, 1]
}

test "no piece of a damaged body is sent, even if the damage is in another piece" {
  var (author, _) = after_pieces(2)
  var altered = copy photo
  altered[each(0, 4000, 9999)] ^= 1
  expect author.start_piece(2, id, altered, body_checksum(id, photo)) fails :damaged
}

test "only a station that isn't updated is sent a long report whole" {
  var (author, peer) = after_pieces(0)
  expect author.start_transfer(2, id) fails :wrong_form

  _ = author.hear_summary(Summary { ..peer.encounter(1, now), parts: none }, now)
  expect author.offers(2).map(offer => offer.is_in_pieces) == [false]
  expect next_piece(edit author, 2, id, photo) fails :wrong_form
  expect peer.receive(author.start_transfer(2, id)).reply.outcome == :carried
}
