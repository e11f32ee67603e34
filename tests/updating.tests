// Has this build go on from where the build before pieces left a long report. That build wrote
// these bytes, so don't regenerate them.

import bytes
import ../courier { Courier, decode, encode }
import ../core/messages { Message, MessageV1, Reply }
import ../core/reports { ReportId }
import ./helpers { bytes_of, hear_from, next_piece, photo_of }

const now = Moment.epoch()
const photo = photo_of(50_000)
const id = ReportId { author: 1, number: 1 }

// Vehicles 1 and 2 saved these once the transfer of the photo had broken.
const saved_author: List<Text> = [
  "892112c238c13fa269ba78d79fe2bf3bd327ea62028299d2f2d6000284fb60247091a5b3b983aa0a4321355a",
  "1950c300006282766b2cf5010184a508502d2d7a84c700850c04ff09d85dd7eafcfa070082766b2cf50101c0",
  "43211950c303001a40420f010300830000e69a09f7026060812c766202834f35c95c135dc1e2f900001a90d0",
  "030701620282df3bf2d682d85d64db82766b2cf501010402f901a8dc",
]

const saved_peer: List<Text> = [
  "892112c238c13fa269ba78d79fe2bf3bd327ea62018299d2f2d6000284fb60247091a5b3b983aa0a4321355a",
  "000000601a40420f020300830000e69a09f7026060812c766201834f35c95c135dc1e2f900001a90d0030700",
  "620182df3bf2d6e0027fbe38a9",
]

// Vehicle 1 then met a base, which got the photo whole.
const sent_summary: List<Text> = [
  "c1b757888705610ab8154f35223db770ba7872fd824321355a00000100c004a9006082e69a09f760608299d2",
  "f2d600021588c180",
]

const sent_parcel: List<Text> = [
  "c1b1b885610ab815502d56d2f2d60001850c04ff09d85dd7eafcfa070082766b2cf50101c043211950c3c0ba",
  "2702151023cc",
]

const sent_reply: List<Text> = [
  "c1b43f868705610ab815502d088172fd824321355a0000010082766b2cf50101c053e48299d2f2d60003f831",
  "1044",
]

fn send_pieces(edit author: Courier, edit peer: Courier, count: Int) {
  hear_from(edit author, edit peer, now)
  for _ in 0..count {
    piece = next_piece(edit author, peer.id(), id, photo)
    _ = author.finish_transfer(peer.receive_piece(piece, photo[..piece.start]).reply)
  }
}

test "a transfer that broke before the update is settled, and finished in pieces" {
  var author = Courier.restore(bytes_of(saved_author)), peer = Courier.restore(bytes_of(saved_peer))
  send_pieces(edit author, edit peer, 25)
  expect (author.held() + peer.held()).map(held => held.allowance) == [3, 3]
}

test "an earlier build's whole report clears a part, and gets the reply that it always did" {
  var author = Courier.restore(bytes_of(saved_author)), base = Courier.base(0)
  send_pieces(edit author, edit base, 2)
  expect base.parts().size == 1

  :parcel(parcel) = decode(bytes_of(sent_parcel)) else panic("a parcel was sent")
  arrival = base.receive(parcel)
  expect base.has_receipt(id) and base.parts() == [] and arrival.part == :delete

  :reply(earlier) = decode(bytes_of(sent_reply)) else panic("a reply was sent")
  expect encode(:reply(Reply { ..arrival.reply, gate: earlier.gate })) == bytes_of(sent_reply)
}

test "a base that isn't updated is sent the parcel that its own build would send" {
  var author = Courier.restore(bytes_of(saved_author))
  :summary(summary) = decode(bytes_of(sent_summary)) else panic("a summary was sent")
  _ = author.hear_summary(summary, now)
  expect encode(:parcel(author.start_transfer(0, id))) == bytes_of(sent_parcel)
}

test "an earlier build refuses a piece" {
  var author = Courier.restore(bytes_of(saved_author)), base = Courier.base(0)
  send_pieces(edit author, edit base, each(0, 24))
  sent = bytes.encode(Message.piece(next_piece(edit author, 0, id, photo)))
  expect bytes.try_decode<MessageV1>(sent) is none
}
