// Damages messages and bodies, each of which has to be caught.

import ../courier { body_checksum, decode, encode, is_whole_body }
import ../core/messages { Message }
import ../core/reports { ReportId }
import ./helpers { now, photo_of, transfer_under_way, vehicle }

test "a message reads back as it was sent" (message: Message) {
  expect decode(encode(message)) == message
}

test "a message with a flipped bit, or that's cut short, is refused" {
  (_, _, parcel) = transfer_under_way()
  sent = encode(:parcel(parcel))
  expect decode(sent) == :parcel(parcel)

  for at in 0..sent.size {
    expect decode(sent[..at]) fails :damaged
    for bit in 0..8 {
      var heard = copy sent
      heard[at] ^= u8(1 << bit)
      expect decode(heard) fails :damaged
    }
  }
}

test "a body that's cut short, altered or another report's isn't whole" {
  var author = vehicle(1)
  body = "The pump at Okondeka is broken".bytes
  id = author.write(:urgent, body.size, now).id
  (report, checksum) = (author.held()[0].report, body_checksum(id, body))
  expect is_whole_body(report, body, checksum)

  for at in 0..body.size {
    expect not is_whole_body(report, body[..at], checksum)
    expect not is_whole_body(report, body[..at], body_checksum(id, body[..at]))
    for bit in 0..8 {
      var altered = copy body
      altered[at] ^= u8(1 << bit)
      expect not is_whole_body(report, altered, checksum)
    }
  }

  for other in [ReportId { ..id, author: 2 }, ReportId { ..id, number: 2 }] {
    expect not is_whole_body(report, body, body_checksum(other, body))
  }
}

type PhotoSize = Int where 1 <= it <= 100_000
type Bit = Int where 0 <= it <= 7

test "nor is a long one, whichever of its bits is flipped" (size: PhotoSize, pick: u32, bit: Bit) {
  var author = vehicle(1, capacity: size)
  var body = photo_of(size)
  id = author.write(:routine, size, now).id
  (report, checksum) = (author.held()[0].report, body_checksum(id, body))
  expect is_whole_body(report, body, checksum)

  body[each(Int(pick) % size, size - 1)] ^= u8(1 << bit)
  expect not is_whole_body(report, body, checksum)
}
