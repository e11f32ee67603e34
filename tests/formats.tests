// Vehicles are updated one at a time, so a build has to read what an earlier one wrote. saved/
// covers the types, but not the checksums around them. Don't regenerate these bytes. If the
// state's layout changes, pin the new bytes beside the old.

import codec
import ../courier { Courier, Settings, body_checksum, decode, encode }
import ../core/messages { Parcel }
import ../core/reports { ReportId, StationId }

// The first build wrote this, when a copy only had a flag for having stalled.
const first_saved_author: List<Text> = [
  "892112c238c13fa269ba78d79fe2bf3bd327ea62028299d2f2d6000284fb60247091a5b3b983aa0a4321355a",
  "181e00006282766b2cf5010183502d1c512d7a850c04ff09d85dd7eafcfa091e0080982817650682766b2cf5",
  "0101c04321181e0007186401030082e69a09f76182766b2cf5020160812c766400834f35c95c135dc004a91e",
  "008098281765061a90d00302834f35c95c135dc1e2f9001e008098281765061a90d0030902640082df3bf2d6",
  "e0030282df3bf2d682d85d64db82766b2cf501010202c83c947f",
]

// This is from before a copy recorded whether it had been sent.
const second_saved_author: List<Text> = [
  "892112c238c13fa269ba78d79fe2bf3bd327ea62028299d2f2d6000284fb60247091a5b3b983aa0a4321355a",
  "181e00006282766b2cf5010183502d2d7a84c7850c04ff09d85dd7eafcfa091e0080982817650682766b2cf5",
  "0101c04321181e0700186401030082e69a09f76182766b2cf5020160812c766400834f35c95c135dc004a91e",
  "008098281765061a90d00302834f35c95c135dc1e2f9001e008098281765061a90d0030902640082df3bf2d6",
  "e0030282df3bf2d682d85d64db82766b2cf501010202319390e6",
]

const saved_author: List<Text> = [
  "892112c238c13fa269ba78d79fe2bf3bd327ea62028299d2f2d6000284fb60247091a5b3b983aa0a4321355a",
  "181e00006282766b2cf5010184a508502d2d7a84c700850c04ff09d85dd7eafcfa091e008098281765068276",
  "6b2cf50101c04321181e0700186401030082e69a09f76182766b2cf5020160812c766400834f35c95c135dc0",
  "04a91e008098281765061a90d00302834f35c95c135dc1e2f9001e008098281765061a90d0030902640082df",
  "3bf2d6e0030282df3bf2d682d85d64db82766b2cf501010202e6298228",
]

const sent_parcel: List<Text> = [
  "c1b1b885610ab815502d56d2f2d60201850c04ff09d85dd7eafcfa091e0080982817650682766b2cf50101c0",
  "4321181ec123a601029b7f650b",
]

fn bytes_of(lines: [Text]) -> List<u8> { codec.from_hex(lines.join("")) else panic("it's hex") }

// Returns an author that has been to base and has a transfer open, and that transfer's parcel.
fn author_and_parcel() -> (Courier, Parcel) {
  now = Moment.from_seconds(1_800_000_000)
  var author = Courier.vehicle(1, Settings { capacity: 100, urgent_allowance: 9 })
  var peer = Courier.vehicle(2, Settings { capacity: 100 }), base = Courier.base(0)
  waiting = author.write(:urgent, 30, now).id
  delivered = author.write(:routine, 7, now).id

  _ = author.hear_summary(base.encounter(1, now), now)
  _ = author.finish_transfer(base.receive(author.start_transfer(0, delivered)).reply)
  _ = author.encounter(2, now)
  _ = author.hear_summary(peer.encounter(1, now), now)
  parcel = author.start_transfer(2, waiting)
  for station in [StationId(0), 2] { author.end_meeting(station) }
  (author, parcel)
}

test "the state and a message are written as they're pinned, and every earlier layout is read" {
  (author, parcel) = author_and_parcel()
  expect author.save() == bytes_of(saved_author)
  for saved in [first_saved_author, second_saved_author, saved_author] {
    expect Courier.restore(bytes_of(saved)) == author
  }

  expect encode(:parcel(parcel)) == bytes_of(sent_parcel)
  expect decode(bytes_of(sent_parcel)) == :parcel(parcel)
}

// A build that listed each receipt after a gap wrote this for a base that had vehicle 1's reports 2
// to 1,001. Each of these is what came before that list, and what came after it.
const saved_base: (List<Text>, List<Text>) = (
  [
    "892112c238c13fa269ba78d79fe2bf3bd327ea66018299d2f2d60019d107028299d2f2d60002038299d2f2d6",
    "000284fb60247091a5b3b983aa0a4321355a000000600000000182e69a09f779e803",
  ],
  [
    "60812c766601834f35c95c135dc1e2f91a90d003001a90d00302834f35c95c135dc1e2f900001a90d0030383",
    "4f35c95c135dc1e2f900001a90d0030000660182df3bf2d6e019e9030282df3bf2d6e0020382df3bf2d6e002",
    "3842ed4a",
  ],
)

const sent_by_base: (List<Text>, List<Text>) = (
  ["c1b757888705610ab8154f35223db770ba7872fd824321355a00000400c004a9006082e69a09f779e803"],
  ["608299d2f2d60002d3150416"],
)

// Puts the list back. The checksum at the end shows that these are the bytes that the build wrote.
fn with_listed_receipts(pinned: (List<Text>, List<Text>)) -> List<u8> {
  var whole = bytes_of(pinned.0)
  for number in 2..=1001 {
    whole.extend(bytes_of(["82766b2cf5"]))
    if number >= 256 {
      whole.push(25)
      whole.put_le16(u16(number))
    } else {
      if number >= 24 { whole.push(24) }
      whole.push(u8(number))
    }

    whole.push(1)
  }

  whole + bytes_of(pinned.1)
}

test "a thousand receipts that an earlier build saved or sent are read, and passed on briefly" {
  now = Moment.epoch()
  var station = Courier.vehicle(4, Settings { capacity: 1_000_000 })
  if each(true, false) {
    station = Courier.restore(with_listed_receipts(saved_base))
  } else {
    :summary(summary) = decode(with_listed_receipts(sent_by_base)) else panic("a summary was sent")
    _ = station.hear_summary(summary, now)
  }

  for number in 1..=1002 {
    expect station.has_receipt(ReportId { author: 1, number }) == (2 <= number <= 1001)
  }

  expect encode(:summary(station.encounter(5, now))).size < 200
}

// zlib gives this for the author's 4 bytes and the number's 8, lowest first, and then the body.
expect body_checksum(ReportId { author: 1, number: 2 }, "41 oryx") == 0x63b4_e231
