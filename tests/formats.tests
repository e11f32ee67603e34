// Vehicles are updated one at a time, so a build has to read what an earlier one wrote. saved/
// covers the types, but not the checksums around them. Don't regenerate these bytes. If the
// state's layout changes, pin the new bytes beside the old.

import codec
import ../courier { Courier, Settings, body_checksum, decode, encode }
import ../core/messages { Parcel }
import ../core/reports { ReportId, StationId }

// The first build wrote this, when a copy only had a flag for having stalled.
const first_saved_author: List<Text> = [
  "892112c238c13fa269ba78d79fe2bf3bd327ea62028299d2f2d6000284fb60247091a5b3b983aa0a4321355a",
  "181e00006282766b2cf5010183502d1c512d7a850c04ff09d85dd7eafcfa091e0080982817650682766b2cf5",
  "0101c04321181e0007186401030082e69a09f76182766b2cf5020160812c766400834f35c95c135dc004a91e",
  "008098281765061a90d00302834f35c95c135dc1e2f9001e008098281765061a90d0030902640082df3bf2d6",
  "e0030282df3bf2d682d85d64db82766b2cf501010202c83c947f",
]

// This is from before a copy recorded whether it had been sent.
const second_saved_author: List<Text> = [
  "892112c238c13fa269ba78d79fe2bf3bd327ea62028299d2f2d6000284fb60247091a5b3b983aa0a4321355a",
  "181e00006282766b2cf5010183502d2d7a84c7850c04ff09d85dd7eafcfa091e0080982817650682766b2cf5",
  "0101c04321181e0700186401030082e69a09f76182766b2cf5020160812c766400834f35c95c135dc004a91e",
  "008098281765061a90d00302834f35c95c135dc1e2f9001e008098281765061a90d0030902640082df3bf2d6",
  "e0030282df3bf2d682d85d64db82766b2cf501010202319390e6",
]

const saved_author: List<Text> = [
  "892112c238c13fa269ba78d79fe2bf3bd327ea62028299d2f2d6000284fb60247091a5b3b983aa0a4321355a",
  "181e00006282766b2cf5010184a508502d2d7a84c700850c04ff09d85dd7eafcfa091e008098281765068276",
  "6b2cf50101c04321181e0700186401030082e69a09f76182766b2cf5020160812c766400834f35c95c135dc0",
  "04a91e008098281765061a90d00302834f35c95c135dc1e2f9001e008098281765061a90d0030902640082df",
  "3bf2d6e0030282df3bf2d682d85d64db82766b2cf501010202e6298228",
]

const sent_parcel: List<Text> = [
  "c1b1b885610ab815502d56d2f2d60201850c04ff09d85dd7eafcfa091e0080982817650682766b2cf50101c0",
  "4321181ec123a601029b7f650b",
]

fn bytes_of(lines: [Text]) -> List<u8> { codec.from_hex(lines.join("")) else panic("it's hex") }

// Returns an author that has been to base and has a transfer open, and that transfer's parcel.
fn author_and_parcel() -> (Courier, Parcel) {
  now = Moment.from_seconds(1_800_000_000)
  var author = Courier.vehicle(1, Settings { capacity: 100, urgent_allowance: 9 })
  var peer = Courier.vehicle(2, Settings { capacity: 100 }), base = Courier.base(0)
  waiting = author.write(:urgent, 30, now).id
  delivered = author.write(:routine, 7, now).id

  _ = author.hear_summary(base.encounter(1, now), now)
  _ = author.finish_transfer(base.receive(author.start_transfer(0, delivered)).reply)
  _ = author.encounter(2, now)
  _ = author.hear_summary(peer.encounter(1, now), now)
  parcel = author.start_transfer(2, waiting)
  for station in [StationId(0), 2] { author.end_meeting(station) }
  (author, parcel)
}

test "the state and a message are written as they're pinned, and every earlier layout is read" {
  (author, parcel) = author_and_parcel()
  expect author.save() == bytes_of(saved_author)
  for saved in [first_saved_author, second_saved_author, saved_author] {
    expect Courier.restore(bytes_of(saved)) == author
  }

  expect encode(:parcel(parcel)) == bytes_of(sent_parcel)
  expect decode(bytes_of(sent_parcel)) == :parcel(parcel)
}

// zlib gives this for the author's 4 bytes and the number's 8, lowest first, and then the body.
expect body_checksum(ReportId { author: 1, number: 2 }, "41 oryx") == 0x63b4_e231
