// Vehicles are updated one at a time, so a build has to read what an earlier one wrote. saved/
// covers the types, but not the checksums around them. Don't regenerate these bytes. If the
// state's layout changes, pin the new bytes beside the old.

import bytes
import ../courier { Courier, Settings, body_checksum, decode, encode }
import ../core/frames { frame, unframe }
import ../core/messages { Message, MessageV1, Parcel, Summary, SummaryV1 }
import ../core/receipts { Receipts, ReceiptsV1 }
import ../core/reports { ReportId, ReportNumber, StationId }
import ./helpers { bytes_of, hear_from, now, photo_of, vehicle }

// Each of these is the state from `author_and_parcel`, and is named for what its build lacked.

// The first build wrote this, when a copy only had a flag for having lost its turn.
const saved_before_stall_order: List<Text> = [
  "892112c238c13fa269ba78d79fe2bf3bd327ea62028299d2f2d6000284fb60247091a5b3b983aa0a4321355a",
  "181e00006282766b2cf5010183502d1c512d7a850c04ff09d85dd7eafcfa091e0080982817650682766b2cf5",
  "0101c04321181e0007186401030082e69a09f76182766b2cf5020160812c766400834f35c95c135dc004a91e",
  "008098281765061a90d00302834f35c95c135dc1e2f9001e008098281765061a90d0030902640082df3bf2d6",
  "e0030282df3bf2d682d85d64db82766b2cf501010202c83c947f",
]

// This is from before a copy recorded whether it had been sent.
const saved_before_unsent_flag: List<Text> = [
  "892112c238c13fa269ba78d79fe2bf3bd327ea62028299d2f2d6000284fb60247091a5b3b983aa0a4321355a",
  "181e00006282766b2cf5010183502d2d7a84c7850c04ff09d85dd7eafcfa091e0080982817650682766b2cf5",
  "0101c04321181e0700186401030082e69a09f76182766b2cf5020160812c766400834f35c95c135dc004a91e",
  "008098281765061a90d00302834f35c95c135dc1e2f9001e008098281765061a90d0030902640082df3bf2d6",
  "e0030282df3bf2d682d85d64db82766b2cf501010202319390e6",
]

// This is from when each receipt after a gap was listed.
const saved_before_spans: List<Text> = [
  "892112c238c13fa269ba78d79fe2bf3bd327ea62028299d2f2d6000284fb60247091a5b3b983aa0a4321355a",
  "181e00006282766b2cf5010184a508502d2d7a84c700850c04ff09d85dd7eafcfa091e008098281765068276",
  "6b2cf50101c04321181e0700186401030082e69a09f76182766b2cf5020160812c766400834f35c95c135dc0",
  "04a91e008098281765061a90d00302834f35c95c135dc1e2f9001e008098281765061a90d0030902640082df",
  "3bf2d6e0030282df3bf2d682d85d64db82766b2cf501010202e6298228",
]

const saved_before_parts: List<Text> = [
  "892112c238c13fa269ba78d79fe2bf3bd327ea62028299d2f2d6000284fb60247091a5b3b983aa0a4321355a",
  "181e00006282766b2cf5010184a508502d2d7a84c700850c04ff09d85dd7eafcfa091e008098281765068276",
  "6b2cf50101c04321181e07001864010300830000e69a09f70262016162020060812c766400834f35c95c135d",
  "c004a91e008098281765061a90d00302834f35c95c135dc1e2f9001e008098281765061a90d0030902640082",
  "df3bf2d6e0030282df3bf2d682d85d64db82766b2cf5010102020a5d02e2",
]

// This is from when a copy that lost its turn waited behind even the reports that came later.
const saved_before_waits_behind: List<Text> = [
  "892112c238c13fa269ba78d79fe2bf3bd327ea62028299d2f2d6000285fb60247091a5b3b918fc83aa0a4321",
  "355a181e00006282766b2cf5010184a508502d2d7a84c700850c04ff09d85dd7eafcfa091e00809828176506",
  "82766b2cf50101c04321181e070018640183006a118e83ff0000600300830000e69a09f70262016162020060",
  "812c766400834f35c95c135dc004a91e008098281765061a90d00302834f35c95c135dc1e2f9001e00809828",
  "1765061a90d0030902640082df3bf2d6e0030282df3bf2d682d85d64db82766b2cf501010202de914a25",
]

// This is from before a contact was kept across a jump of the clock.
const saved_before_clock_jumps: List<Text> = [
  "8a00002112c238c13fa269ba78d79fe2bf3bd327ea0262028299d2f2d6000285fb60247091a5b3b918fc83aa",
  "0a4321355a181e00006282766b2cf5010185a508011f502d2d7a84c700e0850c04ff09d85dd7eafcfa091e00",
  "80982817650682766b2cf50101c04321181e070018640183006a118e83ff0000600300830000e69a09f70262",
  "016162020060812c766400834f35c95c135dc004a91e008098281765061a90d00302834f35c95c135dc1e2f9",
  "001e008098281765061a90d0030902640082df3bf2d6e0030282df3bf2d6832455d85d64db0082766b2cf501",
  "010202f56f4123",
]

const saved_author: List<Text> = [
  "8a00002112c238c13fa269ba78d79fe2bf3bd327ea0262028299d2f2d6000285fb60247091a5b3b918fc83aa",
  "0a4321355a181e00006282766b2cf5010185a508011f502d2d7a84c700e0850c04ff09d85dd7eafcfa091e00",
  "80982817650682766b2cf50101c04321181e070018640183006a118e83ff0000600300830000e69a09f70262",
  "016162020060827e5f2c76606400844f35c95c135d08f5c004a91e008098281765061a90d003e002844f35c9",
  "5c135d08f5c1e2f9001e008098281765061a90d003e00902640082df3bf2d6e0030282df3bf2d6832455d85d",
  "64db0082766b2cf50101020292f3305d",
]

const sent_parcel: List<Text> = [
  "c1b1b885610ab815502d56d2f2d60201850c04ff09d85dd7eafcfa091e0080982817650682766b2cf50101c0",
  "4321181ec123a601029b7f650b",
]

// Returns an author that has been to base and has a transfer open, and that transfer's parcel.
fn author_and_parcel() -> (Courier, Parcel) {
  var author = Courier.vehicle(1, Settings { capacity: 100, urgent_allowance: 9 })
  var peer = vehicle(2, capacity: 100), base = Courier.base(0)
  waiting = author.write(:urgent, 30, now).id
  delivered = author.write(:routine, 7, now).id

  hear_from(edit author, edit base)
  _ = author.finish_transfer(base.receive(author.start_transfer(0, delivered)).reply)
  _ = author.encounter(2, now)
  hear_from(edit author, edit peer)
  parcel = author.start_transfer(2, waiting)
  (Courier.restore(author.save()), parcel)
}

test "the state and a message are written as they're pinned, and every earlier layout is read" {
  (author, parcel) = author_and_parcel()
  expect author.save() == bytes_of(saved_author)
  earlier = [
    saved_before_stall_order,
    saved_before_unsent_flag,
    saved_before_spans,
    saved_before_parts,
    saved_before_waits_behind,
    saved_before_clock_jumps,
  ]
  for saved in earlier[..] + [saved_author] { expect Courier.restore(bytes_of(saved)) == author }

  expect encode(:parcel(parcel)) == bytes_of(sent_parcel)
  expect decode(bytes_of(sent_parcel)) == :parcel(parcel)
}

// The build before `waits_behind` wrote this for an author of four reports, an hour apart. Its
// meetings with base had ended during report 2, then 1 and then 3, which had yet to lose its turn.
const saved_with_lost_turns: List<Text> = [
  "892112c238c13fa269ba78d79fe2bf3bd327ea6085fb60247091a5b3b918fc83aa0a4321355a182800006882",
  "766b2cf5010184a508502d2d7a84c700850c04ff09d85dd7eafcfa071e0080982817650682766b2cf50101c0",
  "43210a070282766b2cf5020184a508502d2d7a84c700850c04ff09d85dd7eafcfa071e00242cff1765068276",
  "6b2cf50201c043210a070182766b2cf5030184a508502d2d7a84c700850c04ff09d85dd7eafcfa071e00c8bf",
  "d518650682766b2cf50301c043210a070082766b2cf5040184a508502d2d7a84c701850c04ff09d85dd7eafc",
  "fa071e006c53ac19650682766b2cf50401c043210a070018640183006a118e83ff0000600300830000e69a09",
  "f7026060812c766200834f35c95c135dc004a91e0010e7821a65061a90d0030704620082df3bf2d682d85d64",
  "db82766b2cf503010004fb6ca13d",
]

test "reports that lost their turns in an earlier build keep their order, ahead of newer ones" {
  later = now + 5h
  var author = Courier.restore(bytes_of(saved_with_lost_turns)), other_base = Courier.base(9)
  _ = author.write(:urgent, 10, later)
  if each(false, true) { author = Courier.restore(author.save()) }

  hear_from(edit author, edit other_base, later)
  expect author.offers(9).map(offer => offer.report.id.number) == [3, 4, 2, 1, 5]
}

// Each build before parts wrote this for a base that has vehicle 1's reports 1 and 2.
const sent_without_gaps: List<Text> = [
  "c1b757888705610ab8154f35223db770ba7872fd824321355a00000200c004a9006082e69a09f76062010282",
  "99d2f2d600021790aa36",
]

// An earlier build wrote this for one that has 1, 3, 4 and 30.
const sent_with_gaps_before_spans: List<Text> = [
  "c1b757888705610ab8154f35223db770ba7872fd824321355a00000200c004a9006082e69a09f76382766b2c",
  "f5030182766b2cf5040182766b2cf5181e016201018299d2f2d6000284b8c5c5",
]

const sent_with_gaps_before_parts: List<Text> = [
  "c1b757888705610ab8154f35223db770ba7872fd824321355a00000200c004a9006082e69a09f76201626203",
  "0162181e006201018299d2f2d60002d5fad806",
]

const sent_with_gaps: List<Text> = [
  "c1b757898705610ab8154f35223db770ba7818fc72fd824321355a00000200c004a9006082e69a09f7620162",
  "62030162181e00620101608299d2f2d600021fc34e93",
]

fn summary_with(delivered: [ReportId]) -> Summary {
  var base = Courier.base(0), receipts = Receipts {}
  for id in delivered { receipts.add(id) }
  Summary { ..base.encounter(2, Moment.epoch()), receipts }
}

fn without_parts(summary: Summary) -> Message { :summary(Summary { ..summary, parts: none }) }

test "a summary is written as it's pinned, and every earlier layout is read" {
  without_gaps = summary_with([1, 2].map(number => ReportId { author: 1, number }))
  expect decode(bytes_of(sent_without_gaps)) == without_parts(without_gaps)

  with_gaps = summary_with([1, 3, 4, 30].map(number => ReportId { author: 1, number }))
  expect encode(:summary(with_gaps)) == bytes_of(sent_with_gaps)
  expect decode(bytes_of(sent_with_gaps)) == :summary(with_gaps)
  for sent in [sent_with_gaps_before_spans, sent_with_gaps_before_parts] {
    expect decode(bytes_of(sent)) == without_parts(with_gaps)
  }
}

// Returns the summary that an earlier build would send, with the same receipts as `summary_with`.
fn earlier_summary_with(delivered: [ReportId]) -> MessageV1 {
  var receipts = ReceiptsV1 { singles: Set.of(delivered) }
  for id in delivered.sorted() {
    if id.number - 1 == (receipts.runs.get(id.author) else 0) {
      receipts.runs[id.author] = id.number
      receipts.singles.swap_remove(id)
    }
  }

  :summary(summary) =
    decode_as_earlier(bytes_of(sent_without_gaps)) else panic("that build wrote it")
  :summary(SummaryV1 { ..summary, receipts })
}

fn decode_as_earlier(sent: [u8]) -> MessageV1? { bytes.try_decode<MessageV1>(try unframe(sent)) }

type Author = StationId where it <= 2
type Early = ReportNumber where it <= 4

test "with no parts, a summary is at most 3 bytes longer than an earlier build's, which refuses it" (
  early: List<(Author, Early)>,
  others: List<ReportId>,
) {
  delivered = early.map(((author, number)) => ReportId { author, number }) + others
  (current, earlier) = (summary_with(delivered), earlier_summary_with(delivered))
  sent_earlier = frame(bytes.encode(earlier))
  expect decode(sent_earlier) == without_parts(current)

  sent = encode(:summary(current))
  expect sent.size <= sent_earlier.size + 3 and decode_as_earlier(sent) is none
}

// A build that listed each receipt after a gap wrote this for a base that had vehicle 1's reports 2
// to 1,001. Each of these is what came before that list, and what came after it.
const saved_base: (List<Text>, List<Text>) = (
  [
    "892112c238c13fa269ba78d79fe2bf3bd327ea66018299d2f2d60019d107028299d2f2d60002038299d2f2d6",
    "000284fb60247091a5b3b983aa0a4321355a000000600000000182e69a09f779e803",
  ],
  [
    "60812c766601834f35c95c135dc1e2f91a90d003001a90d00302834f35c95c135dc1e2f900001a90d0030383",
    "4f35c95c135dc1e2f900001a90d0030000660182df3bf2d6e019e9030282df3bf2d6e0020382df3bf2d6e002",
    "3842ed4a",
  ],
)

const sent_by_base: (List<Text>, List<Text>) = (
  ["c1b757888705610ab8154f35223db770ba7872fd824321355a00000400c004a9006082e69a09f779e803"],
  ["608299d2f2d60002d3150416"],
)

// Puts the list back. The checksum at the end shows that these are the bytes that the build wrote.
fn with_listed_receipts(pinned: (List<Text>, List<Text>)) -> List<u8> {
  var whole = bytes_of(pinned.0)
  for number in 2..=1001 {
    whole.extend(bytes_of(["82766b2cf5"]))
    if number >= 256 {
      whole.push(25)
      whole.put_le16(u16(number))
    } else {
      if number >= 24 { whole.push(24) }
      whole.push(u8(number))
    }

    whole.push(1)
  }

  whole + bytes_of(pinned.1)
}

test "a thousand receipts that an earlier build saved or sent are read, and passed on briefly" {
  var station = vehicle(4)
  if each(true, false) {
    station = Courier.restore(with_listed_receipts(saved_base))
  } else {
    :summary(summary) = decode(with_listed_receipts(sent_by_base)) else panic("a summary was sent")
    _ = station.hear_summary(summary, Moment.epoch())
  }

  for number in 1..=1002 {
    expect station.has_receipt(ReportId { author: 1, number }) == (2 <= number <= 1001)
  }

  expect encode(:summary(station.encounter(5, Moment.epoch()))).size < 200
}

// zlib gives this for the author's 4 bytes and the number's 8, lowest first, and then the body.
expect body_checksum(ReportId { author: 1, number: 2 }, "41 oryx") == 0x63b4_e231

expect body_checksum(ReportId { author: 1, number: 2 }, photo_of(60_000)) == 0x508a_6601
