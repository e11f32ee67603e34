// What the tests of whole stations share.

import codec
import ../courier { Courier, Settings, body_checksum }
import ../core/messages { Parcel, Piece }
import ../core/reports { Allowance, Report, ReportId, StationId }

pub const now = Moment.from_seconds(1_800_000_000)

pub fn vehicle(id: StationId, capacity: Size = 1_000_000) -> Courier {
  Courier.vehicle(id, Settings { capacity })
}

pub fn photo_of(size: Size) -> List<u8> { List.filled_by(size, at => u8(at % 251)) }

// Has two stations swap their summaries.
pub fn greet(edit first: Courier, edit second: Courier) {
  for_second = first.encounter(second.id(), now)
  for_first = second.encounter(first.id(), now)
  _ = first.hear_summary(for_first, now)
  _ = second.hear_summary(for_second, now)
}

// Has one station hear a new summary from another, which hears none back.
pub fn hear_from(edit listener: Courier, edit speaker: Courier, time: Moment = now) {
  _ = listener.hear_summary(speaker.encounter(listener.id(), time), time)
}

// Returns an author that has started to hand an urgent report of 60 bytes to a peer that has room
// for 100, the peer, and the parcel.
pub fn transfer_under_way() -> (Courier, Courier, Parcel) {
  var author = vehicle(1), peer = vehicle(2, capacity: 100)
  id = author.write(:urgent, 60, now).id
  greet(edit author, edit peer)
  parcel = author.start_transfer(2, id)
  (author, peer, parcel)
}

pub fn next_piece(edit sender: Courier, peer: StationId, id: ReportId, body: [u8]) -> Piece {
  sender.start_piece(peer, id, body, body_checksum(id, body))
}

// Gives a base a report, without the meeting that would have brought it.
pub fn deliver(edit base: Courier, id: ReportId) {
  report = Report { id, urgency: :routine, size: 1, written: now, first_allowance: 0 }
  _ = base.receive(Parcel { from: id.author, to: base.id(), ticket: 0, report, terms: :deliver })
}

// Lists the allowance of each copy at each station.
pub fn allowances(stations: [Courier]) -> List<Allowance> {
  stations.flat_map(station => station.held().map(held => held.allowance))
}

pub fn bytes_of(lines: [Text]) -> List<u8> { codec.from_hex(lines.join("")) else panic("it's hex") }
