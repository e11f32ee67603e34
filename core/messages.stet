// What stations tell each other over the radio.

import bytes { Bytes }
import ./habits { Standing }
import ./inventory { Room }
import ./parts { PieceStart, is_long, piece_size }
import ./receipts { Receipts, ReceiptsV1 }
import ./reports { Report, ReportId, StationId }
import ./routing { Terms }
import ./tickets { Gate }

// Opens a meeting. Each station sends the other one.
pub data Summary {
  from: StationId,
  to: StationId,
  gate: Gate,
  // The newest ticket that the sender has had from the addressee, or 0.
  ticket_seen: Size,
  standing: Standing,
  room: Room,
  // The reports that the sender already has.
  holds: Set<ReportId>,
  receipts: Receipts,
  // How many bytes each of the sender's parts has. It's none from a build that can't take pieces.
  parts: Map<ReportId, PieceStart>?,
}

// Goes with a report's body. It's safe to send one again.
pub data Parcel { from: StationId, to: StationId, ticket: Size, report: Report, terms: Terms }
  where terms.cost() <= report.first_allowance

// Carries some of a long report's body. It's safe to send one again.
pub data Piece {
  // Its terms are only paid, and only count, if this is the last piece.
  parcel: Parcel,
  start: PieceStart,
  contents: List<u8>,
  // The author's checksum of the whole body.
  checksum: u32,
}
  where is_long(parcel.report)
    and start < parcel.report.size
    and contents.size == min(piece_size, parcel.report.size - start)

pub fn Piece.is_last(self) -> Bool {
  claim result == (@start + @contents.size == @parcel.report.size)

  @start + piece_size >= @parcel.report.size
}

// Returns what the sender's allowance pays for this piece.
pub fn Piece.cost(self) -> Size {
  if @is_last() { @parcel.terms.cost() } else { 0 }
}

// What a station did with a parcel or a piece.
pub type Outcome =
  // A vehicle took the copy.
  | carried
  // Base got the report for the first time.
  | delivered
  | already_held
  | already_delivered
  | no_room
  // The parcel's ticket was used up, or is from an earlier meeting.
  | expired
  // The piece didn't finish the report, of which the station now has this many bytes.
  | partial(PieceStart)

// Answers a parcel or a piece.
pub data Reply {
  from: StationId,
  to: StationId,
  gate: Gate,
  report: ReportId,
  outcome: Outcome,
  room: Room,
}

pub fn Reply.is_receipt(self) -> Bool { @outcome is :delivered | :already_delivered }

pub type Message = summary(Summary) | parcel(Parcel) | reply(Reply) | piece(Piece)

pub Message is Bytes

// A message from the builds that listed each receipt after a gap.
pub type MessageV1 = summary(SummaryV1) | parcel(Parcel) | reply(Reply)

pub MessageV1 is Bytes

pub data SummaryV1 {
  from: StationId,
  to: StationId,
  gate: Gate,
  ticket_seen: Size,
  standing: Standing,
  room: Room,
  holds: Set<ReportId>,
  receipts: ReceiptsV1,
}

pub fn MessageV1.upgraded(self) -> Message {
  match self {
    :summary(summary) => :summary(summary.upgraded())
    :parcel(parcel) => :parcel(parcel)
    :reply(reply) => :reply(reply)
  }
}

fn SummaryV1.upgraded(self) -> Summary {
  Summary {
    from: @from,
    to: @to,
    gate: @gate,
    ticket_seen: @ticket_seen,
    standing: @standing,
    room: @room,
    holds: @holds,
    receipts: @receipts.upgraded(),
    parts: none,
  }
}
