// Decides which field reports to hand over when two patrol vehicles meet.

// A panic would cost the daemon its handle.
must only panic explicitly

part courier/bodies
part courier/identity
part courier/meetings
part courier/pieces
part courier/radio
part courier/receiving
part courier/saving
part courier/sending
part courier/writing

import bytes { Bytes }
import crc
import ./core/frames { frame, unframe }
import ./core/habits { Habits, Standing }
import ./core/inventory { Held, Inventory, dropped_fairly, has_made_way }
import ./core/messages { Message, MessageV1, Outcome, Parcel, Piece, Reply, Summary }
import ./core/parts { Part, PieceStart, piece_size }
import ./core/receipts { Receipts }
import ./core/reports { Allowance, Report, ReportId, ReportNumber, ReportSize, StationId, Urgency }
import ./core/routing { Meeting, Offer, is_urgent_first }
import ./core/tickets { Escrow, Gate, Outbox }
import ./core/turns { has_lost_one_turn, lose_turn, upgrade_turns }

pub data Settings {
  // How many bytes of reports the vehicle can store.
  capacity: Size,
  // The allowance that this vehicle's own routine reports begin with.
  routine_allowance: Allowance = 3,
  // The allowance that its own urgent reports begin with.
  urgent_allowance: Allowance = 7,
}

// Why a call was refused. A call that's refused changes nothing.
pub type Problem =
  // The vehicle's own reports leave too little room for another.
  | storage_full
  // Only vehicles write reports.
  | written_at_base
  // The message was meant for another station.
  | misaddressed
  // Another station has this one's id, or this one has lost some of its saved state. Going on could
  // clear a new report with an old one's receipt, so the station has to stop, and needs a new id.
  | id_reused
  // The report isn't among the peer's offers, or is no longer.
  | not_offered
  // The last parcel or piece to this peer has had no reply. Send it again, or wait for the next
  // meeting.
  | transfer_open
  // The bytes are cut short or altered, or aren't of the kind that was expected.
  | damaged
  // An offer that goes in pieces was started whole, or the other way around.
  | wrong_form
  // The report to raise is someone else's, or isn't held here.
  | not_raisable

Problem is Shown {
  fn text(self) -> Text {
    match self {
      :storage_full => "this vehicle's own reports leave too little room for another"
      :written_at_base => "a base doesn't write reports"
      :misaddressed => "the message is for another station"
      :id_reused => "this station's id has been used by another, or its saved state is out of date"
      :not_offered => "the report isn't on offer to this peer"
      :transfer_open => "the last parcel to this peer has had no reply"
      :damaged => "the bytes are damaged"
      :wrong_form => "the report has to go whole or in pieces, as its offer says"
      :not_raisable => "only a report that this vehicle wrote, and still holds, can be raised"
    }
  }
}

// What outlasts a restart, which is all but the meetings. courier/saving.stet has its format.
type State {
  is_base: Bool,
  inventory: Inventory,
  routine_allowance: Allowance,
  urgent_allowance: Allowance,
  reports_written: Size = 0,
  receipts: Receipts = Receipts {},
  habits: Habits = Habits {},
  gates: Map<StationId, Gate> = Map(),
  outboxes: Map<StationId, Outbox> = Map(),
}
  claim every id, _ in @inventory.copies {
    id.author != @inventory.owner or id.number <= @reports_written
  }
  claim not @is_base or @inventory.capacity == 0
  claim every _, part in @inventory.parts.by_id {
    part.reserved == if @is_base { 0 } else { part.report.size }
  }

// All that one station knows.
//
// After a call that changes it, store what `save` returns before you send a message or delete a
// body. A station that went back to before something it had sent could spend an allowance twice.
pub type Courier {
  state: State,
  // The peers that are in range, and whose summaries have been heard.
  meetings: Map<StationId, Meeting> = Map(),
}
  claim every method { keeps_promises(old self, self) }
  // Only `raise` changes a report while it's held.
  claim every method except [raise] {
    every id, held in @state.inventory.copies {
      if (old @state.inventory).copies.get(id) is some(was) { held.report == was.report }
    }
  }
  // Nothing lowers a report, whether it's a copy or a part, or goes from one to the other. `write`
  // claims more: that each report but its new one is dropped, or stays as it was.
  claim every method except [write] {
    every id: ReportId {
      if (old self).report(id) is some(was) and @report(id) is some(now) and now.is_same_as(was) {
        was.urgency == :routine or now.urgency == :urgent
      }
    }
  }
  // No message, true or not, makes an author give up a report that it has never sent.
  claim every method except [start_transfer, start_piece, open_transfer] {
    every id: ReportId {
      if id.author == @id() and (old self).holds_unsent(id) { @holds_unsent(id) }
    }
  }
  claim every method {
    every id: ReportId {
      if (old self).may_hear_of(id) { @may_hear_of(id) }
    }
  }
  // A summary or a reply that has been heard is never news again, and nor is an older one.
  claim every method {
    every peer: StationId { @outbox(peer).ticket >= (old self).outbox(peer).ticket }
  }
  claim every method { @settings() == (old self).settings() }
  claim every method except [hear_summary, receive, receive_piece, finish_transfer] {
    identical(@state.receipts, old @state.receipts)
  }
  claim every method except [
    hear_summary,
    receive,
    receive_piece,
    reply_to,
    finish_transfer,
    end_meeting,
  ] { identical(@meetings, old @meetings) }
  claim every method except [write, hear_summary, receive, receive_piece, finish_transfer] {
    every id: ReportId {
      @holds(id) == (old self).holds(id) and @part(id) == (old self).part(id)
    }
  }

// An author keeps its report until it has a receipt, and no receipt is ever forgotten.
pub spec fn keeps_promises(before: Courier, after: Courier) -> Bool {
  after.id() == before.id() and after.is_base() == before.is_base() and every id: ReportId {
    (if before.has_receipt(id) { after.has_receipt(id) })
      and if id.author == before.id() and before.holds(id) {
        after.holds(id) or after.has_receipt(id)
      }
  }
}

// The settings that a station runs with.
pub spec fn Courier.settings(self) -> Settings {
  Settings {
    capacity: @state.inventory.capacity,
    routine_allowance: @state.routine_allowance,
    urgent_allowance: @state.urgent_allowance,
  }
}

// Adds up the full sizes of the reports that a station holds or has a part of.
pub spec fn Courier.bytes_held(self) -> Int {
  claim @is_base() or result <= @state.inventory.capacity

  @state.inventory.copies.values().sum(held => held.report.size)
    + @state.inventory.parts.by_id.values().sum(part => part.report.size)
}

// A report as this station lists it, among its copies or its parts.
pub spec fn Courier.report(self, id: ReportId) -> Report? {
  @state.inventory.copies.get(id)?.report else @part(id)?.report
}

// Counts this station's copy of a report, and the further ones that it may make.
pub spec fn Courier.possible_copies(self, id: ReportId) -> Int {
  claim result >= 0

  if @state.inventory.copies.get(id) is some(held) { 1 + held.allowance } else { 0 }
}

// Starts a vehicle that has never run before.
export fn Courier.vehicle(id: StationId, settings: Settings) -> Courier {
  claim result.id() == id and not result.is_base() and result.settings() == settings

  state = State {
    is_base: false,
    inventory: Inventory.new(id, settings.capacity),
    routine_allowance: settings.routine_allowance,
    urgent_allowance: settings.urgent_allowance,
  }

  Courier { state }
}

// Starts a base that has never run before. It takes every report, and hands out only receipts.
export fn Courier.base(id: StationId) -> Courier {
  claim result.id() == id and result.is_base()

  state = State {
    is_base: true,
    inventory: Inventory.new(id, 0),
    routine_allowance: 0,
    urgent_allowance: 0,
  }

  Courier { state }
}

export fn Courier.id(self) -> StationId { @state.inventory.owner }

export fn Courier.is_base(self) -> Bool { @state.is_base }

pub fn Courier.reports_written(self) -> Size { @state.reports_written }

export fn Courier.holds(self, id: ReportId) -> Bool { @state.inventory.copies.has(id) }

// Says whether this station knows that the report has reached base.
export fn Courier.has_receipt(self, id: ReportId) -> Bool { @state.receipts.has(id) }

// Returns what this station has learned about its way to base.
export fn Courier.standing(self, now: Moment) -> Standing {
  if @is_base() { :base } else { :vehicle(@state.habits.reach(now)) }
}

// Lists the reports whose bodies the daemon has to keep, in order of their ids.
export fn Courier.held(self) -> List<Held> {
  claim every _, held in @state.inventory.copies { result.has(held) }
  claim every held in result { @state.inventory.copies.get(held.report.id) == held }

  @state.inventory.copies.values().sorted_by(held => held.report.id)
}

// Lists the parts whose bytes the daemon has to keep, in order of their reports' ids.
export fn Courier.parts(self) -> List<Part> {
  claim every _, part in @state.inventory.parts.by_id { result.has(part) }
  claim every part in result { @part(part.report.id) == part }

  @state.inventory.parts.by_id.values().sorted_by(part => part.report.id)
}

pub fn Courier.part(self, id: ReportId) -> Part? { @state.inventory.parts.get(id) }

// Returns where this station's part of a report ends, or 0 if it has none.
pub fn Courier.arrived(self, id: ReportId) -> PieceStart { @part(id)?.arrived else 0 }

fn Courier.has_bytes_of(self, id: ReportId) -> Bool { @holds(id) or @state.inventory.parts.has(id) }
