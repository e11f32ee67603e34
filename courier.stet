// Decides which field reports to hand over when two patrol vehicles meet.

// A panic would cost the daemon its handle.
must only panic explicitly

part courier/bodies
part courier/identity
part courier/meetings
part courier/radio
part courier/saving
part courier/writing

import bytes { Bytes }
import crc
import ./core/frames { frame, unframe }
import ./core/habits { Habits, Standing }
import ./core/inventory { Held, Inventory, dropped_fairly, has_gone_to_back, has_made_way }
import ./core/messages { Message, MessageV1, Outcome, Parcel, Piece, Reply, Summary }
import ./core/parts { Part, PieceStart, piece_size }
import ./core/receipts { Receipts }
import ./core/reports { Allowance, Report, ReportId, ReportNumber, ReportSize, StationId, Urgency }
import ./core/routing { Meeting, Offer, is_urgent_first }
import ./core/tickets { Escrow, Gate, Outbox }

pub data Settings {
  // How many bytes of reports the vehicle can store.
  capacity: Size,
  // The allowance that this vehicle's own routine reports begin with.
  routine_allowance: Allowance = 3,
  // The allowance that its own urgent reports begin with.
  urgent_allowance: Allowance = 7,
}

// Why a call was refused. A call that's refused changes nothing.
pub type Problem =
  // The vehicle's own reports leave too little room for another.
  | storage_full
  // Only vehicles write reports.
  | written_at_base
  // The message was meant for another station.
  | misaddressed
  // Another station has this one's id, or this one has lost some of its saved state. Going on could
  // clear a new report with an old one's receipt, so the station has to stop, and needs a new id.
  | id_reused
  // The report isn't among the peer's offers, or is no longer.
  | not_offered
  // The last parcel or piece to this peer has had no reply. Send it again, or wait for the next
  // meeting.
  | transfer_open
  // The bytes are cut short or altered, or aren't of the kind that was expected.
  | damaged
  // An offer that goes in pieces was started whole, or the other way around.
  | wrong_form
  // The report to raise is someone else's, or isn't held here.
  | not_raisable

Problem is Shown {
  fn text(self) -> Text {
    match self {
      :storage_full => "this vehicle's own reports leave too little room for another"
      :written_at_base => "a base doesn't write reports"
      :misaddressed => "the message is for another station"
      :id_reused => "this station's id has been used by another, or its saved state is out of date"
      :not_offered => "the report isn't on offer to this peer"
      :transfer_open => "the last parcel to this peer has had no reply"
      :damaged => "the bytes are damaged"
      :wrong_form => "the report has to go whole or in pieces, as its offer says"
      :not_raisable => "only a report that this vehicle wrote, and still holds, can be raised"
    }
  }
}

// All that one station knows.
//
// After a call that changes it, store what `save` returns before you send a message or delete a
// body. A station that went back to before something it had sent could spend an allowance twice.
pub type Courier {
  pub readonly is_base: Bool,
  inventory: Inventory,
  routine_allowance: Allowance,
  urgent_allowance: Allowance,
  pub readonly reports_written: Size = 0,
  receipts: Receipts = Receipts {},
  habits: Habits = Habits {},
  gates: Map<StationId, Gate> = Map(),
  outboxes: Map<StationId, Outbox> = Map(),
  // The peers that are in range, and whose summaries have been heard.
  meetings: Map<StationId, Meeting> = Map(),
}
  claim every id, _ in @inventory.copies {
    id.author != @inventory.owner or id.number <= @reports_written
  }
  claim not @is_base or @inventory.capacity == 0
  claim every _, part in @inventory.parts.by_id {
    part.reserved == if @is_base { 0 } else { part.report.size }
  }
  claim every method { keeps_promises(old self, self) }
  // Only `raise` changes a report while it's held.
  claim every method except [raise] {
    every id, held in @inventory.copies {
      if (old @inventory).copies.get(id) is some(was) { held.report == was.report }
    }
  }
  // Nothing lowers a report, whether it's a copy or a part, or goes from one to the other. `write`
  // claims more: that each report but its new one is dropped, or stays as it was.
  claim every method except [write] {
    every id: ReportId {
      if (old self).report(id) is some(was) and @report(id) is some(now) and now.is_same_as(was) {
        was.urgency == :routine or now.urgency == :urgent
      }
    }
  }
  // No message, true or not, makes an author give up a report that it has never sent.
  claim every method except [start_transfer, start_piece, open_transfer] {
    every id: ReportId {
      if id.author == @id() and (old self).holds_unsent(id) { @holds_unsent(id) }
    }
  }
  claim every method {
    every id: ReportId {
      if (old self).can_place(id) { @can_place(id) }
    }
  }
  // A summary or a reply that has been heard is never news again, and nor is an older one.
  claim every method {
    every peer: StationId { @outbox(peer).ticket >= (old self).outbox(peer).ticket }
  }
  claim every method { @settings() == (old self).settings() }
  claim every method except [hear_summary, receive, receive_piece, finish_transfer] {
    identical(@receipts, old @receipts)
  }
  claim every method except [
    hear_summary,
    receive,
    receive_piece,
    reply_to,
    finish_transfer,
    end_meeting,
  ] { identical(@meetings, old @meetings) }
  claim every method except [write, hear_summary, receive, receive_piece, finish_transfer] {
    every id: ReportId {
      @holds(id) == (old self).holds(id) and @part(id) == (old self).part(id)
    }
  }

// An author keeps its report until it has a receipt, and no receipt is ever forgotten.
spec fn keeps_promises(before: Courier, after: Courier) -> Bool {
  after.id() == before.id() and after.is_base == before.is_base and every id: ReportId {
    (if before.has_receipt(id) { after.has_receipt(id) })
      and if id.author == before.id() and before.holds(id) {
        after.holds(id) or after.has_receipt(id)
      }
  }
}

// The settings that a station runs with.
pub spec fn Courier.settings(self) -> Settings {
  Settings {
    capacity: @inventory.capacity,
    routine_allowance: @routine_allowance,
    urgent_allowance: @urgent_allowance,
  }
}

// Adds up the full sizes of the reports that a station holds or has a part of.
pub spec fn Courier.bytes_held(self) -> Int {
  claim @is_base or result <= @inventory.capacity

  @inventory.copies.values().sum(held => held.report.size)
    + @inventory.parts.by_id.values().sum(part => part.report.size)
}

// A report as this station lists it, among its copies or its parts.
pub spec fn Courier.report(self, id: ReportId) -> Report? {
  @inventory.copies.get(id)?.report else @part(id)?.report
}

// Counts this station's copy of a report, and the further ones that it may make.
pub spec fn Courier.possible_copies(self, id: ReportId) -> Int {
  claim result >= 0

  if @inventory.copies.get(id) is some(held) { 1 + held.allowance } else { 0 }
}

// A peer's gate adds to an allowance only if it cancels the ticket of a parcel that wasn't taken.
spec fn has_settled(before: Courier, after: Courier, peer: StationId, gate: Gate) -> Bool {
  was = before.outbox(peer)
  is_news = gate.ticket > was.ticket
  refund = if is_news and gate.last_taken < was.ticket { was.escrow } else { none }

  identical(after.gates, before.gates)
    and after.outbox(peer) == (if is_news { Outbox { ticket: gate.ticket } } else { was })
    and (every other: StationId { other == peer or after.outbox(other) == before.outbox(other) })
    and every id: ReportId {
      gain = if refund is some(escrow) and escrow.id == id { escrow.cost } else { 0 }
      after.possible_copies(id) <= before.possible_copies(id) + gain
    }
}

// Says that a report is on offer to a peer, and that no transfer to that peer is open.
spec fn Courier.may_send(self, peer: StationId, id: ReportId) -> Bool {
  @outbox(peer).escrow is none
    and @meetings.get(peer) is some(meeting)
    and @inventory.copies.get(id) is some(held)
    and meeting.terms_for(held) is not none
}

// A parcel goes on its meeting's terms, and its cost leaves just its own report's allowance.
spec fn has_sent(before: Courier, after: Courier, parcel: Parcel, cost: Int) -> Bool {
  id = parcel.report.id

  parcel.from == before.id()
    and after.can_place(id)
    and parcel.ticket == before.outbox(parcel.to).ticket
    and before.inventory.copies.get(id) is some(held)
    and parcel.report == held.report
    and before.meetings.get(parcel.to) is some(meeting)
    and parcel.terms == meeting.terms_for(held)
    and after.possible_copies(id) == before.possible_copies(id) - cost
    and every other: ReportId {
      other == id or after.inventory.copies.get(other) == before.inventory.copies.get(other)
    }
}

// A parcel adds no more than was paid for it, and only by using up a ticket that was still good.
spec fn has_answered(before: Courier, after: Courier, parcel: Parcel, reply: Reply) -> Bool {
  (was, now) = (before.gate(parcel.from), after.gate(parcel.from))
  is_taken = reply.outcome == :carried

  reply.from == parcel.to == before.id()
    and reply.to == parcel.from
    and parcel.from != parcel.to
    and reply.gate == now
    and identical(after.outboxes, before.outboxes)
    and now.ticket == was.ticket + (if parcel.ticket == was.ticket { 1 } else { 0 })
    and now.last_taken == (if is_taken { parcel.ticket } else { was.last_taken })
    and (not is_taken or parcel.ticket == was.ticket)
    and (every other: StationId {
      other == parcel.from or after.gate(other) == before.gate(other)
    })
    and every id: ReportId {
      gain = if is_taken and id == parcel.report.id { parcel.terms.cost() } else { 0 }
      after.possible_copies(id) <= before.possible_copies(id) + gain
    }
}

// All that a meeting learns from a parcel on a good ticket is that its sender has the report.
spec fn has_noted_sender(before: Courier, after: Courier, parcel: Parcel) -> Bool {
  has_good_ticket = parcel.ticket == before.gate(parcel.from).ticket

  has_same_meetings_but(parcel.from, before, after)
    and after.meetings.has(parcel.from) == before.meetings.has(parcel.from)
    and if before.meetings.get(parcel.from) is some(was) {
      after.meetings.get(parcel.from) is some(meeting)
        and identical(meeting, Meeting { ..was, peer_holds: meeting.peer_holds })
        and every id: ReportId {
          meeting.peer_holds.has(id)
            == (was.peer_holds.has(id) or (has_good_ticket and id == parcel.report.id))
        }
    }
}

// Starts a vehicle that has never run before.
export fn Courier.vehicle(id: StationId, settings: Settings) -> Courier {
  claim result.id() == id and not result.is_base and result.settings() == settings

  Courier {
    is_base: false,
    inventory: Inventory.new(id, settings.capacity),
    routine_allowance: settings.routine_allowance,
    urgent_allowance: settings.urgent_allowance,
  }
}

// Starts a base that has never run before. It takes every report, and hands out only receipts.
export fn Courier.base(id: StationId) -> Courier {
  claim result.id() == id and result.is_base

  Courier {
    is_base: true,
    inventory: Inventory.new(id, 0),
    routine_allowance: 0,
    urgent_allowance: 0,
  }
}

export fn Courier.id(self) -> StationId { @inventory.owner }

export fn Courier.holds(self, id: ReportId) -> Bool { @inventory.copies.has(id) }

// Says whether this station knows that the report has reached base.
export fn Courier.has_receipt(self, id: ReportId) -> Bool { @receipts.has(id) }

// Returns what this station has learned about its way to base.
export fn Courier.standing(self, now: Moment) -> Standing {
  if @is_base { :base } else { :vehicle(@habits.reach(now)) }
}

// Lists the reports whose bodies the daemon has to keep, in order of their ids.
export fn Courier.held(self) -> List<Held> {
  claim every _, held in @inventory.copies { result.has(held) }
  claim every held in result { @inventory.copies.get(held.report.id) == held }

  @inventory.copies.values().sorted_by(held => held.report.id)
}

// Lists the parts whose bytes the daemon has to keep, in order of their reports' ids.
export fn Courier.parts(self) -> List<Part> {
  claim every _, part in @inventory.parts.by_id { result.has(part) }
  claim every part in result { @part(part.report.id) == part }

  @inventory.parts.by_id.values().sorted_by(part => part.report.id)
}

pub fn Courier.part(self, id: ReportId) -> Part? { @inventory.parts.get(id) }

// Returns where this station's part of a report ends, or 0 if it has none.
pub fn Courier.arrived(self, id: ReportId) -> PieceStart { @part(id)?.arrived else 0 }

// Starts to hand over an offer that goes whole. Returns the parcel to send with the report's body.
// The cost leaves the allowance now, and comes back only once the peer is known not to have taken
// the copy.
export fn Courier.start_transfer(edit self, peer: StationId, id: ReportId) -> Parcel fails Problem {
  claim if fails { identical(self, old self) }
  claim succeeds
    == ((old self).may_send(peer, id)
      and not @meetings[peer].goes_in_pieces((old @inventory).copies[id].report))

  claim if succeeds {
    result.to == peer
      and result.report.id == id
      and has_sent(old self, self, result, result.terms.cost())
  }

  parcel = @parcel_for(peer, id)
  if @meetings[peer].goes_in_pieces(parcel.report) { fail Problem.wrong_form }

  @open_transfer(parcel, parcel.terms.cost())
  parcel
}

// Returns the next piece of an offer that goes in pieces, or fails with `damaged` if the body isn't
// whole. Only the last piece has a cost, which is settled as a parcel's is.
export fn Courier.start_piece(
  edit self,
  peer: StationId,
  id: ReportId,
  body: [u8],
  checksum: u32,
) -> Piece fails Problem {
  claim if fails { identical(self, old self) }
  claim succeeds
    == ((old self).may_send(peer, id)
      and @meetings[peer].goes_in_pieces((old @inventory).copies[id].report)
      and is_whole_body((old @inventory).copies[id].report, body, checksum))

  claim if succeeds {
    result.parcel.to == peer
      and result.parcel.report.id == id
      and has_sent(
        old self,
        self,
        result.parcel,
        if result.is_last() { result.parcel.terms.cost() } else { 0 },
      )
  }

  claim if succeeds {
    result.start == @meetings[peer].arrived(result.parcel.report)
      and result.contents == body[result.start..min(result.start + 2000, body.size)]
      and result.checksum == checksum
  }

  parcel = @parcel_for(peer, id)
  if not @meetings[peer].goes_in_pieces(parcel.report) { fail Problem.wrong_form }
  if not is_whole_body(parcel.report, body, checksum) { fail Problem.damaged }

  start = @meetings[peer].arrived(parcel.report)
  piece = Piece { parcel, start, contents: body[start..].first_items(piece_size), checksum }
  @open_transfer(parcel, piece.cost())
  piece
}

fn Courier.parcel_for(self, peer: StationId, id: ReportId) -> Parcel fails Problem {
  outbox = @outbox(peer)
  if outbox.escrow is not none { fail Problem.transfer_open }

  meeting = @meetings.get(peer) else fail Problem.not_offered
  held = @inventory.copies.get(id) else fail Problem.not_offered
  terms = meeting.terms_for(held) else fail Problem.not_offered
  Parcel { from: @id(), to: peer, ticket: outbox.ticket, report: held.report, terms }
}

fn Courier.open_transfer(edit self, parcel: Parcel, cost: Size) {
  require @inventory.copies.get(parcel.report.id) is some(held) and cost <= held.allowance

  id = parcel.report.id
  @inventory.spend(id, cost)
  @outboxes[parcel.to] = Outbox { ..@outbox(parcel.to), escrow: Escrow { id, cost } }
}

// What the daemon has to do with its part of the report that a parcel or a piece was for.
pub type PartChange =
  | leave
  // Write the piece's contents at its start.
  | extend
  // The report is whole, or the part was damaged.
  | delete

pub data Arrival {
  // Send this back. Keep the body if its outcome is `carried` or `delivered`.
  reply: Reply,
  // The carried reports and parts that made way for the new one. Delete each one's body or part.
  dropped: List<ReportId>,
  part: PartChange,
}

// Takes in a parcel whose body has arrived, and has passed `is_whole_body`.
export fn Courier.receive(edit self, parcel: Parcel) -> Arrival fails Problem {
  claim if fails { identical(self, old self) }
  claim succeeds == (old self).will_answer(parcel)
  claim if succeeds { has_answered(old self, self, parcel, result.reply) }

  // The daemon keeps the body for just these two outcomes.
  claim if succeeds {
    is_new = not (old self).has_receipt(parcel.report.id)
    is_wanted = is_new and not (old self).holds(parcel.report.id)
    has_good_ticket = parcel.ticket == (old self).gate(parcel.from).ticket
    has_room = (old @inventory).has_room_for(parcel.report)
    (result.reply.outcome == :delivered) == (@is_base and is_new)
      and (result.reply.outcome == :carried)
        == (not @is_base and is_wanted and has_good_ticket and has_room)
  }

  claim if succeeds and result.reply.outcome == :carried {
    parcel.terms is :carry(allowance)
      and @inventory.copies.get(parcel.report.id)
        == Held { report: (old self).report_to_keep(parcel.report), allowance }
  }

  claim if succeeds {
    dropped_fairly(old @inventory, parcel.report, result.dropped)
      and (result.reply.outcome == :carried or result.dropped.is_empty())
  }

  claim if succeeds {
    every id: ReportId {
      is_this = id == parcel.report.id
      @has_receipt(id) == ((old self).has_receipt(id) or (is_this and @is_base))
        and @holds(id)
          == ((is_this and result.reply.outcome == :carried)
            or ((old self).holds(id) and not result.dropped.has(id)))
    }
  }

  claim if succeeds {
    result.reply.report == parcel.report.id
      and result.reply.room == @inventory.room()
      and result.reply.is_receipt() == @has_receipt(parcel.report.id)
  }

  // The whole report takes the place of its part. No other part changes, unless it's dropped.
  claim if succeeds {
    is_kept = result.reply.outcome is :carried | :delivered
    had = (old self).part(parcel.report.id)
    @part(parcel.report.id) == (if is_kept { none } else { had })
      and result.part == (if is_kept and had is not none { :delete } else { :leave })
      and has_made_way(old @inventory, @inventory, parcel.report.id, result.dropped)
  }

  claim if succeeds { has_noted_sender(old self, self, parcel) }

  @check_parcel(parcel)

  report = @report_to_keep(parcel.report)
  outcome = @outcome_for(parcel)
  ends_part = outcome is :carried | :delivered and @inventory.parts.has(report.id)
  var dropped = List<ReportId>()
  if outcome == :carried and parcel.terms is :carry(allowance) {
    dropped = @inventory.add(Held { report, allowance })
  } else if outcome == :delivered {
    @inventory.remove_part(report.id)
    @receipts.add(report.id)
  }

  Arrival {
    reply: @reply_to(parcel, outcome),
    dropped,
    part: if ends_part { :delete } else { :leave },
  }
}

// Takes in a piece. `stored` is what the disk has of its report's part, or no bytes if it has none.
// If the outcome is `carried` or `delivered`, the body to keep is `stored` up to the piece's start,
// and then the piece's contents.
export fn Courier.receive_piece(edit self, piece: Piece, stored: [u8]) -> Arrival fails Problem {
  spec id = piece.parcel.report.id
  spec kept = (old self).report_to_keep(piece.parcel.report)

  claim if fails { identical(self, old self) }
  claim succeeds == (old self).will_answer(piece.parcel)
  claim if succeeds { has_answered(old self, self, piece.parcel, result.reply) }
  claim if succeeds { has_noted_sender(old self, self, piece.parcel) }

  // A piece is taken just if the whole report would be, and it begins where a sound part ends.
  claim if succeeds {
    is_damaged = (old self).has_damaged_part(piece, stored)
    as_whole = (old self).outcome_for(piece.parcel)
    is_taken = as_whole is :carried | :delivered and piece.start == (old self).arrived(id)
    if is_damaged {
      result.part == :delete and @part(id) is none and result.reply.outcome == :partial(0)
    } else if not is_taken {
      result.part == :leave
        and identical(@inventory, old @inventory)
        and result.reply.outcome is not :carried | :delivered
    } else if piece.is_last() {
      result.part == :delete and @part(id) is none and result.reply.outcome == as_whole
    } else {
      result.part == :extend
        and @part(id)?.report == kept
        and @arrived(id) == piece.start + piece.contents.size
        and result.reply.outcome is :partial(_)
    }
  }

  // A raise costs no piece that was confirmed, whichever urgency the part and the piece have.
  claim if succeeds and (old self).part(id) is some(part) {
    is_sound =
      stored.size >= part.arrived and (not piece.is_last() or makes_whole_body(piece, stored))
    if is_sound and part.report.is_same_as(piece.parcel.report) {
      @arrived(id) >= part.arrived or result.reply.outcome is :carried | :delivered
    }
  }

  // Pieces only make a copy or earn a receipt once they add up to the author's body.
  claim if succeeds and result.reply.outcome is :carried | :delivered {
    piece.is_last() and makes_whole_body(piece, stored)
  }

  claim if succeeds {
    if result.reply.outcome == :carried {
      piece.parcel.terms is :carry(allowance)
        and @inventory.copies.get(id) == Held { report: kept, allowance }
    } else {
      @inventory.copies.get(id) == (old @inventory).copies.get(id)
    }
  }

  claim if succeeds {
    every other: ReportId {
      @has_receipt(other)
        == ((old self).has_receipt(other) or (other == id and result.reply.outcome == :delivered))
    }
  }

  // Only a first piece that's taken displaces anything.
  claim if succeeds {
    dropped_fairly(old @inventory, piece.parcel.report, result.dropped)
      and has_made_way(old @inventory, @inventory, id, result.dropped)
      and (result.dropped.is_empty()
        or (result.part == :extend and piece.start == 0 and not @is_base))
  }

  claim if succeeds {
    result.reply.report == id
      and result.reply.room == @inventory.room()
      and (if result.reply.is_receipt() { @has_receipt(id) })
      and if result.reply.outcome is :partial(arrived) { arrived == @arrived(id) }
  }

  parcel = piece.parcel
  report = @report_to_keep(parcel.report)
  @check_parcel(parcel)

  if @has_damaged_part(piece, stored) {
    @inventory.remove_part(report.id)
    return Arrival { reply: @reply_to(parcel, :partial(0)), dropped: [], part: :delete }
  }

  if @refusal_of(piece) is some(outcome) {
    return Arrival { reply: @reply_to(parcel, outcome), dropped: [], part: :leave }
  }

  if piece.is_last() { return @receive(parcel) }

  end = piece.start + piece_size
  reserved = if @is_base { 0 } else { report.size }
  dropped = @inventory.add_part(Part { report, arrived: end, reserved })
  Arrival { reply: @reply_to(parcel, :partial(end)), dropped, part: :extend }
}

// Returns a report as this station would store it. One that was sent as routine is urgent if its
// part is, since that shows that its author has raised it.
fn Courier.report_to_keep(self, sent: Report) -> Report {
  claim result.is_same_as(sent)
  claim (result.urgency == :urgent)
    == (sent.urgency == :urgent
      or (@part(sent.id) is some(part)
        and part.report.is_same_as(sent)
        and part.report.urgency == :urgent))

  if @part(sent.id)?.report == sent.raised() { sent.raised() } else { sent }
}

// Says whether a piece shows that this station's part of its report can never be finished. A crash
// may leave more bytes on the disk than were confirmed, but never fewer.
fn Courier.has_damaged_part(self, piece: Piece, stored: [u8]) -> Bool {
  part = @part(piece.parcel.report.id) else return false

  // Two reports can share an id if their author lost its state.
  if not part.report.is_same_as(piece.parcel.report) or stored.size < part.arrived { return true }
  piece.start == part.arrived and piece.is_last() and not makes_whole_body(piece, stored)
}

fn makes_whole_body(piece: Piece, stored: [u8]) -> Bool {
  piece.start <= stored.size
    and is_whole_body(piece.parcel.report, stored[..piece.start] + piece.contents, piece.checksum)
}

// Returns what to answer a piece that adds nothing, or none if it's to be taken.
fn Courier.refusal_of(self, piece: Piece) -> Outcome? {
  claim result is not none or not @holds(piece.parcel.report.id)

  arrived = @arrived(piece.parcel.report.id)
  as_whole = @outcome_for(piece.parcel)
  match as_whole {
    :carried | :delivered => if piece.start == arrived { none } else { :partial(arrived) }
    // It may be a repeat whose first reply was lost, so its sender has to hear where to go on.
    :expired => :partial(arrived)
    else => as_whole
  }
}

// Uses up a parcel's ticket if it's still good, and returns the reply.
fn Courier.reply_to(edit self, parcel: Parcel, outcome: Outcome) -> Reply {
  var gate = @gate(parcel.from)
  if parcel.ticket == gate.ticket {
    if edit @meetings.get(parcel.from) is some(meeting) { meeting.peer_holds.add(parcel.report.id) }
    if outcome == :carried { gate.admit() } else { gate.renew() }
  }

  @gates[parcel.from] = gate
  room = @inventory.room()
  Reply { from: @id(), to: parcel.from, gate, report: parcel.report.id, outcome, room }
}

fn Courier.outcome_for(self, parcel: Parcel) -> Outcome {
  if @has_receipt(parcel.report.id) { return :already_delivered }

  // Base takes no allowance, so it has no reason to turn a late parcel away.
  if @is_base { return :delivered }
  if @holds(parcel.report.id) { return :already_held }
  if parcel.ticket != @gate(parcel.from).ticket { return :expired }
  if @inventory.has_room_for(parcel.report) { :carried } else { :no_room }
}

// Takes in the reply to a parcel or a piece. Returns the report if the reply was a receipt that
// cleared it. Delete its body or part.
export fn Courier.finish_transfer(edit self, reply: Reply) -> ReportId? fails Problem {
  claim if fails { identical(self, old self) }
  claim succeeds == (@is_addressee(reply.from, reply.to) and (old self).can_place(reply.report))
  claim if succeeds { has_settled(old self, self, reply.from, reply.gate) }

  spec is_news = reply.gate.ticket > (old self).outbox(reply.from).ticket

  claim is_news or identical(@meetings, old @meetings)
  claim if succeeds and is_news and (old @meetings).get(reply.from) is some(was) {
    is_with_peer = reply.outcome == :carried or reply.outcome == :already_held
    @meetings.get(reply.from) is some(meeting)
      and meeting.peer == was.peer
      and meeting.peer_room == reply.room
      and every id: ReportId {
        meeting.peer_holds.has(id)
          == (was.peer_holds.has(id) or (is_with_peer and id == reply.report))
      }
  }

  claim if succeeds and is_news and (old @meetings).get(reply.from) is some(was) {
    told = if reply.outcome is :partial(arrived) { arrived } else { none }
    @meetings.get(reply.from) is some(meeting) and every id: ReportId {
      meeting.peer_parts.get(id) == if id == reply.report { told } else { was.peer_parts.get(id) }
    }
  }

  claim has_same_meetings_but(reply.from, old self, self)
  claim if succeeds {
    every id: ReportId {
      is_delivered = id == reply.report and reply.is_receipt()
      @has_receipt(id) == ((old self).has_receipt(id) or is_delivered)
        and @holds(id) == ((old self).holds(id) and not is_delivered)
        and @part(id) == (if is_delivered { none } else { (old self).part(id) })
        and (result == id) == ((old self).has_bytes_of(id) and is_delivered)
    }
  }

  @check_address(reply.from, reply.to)
  if @is_forgotten(reply.report) { fail Problem.id_reused }

  if @outbox(reply.from).is_news(reply.gate) and edit @meetings.get(reply.from) is some(meeting) {
    meeting.peer_room = reply.room
    if reply.outcome is :carried | :already_held { meeting.peer_holds.add(reply.report) }
    if reply.outcome is :partial(arrived) {
      meeting.peer_parts[reply.report] = arrived
    } else {
      meeting.peer_parts.swap_remove(reply.report)
    }
  }

  @settle(reply.from, reply.gate)
  if not reply.is_receipt() { return none }

  had_bytes = @has_bytes_of(reply.report)
  @receipts.add(reply.report)
  @inventory.remove(reply.report)
  @inventory.remove_part(reply.report)
  if had_bytes { reply.report } else { none }
}

pub fn Courier.gate(self, peer: StationId) -> Gate { @gates.get(peer) else Gate {} }

pub fn Courier.outbox(self, peer: StationId) -> Outbox { @outboxes.get(peer) else Outbox {} }

// Closes the open transfer to a peer, if the peer's gate shows how it ended.
fn Courier.settle(edit self, peer: StationId, gate: Gate) {
  spec was = (old self).outbox(peer)
  spec is_lost = gate.last_taken < was.ticket < gate.ticket

  claim has_counted_break(old self, self, if is_lost { was.escrow } else { none })

  escrow = @outboxes.get_or_insert(peer, Outbox {}).settle(gate) else return
  @inventory.refund(escrow.id, escrow.cost)
  if not escrow.is_broken { @inventory.send_to_back(escrow.id) }
}

fn Courier.has_bytes_of(self, id: ReportId) -> Bool { @holds(id) or @inventory.parts.has(id) }
