// Proves the rules that are about a whole fleet, by making the library's real calls.
//
// A Fleet has any number of stations. It keeps every message that was ever sent, and any of them
// can be heard at any time and any number of times, or never. So its claims hold however the radio
// fails. It follows one report, which may be any.
//
// A station can restart between any two calls. That covers a crash during one too, if the daemon
// saves before it sends: either the call was never made, or its message is never heard.

import ./courier { Courier, Problem, Settings, restarted }
import ./core/messages { Parcel, Piece, Reply, Summary }
import ./core/reports { ReportId, ReportSize, StationId, Urgency }
import ./core/tickets { Gate, Outbox }

type Stations = Map<StationId, Courier>

pub type Fleet {
  followed: ReportId,
  stations: Stations = Map(),
  // What each vehicle was started with. The other stations are bases.
  settings: Map<StationId, Settings> = Map(),
  summaries: List<Summary> = [],
  parcels: List<Parcel> = [],
  pieces: List<Piece> = [],
  replies: List<Reply> = [],
  // The author's copy and the allowance in its settings, or 0 until the report is written.
  budget: Size = 0,
  // What each sender has paid toward each receiver, and neither of them has been credited with.
  under_way: Map<(StationId, StationId), Size> = Map(),
  // The stations that have answered `delivered` for the report, and so have kept its body.
  delivered_at: List<StationId> = [],
  // Whether a call to raise the report has succeeded.
  is_raised: Bool = false,
}
  // The copies and allowances in vehicles and on the air never add up to more than at the start.
  claim @stations.values().sum(station => station.possible_copies(@followed))
      + @under_way.values().sum()
    <= @budget

  // Until a base has kept the report, nobody has a receipt for it, and its author still holds it.
  claim not @delivered_at.is_empty()
    or every _, station in @stations { not station.has_receipt(@followed) }
  claim not @delivered_at.is_empty()
    or @budget == 0
    or @stations.get(@followed.author) is some(author) and author.holds(@followed)

  // Once the report is raised, its author holds it as urgent until it has the receipt.
  claim not @is_raised
    or @stations.get(@followed.author) is some(author)
      and (author.has_receipt(@followed)
        or (author.holds(@followed) and author.report(@followed)?.urgency == :urgent))

  // A station that has the receipt has no copy or part, of either urgency.
  claim every _, station in @stations {
    if station.has_receipt(@followed) {
      not station.holds(@followed) and station.part(@followed) is none
    }
  }

  // Only a base answers `delivered`, and each does so at most once.
  claim every id in @delivered_at {
    not @settings.has(id) and @delivered_at.count(each => each == id) == 1
  }

  // No vehicle holds more than the capacity in its settings.
  claim every id, given in @settings {
    @stations.get(id) is some(vehicle) and vehicle.bytes_held() <= given.capacity
  }

  // No station hears of a report that it doesn't recall sending, or of a ticket that it doesn't
  // recall issuing. So one that has kept its state is never told that its id was reused.
  claim is_sent(@stations, @followed) or every summary in @summaries {
    not summary.receipts.has(@followed)
      and (if summary.parts is some(parts) { not parts.has(@followed) })
      and (summary.to != @followed.author or not summary.holds.has(@followed))
  }
  claim is_sent(@stations, @followed) or every parcel in @parcels { parcel.report.id != @followed }
  claim is_sent(@stations, @followed)
    or every piece in @pieces { piece.parcel.report.id != @followed }
  claim is_sent(@stations, @followed) or every reply in @replies { reply.report != @followed }
  claim every summary in @summaries {
    summary.ticket_seen <= gate_at(@stations, summary.to, summary.from).ticket
  }
  claim every parcel in @parcels {
    parcel.ticket <= gate_at(@stations, parcel.to, parcel.from).ticket
  }
  claim every piece in @pieces {
    piece.parcel.ticket <= gate_at(@stations, piece.parcel.to, piece.parcel.from).ticket
  }

  // The rest say why.
  claim is_sent(@stations, @followed) or every id, station in @stations {
    not station.has_receipt(@followed)
      and station.part(@followed) is none
      and (id == @followed.author or not station.holds(@followed))
  }
  claim every id in @delivered_at {
    @stations.get(id) is some(base) and base.has_receipt(@followed)
  }
  claim every id, station in @stations {
    station.is_base() == not @settings.has(id)
      and if @settings.get(id) is some(given) { station.settings() == given }
  }
  claim not @delivered_at.is_empty()
    or every summary in @summaries { not summary.receipts.has(@followed) }
  claim not @delivered_at.is_empty()
    or every reply in @replies { not (reply.is_receipt() and reply.report == @followed) }
  claim every id, station in @stations { station.id() == id }
  claim @budget == 0
    or @stations.get(@followed.author) is some(author)
      and @followed.number <= author.reports_written()
  claim every sender: StationId {
    every receiver: StationId {
      is_sound_link(
        outbox_at(@stations, sender, receiver),
        gate_at(@stations, receiver, sender),
        @under_way.get((sender, receiver)) else 0,
        @followed,
      )
    }
  }
  claim every summary in @summaries {
    is_past_gate(summary.gate, gate_at(@stations, summary.from, summary.to))
  }
  claim every reply in @replies {
    is_past_gate(reply.gate, gate_at(@stations, reply.from, reply.to))
  }
  claim every parcel in @parcels {
    is_paid_for(
      parcel,
      parcel.terms.cost(),
      outbox_at(@stations, parcel.from, parcel.to),
      gate_at(@stations, parcel.to, parcel.from),
    )
  }
  claim every piece in @pieces {
    is_paid_for(
      piece.parcel,
      piece.cost(),
      outbox_at(@stations, piece.parcel.from, piece.parcel.to),
      gate_at(@stations, piece.parcel.to, piece.parcel.from),
    )
  }

spec fn is_sent(stations: Stations, id: ReportId) -> Bool {
  stations.get(id.author) is some(author) and author.may_hear_of(id)
}

spec fn gate_at(stations: Stations, receiver: StationId, sender: StationId) -> Gate {
  if stations.get(receiver) is some(station) { station.gate(sender) } else { Gate {} }
}

spec fn outbox_at(stations: Stations, sender: StationId, receiver: StationId) -> Outbox {
  if stations.get(sender) is some(station) { station.outbox(receiver) } else { Outbox {} }
}

// A sender is never ahead of its receiver's tickets, and an escrow that hasn't been taken is
// counted as under way.
spec fn is_sound_link(outbox: Outbox, gate: Gate, under_way: Int, followed: ReportId) -> Bool {
  gate.last_taken <= outbox.ticket <= gate.ticket
    and gate.last_taken < gate.ticket
    and if outbox.escrow is some(escrow)
        and escrow.id == followed
        and gate.last_taken < outbox.ticket {
          escrow.cost <= under_way
        }
}

// Nothing has been taken on a ticket that an earlier gate had already canceled.
spec fn is_past_gate(past: Gate, now: Gate) -> Bool {
  past.ticket <= now.ticket and (now.last_taken == past.last_taken or now.last_taken >= past.ticket)
}

// A parcel or a piece whose ticket is still good has its cost in escrow.
spec fn is_paid_for(parcel: Parcel, cost: Int, outbox: Outbox, gate: Gate) -> Bool {
  parcel.ticket <= outbox.ticket
    and if parcel.ticket == gate.ticket {
      outbox.escrow is some(escrow) and escrow.id == parcel.report.id and escrow.cost == cost
    }
}

pub fn Fleet.new(followed: ReportId) -> Fleet { Fleet { followed } }

pub fn Fleet.add_vehicle(edit self, id: StationId, settings: Settings) {
  if @stations.has(id) { return }
  @stations[id] = Courier.vehicle(id, settings)
  @settings[id] = settings
}

pub fn Fleet.add_base(edit self, id: StationId) {
  if not @stations.has(id) { @stations[id] = Courier.base(id) }
}

pub fn Fleet.write(edit self, at: StationId, urgency: Urgency, size: ReportSize, now: Moment) {
  var station = copy (@stations.get(at) else return)
  written = station.write(urgency, size, now) catch _ { return }
  if written.id == @followed and @settings.get(at) is some(given) {
    allowance = if urgency == :urgent { given.urgent_allowance } else { given.routine_allowance }
    @budget = 1 + Int(allowance)
  }

  @stations[at] = station
}

pub fn Fleet.raise(edit self, at: StationId, id: ReportId) {
  var station = copy (@stations.get(at) else return)
  station.raise(id) catch _ { return }
  if id == @followed { @is_raised = true }
  @stations[at] = station
}

pub fn Fleet.encounter(edit self, at: StationId, peer: StationId, now: Moment) {
  var station = copy (@stations.get(at) else return)
  summary = station.encounter(peer, now) catch _ { return }
  @summaries.push(summary)
  @stations[at] = station
}

pub fn Fleet.hear_summary(edit self, at: StationId, position: Int, now: Moment) {
  summary = @summaries.get(position) else return
  var station = copy (@stations.get(at) else return)
  is_news = summary.gate.ticket > station.outbox(summary.from).ticket
  _ = station.hear_summary(summary, now) catch _ { return }
  if is_news { @under_way[(at, summary.from)] = 0 }
  @stations[at] = station
}

pub fn Fleet.start_transfer(edit self, at: StationId, peer: StationId, id: ReportId) {
  var station = copy (@stations.get(at) else return)
  parcel = station.start_transfer(peer, id) catch _ { return }
  if id == @followed { @under_way[(at, peer)] = parcel.terms.cost() }
  @parcels.push(parcel)
  @stations[at] = station
}

pub fn Fleet.receive(edit self, at: StationId, position: Int) {
  parcel = @parcels.get(position) else return
  var station = copy (@stations.get(at) else return)
  arrival = station.receive(parcel) catch _ { return }
  if arrival.reply.outcome == :carried { @under_way[(parcel.from, at)] = 0 }
  if arrival.reply.outcome == :delivered and parcel.report.id == @followed {
    @delivered_at.push(at)
  }

  @replies.push(arrival.reply)
  @stations[at] = station
}

pub fn Fleet.start_piece(
  edit self,
  at: StationId,
  peer: StationId,
  id: ReportId,
  body: [u8],
  checksum: u32,
) {
  var station = copy (@stations.get(at) else return)
  piece = station.start_piece(peer, id, body, checksum) catch _ { return }
  if id == @followed { @under_way[(at, peer)] = piece.cost() }
  @pieces.push(piece)
  @stations[at] = station
}

// `stored` may be anything, so this covers a disk that damages parts.
pub fn Fleet.receive_piece(edit self, at: StationId, position: Int, stored: [u8]) {
  piece = @pieces.get(position) else return
  var station = copy (@stations.get(at) else return)
  arrival = station.receive_piece(piece, stored) catch _ { return }
  if arrival.reply.outcome == :carried { @under_way[(piece.parcel.from, at)] = 0 }
  if arrival.reply.outcome == :delivered and piece.parcel.report.id == @followed {
    @delivered_at.push(at)
  }

  @replies.push(arrival.reply)
  @stations[at] = station
}

pub fn Fleet.finish_transfer(edit self, at: StationId, position: Int) {
  reply = @replies.get(position) else return
  var station = copy (@stations.get(at) else return)
  is_news = reply.gate.ticket > station.outbox(reply.from).ticket
  _ = station.finish_transfer(reply) catch _ { return }
  if is_news { @under_way[(at, reply.from)] = 0 }
  @stations[at] = station
}

pub fn Fleet.end_meeting(edit self, at: StationId, peer: StationId) {
  var station = copy (@stations.get(at) else return)
  station.end_meeting(peer)
  @stations[at] = station
}

pub fn Fleet.restart(edit self, at: StationId) fails Problem {
  claim succeeds

  station = @stations.get(at) else return
  spec before = @stations
  restored = restarted(station)
  prove restored.has_receipt(@followed) == station.has_receipt(@followed)
  prove restored.holds(@followed) == station.holds(@followed)
  prove restored.part(@followed) == station.part(@followed)
  prove restored.may_hear_of(@followed) == station.may_hear_of(@followed)
  @stations[at] = restored
  prove every first: StationId {
    every second: StationId {
      gate_at(@stations, first, second) == gate_at(before, first, second)
        and outbox_at(@stations, first, second) == outbox_at(before, first, second)
    }
  }
}

// A report to try sending. The rest is what the two disks have of it, if it goes in pieces.
pub data Attempt { id: ReportId, body: List<u8> = [], checksum: u32 = 0, stored: List<u8> = [] }

// Proves that a brief meeting isn't wasted on parcels that are refused. The sender hears the
// receiver's summary, and then tries any reports in any order, while nothing else happens. A piece
// may add nothing, since its part may be damaged, or may have been dropped since the summary.
pub fn takes_every_parcel(
  take sender: Courier,
  take receiver: Courier,
  attempts: [Attempt],
  now: Moment,
) -> Bool {
  // A Fleet's links are always like this.
  require sender.outbox(receiver.id()).ticket <= receiver.gate(sender.id()).ticket

  claim if succeeds { result } else { fails Problem.id_reused }

  _ = sender.hear_summary(receiver.encounter(sender.id(), now), now)
  for attempt in attempts {
    invariant sender.is_up_to_date_on(receiver)

    parcel = sender.start_transfer(receiver.id(), attempt.id) catch problem {
      match problem {
        :not_offered => {}
        :wrong_form => send_piece(edit sender, edit receiver, attempt)
        else => fail problem
      }

      continue
    }

    prove parcel.ticket == receiver.gate(parcel.from).ticket
    prove not receiver.has_receipt(parcel.report.id)
    reply = receiver.receive(parcel).reply
    if reply.outcome is not :carried | :delivered { return false }
    prove reply.gate.ticket > sender.outbox(reply.from).ticket
    _ = sender.finish_transfer(reply)
  }

  true
}

fn send_piece(edit sender: Courier, edit receiver: Courier, attempt: Attempt) {
  proved require sender.is_up_to_date_on(receiver)

  claim if succeeds { sender.is_up_to_date_on(receiver) } else { fails Problem.id_reused }

  piece = sender.start_piece(
    receiver.id(),
    attempt.id,
    attempt.body,
    attempt.checksum,
  ) catch problem {
    if problem is :not_offered | :wrong_form | :damaged { return }
    fail problem
  }

  reply = receiver.receive_piece(piece, attempt.stored).reply
  prove reply.gate.ticket > sender.outbox(reply.from).ticket
  _ = sender.finish_transfer(reply)
}

// Proves that progress isn't lost between meetings, whoever began the part.
pub fn first_piece_of_meeting(
  take sender: Courier,
  edit receiver: Courier,
  attempt: Attempt,
  now: Moment,
) -> Piece {
  require sender.outbox(receiver.id()).ticket <= receiver.gate(sender.id()).ticket

  claim if succeeds {
    if (old receiver).part(attempt.id) is some(part) {
      not part.report.is_same_as(result.parcel.report) or result.start == part.arrived
    } else {
      result.start == 0
    }
  }

  _ = sender.hear_summary(receiver.encounter(sender.id(), now), now)
  sender.start_piece(receiver.id(), attempt.id, attempt.body, attempt.checksum)
}
