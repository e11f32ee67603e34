// The receiver's side of a transfer: it takes or refuses a parcel, and replies.

part of courier

// What the daemon has to do with its part of the report that a parcel or a piece was for.
pub type PartChange =
  | leave
  // Write the piece's contents at its start.
  | extend
  // The report is whole, or the part was damaged.
  | delete

pub data Arrival {
  // Send this back. Keep the body if its outcome is `carried` or `delivered`.
  reply: Reply,
  // The carried reports and parts that made way for the new one. Delete each one's body or part.
  dropped: List<ReportId>,
  part: PartChange,
}

// Takes in a parcel whose body has arrived, and has passed `is_whole_body`.
export fn Courier.receive(edit self, parcel: Parcel) -> Arrival fails Problem {
  claim if fails { identical(self, old self) }
  claim succeeds == (old self).will_answer(parcel)
  claim if succeeds { has_answered(old self, self, parcel, result.reply) }

  // The daemon keeps the body for just these two outcomes.
  claim if succeeds {
    is_new = not (old self).has_receipt(parcel.report.id)
    is_wanted = is_new and not (old self).holds(parcel.report.id)
    has_good_ticket = parcel.ticket == (old self).gate(parcel.from).ticket
    has_room = (old @state.inventory).has_room_for(parcel.report)
    (result.reply.outcome == :delivered) == (@is_base() and is_new)
      and (result.reply.outcome == :carried)
        == (not @is_base() and is_wanted and has_good_ticket and has_room)
  }

  claim if succeeds and result.reply.outcome == :carried {
    parcel.terms is :carry(allowance)
      and @state.inventory.copies.get(parcel.report.id)
        == Held { report: (old self).report_to_keep(parcel.report), allowance }
  }

  claim if succeeds {
    dropped_fairly(old @state.inventory, parcel.report, result.dropped)
      and (result.reply.outcome == :carried or result.dropped.is_empty())
  }

  claim if succeeds {
    every id: ReportId {
      is_this = id == parcel.report.id
      @has_receipt(id) == ((old self).has_receipt(id) or (is_this and @is_base()))
        and @holds(id)
          == ((is_this and result.reply.outcome == :carried)
            or ((old self).holds(id) and not result.dropped.has(id)))
    }
  }

  claim if succeeds {
    result.reply.report == parcel.report.id
      and result.reply.room == @state.inventory.room()
      and result.reply.is_receipt() == @has_receipt(parcel.report.id)
  }

  // The whole report takes the place of its part. No other part changes, unless it's dropped.
  claim if succeeds {
    is_kept = result.reply.outcome is :carried | :delivered
    had = (old self).part(parcel.report.id)
    @part(parcel.report.id) == (if is_kept { none } else { had })
      and result.part == (if is_kept and had is not none { :delete } else { :leave })
      and has_made_way(old @state.inventory, @state.inventory, parcel.report.id, result.dropped)
  }

  claim if succeeds { has_noted_sender(old self, self, parcel) }

  @check_parcel(parcel)

  report = @report_to_keep(parcel.report)
  outcome = @outcome_for(parcel)
  ends_part = outcome is :carried | :delivered and @state.inventory.parts.has(report.id)
  var dropped = List<ReportId>()
  if outcome == :carried and parcel.terms is :carry(allowance) {
    dropped = @state.inventory.add(Held { report, allowance })
  } else if outcome == :delivered {
    @state.inventory.remove_part(report.id)
    @state.receipts.add(report.id)
  }

  Arrival {
    reply: @reply_to(parcel, outcome),
    dropped,
    part: if ends_part { :delete } else { :leave },
  }
}

// Returns a report as this station would store it. One that was sent as routine is urgent if its
// part is, since that shows that its author has raised it.
fn Courier.report_to_keep(self, sent: Report) -> Report {
  claim result.is_same_as(sent)
  claim (result.urgency == :urgent)
    == (sent.urgency == :urgent
      or (@part(sent.id) is some(part)
        and part.report.is_same_as(sent)
        and part.report.urgency == :urgent))

  if @part(sent.id)?.report == sent.raised() { sent.raised() } else { sent }
}

fn Courier.outcome_for(self, parcel: Parcel) -> Outcome {
  if @has_receipt(parcel.report.id) { return :already_delivered }

  // Base takes no allowance, so it has no reason to turn a late parcel away.
  if @is_base() { return :delivered }
  if @holds(parcel.report.id) { return :already_held }
  if parcel.ticket != @gate(parcel.from).ticket { return :expired }
  if @state.inventory.has_room_for(parcel.report) { :carried } else { :no_room }
}

// Uses up a parcel's ticket if it's still good, and returns the reply.
fn Courier.reply_to(edit self, parcel: Parcel, outcome: Outcome) -> Reply {
  var gate = @gate(parcel.from)
  if parcel.ticket == gate.ticket {
    if edit @meetings.get(parcel.from) is some(meeting) { meeting.peer_holds.add(parcel.report.id) }
    if outcome == :carried { gate.admit() } else { gate.renew() }
  }

  @state.gates[parcel.from] = gate
  room = @state.inventory.room()
  Reply { from: @id(), to: parcel.from, gate, report: parcel.report.id, outcome, room }
}

pub fn Courier.gate(self, peer: StationId) -> Gate { @state.gates.get(peer) else Gate {} }

// A parcel adds no more than was paid for it, and only by using up a ticket that was still good.
spec fn has_answered(before: Courier, after: Courier, parcel: Parcel, reply: Reply) -> Bool {
  (was, now) = (before.gate(parcel.from), after.gate(parcel.from))
  is_taken = reply.outcome == :carried

  reply.from == parcel.to == before.id()
    and reply.to == parcel.from
    and parcel.from != parcel.to
    and reply.gate == now
    and identical(after.state.outboxes, before.state.outboxes)
    and now.ticket == was.ticket + (if parcel.ticket == was.ticket { 1 } else { 0 })
    and now.last_taken == (if is_taken { parcel.ticket } else { was.last_taken })
    and (not is_taken or parcel.ticket == was.ticket)
    and (every other: StationId {
      other == parcel.from or after.gate(other) == before.gate(other)
    })
    and every id: ReportId {
      gain = if is_taken and id == parcel.report.id { parcel.terms.cost() } else { 0 }
      after.possible_copies(id) <= before.possible_copies(id) + gain
    }
}

// All that a meeting learns from a parcel on a good ticket is that its sender has the report.
spec fn has_noted_sender(before: Courier, after: Courier, parcel: Parcel) -> Bool {
  has_good_ticket = parcel.ticket == before.gate(parcel.from).ticket

  has_same_meetings_but(parcel.from, before, after)
    and after.meetings.has(parcel.from) == before.meetings.has(parcel.from)
    and if before.meetings.get(parcel.from) is some(was) {
      after.meetings.get(parcel.from) is some(meeting)
        and identical(meeting, Meeting { ..was, peer_holds: meeting.peer_holds })
        and every id: ReportId {
          meeting.peer_holds.has(id)
            == (was.peer_holds.has(id) or (has_good_ticket and id == parcel.report.id))
        }
    }
}
