// The sender's side of a transfer: it sets the cost aside, and settles that once it hears how the
// transfer ended. core/tickets.stet says how it can be sure.

part of courier

// Starts to hand over an offer that goes whole. Returns the parcel to send with the report's body.
// The cost leaves the allowance now, and comes back only once the peer is known not to have taken
// the copy.
export fn Courier.start_transfer(edit self, peer: StationId, id: ReportId) -> Parcel fails Problem {
  claim if fails { identical(self, old self) }
  claim succeeds
    == ((old self).may_send(peer, id)
      and not @meetings[peer].goes_in_pieces((old @state.inventory).copies[id].report))

  claim if succeeds {
    result.to == peer
      and result.report.id == id
      and has_sent(old self, self, result, result.terms.cost())
  }

  parcel = @parcel_for(peer, id)
  if @meetings[peer].goes_in_pieces(parcel.report) { fail Problem.wrong_form }

  @open_transfer(parcel, parcel.terms.cost())
  parcel
}

fn Courier.parcel_for(self, peer: StationId, id: ReportId) -> Parcel fails Problem {
  outbox = @outbox(peer)
  if outbox.escrow is not none { fail Problem.transfer_open }

  meeting = @meetings.get(peer) else fail Problem.not_offered
  held = @state.inventory.copies.get(id) else fail Problem.not_offered
  terms = meeting.terms_for(held) else fail Problem.not_offered
  Parcel { from: @id(), to: peer, ticket: outbox.ticket, report: held.report, terms }
}

fn Courier.open_transfer(edit self, parcel: Parcel, cost: Size) {
  require @state.inventory.copies.get(parcel.report.id) is some(held) and cost <= held.allowance

  id = parcel.report.id
  @state.inventory.spend(id, cost)
  @state.outboxes[parcel.to] = Outbox { ..@outbox(parcel.to), escrow: Escrow { id, cost } }
}

// Says that a report is on offer to a peer, and that no transfer to that peer is open.
spec fn Courier.may_send(self, peer: StationId, id: ReportId) -> Bool {
  @outbox(peer).escrow is none
    and @meetings.get(peer) is some(meeting)
    and @state.inventory.copies.get(id) is some(held)
    and meeting.terms_for(held) is not none
}

// A parcel goes on its meeting's terms, and its cost leaves just its own report's allowance.
spec fn has_sent(before: Courier, after: Courier, parcel: Parcel, cost: Int) -> Bool {
  id = parcel.report.id

  parcel.from == before.id()
    and after.may_hear_of(id)
    and parcel.ticket == before.outbox(parcel.to).ticket
    and before.state.inventory.copies.get(id) is some(held)
    and parcel.report == held.report
    and before.meetings.get(parcel.to) is some(meeting)
    and parcel.terms == meeting.terms_for(held)
    and after.possible_copies(id) == before.possible_copies(id) - cost
    and every other: ReportId {
      other == id
        or after.state.inventory.copies.get(other) == before.state.inventory.copies.get(other)
    }
}

// Takes in the reply to a parcel or a piece. Returns the report if the reply was a receipt that
// cleared it. Delete its body or part.
export fn Courier.finish_transfer(edit self, reply: Reply) -> ReportId? fails Problem {
  claim if fails { identical(self, old self) }
  claim succeeds == (@is_addressee(reply.from, reply.to) and (old self).may_hear_of(reply.report))
  claim if succeeds { has_settled(old self, self, reply.from, reply.gate) }

  spec is_news = reply.gate.ticket > (old self).outbox(reply.from).ticket

  claim is_news or identical(@meetings, old @meetings)
  claim if succeeds and is_news and (old @meetings).get(reply.from) is some(was) {
    is_with_peer = reply.outcome == :carried or reply.outcome == :already_held
    @meetings.get(reply.from) is some(meeting)
      and meeting.peer == was.peer
      and meeting.peer_room == reply.room
      and every id: ReportId {
        meeting.peer_holds.has(id)
          == (was.peer_holds.has(id) or (is_with_peer and id == reply.report))
      }
  }

  claim if succeeds and is_news and (old @meetings).get(reply.from) is some(was) {
    told = if reply.outcome is :partial(arrived) { arrived } else { none }
    @meetings.get(reply.from) is some(meeting) and every id: ReportId {
      meeting.peer_parts.get(id) == if id == reply.report { told } else { was.peer_parts.get(id) }
    }
  }

  claim has_same_meetings_but(reply.from, old self, self)
  claim if succeeds {
    every id: ReportId {
      is_delivered = id == reply.report and reply.is_receipt()
      @has_receipt(id) == ((old self).has_receipt(id) or is_delivered)
        and @holds(id) == ((old self).holds(id) and not is_delivered)
        and @part(id) == (if is_delivered { none } else { (old self).part(id) })
        and (result == id) == ((old self).has_bytes_of(id) and is_delivered)
    }
  }

  @check_address(reply.from, reply.to)
  if @is_forgotten(reply.report) { fail Problem.id_reused }

  if @outbox(reply.from).is_news(reply.gate) and edit @meetings.get(reply.from) is some(meeting) {
    meeting.peer_room = reply.room
    if reply.outcome is :carried | :already_held { meeting.peer_holds.add(reply.report) }
    if reply.outcome is :partial(arrived) {
      meeting.peer_parts[reply.report] = arrived
    } else {
      meeting.peer_parts.swap_remove(reply.report)
    }
  }

  @settle(reply.from, reply.gate)
  if not reply.is_receipt() { return none }

  had_bytes = @has_bytes_of(reply.report)
  @state.receipts.add(reply.report)
  @state.inventory.remove(reply.report)
  @state.inventory.remove_part(reply.report)
  if had_bytes { reply.report } else { none }
}

pub fn Courier.outbox(self, peer: StationId) -> Outbox { @state.outboxes.get(peer) else Outbox {} }

// Closes the open transfer to a peer, if the peer's gate shows how it ended. If the copy wasn't
// taken, the report gets its cost back, and loses its turn.
fn Courier.settle(edit self, peer: StationId, gate: Gate) {
  spec was = (old self).outbox(peer)
  spec is_lost = gate.last_taken < was.ticket < gate.ticket

  claim has_lost_one_turn(
    old @state.inventory,
    @state.inventory,
    if is_lost { was.escrow } else { none },
  )

  var escrow = @state.outboxes.get_or_insert(peer, Outbox {}).settle(gate) else return
  @state.inventory.refund(escrow.id, escrow.cost)
  lose_turn(edit @state.inventory, edit escrow)
}

// A peer's gate adds to an allowance only if it cancels the ticket of a parcel that wasn't taken.
spec fn has_settled(before: Courier, after: Courier, peer: StationId, gate: Gate) -> Bool {
  was = before.outbox(peer)
  is_news = gate.ticket > was.ticket
  refund = if is_news and gate.last_taken < was.ticket { was.escrow } else { none }

  identical(after.state.gates, before.state.gates)
    and after.outbox(peer) == (if is_news { Outbox { ticket: gate.ticket } } else { was })
    and (every other: StationId { other == peer or after.outbox(other) == before.outbox(other) })
    and every id: ReportId {
      gain = if refund is some(escrow) and escrow.id == id { escrow.cost } else { 0 }
      after.possible_copies(id) <= before.possible_copies(id) + gain
    }
}
