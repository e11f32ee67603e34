// Opens a meeting with a swap of summaries, lists what's on offer in it, and ends it.

part of courier

// Reports that another station has come into range. Returns the summary to send to it.
export fn Courier.encounter(edit self, peer: StationId, now: Moment) -> Summary fails Problem {
  claim if fails { identical(self, old self) }
  claim fails == (peer == @id())
  claim if succeeds {
    result.from == @id()
      and result.to == peer
      and result.gate == @gate(peer)
      and result.gate.ticket > (old self).gate(peer).ticket
      and result.ticket_seen == @outbox(peer).ticket
      and result.standing == @standing(now)
      and (result.standing == :base) == @is_base()
      and result.room == @state.inventory.room()
  }

  claim if succeeds {
    every id: ReportId {
      result.holds.has(id) == @holds(id) and result.receipts.has(id) == @has_receipt(id)
    }
  }

  claim if succeeds {
    result.parts is some(parts) and every id: ReportId { parts.get(id) == @part(id)?.arrived }
  }

  if peer == @id() { fail Problem.id_reused }

  // A parcel from an earlier meeting can't arrive after this, so the peer may take its cost back.
  @state.gates.get_or_insert(peer, Gate {}).renew()

  Summary {
    from: @id(),
    to: peer,
    gate: @gate(peer),
    ticket_seen: @outbox(peer).ticket,
    standing: @standing(now),
    room: @state.inventory.room(),
    holds: Set.of(@state.inventory.copies.keys()),
    receipts: @state.receipts,
    parts: @state.inventory.parts.progress(),
  }
}

// Takes in a peer's summary. Returns the reports that its receipts cleared. Delete each one's body
// or part. It only opens a meeting if it's newer than each summary and reply heard from that peer.
export fn Courier.hear_summary(edit self, summary: Summary, now: Moment) -> List<ReportId>
    fails Problem {
  claim if fails { identical(self, old self) }
  claim succeeds
    == (@is_addressee(summary.from, summary.to)
      and summary.ticket_seen <= @gate(summary.from).ticket
      and (every id: ReportId {
        if summary.receipts.has(id) { (old self).may_hear_of(id) }
      })
      and (if summary.parts is some(parts) {
        every id, _ in parts { (old self).may_hear_of(id) }
      })
      and every id in summary.holds { (old self).may_hear_of(id) })

  claim if succeeds { has_settled(old self, self, summary.from, summary.gate) }
  claim if succeeds {
    is_news = summary.gate.ticket > (old self).outbox(summary.from).ticket
    if is_news {
      @meetings.get(summary.from) is some(meeting)
        and meeting.peer == summary.standing
        and (@is_base() or (old self).standing(now) == :vehicle(meeting.own_reach))
        and meeting.peer_room == summary.room
        and identical(meeting.peer_holds, summary.holds)
        and identical(meeting.peer_parts, summary.parts else Map())
        and meeting.peer_takes_pieces == (summary.parts is not none)
    } else {
      // Old news changes neither the score nor what's to be sent, but for what its receipts clear.
      identical(@meetings, old @meetings)
        and identical(@state.habits, old @state.habits)
        and every id, held in @state.inventory.copies {
          (old @state.inventory).copies.get(id) == held
        }
    }
  }

  claim has_same_meetings_but(summary.from, old self, self)
  claim if succeeds {
    every id: ReportId {
      is_delivered = summary.receipts.has(id)
      @has_receipt(id) == ((old self).has_receipt(id) or is_delivered)
        and @holds(id) == ((old self).holds(id) and not is_delivered)
        and @part(id) == (if is_delivered { none } else { (old self).part(id) })
        and result.has(id) == ((old self).has_bytes_of(id) and is_delivered)
    }
  }

  @check_address(summary.from, summary.to)
  if @has_forgotten_any(summary) { fail Problem.id_reused }

  // A late or repeated summary isn't another visit, and mustn't undo what's been learned since.
  if @outbox(summary.from).is_news(summary.gate) {
    @meetings[summary.from] = Meeting {
      own_reach: @state.habits.reach(now),
      peer: summary.standing,
      peer_room: summary.room,
      peer_holds: summary.holds,
      peer_parts: summary.parts else Map(),
      peer_takes_pieces: summary.parts is not none,
    }

    @state.habits.record(summary.from, summary.standing, now)
  }

  @settle(summary.from, summary.gate)
  @state.receipts.add_all(summary.receipts)
  @state.inventory.clear_delivered(summary.receipts)
}

// Lists the reports to hand to a peer, with the most important first. It's empty until a new
// summary has been heard from the peer.
export fn Courier.offers(self, peer: StationId) -> List<Offer> {
  claim is_urgent_first(result)
  claim every offer in result {
    @meetings.get(peer) is some(meeting) and meeting.could_take(offer.report)
  }

  claim every offer in result {
    @state.inventory.copies.get(offer.report.id) is some(held)
      and held.report == offer.report
      and @meetings[peer].terms_for(held) == offer.terms
  }

  claim if @meetings.get(peer) is some(meeting) {
    every _, held in @state.inventory.copies {
      if meeting.terms_for(held) is some(terms) { result.has(meeting.offer_of(held.report, terms)) }
    }
  }

  claim if @meetings.get(peer) is some(meeting) and meeting.peer == :base {
    every _, held in @state.inventory.copies { result.has(meeting.offer_of(held.report, :deliver)) }
  }

  meeting = @meetings.get(peer) else return []
  meeting.offers(@state.inventory.copies.values())
}

// Reports that a peer has gone out of range. An open transfer now counts as broken, so its report
// loses its turn. Its cost is settled at the next meeting.
export fn Courier.end_meeting(edit self, peer: StationId) {
  spec was = (old self).outbox(peer)

  claim not @meetings.has(peer) and has_same_meetings_but(peer, old self, self)
  claim has_lost_one_turn(old @state.inventory, @state.inventory, was.escrow)
  claim @outbox(peer)
    == Outbox { ..was, escrow: was.escrow.map(open => Escrow { ..open, has_lost_turn: true }) }
  claim every id: ReportId { @possible_copies(id) == (old self).possible_copies(id) }

  @meetings.swap_remove(peer)
  edit outbox = @state.outboxes.get(peer) else return
  if edit outbox.escrow is some(escrow) { lose_turn(edit @state.inventory, edit escrow) }
}

// Meetings can overlap, and what happens in one tells a station nothing about the others.
spec fn has_same_meetings_but(peer: StationId, before: Courier, after: Courier) -> Bool {
  every other: StationId {
    other == peer or identical(after.meetings.get(other), before.meetings.get(other))
  }
}

// Says that all that a sender knows about a peer in range is still true.
pub spec fn Courier.is_up_to_date_on(self, peer: Courier) -> Bool {
  @outbox(peer.id()) == Outbox { ticket: peer.gate(@id()).ticket }
    and @meetings.get(peer.id()) is some(meeting)
    and (meeting.peer == :base) == peer.is_base()
    and meeting.peer_room == peer.state.inventory.room()
    and meeting.peer_takes_pieces
    and every id: ReportId {
      (if peer.holds(id) { meeting.peer_holds.has(id) })
        and not (peer.has_receipt(id) and @holds(id))
    }
}
