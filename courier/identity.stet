// Refuses a message that's for another station, or that shows that this one's id has been reused.
//
// A station that has lost some of its state numbers its reports and tickets again. It can tell when
// a peer names one that it doesn't recall.

part of courier

fn Courier.check_address(self, from: StationId, to: StationId) fails Problem {
  if to != @id() { fail Problem.misaddressed }
  if from == @id() { fail Problem.id_reused }
}

fn Courier.check_parcel(self, parcel: Parcel) fails Problem {
  @check_address(parcel.from, parcel.to)
  if parcel.terms == :deliver and not @is_base() { fail Problem.misaddressed }
  if @is_forgotten(parcel.report.id) or @is_forgotten_ticket(parcel.from, parcel.ticket) {
    fail Problem.id_reused
  }
}

// Says whether a peer knows of a ticket or a report from this station that it doesn't recall.
fn Courier.has_forgotten_any(self, summary: Summary) -> Bool {
  @is_forgotten_ticket(summary.from, summary.ticket_seen)
    or summary.receipts.highest_of(@id()) > @state.reports_written
    or @state.inventory.copies.any((id, _) => summary.receipts.has(id) and @is_forgotten(id))
    or summary.holds.any(id => @is_forgotten(id))
    or summary.parts is some(parts) and parts.any((id, _) => @is_forgotten(id))
}

// Says whether a report that a peer has named is this station's, though it doesn't recall sending
// it. The peer's report is then an older one, whose number is being used again.
fn Courier.is_forgotten(self, id: ReportId) -> Bool {
  id.author == @id() and (id.number > @state.reports_written or @holds_unsent(id))
}

// Says whether a peer has a newer ticket than this station recalls giving it.
fn Courier.is_forgotten_ticket(self, peer: StationId, ticket: Size) -> Bool {
  ticket > @gate(peer).ticket
}

fn Courier.holds_unsent(self, id: ReportId) -> Bool {
  @state.inventory.copies.get(id) is some(held) and held.is_unsent
}

// Says that a message is to this station from another.
spec fn Courier.is_addressee(self, from: StationId, to: StationId) -> Bool {
  to == @id() and from != @id()
}

// Says that a parcel is meant for this station, and names nothing that it doesn't recall.
spec fn Courier.will_answer(self, parcel: Parcel) -> Bool {
  @is_addressee(parcel.from, parcel.to)
    and @may_hear_of(parcel.report.id)
    and parcel.ticket <= @gate(parcel.from).ticket
    and (@is_base() or parcel.terms != :deliver)
}

// Says that a peer could rightly name a report to this station: it's someone else's, or one that
// this station recalls writing and sending.
pub spec fn Courier.may_hear_of(self, id: ReportId) -> Bool {
  id.author != @id() or (id.number <= @state.reports_written and not @holds_unsent(id))
}
