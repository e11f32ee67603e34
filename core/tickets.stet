// Lets a sender find out for certain whether a transfer took place, however the radio fails.
//
// A receiver gives each sender one numbered ticket at a time, which is good for one parcel. The
// next ticket cancels it, and comes with the number of the last one that brought a copy in. So a
// sender that sees a newer ticket knows either that its parcel was taken, or that it never can be.

import bytes { Bytes }
import ./reports { ReportId }

// A receiver's record of one sender. It's sent to that sender in every summary and reply.
pub data Gate {
  // The only ticket that's good.
  ticket: Size = 1,
  // The ticket of the last parcel whose copy was taken, or 0.
  last_taken: Size = 0,
}

// Cancels the ticket, and issues the next.
pub fn Gate.renew(edit self) { @ticket += 1 }

// Uses up the ticket on a parcel whose copy is taken.
pub fn Gate.admit(edit self) {
  @last_taken = @ticket
  @renew()
}

// The allowance that has left with a parcel.
pub data Escrow {
  id: ReportId,
  cost: Size,
  // Whether this transfer has already cost the report its turn (core/turns.stet).
  has_lost_turn: Bool = false,
}

pub Escrow is Bytes { has_lost_turn as "is_broken" }

// A sender's record of one receiver.
pub data Outbox {
  // The newest ticket from that receiver, or 0.
  ticket: Size = 0,
  // What was sent on that ticket, if it has been used.
  escrow: Escrow? = none,
}

// Says whether a gate, and so the message that it came in, is newer than all that were heard
// before.
pub fn Outbox.is_news(self, gate: Gate) -> Bool { gate.ticket > @ticket }

// Takes in a gate from the receiver, which may be late or repeated. Returns the escrow if its
// parcel can now never be taken.
pub fn Outbox.settle(edit self, gate: Gate) -> Escrow? {
  if not @is_news(gate) { return none }

  refund = if gate.last_taken < @ticket { @escrow } else { none }
  @ticket = gate.ticket
  @escrow = none
  refund
}
