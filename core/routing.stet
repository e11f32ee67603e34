// Which reports a peer is offered, in what order, and with how much allowance. This is Spray and
// Wait, with the allowance split by what has been learned about the two vehicles.

import ./habits { Score, Standing }
import ./inventory { Held, Room }
import ./parts { PieceStart, is_long }
import ./reports { Allowance, Report, ReportId }
import ./turns { Turn, turn_of }

// How a report is handed over.
pub type Terms =
  // To base, which needs no allowance.
  | deliver
  // To a vehicle, which may make this many further copies.
  | carry(Allowance)

// Returns what the sender's allowance pays: one for the new copy, and all that goes with it.
pub fn Terms.cost(self) -> Size {
  match self {
    :deliver => 0
    :carry(allowance) => 1 + Int(allowance)
  }
}

pub data Offer {
  report: Report,
  terms: Terms,
  // Whether to send it with `start_piece`, and not with `start_transfer`.
  is_in_pieces: Bool = false,
}

// What a vehicle knows about a peer that's in range.
pub data Meeting {
  // The vehicle's own score, from before this meeting, as the peer's is.
  own_reach: Score,
  peer: Standing,
  peer_room: Room,
  peer_holds: Set<ReportId>,
  // How many bytes each of the peer's parts has.
  peer_parts: Map<ReportId, PieceStart> = Map(),
  peer_takes_pieces: Bool = true,
}

// An earlier build is sent a long report whole. It would refuse the first piece at every meeting,
// and that would hold up all the reports behind it.
pub fn Meeting.goes_in_pieces(self, report: Report) -> Bool {
  claim result == (report.size > 2000 and @peer_takes_pieces)

  is_long(report) and @peer_takes_pieces
}

pub fn Meeting.offer_of(self, report: Report, terms: Terms) -> Offer {
  claim result.report == report and result.terms == terms

  Offer { report, terms, is_in_pieces: @goes_in_pieces(report) }
}

// Returns how many bytes of a report the peer already has.
pub fn Meeting.arrived(self, report: Report) -> PieceStart {
  arrived = @peer_parts.get(report.id) else 0

  // A part that's as long as the report is of another one, whose author lost its state.
  if arrived < report.size { arrived } else { 0 }
}

// Says that nothing the peer has told of itself would make it refuse the report.
pub spec fn Meeting.could_take(self, report: Report) -> Bool {
  @peer == :base
    or (not @peer_holds.has(report.id) and (@arrived(report) > 0 or @peer_room.fits(report)))
}

// Returns none if the peer shouldn't get this report.
pub fn Meeting.terms_for(self, held: Held) -> Terms? {
  claim (result == :deliver) == (@peer == :base)
  claim if result is some(terms) { terms.cost() <= held.allowance }
  claim result is none or @could_take(held.report)

  // A copy with allowance left is never kept from a better vehicle, and only an urgent one with
  // some to spare goes to a worse.
  claim if @peer is :vehicle(peer_reach) and @could_take(held.report) {
    (result is not none)
      == if peer_reach > @own_reach {
        held.allowance >= 1
      } else {
        held.allowance >= 2 and (held.report.urgency == :urgent or peer_reach == @own_reach)
      }
  }

  :vehicle(peer_reach) = @peer else return :deliver
  if @peer_holds.has(held.report.id) { return none }
  if not @peer_room.fits(held.report) and @arrived(held.report) == 0 { return none }
  if not is_worth_a_copy(held, @own_reach, peer_reach) { return none }
  :carry(peer_share(held.allowance - 1, @own_reach, peer_reach))
}

fn is_worth_a_copy(held: Held, own_reach: Score, peer_reach: Score) -> Bool {
  match held.allowance {
    0 => false
    // Saving the last one keeps a convoy from using them all up before it meets the supply truck.
    1 => peer_reach > own_reach
    else => held.report.urgency == :urgent or peer_reach >= own_reach
  }
}

// This is added to both scores, so that two vehicles with hardly any history split evenly.
const benefit_of_doubt = 50_000

// Splits an allowance in proportion to the scores. The peer's share is rounded to the nearest, and
// a half stays with the sender.
fn peer_share(spare: Allowance, own_reach: Score, peer_reach: Score) -> Allowance {
  claim result <= spare

  weight = peer_reach + benefit_of_doubt
  total = own_reach + benefit_of_doubt + weight
  Allowance((2 * Int(spare) * weight + total - 1) / (2 * total))
}

// Orders the offers of one urgency, with the lowest first.
data Precedence {
  // What's still to send of a long report, which is never nothing. So a short report, for which
  // this isn't counted, goes ahead of every long one.
  bytes_left: Int = 0,
  turn: Turn,
}

Precedence is Ordered

// Short reports take turns (core/turns.stet). A long one loses nothing by a break, so the one
// that's nearest to its end goes first, and then the oldest.
fn Meeting.precedence_of(self, held: Held) -> Precedence {
  if not is_long(held.report) { return Precedence { turn: turn_of(held) } }

  bytes_left = held.report.size - @arrived(held.report)
  Precedence { bytes_left, turn: Turn { stamp: held.report.stamp() } }
}

// Lists what the peer should get, with urgent reports first.
pub fn Meeting.offers(self, copies: [Held]) -> List<Offer> {
  claim is_urgent_first(result)
  claim every offer in result { @could_take(offer.report) }
  claim every offer in result {
    copies.any(held => held.report == offer.report and @terms_for(held) == offer.terms)
  }

  claim every held in copies {
    if @terms_for(held) is some(terms) { result.has(@offer_of(held.report, terms)) }
  }

  claim if @peer == :base {
    every held in copies { result.has(@offer_of(held.report, :deliver)) }
  }

  copies
    .sorted_by(held => (held.report.urgency != :urgent, @precedence_of(held)))
    .filter_map(held => @terms_for(held).map(terms => @offer_of(held.report, terms)))
}

pub spec fn is_urgent_first(offers: [Offer]) -> Bool {
  every later in 0..offers.size {
    every earlier in 0..later {
      offers[later].report.urgency == :routine or offers[earlier].report.urgency == :urgent
    }
  }
}
