// Sends and receives a long report a piece at a time. Each piece is a transfer of its own, and the
// last is received as the whole report would be.

part of courier

// Returns the next piece of an offer that goes in pieces, or fails with `damaged` if the body isn't
// whole. Only the last piece has a cost, which is settled as a parcel's is.
export fn Courier.start_piece(
  edit self,
  peer: StationId,
  id: ReportId,
  body: [u8],
  checksum: u32,
) -> Piece fails Problem {
  claim if fails { identical(self, old self) }
  claim succeeds
    == ((old self).may_send(peer, id)
      and @meetings[peer].goes_in_pieces((old @state.inventory).copies[id].report)
      and is_whole_body((old @state.inventory).copies[id].report, body, checksum))

  claim if succeeds {
    result.parcel.to == peer
      and result.parcel.report.id == id
      and has_sent(
        old self,
        self,
        result.parcel,
        if result.is_last() { result.parcel.terms.cost() } else { 0 },
      )
  }

  claim if succeeds {
    result.start == @meetings[peer].arrived(result.parcel.report)
      and result.contents == body[result.start..min(result.start + 2000, body.size)]
      and result.checksum == checksum
  }

  parcel = @parcel_for(peer, id)
  if not @meetings[peer].goes_in_pieces(parcel.report) { fail Problem.wrong_form }
  if not is_whole_body(parcel.report, body, checksum) { fail Problem.damaged }

  start = @meetings[peer].arrived(parcel.report)
  piece = Piece { parcel, start, contents: body[start..].first_items(piece_size), checksum }
  @open_transfer(parcel, piece.cost())
  piece
}

// Takes in a piece. `stored` is what the disk has of its report's part, or no bytes if it has none.
// If the outcome is `carried` or `delivered`, the body to keep is `stored` up to the piece's start,
// and then the piece's contents.
export fn Courier.receive_piece(edit self, piece: Piece, stored: [u8]) -> Arrival fails Problem {
  spec id = piece.parcel.report.id
  spec kept = (old self).report_to_keep(piece.parcel.report)

  claim if fails { identical(self, old self) }
  claim succeeds == (old self).will_answer(piece.parcel)
  claim if succeeds { has_answered(old self, self, piece.parcel, result.reply) }
  claim if succeeds { has_noted_sender(old self, self, piece.parcel) }

  // A piece is taken just if the whole report would be, and it begins where a sound part ends.
  claim if succeeds {
    is_damaged = (old self).has_damaged_part(piece, stored)
    as_whole = (old self).outcome_for(piece.parcel)
    is_taken = as_whole is :carried | :delivered and piece.start == (old self).arrived(id)
    if is_damaged {
      result.part == :delete and @part(id) is none and result.reply.outcome == :partial(0)
    } else if not is_taken {
      result.part == :leave
        and identical(@state.inventory, old @state.inventory)
        and result.reply.outcome is not :carried | :delivered
    } else if piece.is_last() {
      result.part == :delete and @part(id) is none and result.reply.outcome == as_whole
    } else {
      result.part == :extend
        and @part(id)?.report == kept
        and @arrived(id) == piece.start + piece.contents.size
        and result.reply.outcome is :partial(_)
    }
  }

  // A raise costs no piece that was confirmed, whichever urgency the part and the piece have.
  claim if succeeds and (old self).part(id) is some(part) {
    is_sound =
      stored.size >= part.arrived and (not piece.is_last() or makes_whole_body(piece, stored))
    if is_sound and part.report.is_same_as(piece.parcel.report) {
      @arrived(id) >= part.arrived or result.reply.outcome is :carried | :delivered
    }
  }

  // Pieces only make a copy or earn a receipt once they add up to the author's body.
  claim if succeeds and result.reply.outcome is :carried | :delivered {
    piece.is_last() and makes_whole_body(piece, stored)
  }

  claim if succeeds {
    if result.reply.outcome == :carried {
      piece.parcel.terms is :carry(allowance)
        and @state.inventory.copies.get(id) == Held { report: kept, allowance }
    } else {
      @state.inventory.copies.get(id) == (old @state.inventory).copies.get(id)
    }
  }

  claim if succeeds {
    every other: ReportId {
      @has_receipt(other)
        == ((old self).has_receipt(other) or (other == id and result.reply.outcome == :delivered))
    }
  }

  // Only a first piece that's taken displaces anything.
  claim if succeeds {
    dropped_fairly(old @state.inventory, piece.parcel.report, result.dropped)
      and has_made_way(old @state.inventory, @state.inventory, id, result.dropped)
      and (result.dropped.is_empty()
        or (result.part == :extend and piece.start == 0 and not @is_base()))
  }

  claim if succeeds {
    result.reply.report == id
      and result.reply.room == @state.inventory.room()
      and (if result.reply.is_receipt() { @has_receipt(id) })
      and if result.reply.outcome is :partial(arrived) { arrived == @arrived(id) }
  }

  parcel = piece.parcel
  report = @report_to_keep(parcel.report)
  @check_parcel(parcel)

  if @has_damaged_part(piece, stored) {
    @state.inventory.remove_part(report.id)
    return Arrival { reply: @reply_to(parcel, :partial(0)), dropped: [], part: :delete }
  }

  if @refusal_of(piece) is some(outcome) {
    return Arrival { reply: @reply_to(parcel, outcome), dropped: [], part: :leave }
  }

  if piece.is_last() { return @receive(parcel) }

  end = piece.start + piece_size
  reserved = if @is_base() { 0 } else { report.size }
  dropped = @state.inventory.add_part(Part { report, arrived: end, reserved })
  Arrival { reply: @reply_to(parcel, :partial(end)), dropped, part: :extend }
}

// Says whether a piece shows that this station's part of its report can never be finished. A crash
// may leave more bytes on the disk than were confirmed, but never fewer.
fn Courier.has_damaged_part(self, piece: Piece, stored: [u8]) -> Bool {
  part = @part(piece.parcel.report.id) else return false

  // Two reports can share an id if their author lost its state.
  if not part.report.is_same_as(piece.parcel.report) or stored.size < part.arrived { return true }
  piece.start == part.arrived and piece.is_last() and not makes_whole_body(piece, stored)
}

fn makes_whole_body(piece: Piece, stored: [u8]) -> Bool {
  piece.start <= stored.size
    and is_whole_body(piece.parcel.report, stored[..piece.start] + piece.contents, piece.checksum)
}

// Returns what to answer a piece that adds nothing, or none if it's to be taken.
fn Courier.refusal_of(self, piece: Piece) -> Outcome? {
  claim result is not none or not @holds(piece.parcel.report.id)

  arrived = @arrived(piece.parcel.report.id)
  as_whole = @outcome_for(piece.parcel)
  match as_whole {
    :carried | :delivered => if piece.start == arrived { none } else { :partial(arrived) }
    // It may be a repeat whose first reply was lost, so its sender has to hear where to go on.
    :expired => :partial(arrived)
    else => as_whole
  }
}
