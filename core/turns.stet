// Whose turn it is among a vehicle's short reports.
//
// Short reports stand in one line, the oldest first, and those of each urgency are offered in that
// order. One that's too large for a brief meeting would use up every such meeting. So when a
// transfer breaks or is refused, its report loses its turn. It goes behind all the short reports
// that are then held, and stays ahead of those that are dated later.
//
// A transfer costs its report one turn at most, at whichever of these comes first:
// - Its meeting is ended with no reply (`Courier.end_meeting`), even if the peer took the copy.
// - A reply or a later summary shows that the peer didn't take it (`Courier.settle`).
//
// A long report keeps the pieces that got through, so `Meeting.offers` ignores its lost turns.

import ./inventory { Held, Inventory, has_same_copies_but }
import ./parts { is_long }
import ./reports { ReportId, Stamp }
import ./tickets { Escrow }

// The lowest goes first. A report begins at its own stamp. Once it has lost its turn, it has the
// stamp at which the line then ended, and a higher `order` than any before it there.
pub data Turn { stamp: Stamp, order: Size = 0 }

Turn is Ordered

pub fn turn_of(held: Held) -> Turn {
  Turn { stamp: held.waits_behind else held.report.stamp(), order: held.stall_order }
}

// Sends a transfer's report to the back of the line, unless that transfer has already done so.
pub fn lose_turn(edit inventory: Inventory, edit escrow: Escrow) {
  claim escrow == Escrow { ..old escrow, has_lost_turn: true }
  claim has_lost_one_turn(old inventory, inventory, old escrow)
  claim has_same_copies_but(escrow.id, old inventory, inventory)
  claim inventory.owner == old inventory.owner and inventory.capacity == old inventory.capacity
  claim if (old inventory).copies.get(escrow.id) is some(was) {
    inventory.copies[escrow.id].allowance == was.allowance
      and inventory.copies[escrow.id].is_unsent == was.is_unsent
  }

  if escrow.has_lost_turn { return }
  escrow.has_lost_turn = true

  // The report may have been dropped or cleared since it was sent.
  if not inventory.copies.has(escrow.id) { return }
  last = last_turn(inventory) else return
  order = Size.of(last.order + 1) else panic("no vehicle has 2^56 transfers break")
  inventory.set_turn(escrow.id, last.stamp, order)
}

// Returns where the line ends. It has both urgencies, since any report may be raised.
fn last_turn(inventory: Inventory) -> Turn? {
  claim every _, held in inventory.copies {
    is_long(held.report) or result is some(last) and turn_of(held) <= last
  }

  inventory.copies
    .filter_map((_, held) => if is_long(held.report) { none } else { turn_of(held) })
    .max()
}

// A transfer that came to nothing sends its report to the back, unless it has already done so. No
// other report moves.
pub spec fn has_lost_one_turn(before: Inventory, after: Inventory, lost: Escrow?) -> Bool {
  every id, held in after.copies {
    if lost is some(escrow) and escrow.id == id and not escrow.has_lost_turn {
      has_gone_to_back(id, before, after)
    } else {
      before.copies.get(id) is some(was) and turn_of(held) == turn_of(was)
    }
  }
}

// Says that a copy, if it's held, is behind every turn that a short one had.
spec fn has_gone_to_back(id: ReportId, before: Inventory, after: Inventory) -> Bool {
  if after.copies.get(id) is some(moved) {
    every _, held in before.copies { held.report.size > 2000 or turn_of(held) < turn_of(moved) }
  }
}

// In earlier builds, a report that had lost its turn waited behind even those that came later. This
// leaves the order as it is, and has new ones go behind.
pub fn upgrade_turns(edit inventory: Inventory) {
  last = last_turn(inventory) else return
  for id in inventory.copies.keys() {
    if inventory.copies.get(id)?.stall_order is some(order) and order > 0 {
      inventory.set_turn(id, last.stamp, order)
    }
  }
}
