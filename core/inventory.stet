// The copies and parts at one station, and which of them give way when space runs out.

import bytes { Bytes }
import ./parts { Part, Parts, has_lost_just }
import ./receipts { Receipts }
import ./reports { Allowance, Report, ReportId, Stamp, StationId, Urgency }

// A vehicle's copy of a report.
pub data Held {
  report: Report,
  allowance: Allowance,
  // This and the next field record a lost turn, and are 0 and none until there is one. Rust callers
  // know them by these names. Inside the library, read them through `turns.turn_of`.
  stall_order: Size = 0,
  waits_behind: Stamp? = none,
  // Whether this is the author's copy, and has never been put in a parcel.
  is_unsent: Bool = false,
} where allowance <= report.first_allowance

pub Held is Bytes { removed = ["has_stalled"] }

// The largest report of each urgency that a vehicle could take on, in bytes.
pub data Room { routine: Size, urgent: Size }

pub fn Room.fits(self, report: Report) -> Bool {
  claim result == (report.size <= if report.urgency == :urgent { @urgent } else { @routine })

  match report.urgency {
    :routine => report.size <= @routine
    :urgent => report.size <= @urgent
  }
}

// A report only displaces those of a lower rank. Swapping equals would destroy the allowance of the
// one that's dropped, and gain nothing. The owner's rank highest, since the others are safe with
// their authors.
type Rank = carried_routine | carried_urgent | own

fn rank_of(report: Report, owner: StationId) -> Rank {
  if report.id.author == owner { return :own }
  match report.urgency {
    :routine => :carried_routine
    :urgent => :carried_urgent
  }
}

// The bytes that the copies of each rank take.
data Usage { routine: Size = 0, urgent: Size = 0, own: Size = 0 }

fn Usage.of(self, rank: Rank) -> edit Size {
  match rank {
    :carried_routine => @routine
    :carried_urgent => @urgent
    :own => @own
  }
}

pub type Inventory {
  pub readonly owner: StationId,
  pub readonly capacity: Size,
  pub readonly copies: Map<ReportId, Held> = Map(),
  usage: Usage = Usage {},
  pub readonly parts: Parts = Parts(),
}
  claim @copies.values().sum(held => held.report.size)
    <= @capacity - @parts.routine_bytes - @parts.urgent_bytes
  claim every id, _ in @parts.by_id { not @copies.has(id) }
  claim @copies.values().sum(held => held.report.size)
    == @usage.routine + @usage.urgent + @usage.own
  claim @usage.routine == @copies.values().sum(held => size_in(:carried_routine, held, @owner))
  claim @usage.urgent == @copies.values().sum(held => size_in(:carried_urgent, held, @owner))
  claim @usage.own == @copies.values().sum(held => size_in(:own, held, @owner))
  claim every id, held in @copies { held.report.id == id }
  claim every method { @owner == old @owner and @capacity == old @capacity }

pub Inventory is Bytes

fn size_in(rank: Rank, held: Held, owner: StationId) -> Size {
  if rank_of(held.report, owner) == rank { held.report.size } else { 0 }
}

pub fn Inventory.new(owner: StationId, capacity: Size) -> Inventory {
  Inventory { owner, capacity }
}

fn Inventory.left_by_copies(self) -> Size {
  @capacity - @usage.routine - @usage.urgent - @usage.own
}

fn Inventory.free(self) -> Size {
  @left_by_copies() - @parts.routine_bytes - @parts.urgent_bytes
}

pub spec fn Inventory.bytes_taken(self) -> Int {
  @copies.values().sum(held => held.report.size) + @parts.by_id.values().sum(part => part.reserved)
}

// Returns the room that there is for other vehicles' reports.
pub fn Inventory.room(self) -> Room {
  // A routine report gets the free space, and an urgent one also what routine parts and carried
  // routine copies take.
  claim result.routine == @capacity - @bytes_taken()
  claim result.urgent
    == result.routine + @parts.routine_bytes + @copies.values().sum(held => {
      if held.report.id.author != @owner and held.report.urgency == :routine {
        held.report.size
      } else {
        0
      }
    })

  Room { routine: @free(), urgent: @free() + @parts.routine_bytes + @usage.routine }
}

pub fn Inventory.own_bytes(self) -> Size {
  claim result == @copies.values().sum(held => {
    if held.report.id.author == @owner { held.report.size } else { 0 }
  })

  @usage.own
}

pub fn Inventory.has_room_for(self, report: Report) -> Bool {
  if @has_reserved_for(report) { return true }
  if report.id.author != @owner { return @room().fits(report) }
  report.size <= @capacity - @own_bytes()
}

pub fn Inventory.has_reserved_for(self, report: Report) -> Bool {
  @parts.get(report.id) is some(part) and report.size <= part.reserved
}

// The rules for what may be dropped from an inventory to make room for a newcomer.
pub spec fn dropped_fairly(before: Inventory, newcomer: Report, dropped: [ReportId]) -> Bool {
  had_room =
    before.bytes_taken() + newcomer.size <= before.capacity or before.has_reserved_for(newcomer)
  no_routine_is_left = no_part_is_left(:routine, before, newcomer, dropped)
    and every id, held in before.copies {
      id.author == before.owner or held.report.urgency == :urgent or dropped.has(id)
    }

  may_drop_urgent = no_routine_is_left and newcomer.id.author == before.owner

  every id in dropped {
    not had_room
      and if before.copies.get(id) is some(lost) {
        id.author != before.owner
          and no_part_is_left(lost.report.urgency, before, newcomer, dropped)
          and (lost.report.urgency == :routine or may_drop_urgent)
      } else {
        id != newcomer.id
          and before.parts.get(id) is some(lost)
          and (lost.report.urgency == :routine or may_drop_urgent)
      }
  }
}

spec fn no_part_is_left(
  urgency: Urgency,
  before: Inventory,
  newcomer: Report,
  dropped: [ReportId],
) -> Bool {
  every id, part in before.parts.by_id {
    part.report.urgency != urgency or id == newcomer.id or dropped.has(id)
  }
}

// Says that the dropped copies and parts are gone, and that all but the newcomer's are otherwise as
// they were.
pub spec fn has_made_way(
  before: Inventory,
  after: Inventory,
  newcomer: ReportId,
  dropped: [ReportId],
) -> Bool {
  every id: ReportId {
    id == newcomer
      or (after.copies.get(id) == (if dropped.has(id) { none } else { before.copies.get(id) })
        and after.parts.get(id) == (if dropped.has(id) { none } else { before.parts.get(id) }))
  }
}

// Stores a copy, in place of any part of it. Returns the other reports whose copies or parts were
// dropped to make room.
pub fn Inventory.add(edit self, held: Held) -> List<ReportId> {
  require not @copies.has(held.report.id) and @has_room_for(held.report)

  claim @copies.get(held.report.id) == held and not @parts.has(held.report.id)
  claim has_made_way(old self, self, held.report.id, result)
  claim dropped_fairly(old self, held.report, result)

  report = held.report
  dropped = @make_room_for(report)
  @copies[report.id] = held
  @usage.of(rank_of(report, @owner)) += report.size
  dropped
}

// Stores a part, in place of any shorter one. Returns what was dropped, as `add` does.
pub fn Inventory.add_part(edit self, part: Part) -> List<ReportId> {
  require not @copies.has(part.report.id)
  require part.reserved == 0 or (part.reserved == part.report.size and @has_room_for(part.report))

  claim @parts.get(part.report.id) == part
  claim has_made_way(old self, self, part.report.id, result)
  claim dropped_fairly(old self, part.report, result)
  claim part.reserved > 0 or result.is_empty()

  dropped = if part.reserved > 0 { @make_room_for(part.report) } else { List<ReportId>() }
  @parts.remove(part.report.id)
  @parts.add(part)
  dropped
}

// Frees as many bytes as a report takes, starting with those of its own part.
fn Inventory.make_room_for(edit self, report: Report) -> List<ReportId> {
  require not @copies.has(report.id) and @has_room_for(report)

  claim @free() >= report.size and not @copies.has(report.id) and not @parts.has(report.id)
  claim has_made_way(old self, self, report.id, result)
  claim dropped_fairly(old self, report, result)

  @parts.remove(report.id)
  var dropped = @parts.drop_oldest(:routine, @left_by_copies() - report.size)
  dropped.append(@drop_oldest(:carried_routine, report.size))
  dropped.append(@parts.drop_oldest(:urgent, @left_by_copies() - report.size))
  dropped.append(@drop_oldest(:carried_urgent, report.size))
  dropped
}

// Drops copies of one rank until `needed` bytes are free or none is left. The oldest go first,
// since they've had the longest to reach base by another way.
fn Inventory.drop_oldest(edit self, rank: Rank, needed: Size) -> List<ReportId> {
  claim has_lost_only(old self, self, rank, result)
  claim if (old self).free() >= needed { result.is_empty() and @usage == old @usage }
  claim @free() >= needed or every _, held in @copies { rank_of(held.report, @owner) != rank }
  claim @free() >= needed or @usage.of(rank) == 0

  var dropped = List<ReportId>()
  if @free() >= needed { return dropped }

  oldest_first = @copies.values().sorted_by(held => held.report.stamp())
  for at, held in oldest_first {
    invariant @owner == old @owner and @capacity == old @capacity
    invariant has_lost_only(old self, self, rank, dropped)
    invariant @free() >= needed or every seen in oldest_first[..at] {
      rank_of(seen.report, @owner) != rank or dropped.has(seen.report.id)
    }

    if @free() < needed and rank_of(held.report, @owner) == rank {
      @remove(held.report.id)
      dropped.push(held.report.id)
    }
  }

  // If none of the rank is left, it takes no bytes.
  prove if @free() < needed {
    every held in @copies.values() { size_in(rank, held, @owner) == 0 }
  }

  prove if @free() < needed {
    @copies.values().sum(held => size_in(rank, held, @owner)) == 0
  }

  prove @usage.of(rank) == @copies.values().sum(held => size_in(rank, held, @owner)) by {
    cases rank
  }

  dropped
}

// Says that the two differ only by the dropped reports, and that those were all of one rank.
spec fn has_lost_only(
  before: Inventory,
  after: Inventory,
  rank: Rank,
  dropped: [ReportId],
) -> Bool {
  identical(after.parts, before.parts)
    and (every id: ReportId {
      after.copies.get(id) == if dropped.has(id) { none } else { before.copies.get(id) }
    })
    and (every id in dropped {
      before.copies.get(id) is some(lost) and rank_of(lost.report, before.owner) == rank
    })
    and every other: Rank {
      other == rank or after.usage.of(other) == before.usage.of(other)
    }
}

// Removes a copy, if it's here.
pub fn Inventory.remove(edit self, id: ReportId) {
  if @copies.swap_remove(id) is some(held) {
    @usage.of(rank_of(held.report, @owner)) -= held.report.size
  }
}

pub fn Inventory.remove_part(edit self, id: ReportId) { @parts.remove(id) }

// Removes every copy and part whose report has a receipt, and returns their ids.
pub fn Inventory.clear_delivered(edit self, receipts: Receipts) -> List<ReportId> {
  claim every id: ReportId {
    @copies.get(id) == if receipts.has(id) { none } else { (old @copies).get(id) }
  }

  claim every id: ReportId {
    result.has(id) == (receipts.has(id) and ((old @copies).has(id) or (old @parts).has(id)))
  }

  claim has_lost_just(old @parts, @parts, result)

  delivered = @copies.keys().filter(id => receipts.has(id))
  for at, id in delivered {
    invariant identical(@parts, old @parts)
    invariant every each: ReportId {
      @copies.get(each) == if delivered[..at].has(each) { none } else { (old @copies).get(each) }
    }

    @remove(id)
  }

  delivered + @parts.clear_delivered(receipts)
}

// Makes one of the owner's reports urgent. Its rank doesn't depend on that, so no usage changes.
pub fn Inventory.raise(edit self, id: ReportId) {
  require id.author == @owner and @copies.has(id)

  @copies[id].report = @copies[id].report.raised()
}

// Notes that a report has been sent, and takes the cost out of its allowance.
pub fn Inventory.spend(edit self, id: ReportId, cost: Size) {
  require @copies.get(id) is some(held) and cost <= held.allowance

  claim @copies.get(id) is some(held) and held.allowance == (old @copies)[id].allowance - cost
  claim @copies[id]
    == Held { ..(old @copies)[id], allowance: @copies[id].allowance, is_unsent: false }
  claim has_same_copies_but(id, old self, self)

  @copies[id].allowance = Allowance(Int(@copies[id].allowance) - cost)
  @copies[id].is_unsent = false
}

// Gives back the cost of a transfer that didn't take place. If the report has been dropped or
// cleared since, the allowance goes with it.
pub fn Inventory.refund(edit self, id: ReportId, cost: Size) {
  claim if (old @copies).get(id) is some(held) {
    @copies[id].allowance == min(Int(held.allowance) + cost, Int(held.report.first_allowance))
      and @copies[id] == Held { ..held, allowance: @copies[id].allowance }
  }

  claim has_same_copies_but(id, old self, self)

  edit held = @copies.get(id) else return

  // Only a peer that made up an allowance could take the sum past what the report began with.
  held.allowance = Allowance(min(Int(held.allowance) + cost, Int(held.report.first_allowance)))
}

// Records a copy's turn, which core/turns.stet decides.
pub fn Inventory.set_turn(edit self, id: ReportId, waits_behind: Stamp, stall_order: Size) {
  require @copies.has(id)

  claim @copies.get(id) == Held { ..(old @copies)[id], waits_behind, stall_order }
  claim has_same_copies_but(id, old self, self)

  edit held = @copies[id]
  held.waits_behind = waits_behind
  held.stall_order = stall_order
}

// Says that the two hold the same reports, and that only what's recorded about one copy may differ.
pub spec fn has_same_copies_but(id: ReportId, before: Inventory, after: Inventory) -> Bool {
  identical(after.parts, before.parts)
    and after.copies.get(id)?.report == before.copies.get(id)?.report
    and every other: ReportId {
      other == id or after.copies.get(other) == before.copies.get(other)
    }
}
