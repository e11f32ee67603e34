// The long reports of which only some pieces have arrived.

import bytes { Bytes }
import ./receipts { Receipts }
import ./reports { Report, ReportId, Urgency }

// How many bytes each piece has, but for the last, which may have fewer.
pub const piece_size = 2000

pub fn is_long(report: Report) -> Bool { report.size > piece_size }

// Where a piece begins in a body, which is also where the part before it ends.
pub type PieceStart = Size where it % piece_size == 0

// What a station has of a long report. Its bytes stay with the daemon.
pub data Part {
  report: Report,
  // How many bytes have arrived.
  arrived: PieceStart,
  // The storage that it takes. That's the report's full size in a vehicle, and nothing at base.
  reserved: Size,
} where 0 < arrived < report.size

pub type Parts {
  pub readonly by_id: Map<ReportId, Part> = Map(),
  // The storage that the parts of each urgency take.
  pub readonly routine_bytes: Size = 0,
  pub readonly urgent_bytes: Size = 0,
}
  claim @routine_bytes == @by_id.values().sum(part => size_in(:routine, part))
  claim @urgent_bytes == @by_id.values().sum(part => size_in(:urgent, part))
  claim @routine_bytes + @urgent_bytes == @by_id.values().sum(part => part.reserved)
  claim every id, part in @by_id { part.report.id == id }

pub Parts is Bytes

fn size_in(urgency: Urgency, part: Part) -> Size {
  if part.report.urgency == urgency { part.reserved } else { 0 }
}

pub fn Parts.new() -> Parts { Parts {} }

pub fn Parts.has(self, id: ReportId) -> Bool { @by_id.has(id) }

pub fn Parts.get(self, id: ReportId) -> Part? { @by_id.get(id) }

// Returns how many bytes of each part have arrived.
pub fn Parts.progress(self) -> Map<ReportId, PieceStart> {
  claim every id: ReportId { result.get(id) == @get(id)?.arrived }

  var progress = Map<ReportId, PieceStart>()
  for id, part in @by_id { progress[id] = part.arrived }
  progress
}

fn Parts.bytes_of(self, urgency: Urgency) -> edit Size {
  match urgency {
    :routine => @routine_bytes
    :urgent => @urgent_bytes
  }
}

pub fn Parts.add(edit self, part: Part) {
  require not @has(part.report.id)
  require Size.of(@routine_bytes + @urgent_bytes + part.reserved) is not none

  @by_id[part.report.id] = part
  @bytes_of(part.report.urgency) += part.reserved
}

// Removes a part, if it's here.
pub fn Parts.remove(edit self, id: ReportId) {
  if @by_id.swap_remove(id) is some(part) { @bytes_of(part.report.urgency) -= part.reserved }
}

// Drops parts of one urgency, oldest first, until all that are left fit in `space` or none of that
// urgency is left.
pub fn Parts.drop_oldest(edit self, urgency: Urgency, space: Int) -> List<ReportId> {
  claim has_lost_just(old self, self, result)
  claim every id in result { (old self).get(id)?.report.urgency == urgency }
  claim if (old self).fit_in(space) { result.is_empty() and identical(self, old self) }
  claim @fit_in(space) or every _, part in @by_id { part.report.urgency != urgency }
  claim @fit_in(space) or @bytes_of(urgency) == 0
  claim has_freed_only(urgency, old self, self)

  var dropped = List<ReportId>()
  if @fit_in(space) { return dropped }

  oldest_first = @by_id.values().sorted_by(part => part.report.stamp())
  for at, part in oldest_first {
    invariant has_lost_just(old self, self, dropped) and has_freed_only(urgency, old self, self)
    invariant every id in dropped { (old self).get(id)?.report.urgency == urgency }
    invariant @fit_in(space) or every seen in oldest_first[..at] {
      seen.report.urgency != urgency or dropped.has(seen.report.id)
    }

    if not @fit_in(space) and part.report.urgency == urgency {
      @remove(part.report.id)
      dropped.push(part.report.id)
    }
  }

  dropped
}

fn Parts.fit_in(self, space: Int) -> Bool { @routine_bytes + @urgent_bytes <= space }

// Removes every part whose report has a receipt, and returns their ids.
pub fn Parts.clear_delivered(edit self, receipts: Receipts) -> List<ReportId> {
  claim has_lost_just(old self, self, result)
  claim every id: ReportId { result.has(id) == (receipts.has(id) and (old self).has(id)) }
  claim @routine_bytes <= old @routine_bytes and @urgent_bytes <= old @urgent_bytes

  delivered = @by_id.keys().filter(id => receipts.has(id))
  for at, id in delivered {
    invariant has_lost_just(old self, self, delivered[..at])
    invariant @routine_bytes <= old @routine_bytes and @urgent_bytes <= old @urgent_bytes

    @remove(id)
  }

  delivered
}

// Says that no listed report has a part any more, and that the other parts are as they were.
pub spec fn has_lost_just(before: Parts, after: Parts, lost: [ReportId]) -> Bool {
  every id: ReportId {
    after.get(id) == if lost.has(id) { none } else { before.get(id) }
  }
}

spec fn has_freed_only(urgency: Urgency, before: Parts, after: Parts) -> Bool {
  match urgency {
    :routine =>
      after.routine_bytes <= before.routine_bytes and after.urgent_bytes == before.urgent_bytes
    :urgent =>
      after.urgent_bytes <= before.urgent_bytes and after.routine_bytes == before.routine_bytes
  }
}
