// Saves a station as bytes, and restarts it from them.

part of courier

// Returns the bytes to restart from, whose last four are a checksum of the rest. No meeting
// outlasts a restart, but open transfers do.
export fn Courier.save(self) -> List<u8> {
  claim is_saved_as(result, @to_saved())

  frame(bytes.encode(@to_saved()))
}

// Restarts a station from the last bytes that it saved.
export fn Courier.restore(saved: [u8]) -> Courier fails Problem {
  claim every state: Saved {
    if is_saved_as(saved, state) { succeeds and bytes.is_copy(result.to_saved(), state) }
  }

  claim if succeeds { result.meetings.is_empty() }

  contents = unframe(saved) else fail Problem.damaged
  state = bytes.try_decode<Saved>(contents) else fail Problem.damaged
  Courier {
    is_base: state.is_base,
    inventory: state.inventory,
    routine_allowance: state.routine_allowance,
    urgent_allowance: state.urgent_allowance,
    reports_written: state.reports_written,
    receipts: state.receipts,
    habits: state.habits,
    gates: state.gates,
    outboxes: state.outboxes,
  }
}

fn Courier.to_saved(self) -> Saved {
  Saved {
    is_base: @is_base,
    inventory: @inventory,
    routine_allowance: @routine_allowance,
    urgent_allowance: @urgent_allowance,
    reports_written: @reports_written,
    receipts: @receipts,
    habits: @habits,
    gates: @gates,
    outboxes: @outboxes,
  }
}

spec fn is_saved_as(saved: [u8], state: Saved) -> Bool {
  unframe(saved) is some(contents) and bytes.spells(contents, state)
}

// Saves a station and restores it, to prove that this always works, and loses only the meetings.
pub fn restarted(station: Courier) -> Courier fails Problem {
  claim succeeds and result == Courier { ..station, meetings: Map() }

  Courier.restore(station.save())
}

// What outlasts a restart, which is all but the meetings. It's a type of its own because the prover
// can't follow a format that skips a field.
type Saved {
  is_base: Bool,
  inventory: Inventory,
  routine_allowance: Allowance,
  urgent_allowance: Allowance,
  reports_written: Size = 0,
  receipts: Receipts = Receipts {},
  habits: Habits = Habits {},
  gates: Map<StationId, Gate> = Map(),
  outboxes: Map<StationId, Outbox> = Map(),
}
  claim every id, _ in @inventory.copies {
    id.author != @inventory.owner or id.number <= @reports_written
  }
  claim not @is_base or @inventory.capacity == 0
  claim every _, part in @inventory.parts.by_id {
    part.reserved == if @is_base { 0 } else { part.report.size }
  }

// This records its version and that of the receipts, so that earlier ones are upgraded. A message
// leaves the version out, since it would make every summary longer.
Saved is Bytes {
  is_saved = true
  version = 2
  fn upgrade(take old: SavedV1) -> Saved {
    var inventory = take old.inventory
    inventory.place_earlier_stalls()
    Saved {
      is_base: old.is_base,
      inventory,
      routine_allowance: old.routine_allowance,
      urgent_allowance: old.urgent_allowance,
      reports_written: old.reports_written,
      receipts: old.receipts,
      habits: old.habits,
      gates: old.gates,
      outboxes: old.outboxes,
    }
  }
}

// The state from the builds in which a stalled copy had no `waits_behind`.
type SavedV1 {
  is_base: Bool,
  inventory: Inventory,
  routine_allowance: Allowance,
  urgent_allowance: Allowance,
  reports_written: Size = 0,
  receipts: Receipts = Receipts {},
  habits: Habits = Habits {},
  gates: Map<StationId, Gate> = Map(),
  outboxes: Map<StationId, Outbox> = Map(),
}
  claim every id, _ in @inventory.copies {
    id.author != @inventory.owner or id.number <= @reports_written
  }
  claim not @is_base or @inventory.capacity == 0
  claim every _, part in @inventory.parts.by_id {
    part.reserved == if @is_base { 0 } else { part.report.size }
  }

SavedV1 is Bytes
