// Saves a station as bytes, and restarts it from them.

part of courier

// Returns the bytes to restart from, whose last four are a checksum of the rest. No meeting
// outlasts a restart, but open transfers do.
export fn Courier.save(self) -> List<u8> {
  claim is_saved_as(result, @state)

  frame(bytes.encode(@state))
}

// Restarts a station from the last bytes that it saved.
export fn Courier.restore(saved: [u8]) -> Courier fails Problem {
  claim every state: State {
    if is_saved_as(saved, state) { succeeds and bytes.is_copy(result.state, state) }
  }

  claim if succeeds { result.meetings.is_empty() }

  contents = unframe(saved) else fail Problem.damaged
  state = bytes.try_decode<State>(contents) else fail Problem.damaged
  Courier { state }
}

spec fn is_saved_as(saved: [u8], state: State) -> Bool {
  unframe(saved) is some(contents) and bytes.spells(contents, state)
}

// Saves a station and restores it, to prove that this always works, and loses only the meetings.
pub fn restarted(station: Courier) -> Courier fails Problem {
  claim succeeds and result == Courier { ..station, meetings: Map() }

  Courier.restore(station.save())
}

// This records its version and that of the receipts, so that earlier ones are upgraded. A message
// leaves the version out, since it would make every summary longer.
State is Bytes {
  is_saved = true
  version = 2
  fn upgrade(take old: StateV1) -> State {
    var inventory = take old.inventory
    upgrade_turns(edit inventory)
    State {
      is_base: old.is_base,
      inventory,
      routine_allowance: old.routine_allowance,
      urgent_allowance: old.urgent_allowance,
      reports_written: old.reports_written,
      receipts: old.receipts,
      habits: old.habits,
      gates: old.gates,
      outboxes: old.outboxes,
    }
  }
}

// The state from the builds before `Held.waits_behind`. An `upgrade` has to read from a type of its
// own, and copy each field, so this repeats State. It describes bytes that are already on disks, so
// leave it as it is when State changes.
type StateV1 {
  is_base: Bool,
  inventory: Inventory,
  routine_allowance: Allowance,
  urgent_allowance: Allowance,
  reports_written: Size = 0,
  receipts: Receipts = Receipts {},
  habits: Habits = Habits {},
  gates: Map<StationId, Gate> = Map(),
  outboxes: Map<StationId, Outbox> = Map(),
}
  claim every id, _ in @inventory.copies {
    id.author != @inventory.owner or id.number <= @reports_written
  }
  claim not @is_base or @inventory.capacity == 0
  claim every _, part in @inventory.parts.by_id {
    part.reserved == if @is_base { 0 } else { part.report.size }
  }

StateV1 is Bytes
