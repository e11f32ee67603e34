// What stations tell each other over the radio.

import ./habits { Standing }
import ./inventory { Room }
import ./receipts { Receipts }
import ./reports { ReportId, StationId }

// Opens a meeting. Each station sends the other one.
pub data Summary {
  from: StationId,
  to: StationId,
  standing: Standing,
  room: Room,
  // The reports that the sender already has.
  holds: Set<ReportId>,
  receipts: Receipts,
}
