// Decides which field reports to hand over when two patrol vehicles meet.

// A panic would cost the daemon its handle.
must only panic explicitly

import ./core/inventory { Held, Inventory }
import ./core/reports { Allowance, Report, ReportId, ReportNumber, ReportSize, StationId, Urgency }

pub data Settings {
  // How many bytes of reports the vehicle can store.
  capacity: Size,
  // The allowance that this vehicle's own routine reports begin with.
  routine_allowance: Allowance = 3,
  // The allowance that its own urgent reports begin with.
  urgent_allowance: Allowance = 7,
}

// Why a call was refused. A call that's refused changes nothing.
pub type Problem =
  // The vehicle's own reports leave too little room for another.
  | storage_full

Problem is Shown {
  fn text(self) -> Text {
    match self {
      :storage_full => "this vehicle's own reports leave too little room for another"
    }
  }
}

// All that one station knows.
pub type Courier {
  inventory: Inventory,
  routine_allowance: Allowance,
  urgent_allowance: Allowance,
  reports_written: Size = 0,
}
  claim every id, _ in @inventory.copies {
    id.author != @inventory.owner or id.number <= @reports_written
  }

// Starts a vehicle that has never run before.
export fn Courier.vehicle(id: StationId, settings: Settings) -> Courier {
  Courier {
    inventory: Inventory.new(id, settings.capacity),
    routine_allowance: settings.routine_allowance,
    urgent_allowance: settings.urgent_allowance,
  }
}

export fn Courier.id(self) -> StationId { @inventory.owner }

// Lists the reports whose bodies the daemon has to keep, in order of their ids.
export fn Courier.held(self) -> List<Held> {
  @inventory.copies.values().sorted_by(held => held.report.id)
}

pub data Written {
  // The id to store the new body under.
  id: ReportId,
  // The carried reports that made way for it. Delete their bodies.
  dropped: List<ReportId>,
}

// Records a report that a ranger has written in this vehicle.
export fn Courier.write(edit self, urgency: Urgency, size: ReportSize, now: Moment) -> Written
    fails Problem {
  claim if fails { identical(self, old self) }

  number = ReportNumber.of(@reports_written + 1) else panic("no vehicle writes 2^56 reports")
  id = ReportId { author: @id(), number }
  allowance = match urgency {
    :routine => @routine_allowance
    :urgent => @urgent_allowance
  }

  report = Report { id, urgency, size, written: now, first_allowance: allowance }
  if not @inventory.has_room_for(report) { fail Problem.storage_full }

  @reports_written = number
  Written { id, dropped: @inventory.add(Held { report, allowance }) }
}
