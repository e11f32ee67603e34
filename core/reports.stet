// What the library knows about a report. Its body stays with the daemon.

// Names a vehicle or a base. No two may share an id.
pub type StationId = u32

// Each author numbers its reports from 1, with no gaps.
pub type ReportNumber = Size where it >= 1

// Names a report throughout the fleet.
pub data ReportId { author: StationId, number: ReportNumber }

ReportId is Ordered

pub type Urgency = routine | urgent

// How many further copies of a report a vehicle may make, besides the one that it holds.
pub type Allowance = u16

// How many bytes of storage a report takes.
pub type ReportSize = Size where it >= 1

// What travels with every copy of a report.
pub data Report {
  id: ReportId,
  // Its author may raise this, so two copies can differ in it.
  urgency: Urgency,
  size: ReportSize,
  // When it was written, by its author's clock.
  written: Moment,
  // The allowance that its author began with.
  first_allowance: Allowance,
}

// Orders reports from the oldest, by their authors' clocks and then by their ids.
pub data Stamp { written: Moment, id: ReportId }

Stamp is Ordered

pub fn Report.stamp(self) -> Stamp { Stamp { written: @written, id: @id } }

pub fn Report.raised(self) -> Report { Report { ..self, urgency: :urgent } }

// Says whether the two are one report, whether or not either has been raised.
pub fn Report.is_same_as(self, other: Report) -> Bool {
  claim result
    == (@id == other.id
      and @size == other.size
      and @written == other.written
      and @first_allowance == other.first_allowance)

  @raised() == other.raised()
}
