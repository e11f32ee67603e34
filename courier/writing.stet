// Records the reports that a ranger writes, and raises them.

part of courier

pub data Written {
  // The id to store the new body under.
  id: ReportId,
  // The carried reports and parts that made way for it. Delete each one's body or part.
  dropped: List<ReportId>,
}

// Records a report that a ranger has written in this vehicle.
export fn Courier.write(edit self, urgency: Urgency, size: ReportSize, now: Moment) -> Written
    fails Problem {
  claim if fails { identical(self, old self) }
  claim succeeds
    == (not @is_base() and size <= @state.inventory.capacity - (old @state.inventory).own_bytes())
  claim if succeeds {
    result.id.author == @id() and result.id.number == old @state.reports_written + 1
  }

  claim if succeeds {
    allowed = if urgency == :urgent { @state.urgent_allowance } else { @state.routine_allowance }
    @state.inventory.copies.get(result.id) is some(held)
      and held.allowance == allowed
      and held.is_unsent
      and held.report
        == Report { id: result.id, urgency, size, written: now, first_allowance: allowed }
      and dropped_fairly(old @state.inventory, held.report, result.dropped)
      and has_made_way(old @state.inventory, @state.inventory, result.id, result.dropped)
      and every id: ReportId {
        id == result.id or @holds(id) == ((old self).holds(id) and not result.dropped.has(id))
      }
  }

  if @is_base() { fail Problem.written_at_base }

  number = ReportNumber.of(@state.reports_written + 1) else panic("no vehicle writes 2^56 reports")
  id = ReportId { author: @id(), number }
  allowance = @first_allowance(urgency)
  report = Report { id, urgency, size, written: now, first_allowance: allowance }
  if not @state.inventory.has_room_for(report) { fail Problem.storage_full }

  @state.reports_written = number
  Written { id, dropped: @state.inventory.add(Held { report, allowance, is_unsent: true }) }
}

fn Courier.first_allowance(self, urgency: Urgency) -> Allowance {
  match urgency {
    :routine => @state.routine_allowance
    :urgent => @state.urgent_allowance
  }
}

// Makes one of this vehicle's own reports urgent, for good. The copies that it has already handed
// over stay as they are.
export fn Courier.raise(edit self, id: ReportId) fails Problem {
  claim if fails { identical(self, old self) }
  claim if id.author == @id() and (old self).holds(id) {
    succeeds
  } else {
    fails Problem.not_raisable
  }

  claim if @is_base() { fails }

  // Nothing changes but that one report's urgency.
  claim if succeeds {
    was = (old @state.inventory).copies[id]
    @state.inventory.copies.get(id)
        == Held { ..was, report: Report { ..was.report, urgency: :urgent } }
      and if was.report.urgency == :urgent { self == old self }
  }

  claim has_made_way(old @state.inventory, @state.inventory, id, [])
  claim identical(self, Courier {
    ..old self,
    state: State { ..old @state, inventory: @state.inventory },
  })

  if id.author != @id() or not @holds(id) { fail Problem.not_raisable }
  @state.inventory.raise(id)
}
