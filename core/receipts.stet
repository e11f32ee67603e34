// The reports that are known to have reached base.

import ./reports { ReportId, ReportNumber, StationId }

// A receipt is never forgotten, or an old copy could start to spread again. That stays cheap
// because authors keep every report until it's delivered, so the gaps in their numbers close, and a
// whole run of receipts becomes one number.
pub data Receipts {
  // Each author's reports were all delivered, up to and including this number.
  runs: Map<StationId, Size> = Map(),
  // The delivered reports that come after a gap.
  singles: Set<ReportId> = Set(),
}

pub fn Receipts.run_of(self, author: StationId) -> Size { @runs.get(author) else 0 }

pub fn Receipts.has(self, id: ReportId) -> Bool {
  id.number <= @run_of(id.author) or @singles.has(id)
}

pub fn Receipts.add(edit self, id: ReportId) {
  claim every other: ReportId { @has(other) == (other == id or (old self).has(other)) }

  if @has(id) { return }
  @singles.add(id)
  @extend_run(id.author)
}

pub fn Receipts.add_all(edit self, others: Receipts) {
  claim every id: ReportId { @has(id) == (others.has(id) or (old self).has(id)) }

  for author, run in others.runs {
    invariant identical(@singles, old @singles)
    invariant every each: StationId {
      @run_of(each)
        == max((old self).run_of(each), if _rest.has(each) { 0 } else { others.run_of(each) })
    }

    if run > @run_of(author) { @runs[author] = run }
  }

  @singles.add_all(others.singles)
  @compact()
}

// Keeps as singles only the receipts that can't be part of a run.
fn Receipts.compact(edit self) {
  claim every id: ReportId { @has(id) == (old self).has(id) }

  for single in @singles.keys() {
    invariant every id: ReportId { @has(id) == (old self).has(id) }

    if single.number <= @run_of(single.author) { @singles.swap_remove(single) }
    @extend_run(single.author)
  }
}

// Moves the singles that follow straight on from an author's run into it.
fn Receipts.extend_run(edit self, author: StationId) {
  claim every id: ReportId { @has(id) == (old self).has(id) }

  while ReportNumber.of(@run_of(author) + 1) is some(number) {
    if not @singles.swap_remove(ReportId { author, number }) { return }
    @runs[author] = number
  }
}
