// The reports that are known to have reached base.

import bytes { Bytes }
import ./reports { ReportId, ReportNumber, StationId }
import ./spans { Span, Spans, covers, is_in, join }

// A receipt is never forgotten, or an old copy could start to spread again. That stays cheap
// because only the gaps in an author's numbers take room, even if one of them never closes.
pub data Receipts {
  // Each author's reports were all delivered, up to and including this number.
  runs: Map<StationId, Size> = Map(),
  // Each author's delivered reports that come after a gap.
  spans: Map<StationId, Spans> = Map(),
}

pub Receipts is Bytes {
  // Under this name, receipts with no gaps are sent just as earlier builds send them. Those refuse
  // any others, since they find an author's id where they expect a record.
  spans as "singles"

  version = 2
  fn upgrade(take old: ReceiptsV1) -> Receipts { old.upgraded() }
}

pub fn Receipts.run_of(self, author: StationId) -> Size { @runs.get(author) else 0 }

pub fn Receipts.has(self, id: ReportId) -> Bool {
  id.number <= @run_of(id.author)
    or @spans.get(id.author) is some(spans) and covers(spans, id.number)
}

// Returns the highest number of an author's that has a receipt, or 0.
pub fn Receipts.highest_of(self, author: StationId) -> Size {
  claim result == 0 or @has(ReportId { author, number: result })
  claim every id: ReportId {
    if id.author == author and @has(id) { id.number <= result }
  }

  max(@run_of(author), @spans.get(author)?.last()?.last else 0)
}

pub fn Receipts.add(edit self, id: ReportId) {
  claim every other: ReportId { @has(other) == (other == id or (old self).has(other)) }

  @add_spans(id.author, [Span { first: id.number, last: id.number }])
}

pub fn Receipts.add_all(edit self, others: Receipts) {
  claim every id: ReportId { @has(id) == (others.has(id) or (old self).has(id)) }

  for author, run in others.runs {
    invariant every id: ReportId {
      @has(id)
        == ((old self).has(id)
          or (not _rest.has(id.author) and id.number <= others.run_of(id.author)))
    }

    if run > @run_of(author) { @add_spans(author, [Span { first: 1, last: run }]) }
  }

  for author, spans in others.spans {
    invariant every id: ReportId {
      is_added = if _rest.has(id.author) {
        id.number <= others.run_of(id.author)
      } else {
        others.has(id)
      }

      @has(id) == ((old self).has(id) or is_added)
    }

    @add_spans(author, spans)
  }
}

fn Receipts.add_spans(edit self, author: StationId, added: [Span]) {
  claim every id: ReportId {
    @has(id) == ((old self).has(id) or (id.author == author and is_in(added, id.number)))
  }

  // The run is joined like any other span, and then taken off the front again.
  var spans: Spans = @spans.swap_remove(author) else []
  run = @run_of(author)
  if run > 0 { join(edit spans, Span { first: 1, last: run }) }
  for at, span in added {
    invariant every number: ReportNumber {
      is_in(spans, number)
        == ((old self).has(ReportId { author, number }) or is_in(added[..at], number))
    }

    join(edit spans, span)
  }

  if spans.first()?.first == 1 { @runs[author] = spans.remove(0).last }
  if not spans.is_empty() { @spans[author] = spans }
}

// Receipts as earlier builds wrote them, which listed each one that came after a gap.
pub data ReceiptsV1 { runs: Map<StationId, Size> = Map(), singles: Set<ReportId> = Set() }

pub ReceiptsV1 is Bytes

pub fn ReceiptsV1.upgraded(self) -> Receipts {
  claim every id: ReportId {
    result.has(id) == (id.number <= (@runs.get(id.author) else 0) or @singles.has(id))
  }

  var receipts = Receipts { runs: @runs }
  for id in @singles.keys().sorted() { receipts.add(id) }
  receipts
}
