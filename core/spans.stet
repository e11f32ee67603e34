// A set of report numbers, whose size depends only on how many gaps it has.

import ./reports { ReportNumber }

// The numbers from `first` to `last`, and both of those.
pub data Span { first: ReportNumber, last: ReportNumber } where first <= last

// A span is written as its first number and how many follow, so that a lone number stays short.
pub Span is StandIn {
  fn stand_in(self) -> (ReportNumber, Size) { (@first, @last - @first) }

  fn from_stand_in(take written: (ReportNumber, Size)) -> Span? {
    (first, following) = written
    Span { first, last: try ReportNumber.of(first + following) }
  }
}

// They're in order, and a number is missing between each and the next.
pub type Spans = List<Span> where every i in 1..it.size { it[i - 1].last + 1 < it[i].first }

pub spec fn is_in(spans: [Span], number: Int) -> Bool {
  any span in spans { span.first <= number <= span.last }
}

// A binary search needs the order of any two spans, and `Spans` only gives that of neighbors.
proof fn all_are_apart(spans: [Span]) {
  require every i in 1..spans.size { spans[i - 1].last + 1 < spans[i].first }
  claim every j in 0..spans.size {
    every i in 0..j { spans[i].last + 1 < spans[j].first }
  }

  if spans.size > 0 { all_are_apart(spans[..spans.size - 1]) }
}

pub fn covers(spans: Spans, number: ReportNumber) -> Bool {
  claim result == is_in(spans, number)

  at = spans.partition_point(span => span.last < number)
  spans.get(at) is some(span) and span.first <= number
}

// Adds a span, and joins it with those that it overlaps or touches.
pub fn join(edit spans: Spans, added: Span) {
  claim every number: ReportNumber {
    is_in(spans, number) == (is_in(old spans, number) or added.first <= number <= added.last)
  }

  proof all_are_apart(spans)
  start = spans.partition_point(span => span.last + 1 < added.first)
  end = spans.partition_point(span => span.first <= added.last + 1)
  if start == end { return spans.insert(start, added) }

  first = min(added.first, spans[start].first)
  last = max(added.last, spans[end - 1].last)
  spans.remove_range(start + 1, end)
  spans[start] = Span { first, last }
}
