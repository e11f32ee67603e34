import ./reports { ReportNumber }

type Author = StationId where it <= 1
type Number = ReportNumber where it <= 6

fn receipts_for(delivered: [(Author, Number)]) -> Receipts {
  var receipts = Receipts {}
  for (author, number) in delivered { receipts.add(ReportId { author, number }) }
  receipts
}

test "closing a gap turns an author's receipts into one number" {
  var receipts = receipts_for([(1, 1), (1, 4), (1, 3)])
  expect receipts.run_of(1) == 1 and receipts.spans[1] == [Span { first: 3, last: 4 }]

  receipts.add(ReportId { author: 1, number: 2 })
  expect receipts.run_of(1) == 4 and receipts.spans.is_empty()
}

test "merged receipts agree with a plain list, and are as small as they can be" (
  ours: List<(Author, Number)>,
  theirs: List<(Author, Number)>,
) {
  var merged = receipts_for(ours)
  merged.add_all(receipts_for(theirs))

  all = ours + theirs
  expect merged.spans.all((_, spans) => not spans.is_empty())
  for author in [Author(0), 1] {
    spans = merged.spans.get(author) else []
    var has_gap = false
    for number in 1..=6 {
      is_delivered = all.has((author, number))
      has_gap = has_gap or not is_delivered
      expect merged.has(ReportId { author, number }) == is_delivered
      expect spans.any(span => span.first <= number <= span.last) == (is_delivered and has_gap)
    }
  }
}

test "a run can reach the highest number" {
  last = ReportId { author: 1, number: 1 << 56 }
  var receipts = Receipts { runs: Map.of_pairs([(1, last.number - 1)]) }
  receipts.add(last)
  expect receipts.has(last) and receipts.spans.is_empty()
}
