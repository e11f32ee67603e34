// Delivers stretches of reports to two bases, with any gaps between them, and checks what a summary
// then tells and how many bytes it takes.

import ../courier { Courier, decode, encode }
import ../core/reports { ReportId, StationId }
import ./helpers { deliver, now, vehicle }

const east: StationId = 10
const west: StationId = 11

// Sends a summary over the radio, and returns how many bytes it took.
fn tell(edit speaker: Courier, edit listener: Courier) -> Int {
  sent = encode(:summary(speaker.encounter(listener.id(), now)))
  :summary(summary) = decode(sent) else panic("a summary was sent")
  _ = listener.hear_summary(summary, now)
  sent.size
}

test "receipts from two bases are passed on together, and none for a report in a gap" {
  var author = vehicle(1), truck = vehicle(2), scout = vehicle(3), carrier = vehicle(4)
  ids = List.filled_by(12, _ => author.write(:routine, 10, now).id)
  _ = tell(edit carrier, edit author)
  for id in ids {
    _ = author.finish_transfer(carrier.receive(author.start_transfer(4, id)).reply)
  }

  var bases = [Courier.base(east), Courier.base(west)]
  for number in [2, 3, 4, 8, 9] { deliver(edit bases[0], ids[number - 1]) }
  for number in [4, 5, 6, 11] { deliver(edit bases[1], ids[number - 1]) }

  for at in each([0, 1], [1, 0]) { _ = tell(edit bases[at], edit truck) }
  _ = tell(edit truck, edit scout)
  expect ids.filter(id => scout.has_receipt(id)).map(id => id.number) == [2, 3, 4, 5, 6, 8, 9, 11]

  _ = tell(edit scout, edit author)
  expect author.held().map(held => held.report.id.number) == [1, 7, 10, 12]
}

type Author = StationId where it <= 2
type Start = Int where 1 <= it <= 300
type Length = Int where 1 <= it <= 60

data Stretch { author: Author, start: Start, length: Length, is_to_west: Bool }

type Stretches = List<Stretch> where it.size <= 12

test "a summary tells just its sender's receipts, and only their gaps make it or the state longer" (
  stretches: Stretches,
) {
  var bases = [Courier.base(east), Courier.base(west)], delivered = Set<ReportId>()
  for stretch in stretches {
    for number in stretch.start..stretch.start + stretch.length {
      id = ReportId { author: stretch.author, number }
      deliver(edit bases[if stretch.is_to_west { 1 } else { 0 }], id)
      delivered.add(id)
    }
  }

  var truck = vehicle(3), scout = vehicle(4)
  for edit base in bases { _ = tell(edit base, edit truck) }
  summary_size = tell(edit truck, edit scout)

  var gaps = 0
  for author in [Author(0), 1, 2] {
    for number in 1..=361 {
      id = ReportId { author, number }
      expect scout.has_receipt(id) == delivered.has(id)
      if not delivered.has(id) and delivered.has(ReportId { author, number: number + 1 }) {
        gaps += 1
      }
    }
  }

  // Here an author takes at most 4 bytes, and a gap 9.
  limit = 4 * Set.of(delivered.map(id => id.author)).size + 9 * gaps
  var idle_truck = vehicle(3), idle_scout = vehicle(4)
  for id in [east, west] {
    var idle_base = Courier.base(id)
    _ = tell(edit idle_base, edit idle_truck)
  }

  expect summary_size - tell(edit idle_truck, edit idle_scout) <= limit
  expect scout.save().size - idle_scout.save().size <= limit
}
