// Writes reports, and checks their numbers and allowances, and when one is refused.

import ../courier { Courier, Settings }
import ../core/reports { Allowance, ReportId }
import ./helpers { allowances, now, vehicle }

test "reports are numbered from 1, and urgent ones may be copied more" {
  var author = vehicle(7)
  expect author.write(:routine, 10, now).id == ReportId { author: 7, number: 1 }
  expect author.write(:urgent, 10, now).id == ReportId { author: 7, number: 2 }
  expect author.held().map(held => held.allowance) == [3, 7]
}

test "a report begins with the allowance in its vehicle's settings, even after a restart" (
  routine_allowance: Allowance,
  urgent_allowance: Allowance,
) {
  var author = Courier.vehicle(7, Settings { capacity: 2, routine_allowance, urgent_allowance })
  if each(false, true) { author = Courier.restore(author.save()) }
  _ = author.write(:routine, 1, now)
  _ = author.write(:urgent, 1, now)
  expect allowances([author]) == [routine_allowance, urgent_allowance]
}

test "a vehicle that's full of its own reports refuses another, and skips no number" {
  var author = vehicle(7, capacity: 100)
  _ = author.write(:routine, 99, now)
  expect author.write(:urgent, 2, now) fails :storage_full
  expect author.write(:urgent, 1, now).id.number == 2
}

test "a base writes no reports" {
  var base = Courier.base(0)
  expect base.write(:urgent, 1, now) fails :written_at_base
}
