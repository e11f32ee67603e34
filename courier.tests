const start = Moment.from_seconds(1_800_000_000)

fn vehicle(id: StationId) -> Courier { Courier.vehicle(id, Settings { capacity: 100 }) }

test "reports are numbered from 1, and urgent ones may be copied more" {
  var author = vehicle(7)
  expect author.write(:routine, 10, start).id == ReportId { author: 7, number: 1 }
  expect author.write(:urgent, 10, start).id == ReportId { author: 7, number: 2 }
  expect author.held().map(held => held.allowance) == [3, 7]
}

test "a vehicle that's full of its own reports refuses another, and skips no number" {
  var author = vehicle(7)
  _ = author.write(:routine, 99, start)
  expect author.write(:urgent, 2, start) fails :storage_full
  expect author.write(:urgent, 1, start).id.number == 2
}
