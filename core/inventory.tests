import ./reports { Urgency }

const me = 1
const other = 2

fn copy_of(author: StationId, number: Int, urgency: Urgency, size: Int) -> Held {
  id = ReportId { author, number }
  written = Moment.from_seconds(number)
  Held { report: Report { id, urgency, size, written, first_allowance: 3 }, allowance: 1 }
}

// Holds 100 bytes, and is full. Each report's number is also the time that it was written.
fn full_inventory() -> Inventory {
  var inventory = Inventory.new(me, 100)
  _ = inventory.add(copy_of(me, 1, :routine, 20))
  _ = inventory.add(copy_of(other, 2, :urgent, 20))
  _ = inventory.add(copy_of(other, 5, :routine, 20))
  _ = inventory.add(copy_of(other, 4, :routine, 20))
  _ = inventory.add(copy_of(other, 3, :urgent, 20))
  inventory
}

fn dropped_for(held: Held) -> List<Int> {
  var inventory = full_inventory()
  inventory.add(held).map(id => id.number)
}

test "routine reports are dropped before urgent ones, oldest first, and no more than is needed" {
  expect dropped_for(copy_of(me, 9, :routine, 20)) == [4]
  expect dropped_for(copy_of(me, 9, :routine, 21)) == [4, 5]
  expect dropped_for(copy_of(me, 9, :routine, 41)) == [4, 5, 2]
  expect dropped_for(copy_of(me, 9, :urgent, 80)) == [4, 5, 2, 3]
}

test "the owner's reports never give way" {
  expect not full_inventory().has_room_for(copy_of(me, 9, :urgent, 81).report)
}

test "someone else's report only displaces less urgent ones" {
  expect full_inventory().room() == Room { routine: 0, urgent: 40 }
  expect not full_inventory().has_room_for(copy_of(other, 9, :routine, 1).report)
  expect not full_inventory().has_room_for(copy_of(other, 9, :urgent, 41).report)
  expect dropped_for(copy_of(other, 9, :urgent, 40)) == [4, 5]
}

test "removing a report frees its space, once" {
  var inventory = full_inventory()
  inventory.remove(ReportId { author: other, number: 2 })
  inventory.remove(ReportId { author: other, number: 2 })
  expect inventory.room() == Room { routine: 20, urgent: 60 }
  expect inventory.add(copy_of(other, 9, :routine, 20)) == []
}
