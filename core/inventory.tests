import ./reports { Urgency }

const me = 1
const other = 2

fn copy_of(author: StationId, number: Int, urgency: Urgency, size: Int) -> Held {
  id = ReportId { author, number }
  written = Moment.from_seconds(number)
  Held { report: Report { id, urgency, size, written, first_allowance: 3 }, allowance: 1 }
}

// Holds 100 bytes, and is full. Each report's number is also the time that it was written.
fn full_inventory() -> Inventory {
  var inventory = Inventory.new(me, 100)
  _ = inventory.add(copy_of(me, 1, :routine, 20))
  _ = inventory.add(copy_of(other, 2, :urgent, 20))
  _ = inventory.add(copy_of(other, 5, :routine, 20))
  _ = inventory.add(copy_of(other, 4, :routine, 20))
  _ = inventory.add(copy_of(other, 3, :urgent, 20))
  inventory
}

fn dropped_for(held: Held) -> List<Int> {
  var inventory = full_inventory()
  inventory.add(held).map(id => id.number)
}

test "routine reports are dropped before urgent ones, oldest first, and no more than is needed" {
  expect dropped_for(copy_of(me, 9, :routine, 20)) == [4]
  expect dropped_for(copy_of(me, 9, :routine, 21)) == [4, 5]
  expect dropped_for(copy_of(me, 9, :routine, 41)) == [4, 5, 2]
  expect dropped_for(copy_of(me, 9, :urgent, 80)) == [4, 5, 2, 3]
}

test "the owner's reports never give way" {
  expect not full_inventory().has_room_for(copy_of(me, 9, :urgent, 81).report)
}

test "someone else's report only displaces less urgent ones" {
  expect full_inventory().room() == Room { routine: 0, urgent: 40 }
  expect not full_inventory().has_room_for(copy_of(other, 9, :routine, 1).report)
  expect not full_inventory().has_room_for(copy_of(other, 9, :urgent, 41).report)
  expect dropped_for(copy_of(other, 9, :urgent, 40)) == [4, 5]
}

test "removing a report frees its space, once" {
  var inventory = full_inventory()
  inventory.remove(ReportId { author: other, number: 2 })
  inventory.remove(ReportId { author: other, number: 2 })
  expect inventory.room() == Room { routine: 20, urgent: 60 }
  expect inventory.add(copy_of(other, 9, :routine, 20)) == []
}

fn part_of(number: Int, urgency: Urgency, size: Int) -> Part {
  Part { report: copy_of(other, number, urgency, size).report, arrived: 2000, reserved: size }
}

// Is full, with 5,000 bytes for each report. The copies are older than the parts.
fn inventory_with_parts() -> Inventory {
  var inventory = Inventory.new(me, 30_000)
  _ = inventory.add(copy_of(other, 1, :urgent, 5000))
  _ = inventory.add(copy_of(other, 2, :routine, 5000))
  for number in [4, 3] { _ = inventory.add_part(part_of(number, :urgent, 5000)) }
  for number in [6, 5] { _ = inventory.add_part(part_of(number, :routine, 5000)) }
  inventory
}

test "routine parts give way first, then routine copies, urgent parts and urgent copies" {
  var inventory = inventory_with_parts()
  count = each(1..=6)
  dropped = inventory.add(copy_of(me, 9, :routine, 5000 * count - each(0, 4999)))
  expect dropped.map(id => id.number) == [5, 6, 2, 3, 4, 1][..count]
}

test "a first piece displaces just what its whole report would" {
  var inventory = inventory_with_parts()
  expect inventory.room() == Room { routine: 0, urgent: 15_000 }
  expect inventory.add_part(part_of(9, :urgent, 10_001)).map(id => id.number) == [5, 6, 2]
  expect inventory.room() == Room { routine: 4999, urgent: 4999 }
}

test "a part needs no more room to grow, or to become a copy" {
  var inventory = inventory_with_parts()
  expect inventory.add_part(Part { ..part_of(6, :routine, 5000), arrived: 4000 }) == []
  expect inventory.add(copy_of(other, 6, :routine, 5000)) == []
  expect inventory.parts.by_id.size == 3 and inventory.room() == inventory_with_parts().room()
}

test "a receipt clears a part, and frees its space" {
  var inventory = inventory_with_parts(), receipts = Receipts {}
  for number in [2, 3] { receipts.add(ReportId { author: other, number }) }
  expect inventory.clear_delivered(receipts).map(id => id.number) == [2, 3]
  expect inventory.room() == Room { routine: 10_000, urgent: 20_000 }
}
