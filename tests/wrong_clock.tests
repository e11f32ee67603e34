// Has a vehicle visit base while its clock is years out.

import ../courier { Courier }
import ./helpers { now, vehicle }

fn day(number: Int) -> Moment { now + 24h * number }

fn visit(edit visitor: Courier, edit base: Courier, number: Int, own_clock: Moment) {
  _ = visitor.hear_summary(base.encounter(visitor.id(), day(number)), own_clock)
  visitor.end_meeting(base.id())
}

test "the truck's visits count again once its clock is right, even after a restart" {
  var truck = vehicle(2), patrol = vehicle(1)
  var base = Courier.base(0)
  visit(edit patrol, edit base, 51, day(51))
  for number in 0..=60 by 2 { visit(edit truck, edit base, number, day(number)) }
  expect truck.standing(day(60)) == :vehicle(823_519)

  visit(edit truck, edit base, 62, each(Moment.epoch(), day(62 + 3653)))
  if each(false, true) { truck = Courier.restore(truck.save()) }
  expect truck.standing(day(63)) == :vehicle(735_285)

  id = patrol.write(:routine, 300, day(63)).id
  _ = truck.hear_summary(patrol.encounter(2, day(63)), day(63))
  _ = patrol.hear_summary(truck.encounter(1, day(63)), day(63))
  expect truck.receive(patrol.start_transfer(2, id)).reply.outcome == :carried

  visit(edit truck, edit base, 64, day(64))
  expect truck.standing(day(64)) == :vehicle(779_405)
}

test "a clock that goes back and forth between two years learns under each" {
  var ranger = vehicle(1), base = Courier.base(0)

  // Day 0 is 15 January 2027, and this is 2 January 1970 at the same hour.
  wrong = Moment.epoch() + 32h
  for number, own_clock in [day(0), wrong, day(2), wrong + 48h] {
    visit(edit ranger, edit base, number, own_clock)
  }

  expect ranger.standing(each(day(2), wrong + 48h)) == :vehicle(424_107)
}

test "two different wrong dates in a row lose what was learned" {
  var truck = vehicle(2), base = Courier.base(0)
  for number in 0..=60 by 2 { visit(edit truck, edit base, number, day(number)) }
  visit(edit truck, edit base, 62, Moment.epoch())
  visit(edit truck, edit base, 64, day(64 + 3653))
  expect truck.standing(day(65)) == :vehicle(0)

  visit(edit truck, edit base, 66, day(66))
  expect truck.standing(day(66)) == :vehicle(250_000)
}
