const escrow = Escrow { id: ReportId { author: 1, number: 1 }, cost: 4 }

fn outbox_that_used(gate: Gate) -> Outbox {
  var outbox = Outbox {}
  _ = outbox.settle(gate)
  outbox.escrow = escrow
  outbox
}

test "a parcel that was taken isn't refunded, however many meetings later that's heard" {
  var gate = Gate {}, outbox = outbox_that_used(Gate {})
  gate.admit()
  for _ in 0..each(0, 1, 5) { gate.renew() }

  expect outbox.settle(gate) is none
  expect outbox == Outbox { ticket: gate.ticket }
}

test "a parcel whose ticket was canceled is refunded once" {
  var gate = Gate {}
  gate.admit()
  var outbox = outbox_that_used(gate)
  gate.renew()

  expect outbox.settle(gate) == escrow
  expect outbox.settle(gate) is none
}

test "a late or repeated gate settles nothing, since the parcel may still arrive" {
  var gate = Gate {}
  gate.renew()
  var outbox = outbox_that_used(gate)

  expect outbox.settle(each(Gate {}, gate)) is none
  expect outbox.escrow == escrow
}
