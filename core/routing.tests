import ./reports { Urgency }

fn copy_of(number: Int, urgency: Urgency, allowance: Allowance, written: Int = 0) -> Held {
  report = Report {
    id: ReportId { author: 1, number },
    urgency,
    size: 10,
    written: Moment.from_seconds(written),
    first_allowance: allowance,
  }

  Held { report, allowance }
}

fn meeting(own_reach: Score, peer: Standing) -> Meeting {
  Meeting { own_reach, peer, peer_room: Room { routine: 10, urgent: 10 }, peer_holds: Set() }
}

fn terms(urgency: Urgency, allowance: Allowance, own_reach: Score, peer_reach: Score) -> Terms? {
  meeting(own_reach, :vehicle(peer_reach)).terms_for(copy_of(1, urgency, allowance))
}

test terms {
  :routine, 7, 0, 0             => :carry(3)
  :routine, 2, 0, 0             => :carry(0)
  :routine, 7, 100_000, 250_000 => :carry(4)
  :routine, 7, 0, 1_000_000     => :carry(6)
  :routine, 7, 100_001, 100_000 => none
  :routine, 1, 100_000, 100_000 => none
  :routine, 1, 100_000, 100_001 => :carry(0)
  :urgent, 7, 250_000, 100_000  => :carry(2)
  :urgent, 7, 1_000_000, 0      => :carry(0)
  :urgent, 1, 100_000, 100_000  => none
  :urgent, 1, 100_000, 100_001  => :carry(0)
  :urgent, 0, 0, 1_000_000      => none
  :urgent, 65_535, 0, 0         => :carry(32_767)
}

test "a vehicle isn't offered what it has, or has no room for" {
  held = copy_of(1, :urgent, 7)
  open = meeting(0, :vehicle(0))
  expect Meeting { ..open, peer_holds: Set.of([held.report.id]) }.terms_for(held) is none

  cramped = Meeting { ..open, peer_room: Room { routine: 9, urgent: 10 } }
  expect cramped.terms_for(held) is not none
  expect cramped.terms_for(copy_of(2, :routine, 7)) is none
}

test "base is offered everything, urgent first and then oldest first, even with no allowance" {
  copies = [
    copy_of(1, :routine, 0, written: 20),
    copy_of(3, :urgent, 0, written: 40),
    copy_of(2, :urgent, 0, written: 40),
    copy_of(4, :routine, 0, written: 10),
    copy_of(5, :urgent, 0, written: 30),
  ]
  expect meeting(0, :base).offers(copies).map(offer => offer.report.id.number) == [5, 2, 3, 4, 1]
}

test "reports that were written at the same time go in order of their ids" {
  var other_author = copy_of(1, :urgent, 0)
  other_author.report.id.author = 2
  offers = meeting(0, :base).offers([other_author, copy_of(2, :urgent, 0)])
  expect offers.map(offer => offer.report.id.author) == [1, 2]
}

fn sized(number: Int, size: Int, written: Int = 0) -> Held {
  var held = copy_of(number, :routine, 3, written)
  held.report.size = size
  held
}

test "long reports follow short ones, by the bytes left and then by age and id, whatever broke" {
  copies = [
    sized(6, 4000, written: 2),
    Held { ..sized(5, 4000, written: 2), stall_order: 1 },
    Held { ..sized(7, 6000, written: 1), stall_order: 2 },
    sized(3, 2001),
    Held { ..sized(2, 8001), stall_order: 3 },
    Held { ..sized(9, 2000, written: 9), stall_order: 4 },
  ]
  peer_parts =
    Map<ReportId, PieceStart>.of_pairs([(copies[2].report.id, 2000), (copies[4].report.id, 8000)])
  offers = Meeting { ..meeting(0, :base), peer_parts }.offers(copies)
  expect offers.map(offer => offer.report.id.number) == [9, 2, 3, 7, 5, 6]
}

test "a vehicle needs no room to be offered the rest of a part, but the other rules still hold" {
  held = sized(1, 8000)
  var full = meeting(0, :vehicle(0))
  expect full.terms_for(held) is none

  full.peer_parts[held.report.id] = 2000
  expect full.terms_for(held) == :carry(1)
  expect full.terms_for(Held { ..held, allowance: 0 }) is none
  expect Meeting { ..full, own_reach: 1 }.terms_for(held) is none
}
