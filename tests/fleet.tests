// Runs a small fleet whose meetings overlap, over a radio that loses, delays and repeats messages.
// Its stations restart now and then. The rules are checked from outside, against the bodies that
// each daemon would be storing.

import random
import ../courier { Courier, Settings, decode, encode }
import ../core/messages { Message }
import ../core/reports { Report, ReportId, StationId, Urgency }

const base = 0
const station_count = 5
const capacity = 100

data Station {
  courier: Courier,
  bodies: Map<ReportId, Report> = Map(),
  receipts: Set<ReportId> = Set(),
}

data Fleet {
  stations: List<Station>,
  now: Moment = Moment.from_seconds(1_800_000_000),
  // Every message that was ever sent. Any of them can be heard at any time.
  air: List<Message> = [],
  written: List<Report> = [],
  delivered: Set<ReportId> = Set(),
  // The reports of which some vehicle has dropped a copy.
  thinned: Set<ReportId> = Set(),
}

fn Fleet.new() -> Fleet {
  Fleet {
    stations: List.filled_by(station_count, id => Station {
      courier: if id == base {
        Courier.base(base)
      } else {
        Courier.vehicle(StationId(id), Settings { capacity })
      },
    }),
  }
}

fn Fleet.write(edit self, author: StationId, urgency: Urgency, size: Int) {
  own_bytes = @stations[author].bodies.values()
    .filter(body => body.id.author == author)
    .sum(body => body.size)
  written = @stations[author].courier.write(urgency, size, @now) catch problem {
    expect problem == :storage_full and own_bytes + size > capacity
    return
  }

  first_allowance: u16 = if urgency == :urgent { 7 } else { 3 }
  report = Report { id: written.id, urgency, size, written: @now, first_allowance }
  @written.push(report)
  @store(author, report, written.dropped)
}

fn Fleet.store(edit self, at: StationId, report: Report, dropped: [ReportId]) {
  edit bodies = @stations[at].bodies
  expect dropped.is_empty() == (bodies.values().sum(body => body.size) + report.size <= capacity)

  loses_urgent = dropped.any(id => bodies[id].urgency == :urgent)
  for id in dropped { bodies.swap_remove(id) }
  expect bodies.put(report.id, report) is none
  if loses_urgent {
    expect bodies.all((id, body) => id.author == at or body.urgency == :urgent)
  }

  @thinned.extend(dropped)
}

fn Fleet.encounter(edit self, at: StationId, peer: StationId) {
  @air.push(:summary(@stations[at].courier.encounter(peer, @now)))
}

// Sends the best offer, and says whether it did.
fn Fleet.send(edit self, at: StationId, peer: StationId) -> Bool {
  offers = @stations[at].courier.offers(peer)
  expect offers.map(offer => offer.report.urgency == :routine).is_sorted()

  offer = offers.first() else return false
  parcel = @stations[at].courier.start_transfer(peer, offer.report.id) catch problem {
    expect problem == :transfer_open
    return false
  }

  expect parcel.terms == offer.terms and parcel.report == @stations[at].bodies[offer.report.id]
  @air.push(:parcel(parcel))
  true
}

// Lets a message arrive. An age of 0 is the latest.
fn Fleet.hear(edit self, age: Int) {
  match decode(encode(@air[@air.size - 1 - age])) {
    :summary(summary) => {
      edit station = @stations[summary.to]
      for id in station.courier.hear_summary(summary, @now) {
        expect station.bodies.swap_remove(id) is not none
      }
    }
    :parcel(parcel) => {
      arrival = @stations[parcel.to].courier.receive(parcel)
      match arrival.reply.outcome {
        :carried => @store(parcel.to, parcel.report, arrival.dropped)
        :delivered => expect parcel.to == base and @delivered.add(parcel.report.id)
        else => expect arrival.dropped.is_empty()
      }

      @air.push(:reply(arrival.reply))
    }
    :reply(reply) => {
      edit station = @stations[reply.to]
      if station.courier.finish_transfer(reply) is some(id) {
        expect station.bodies.swap_remove(id) is not none
      }
    }
  }
}

fn Fleet.greet(edit self, first: StationId, second: StationId) {
  @encounter(first, second)
  @encounter(second, first)
  @hear(1)
  @hear(0)
}

// Counts a report's copies, and the further ones that may still be made.
fn Fleet.possible_copies(self) -> Map<ReportId, Int> {
  var totals = Map<ReportId, Int>()
  for station in @stations {
    for held in station.courier.held() {
      totals.get_or_insert(held.report.id, 0) += 1 + Int(held.allowance)
    }
  }

  totals
}

fn Fleet.check_rules(edit self) {
  totals = @possible_copies()
  for report in @written {
    expect (totals.get(report.id) else 0) <= 1 + report.first_allowance

    author = @stations[report.id.author]
    expect author.bodies.has(report.id) != author.courier.has_receipt(report.id)
  }

  for edit station in @stations {
    expect Map.of(station.courier.held(), held => (held.report.id, held.report)) == station.bodies
    expect station.bodies.values().sum(body => body.size) <= capacity

    receipts =
      Set.of(@written.map(report => report.id).filter(id => station.courier.has_receipt(id)))
    expect @delivered.has_all(receipts) and receipts.has_all(station.receipts)
    station.receipts = receipts
  }
}

fn Fleet.take_random_step(edit self, edit rng: random.Rng) {
  at = StationId(1 + rng.below(station_count - 1))
  peer = StationId((at + 1 + rng.below(station_count - 1)) % station_count)
  match rng.below(17) {
    0 | 1 => @write(at, Urgency.all[rng.below(2)], 1 + rng.below(40))
    2 => @encounter(at, peer)
    3 | 4 => @greet(at, peer)
    5 => @stations[at].courier.end_meeting(peer)
    6 => @now += 1h * (rng.below(200) - 50)
    7 | 8 => if not @air.is_empty() { @hear(rng.below(min(@air.size, 6))) }
    9 => if not @air.is_empty() { @hear(rng.below(@air.size)) }
    10 => @stations[peer].courier = Courier.restore(@stations[peer].courier.save())

    // The radio carries neither the parcel nor its reply, or only the parcel, or both.
    else => if @send(at, peer) {
      for _ in 0..rng.below(3) { @hear(0) }
    }
  }
}

fn after_random_steps(seed: u32) -> Fleet {
  var fleet = Fleet.new(), rng = random.new(seed)
  for _ in 0..250 {
    fleet.take_random_step(edit rng)
    fleet.check_rules()
  }

  fleet
}

test "the rules hold on a bad radio, and a good one then recovers every allowance and report" (
  seed: u32,
) {
  set_time_limit(120s)
  var fleet = after_random_steps(seed)

  for first in 0..station_count {
    for second in 0..first { fleet.greet(StationId(first), StationId(second)) }
  }

  totals = fleet.possible_copies()
  for report in fleet.written {
    if not fleet.delivered.has(report.id) and not fleet.thinned.has(report.id) {
      expect totals[report.id] == 1 + report.first_allowance
    }
  }

  for vehicle in 1..station_count {
    fleet.greet(StationId(vehicle), base)
    while fleet.send(StationId(vehicle), base) {
      fleet.hear(0)
      fleet.hear(0)
    }
  }

  fleet.check_rules()
  expect fleet.delivered.size == fleet.written.size
  expect fleet.stations.all(station => station.bodies.is_empty())
}
