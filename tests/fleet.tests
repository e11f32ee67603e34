// Runs a small fleet whose meetings overlap, over a radio that loses, delays and repeats messages.
// Its stations restart now and then. The rules are checked from outside, against the bodies that
// each daemon would be storing.

import random
import ../courier { Courier, Settings, decode, encode }
import ../core/messages { Message }
import ../core/reports { Allowance, Report, ReportId, StationId, Urgency }

const vehicle_count = 4

data Station {
  courier: Courier,
  // What a vehicle was started with. A base has none.
  settings: Settings?,
  bodies: Map<ReportId, Report> = Map(),
  receipts: Set<ReportId> = Set(),
}

fn Station.capacity(self) -> Int { @settings?.capacity else 0 }

data Fleet {
  // The bases come first.
  stations: List<Station>,
  base_count: Int,
  now: Moment = Moment.from_seconds(1_800_000_000),
  // Every message that was ever sent. Any of them can be heard at any time.
  air: List<Message> = [],
  written: List<Report> = [],
  // Which base has kept which report's body.
  deliveries: Set<(StationId, ReportId)> = Set(),
  // The reports of which some vehicle has dropped a copy.
  thinned: Set<ReportId> = Set(),
  // For a listener and a speaker, where the newest summary or reply that was heard is in `air`.
  newest_heard: Map<(StationId, StationId), Int> = Map(),
  // The meetings that are open, by listener and speaker. Each has the reports that the listener has
  // seen cross, either way, since the speaker's summary.
  meetings: Map<(StationId, StationId), Set<ReportId>> = Map(),
}

fn Fleet.new(base_count: Int, vehicles: [Settings]) -> Fleet {
  var stations = List.filled_by(base_count, id => Station {
    courier: Courier.base(StationId(id)),
    settings: none,
  })

  for settings in vehicles {
    stations.push(Station {
      courier: Courier.vehicle(StationId(stations.size), settings),
      settings,
    })
  }

  Fleet { stations, base_count }
}

fn Fleet.write(edit self, author: StationId, urgency: Urgency, size: Int) {
  own_bytes = @stations[author].bodies.values()
    .filter(body => body.id.author == author)
    .sum(body => body.size)
  written = @stations[author].courier.write(urgency, size, @now) catch problem {
    expect problem == :storage_full and own_bytes + size > @stations[author].capacity()
    return
  }

  settings = @stations[author].settings else panic("only vehicles write")
  first_allowance = if urgency == :urgent {
    settings.urgent_allowance
  } else {
    settings.routine_allowance
  }

  report = Report { id: written.id, urgency, size, written: @now, first_allowance }
  @written.push(report)
  @store(author, report, written.dropped)
}

fn Fleet.store(edit self, at: StationId, report: Report, dropped: [ReportId]) {
  capacity = @stations[at].capacity()
  edit bodies = @stations[at].bodies
  bytes_missing = bodies.values().sum(body => body.size) + report.size - capacity
  expect dropped.is_empty() == (bytes_missing <= 0)
  expect dropped == drops_for(bytes_missing, bodies.values().filter(body => body.id.author != at))

  loses_urgent = dropped.any(id => bodies[id].urgency == :urgent)
  for id in dropped { bodies.swap_remove(id) }
  expect bodies.put(report.id, report) is none
  if loses_urgent {
    expect bodies.all((id, body) => id.author == at or body.urgency == :urgent)
  }

  @thinned.extend(dropped)
}

// Lists the carried reports that give way: routine ones first, the oldest first, and just enough.
fn drops_for(bytes_missing: Int, carried: [Report]) -> List<ReportId> {
  var dropped = List<ReportId>(), freed = 0
  for report in carried.sorted_by(each => (each.urgency == :urgent, each.written, each.id)) {
    if freed >= bytes_missing { break }
    dropped.push(report.id)
    freed += report.size
  }

  dropped
}

fn Fleet.encounter(edit self, at: StationId, peer: StationId) {
  @air.push(:summary(@stations[at].courier.encounter(peer, @now)))
}

// Sends the best offer, and says whether it did.
fn Fleet.send(edit self, at: StationId, peer: StationId) -> Bool {
  offers = @stations[at].courier.offers(peer)
  expect offers.map(offer => offer.report.urgency == :routine).is_sorted()

  offer = offers.first() else return false
  parcel = @stations[at].courier.start_transfer(peer, offer.report.id) catch problem {
    expect problem == :transfer_open
    return false
  }

  expect parcel.terms == offer.terms and parcel.report == @stations[at].bodies[offer.report.id]
  @air.push(:parcel(parcel))
  true
}

// Lets a message arrive. An age of 0 is the latest.
fn Fleet.hear(edit self, age: Int) {
  position = @air.size - 1 - age
  message = decode(encode(@air[position]))
  (at, peer) = match message {
    :summary(summary) => (summary.to, summary.from)
    :reply(reply) => (reply.to, reply.from)
    :parcel(_) | :piece(_) => return @handle(message)
  }

  newest = @newest_heard.get((at, peer)) else -1
  is_old_news = position <= newest and @meetings.has((at, peer))
  offers = @stations[at].courier.offers(peer)
  @handle(message)
  @newest_heard[(at, peer)] = max(position, newest)

  // Old news changes nothing about a meeting, unless its receipts clear some reports.
  if is_old_news {
    station = @stations[at]
    expect station.courier.offers(peer)
      == offers.filter(offer => station.bodies.has(offer.report.id))
  } else if message is :reply(reply) {
    if reply.outcome == :carried { @note_crossing(at, peer, reply.report) }
  } else {
    @meetings[(at, peer)] = Set()
  }
}

fn Fleet.note_crossing(edit self, at: StationId, peer: StationId, id: ReportId) {
  if edit @meetings.get((at, peer)) is some(crossed) { crossed.add(id) }
}

fn Fleet.handle(edit self, message: Message) {
  match message {
    :summary(summary) => {
      edit station = @stations[summary.to]
      for id in station.courier.hear_summary(summary, @now) {
        expect station.bodies.swap_remove(id) is not none
      }
    }
    :parcel(parcel) => {
      is_news_at_base =
        parcel.to < @base_count and not @stations[parcel.to].courier.has_receipt(parcel.report.id)
      arrival = @stations[parcel.to].courier.receive(parcel)
      expect (arrival.reply.outcome == :delivered) == is_news_at_base
      match arrival.reply.outcome {
        :carried => {
          @store(parcel.to, parcel.report, arrival.dropped)
          @note_crossing(parcel.to, parcel.from, parcel.report.id)
        }
        :delivered => expect @deliveries.add((parcel.to, parcel.report.id))
        else => expect arrival.dropped.is_empty()
      }

      @air.push(:reply(arrival.reply))
    }
    :piece(_) => panic("these reports are all short")
    :reply(reply) => {
      edit station = @stations[reply.to]
      if station.courier.finish_transfer(reply) is some(id) {
        expect station.bodies.swap_remove(id) is not none
      }
    }
  }
}

fn Fleet.greet(edit self, first: StationId, second: StationId) {
  @encounter(first, second)
  @encounter(second, first)
  @hear(1)
  @hear(0)
}

fn Fleet.end_meeting(edit self, at: StationId, peer: StationId) {
  @stations[at].courier.end_meeting(peer)
  @meetings.swap_remove((at, peer))
}

fn Fleet.restart(edit self, at: StationId) {
  @stations[at].courier = Courier.restore(@stations[at].courier.save())
  @meetings.retain(((listener, _), _) => listener != at)
}

fn Fleet.delivered(self) -> Set<ReportId> { Set.of(@deliveries.map(((_, id)) => id)) }

// Counts a report's copies, and the further ones that may still be made.
fn Fleet.possible_copies(self) -> Map<ReportId, Int> {
  var totals = Map<ReportId, Int>()
  for station in @stations {
    for held in station.courier.held() {
      totals.get_or_insert(held.report.id, 0) += 1 + Int(held.allowance)
    }
  }

  totals
}

fn Fleet.check_rules(edit self) {
  totals = @possible_copies()
  for report in @written {
    expect (totals.get(report.id) else 0) <= 1 + Int(report.first_allowance)

    author = @stations[report.id.author]
    expect author.bodies.has(report.id) != author.courier.has_receipt(report.id)
  }

  for (at, peer), crossed in @meetings {
    expect not @stations[at].courier.offers(peer).any(offer => crossed.has(offer.report.id))
  }

  delivered = @delivered()
  for edit station in @stations {
    expect Map.of(station.courier.held(), held => (held.report.id, held.report)) == station.bodies
    expect station.courier.held().map(held => held.report.id).is_sorted()
    expect station.bodies.values().sum(body => body.size) <= station.capacity()

    receipts =
      Set.of(@written.map(report => report.id).filter(id => station.courier.has_receipt(id)))
    expect delivered.has_all(receipts) and receipts.has_all(station.receipts)
    station.receipts = receipts
  }
}

fn Fleet.take_random_step(edit self, edit rng: random.Rng) {
  at = StationId(@base_count + rng.below(vehicle_count))
  peer = StationId((at + 1 + rng.below(@stations.size - 1)) % @stations.size)
  match rng.below(if @base_count > 1 { 18 } else { 17 }) {
    0 | 1 => @write(at, Urgency.all[rng.below(2)], 1 + rng.below(40))
    2 => @encounter(at, peer)
    3 | 4 => @greet(at, peer)
    5 => @end_meeting(at, peer)
    6 => @now += 1h * (rng.below(200) - 50)
    7 | 8 => if not @air.is_empty() { @hear(rng.below(min(@air.size, 6))) }
    9 => if not @air.is_empty() { @hear(rng.below(@air.size)) }
    10 => @restart(peer)
    17 => @greet(0, 1)  // Two bases swap their receipts.

    // The radio carries neither the parcel nor its reply, or only the parcel, or both.
    else => if @send(at, peer) {
      for _ in 0..rng.below(3) { @hear(0) }
    }
  }
}

// The rules have to hold on a bad radio, and a good one then has to recover every allowance and
// report.
fn Fleet.run(edit self, edit rng: random.Rng) {
  for _ in 0..250 {
    @take_random_step(edit rng)
    @check_rules()
  }

  for first in 0..@stations.size {
    for second in 0..first { @greet(StationId(first), StationId(second)) }
  }

  (totals, delivered) = (@possible_copies(), @delivered())
  for report in @written {
    if not delivered.has(report.id) and not @thinned.has(report.id) {
      expect totals[report.id] == 1 + Int(report.first_allowance)
    }
  }

  for vehicle in @base_count..@stations.size {
    base = StationId(rng.below(@base_count))
    @greet(StationId(vehicle), base)
    while @send(StationId(vehicle), base) {
      @hear(0)
      @hear(0)
    }
  }

  @check_rules()
  expect @delivered().size == @written.size
  expect @stations.all(station => station.bodies.is_empty())
}

test "a fleet with one base and the usual settings keeps the rules, and recovers" (seed: u32) {
  set_time_limit(120s)
  var fleet = Fleet.new(1, List.filled(vehicle_count, Settings { capacity: 100 }))
  var rng = random.new(seed)
  fleet.run(edit rng)
}

const capacities: List<Int> = [0, 40, 70, 100, 100, 250]
const allowances: List<Allowance> = [0, 1, 2, 3, 7, 20, 65_535]

test "so does one with several bases, whose vehicles all have their own settings" (seed: u32) {
  set_time_limit(120s)
  var rng = random.new(seed)
  vehicles = List.filled_by(vehicle_count, _ => Settings {
    capacity: capacities[rng.below(capacities.size)],
    routine_allowance: allowances[rng.below(allowances.size)],
    urgent_allowance: allowances[rng.below(allowances.size)],
  })

  var fleet = Fleet.new(2 + rng.below(2), vehicles)
  fleet.run(edit rng)
}
