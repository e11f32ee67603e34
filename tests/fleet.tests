// Runs a small fleet whose meetings overlap, over a radio that loses, delays and repeats messages.
// Its stations restart and raise reports now and then. The rules are checked from outside, against
// the bodies and parts that each daemon would be storing.

import random
import ../courier { Arrival, Courier, Settings, decode, encode }
import ../core/messages { Message, Parcel, Piece }
import ../core/reports { Allowance, Report, ReportId, StationId, Urgency }
import ./helpers { next_piece, now }

const vehicle_count = 4

data StoredPart {
  report: Report,
  confirmed: Int = 0,
  bytes: List<u8> = [],
  is_damaged: Bool = false,
}

fn body_of(report: Report) -> List<u8> {
  List.filled_by(report.size, at => u8((at + 31 * Int(report.id.author) + report.id.number) % 251))
}

data Station {
  courier: Courier,
  // What a vehicle was started with. A base has none.
  settings: Settings?,
  bodies: Map<ReportId, Report> = Map(),
  parts: Map<ReportId, StoredPart> = Map(),
  receipts: Set<ReportId> = Set(),
}

fn Station.capacity(self) -> Int { @settings?.capacity else 0 }

fn Station.bytes_taken(self) -> Int {
  @bodies.values().sum(body => body.size) + @parts.map((_, part) => part.report.size).sum()
}

fn Station.confirmed(self, id: ReportId) -> Int { @parts.get(id)?.confirmed else 0 }

fn Station.delete(edit self, id: ReportId) {
  expect (@bodies.swap_remove(id) is none) != (@parts.swap_remove(id) is none)
}

data Fleet {
  // The bases come first.
  stations: List<Station>,
  base_count: Int,
  // Each report's size is from 1 to 40 times this.
  unit: Int = 1,
  now: Moment = now,
  // Every message that was ever sent. Any of them can be heard at any time.
  air: List<Message> = [],
  written: List<Report> = [],
  // Which base has kept which report's body.
  deliveries: Set<(StationId, ReportId)> = Set(),
  // The reports of which some vehicle has dropped a copy.
  thinned: Set<ReportId> = Set(),
  // For a listener and a speaker, where the newest summary or reply that was heard is in `air`.
  newest_heard: Map<(StationId, StationId), Int> = Map(),
  // The meetings that are open, by listener and speaker. Each has the reports that the listener has
  // seen cross, either way, since the speaker's summary.
  meetings: Map<(StationId, StationId), Set<ReportId>> = Map(),
}

fn Fleet.new(base_count: Int, vehicles: [Settings]) -> Fleet {
  var stations = List.filled_by(base_count, id => Station {
    courier: Courier.base(StationId(id)),
    settings: none,
  })

  for settings in vehicles {
    stations.push(Station {
      courier: Courier.vehicle(StationId(stations.size), settings),
      settings,
    })
  }

  Fleet { stations, base_count }
}

fn Fleet.write(edit self, author: StationId, urgency: Urgency, size: Int) {
  own_bytes = @stations[author].bodies.values()
    .filter(body => body.id.author == author)
    .sum(body => body.size)
  written = @stations[author].courier.write(urgency, size, @now) catch problem {
    expect problem == :storage_full and own_bytes + size > @stations[author].capacity()
    return
  }

  settings = @stations[author].settings else panic("only vehicles write")
  first_allowance = if urgency == :urgent {
    settings.urgent_allowance
  } else {
    settings.routine_allowance
  }

  report = Report { id: written.id, urgency, size, written: @now, first_allowance }
  @written.push(report)
  @store(author, report, written.dropped)
}

// Tries to raise one of the reports that a vehicle holds, whoever wrote it.
fn Fleet.raise(edit self, at: StationId, edit rng: random.Rng) {
  edit station = @stations[at]
  ids = station.bodies.keys()
  id = rng.choice(ids) else return
  if id.author == at {
    station.courier.raise(id)
    station.bodies[id].urgency = :urgent
  } else {
    expect station.courier.raise(id) fails :not_raisable
  }
}

fn Fleet.store(edit self, at: StationId, report: Report, dropped: [ReportId]) {
  @make_room(at, report, dropped)
  expect @stations[at].bodies.put(report.id, report) is none
}

fn Fleet.make_room(edit self, at: StationId, report: Report, dropped: [ReportId]) {
  edit station = @stations[at]
  bytes_missing = station.bytes_taken() + report.size - station.capacity()
  carried = station.bodies.values().filter(body => body.id.author != at)
  expect dropped.is_empty() == (bytes_missing <= 0)
  expect dropped == drops_for(bytes_missing, station.parts.map((_, part) => part.report), carried)

  copies = dropped.filter(id => station.bodies.has(id))
  loses_urgent = copies.any(id => station.bodies[id].urgency == :urgent)
  for id in dropped { station.delete(id) }
  if loses_urgent {
    expect station.bodies.all((id, body) => id.author == at or body.urgency == :urgent)
  }

  @thinned.extend(copies)
}

// Lists what gives way: routine before urgent, then parts before copies, then the oldest first, and
// just enough.
fn drops_for(bytes_missing: Int, parts: [Report], carried: [Report]) -> List<ReportId> {
  var dropped = List<ReportId>(), freed = 0
  in_order = (parts + carried).sorted_by(
    each => (each.urgency == :urgent, carried.has(each), each.written, each.id)
  )
  for report in in_order {
    if freed >= bytes_missing { break }
    dropped.push(report.id)
    freed += report.size
  }

  dropped
}

fn Fleet.encounter(edit self, at: StationId, peer: StationId) {
  @air.push(:summary(@stations[at].courier.encounter(peer, @now)))
}

// Sends the best offer, and says whether it did.
fn Fleet.send(edit self, at: StationId, peer: StationId) -> Bool {
  offers = @stations[at].courier.offers(peer)
  expect offers.map(offer => offer.report.urgency == :routine).is_sorted()

  offer = offers.first() else return false
  message = @start(at, peer, offer.report) catch problem {
    expect problem == :transfer_open
    return false
  }

  parcel = match message {
    :parcel(whole) => whole
    :piece(piece) => piece.parcel
    else => panic("a transfer was started")
  }

  expect parcel.terms == offer.terms and parcel.report == @stations[at].bodies[offer.report.id]
  @air.push(message)
  true
}

fn Fleet.start(edit self, at: StationId, peer: StationId, report: Report) -> Message {
  edit courier = @stations[at].courier
  if report.size > 2000 {
    return :piece(next_piece(edit courier, peer, report.id, body_of(report)))
  }

  :parcel(courier.start_transfer(peer, report.id))
}

// Lets a message arrive. An age of 0 is the latest.
fn Fleet.hear(edit self, age: Int) {
  position = @air.size - 1 - age
  message = decode(encode(@air[position]))
  (at, peer) = match message {
    :summary(summary) => (summary.to, summary.from)
    :reply(reply) => (reply.to, reply.from)
    :parcel(_) | :piece(_) => return @handle(message)
  }

  newest = @newest_heard.get((at, peer)) else -1
  is_old_news = position <= newest
  offers = @stations[at].courier.offers(peer)
  standing = @stations[at].courier.standing(@now)
  @handle(message)
  @newest_heard[(at, peer)] = max(position, newest)

  // Old news changes neither the score nor the offers, unless its receipts clear some reports.
  if is_old_news {
    station = @stations[at]
    expect station.courier.standing(@now) == standing
    expect station.courier.offers(peer)
      == offers.filter(offer => station.bodies.has(offer.report.id))
  } else if message is :reply(reply) {
    if reply.outcome == :carried { @note_crossing(at, peer, reply.report) }
  } else {
    @meetings[(at, peer)] = Set()
  }
}

fn Fleet.note_crossing(edit self, at: StationId, peer: StationId, id: ReportId) {
  if edit @meetings.get((at, peer)) is some(crossed) { crossed.add(id) }
}

fn Fleet.handle(edit self, message: Message) {
  match message {
    :summary(summary) => {
      edit station = @stations[summary.to]
      for id in station.courier.hear_summary(summary, @now) { station.delete(id) }
    }
    :parcel(parcel) => {
      is_news_at_base =
        parcel.to < @base_count and not @stations[parcel.to].courier.has_receipt(parcel.report.id)
      arrival = @stations[parcel.to].courier.receive(parcel)
      expect (arrival.reply.outcome == :delivered) == is_news_at_base
      @answer(parcel, arrival)
    }
    :piece(piece) => @handle_piece(piece)
    :reply(reply) => {
      edit station = @stations[reply.to]
      if station.courier.finish_transfer(reply) is some(id) { station.delete(id) }
    }
  }
}

fn Fleet.handle_piece(edit self, piece: Piece) {
  at = piece.parcel.to
  var report = piece.parcel.report
  var part = @stations[at].parts.get(report.id) else StoredPart { report }
  if part.report.urgency == :urgent { report.urgency = :urgent }

  arrival = @stations[at].courier.receive_piece(piece, part.bytes)
  if arrival.reply.outcome is :carried | :delivered {
    expect part.bytes + piece.contents == body_of(report) and arrival.part == :delete
  } else {
    expect arrival.part != :delete or part.is_damaged
  }

  if arrival.part == :delete { @stations[at].delete(report.id) }
  if arrival.part != :extend { return @answer(Parcel { ..piece.parcel, report }, arrival) }

  expect piece.start == part.confirmed
  if piece.start == 0 and at >= @base_count {
    @make_room(at, report, arrival.dropped)
  } else {
    expect arrival.dropped.is_empty()
  }

  part.report = report
  part.confirmed += 2000
  part.bytes.extend(piece.contents)
  @stations[at].parts[report.id] = part
  @air.push(:reply(arrival.reply))
}

fn Fleet.answer(edit self, parcel: Parcel, arrival: Arrival) {
  match arrival.reply.outcome {
    :carried => {
      @store(parcel.to, parcel.report, arrival.dropped)
      @note_crossing(parcel.to, parcel.from, parcel.report.id)
    }
    :delivered => expect @deliveries.add((parcel.to, parcel.report.id))
    else => expect arrival.dropped.is_empty()
  }

  @air.push(:reply(arrival.reply))
}

// Deletes or alters one of a station's parts, if it has any.
fn Fleet.damage_part(edit self, at: StationId, edit rng: random.Rng) {
  ids = @stations[at].parts.keys()
  id = rng.choice(ids) else return
  edit part = @stations[at].parts[id]
  if part.is_damaged { return }

  part.is_damaged = true
  if rng.below(2) == 0 { part.bytes.clear() } else { part.bytes[rng.below(part.confirmed)] ^= 1 }
}

// Checks that a meeting that has just begun goes on from what the peer has confirmed.
fn Fleet.check_resumes(self, at: StationId, peer: StationId) {
  reports = @stations[at].courier.offers(peer).map(offer => offer.report)
  expect reports.map(report => (report.urgency == :routine, report.size > 2000)).is_sorted()

  long = reports.filter(report => report.size > 2000)
  expect long == long.sorted_by(report => {
    left = report.size - @stations[peer].confirmed(report.id)
    (report.urgency == :routine, left, report.written, report.id)
  })

  if long.first() is some(report) {
    var sender = copy @stations[at].courier
    piece = next_piece(edit sender, peer, report.id, body_of(report))
    expect piece.start == @stations[peer].confirmed(report.id)
  }
}

fn Fleet.greet(edit self, first: StationId, second: StationId) {
  @encounter(first, second)
  @encounter(second, first)
  @hear(1)
  @hear(0)
  @check_resumes(first, second)
}

fn Fleet.end_meeting(edit self, at: StationId, peer: StationId) {
  @stations[at].courier.end_meeting(peer)
  @meetings.swap_remove((at, peer))
}

fn Fleet.restart(edit self, at: StationId) {
  @stations[at].courier = Courier.restore(@stations[at].courier.save())
  @meetings.retain(((listener, _), _) => listener != at)
}

fn Fleet.delivered(self) -> Set<ReportId> { Set.of(@deliveries.map(((_, id)) => id)) }

// Counts a report's copies, and the further ones that may still be made.
fn Fleet.possible_copies(self) -> Map<ReportId, Int> {
  var totals = Map<ReportId, Int>()
  for station in @stations {
    for held in station.courier.held() {
      totals.get_or_insert(held.report.id, 0) += 1 + Int(held.allowance)
    }
  }

  totals
}

fn Fleet.check_rules(edit self) {
  totals = @possible_copies()
  for report in @written {
    expect (totals.get(report.id) else 0) <= 1 + Int(report.first_allowance)

    author = @stations[report.id.author]
    expect author.bodies.has(report.id) != author.courier.has_receipt(report.id)
  }

  for (at, peer), crossed in @meetings {
    expect not @stations[at].courier.offers(peer).any(offer => crossed.has(offer.report.id))
  }

  delivered = @delivered()
  for edit station in @stations {
    expect Map.of(station.courier.held(), held => (held.report.id, held.report)) == station.bodies
    expect station.courier.held().map(held => held.report.id).is_sorted()
    expect station.bodies.values().sum(body => body.size) <= station.capacity()
    expect station.courier.is_base() or station.bytes_taken() <= station.capacity()
    expect station.courier.parts().map(part => (part.report, Int(part.arrived)))
      == station.parts
        .map((_, part) => (part.report, part.confirmed))
        .sorted_by(((report, _)) => report.id)
    expect not station.parts.any((id, _) => station.courier.has_receipt(id))
    expect not station.bodies.any((id, _) => station.courier.has_receipt(id))

    receipts =
      Set.of(@written.map(report => report.id).filter(id => station.courier.has_receipt(id)))
    expect delivered.has_all(receipts) and receipts.has_all(station.receipts)
    station.receipts = receipts
  }
}

fn Fleet.take_random_step(edit self, edit rng: random.Rng) {
  at = StationId(@base_count + rng.below(vehicle_count))
  peer = StationId((at + 1 + rng.below(@stations.size - 1)) % @stations.size)
  match rng.below(if @base_count > 1 { 19 } else { 18 }) {
    0 | 1 => @write(at, Urgency.all[rng.below(2)], (1 + rng.below(40)) * @unit)
    2 => @encounter(at, peer)
    3 | 4 => @greet(at, peer)
    5 => @end_meeting(at, peer)
    6 => @now += 1h * (rng.below(200) - 50)
    7 | 8 => if not @air.is_empty() { @hear(rng.below(min(@air.size, 6))) }
    9 => if not @air.is_empty() { @hear(rng.below(@air.size)) }
    10 => {
      @restart(peer)
      @damage_part(peer, edit rng)
    }
    17 => @raise(at, edit rng)
    18 => @greet(0, 1)  // Two bases swap their receipts.

    // The radio carries neither the parcel nor its reply, or only the parcel, or both.
    else => if @send(at, peer) {
      for _ in 0..rng.below(3) { @hear(0) }

      // A long report needs several pieces to get anywhere.
      while @unit > 1 and rng.below(4) > 0 and @send(at, peer) {
        for _ in 0..2 { @hear(0) }
      }
    }
  }
}

// The rules have to hold on a bad radio, and a good one then has to recover every allowance and
// report.
fn Fleet.run(edit self, edit rng: random.Rng) {
  for _ in 0..250 {
    @take_random_step(edit rng)
    @check_rules()
  }

  for first in 0..@stations.size {
    for second in 0..first { @greet(StationId(first), StationId(second)) }
  }

  (totals, delivered) = (@possible_copies(), @delivered())
  for report in @written {
    if not delivered.has(report.id) and not @thinned.has(report.id) {
      expect totals[report.id] == 1 + Int(report.first_allowance)
    }
  }

  for vehicle in @base_count..@stations.size {
    base = StationId(rng.below(@base_count))
    @greet(StationId(vehicle), base)
    while @send(StationId(vehicle), base) {
      @hear(0)
      @hear(0)
    }
  }

  @check_rules()
  expect @delivered().size == @written.size
  expect @stations.all(station => station.bodies.is_empty())

  // Once the receipts have spread, no part is left.
  for _ in 0..2 {
    for other in 1..@stations.size { @greet(0, StationId(other)) }
  }

  expect @stations.all(station => station.parts.is_empty())
}

test "a fleet with one base and the usual settings keeps the rules, and recovers" (seed: u32) {
  set_time_limit(120s)
  var fleet = Fleet.new(1, List.filled(vehicle_count, Settings { capacity: 100 }))
  var rng = random.new(seed)
  fleet.run(edit rng)
}

const capacities: List<Int> = [0, 40, 70, 100, 100, 250]
const allowances: List<Allowance> = [0, 1, 2, 3, 7, 20, 65_535]

test "so does one with several bases, whose vehicles all have their own settings" (seed: u32) {
  set_time_limit(120s)
  var rng = random.new(seed)
  vehicles = List.filled_by(vehicle_count, _ => Settings {
    capacity: capacities[rng.below(capacities.size)],
    routine_allowance: allowances[rng.below(allowances.size)],
    urgent_allowance: allowances[rng.below(allowances.size)],
  })

  var fleet = Fleet.new(2 + rng.below(2), vehicles)
  fleet.run(edit rng)
}

test "so does one whose reports are mostly long, and whose disks damage parts" (seed: u32) {
  set_time_limit(120s)
  var rng = random.new(seed)
  var fleet = Fleet.new(1 + rng.below(2), List.filled(vehicle_count, Settings { capacity: 25_000 }))
  fleet.unit = 200
  fleet.run(edit rng)
}
