const base = 0

fn day(number: Int) -> Moment { Moment.from_seconds(1_800_000_000) + 24h * number }

fn visiting_base_on(days: [Int]) -> Habits {
  var habits = Habits {}
  for number in days { habits.record(base, :base, day(number)) }
  habits
}

test faded {
  800, 0s     => 800
  800, 168h   => 600
  800, 336h   => 400
  800, 672h   => 200
  800, 99999h => 0
  800, -5h    => 795
  800, -336h  => 400
}

test "a score never grows back with age" (score: Score, hours: u16, more: u16) {
  expect faded(score, 1h * Int(hours) + 1h * Int(more)) <= faded(score, 1h * Int(hours))
}

test "a regular visitor to base outranks one that happened to be there yesterday" {
  regular = visiting_base_on([0, 4, 8, 12, 16, 20, 24])
  expect regular.reach(day(28)) > visiting_base_on([27]).reach(day(28))
  expect Habits {}.reach(day(28)) == 0
}

test "a vehicle that has stopped visiting is overtaken" {
  reassigned = visiting_base_on([0, 1, 2, 3, 4, 5, 6])
  expect reassigned.reach(day(60)) < visiting_base_on([55]).reach(day(60))
}

test "a radio that comes and goes counts as one meeting" {
  var habits = Habits {}
  for minute in 0..300 { habits.record(base, :base, day(0) + 1m * minute) }
  expect habits.reach(day(0)) == 250_000
}

// Returns the score that a second visit to base leaves.
fn after_second_visit(wait: Duration) -> Score {
  var habits = visiting_base_on([0])
  habits.record(base, :base, day(0) + wait)
  habits.contacts[base].familiarity
}

// A visit counts after 6 hours, and adds a quarter of what's missing from the faded score.
test after_second_visit {
  6h - 1s => 250_000
  6h      => 435_826  // It had faded to 247,768.
  336h    => 343_750  // It had faded to 125,000.
}

test "a vehicle is rated by what it said last, even within one meeting" {
  var habits = Habits {}
  habits.record(5, :vehicle(800_000), day(0))
  habits.record(5, :vehicle(400_000), day(0))
  expect habits.reach(day(0)) == 50_000
}

test "meeting a vehicle that reaches base counts, but for less than going there" {
  var habits = Habits {}
  habits.record(5, :vehicle(800_000), day(0))
  expect habits.reach(day(0)) == 100_000
}

test "two vehicles that only meet each other don't talk each other up" {
  var first = visiting_base_on([0]), second = Habits {}
  for number in 1..100 {
    (first_reach, second_reach) = (first.reach(day(number)), second.reach(day(number)))
    first.record(2, :vehicle(second_reach), day(number))
    second.record(1, :vehicle(first_reach), day(number))
    expect first.reach(day(number)) == visiting_base_on([0]).reach(day(number))
  }
}

test "learning goes on after a clock that ran years ahead is put right" {
  expect visiting_base_on([9000, 0, 1]).reach(day(1)) > visiting_base_on([9000, 0]).reach(day(0))
  expect visiting_base_on([9000, 0]).reach(day(400)) == 0
}

test "one visit by a clock that ran years ahead doesn't count for years once it's put right" {
  expect visiting_base_on([9000]).reach(day(400)) == 0
}

type Day = Int where -20_000 <= it <= 20_000

test "a score halves for each 14 days that no meeting is dated within, in whatever order they came" (
  meetings: List<(StationId, Standing, Day)>,
  today: Day,
) {
  var habits = Habits {}
  for (peer, standing, number) in meetings { habits.record(peer, standing, day(number)) }

  nearest = meetings.map(((_, _, number)) => (number - today).abs()).min() else return
  expect habits.reach(day(today)) <= full_score >> min(nearest / 14, 20)
}
