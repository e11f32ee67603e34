const base = 0

fn day(number: Int) -> Moment { Moment.from_seconds(1_800_000_000) + 24h * number }

fn visiting_base_on(days: [Int]) -> Habits {
  var habits = Habits {}
  for number in days { habits.record(base, :base, day(number)) }
  habits
}

test faded {
  800, 0s     => 800
  800, 168h   => 600
  800, 336h   => 400
  800, 672h   => 200
  800, 99999h => 0
  800, -5h    => 795
  800, -336h  => 400
}

test "a score never grows back with age" (score: Score, hours: u16, more: u16) {
  expect faded(score, 1h * Int(hours) + 1h * Int(more)) <= faded(score, 1h * Int(hours))
}

test "a regular visitor to base outranks one that happened to be there yesterday" {
  regular = visiting_base_on([0, 4, 8, 12, 16, 20, 24])
  expect regular.reach(day(28)) > visiting_base_on([27]).reach(day(28))
  expect Habits {}.reach(day(28)) == 0
}

test "a vehicle that has stopped visiting is overtaken" {
  reassigned = visiting_base_on([0, 1, 2, 3, 4, 5, 6])
  expect reassigned.reach(day(60)) < visiting_base_on([55]).reach(day(60))
}

test "a radio that comes and goes counts as one meeting" {
  var habits = Habits {}
  for minute in 0..300 { habits.record(base, :base, day(0) + 1m * minute) }
  expect habits.reach(day(0)) == 250_000
}

// Returns the score that a second visit to base leaves.
fn after_second_visit(wait: Duration) -> Score {
  var habits = visiting_base_on([0])
  habits.record(base, :base, day(0) + wait)
  habits.contacts[base].familiarity
}

// A visit counts after 6 hours, and adds a quarter of what's missing from the faded score.
test after_second_visit {
  6h - 1s => 250_000
  6h      => 435_826  // It had faded to 247,768.
  336h    => 343_750  // It had faded to 125,000.
}

test "a vehicle is rated by what it said last, even within one meeting" {
  var habits = Habits {}
  habits.record(5, :vehicle(800_000), day(0))
  habits.record(5, :vehicle(400_000), day(0))
  expect habits.reach(day(0)) == 50_000
}

test "meeting a vehicle that reaches base counts, but for less than going there" {
  var habits = Habits {}
  habits.record(5, :vehicle(800_000), day(0))
  expect habits.reach(day(0)) == 100_000
}

test "two vehicles that only meet each other don't talk each other up" {
  var first = visiting_base_on([0]), second = Habits {}
  for number in 1..100 {
    (first_reach, second_reach) = (first.reach(day(number)), second.reach(day(number)))
    first.record(2, :vehicle(second_reach), day(number))
    second.record(1, :vehicle(first_reach), day(number))
    expect first.reach(day(number)) == visiting_base_on([0]).reach(day(number))
  }
}

test "learning goes on after a clock that ran years ahead is put right" {
  expect visiting_base_on([9000, 0, 1]).reach(day(1)) > visiting_base_on([9000, 0]).reach(day(0))
  expect visiting_base_on([9000, 0]).reach(day(400)) == 0
}

test "one visit by a clock that ran years ahead doesn't count for years once it's put right" {
  expect visiting_base_on([9000]).reach(day(400)) == 0
}

type Day = Int where -20_000 <= it <= 20_000

test "a score halves for each 14 days that no meeting is dated within, in whatever order they came" (
  meetings: List<(StationId, Standing, Day)>,
  today: Day,
) {
  var habits = Habits {}
  for (peer, standing, number) in meetings { habits.record(peer, standing, day(number)) }

  nearest = meetings.map(((_, _, number)) => (number - today).abs()).min() else return
  expect habits.reach(day(today)) <= full_score >> min(nearest / 14, 20)
}

type Hours = Int where 0 <= it <= 1000

// A meeting with station 5, some hours after the one before.
data Visit { wait: Hours, standing: Standing }

type Visits = List<Visit> where 1 <= it.size <= 30
type FewVisits = List<Visit> where 1 <= it.size <= 3

// Returns the time of the last visit.
fn Habits.visit(edit self, visits: [Visit], after: Moment) -> Moment {
  var now = after
  for visit in visits {
    now += 1h * visit.wait
    @record(5, visit.standing, now)
  }

  now
}

// Tries jumps of just over 365 days, of 400 days and of 57 years, both ways.
fn each_jump() -> Duration { each(8760h + 1s, 9600h, 500_000h) * each(1, -1) }

test "once the clock is back from a jump, it's as if the meetings in between had never been" (
  stretches: List<(Visits, FewVisits)>,
  wait: Hours,
) {
  jump = each_jump()
  var habits = Habits {}, steady = Habits {}, now = day(0)
  for (right, wrong) in stretches {
    _ = steady.visit(right, now)
    now = habits.visit(right, now)
    expect habits.reach(now) == steady.reach(now)

    error = jump - 1h * wrong[0].wait
    now = habits.visit(wrong, now + error) - error
    expect habits.reach(now + 1h * wait) == steady.reach(now + 1h * wait)
  }
}

test "a clock that stays at its new date learns afresh, even as it passes the old dates" (
  earlier: Visits,
  later: Visits,
) {
  jump = each_jump()
  var habits = Habits {}, fresh = Habits {}
  var now = habits.visit(earlier, day(0)) + jump - 1h * later[0].wait
  for visit in later {
    _ = fresh.visit([visit], now)
    now = habits.visit([visit], now)
    for days in [0, 20, 200, 365] {
      expect habits.reach(now + 24h * days) == fresh.reach(now + 24h * days)
    }
  }
}

// Returns the score at the end of a stay at base, after a meeting that's dated this far from then.
fn after_jump(jump: Duration) -> Score {
  var habits = Habits {}
  for wait in [0h, 5h, 5h + jump] { habits.record(base, :base, day(0) + wait) }
  habits.reach(day(0) + 5h)
}

// A jump is measured from the last meeting, even one that came too soon to count.
test after_jump {
  8760h       => 0
  8760h + 1s  => 248_140
  -8760h      => 0
  -8760h - 1s => 248_140
}

test "the latest jump is the one that's remembered" {
  expect visiting_base_on([0, 1000, 1002, 5000, 1004]).reach(day(1004))
    == visiting_base_on([1000, 1002, 1004]).reach(day(1004))
}
