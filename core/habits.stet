// Learns from past meetings how well a vehicle gets reports to base. This follows PRoPHET (RFC
// 6693), with base as the only destination.

import ./reports { StationId }

pub const full_score = 1_000_000

// A rating from 0, for never, to a million, for all the time. Scores are only compared, and aren't
// probabilities.
pub type Score = Int where 0 <= it <= full_score

// Patrols last for days, so a habit has to outlast several of them.
const half_life = 336h

// A day parked at base or in a convoy, with the radio coming and going, isn't hundreds of meetings.
const same_meeting = 6h

// A meeting that's dated further than this from the last one suggests that the clock has jumped.
const longest_gap = 24h * 365

// How close a station is to base: it is one, or it is a vehicle with this score for reaching one.
pub type Standing = base | vehicle(Score)

pub data Contact {
  // How regularly this station was met, as of `counted`.
  familiarity: Score,
  counted: Moment,
  // What it was at the latest meeting.
  standing: Standing,
  // When that meeting was, if it came too soon to count.
  uncounted: Moment? = none,
}

fn Contact.last_met(self) -> Moment { @uncounted else @counted }

fn Contact.is_jump(self, now: Moment) -> Bool { (now - @last_met()).abs() > longest_gap }

fn Contact.familiarity_at(self, now: Moment) -> Score { faded(@familiarity, now - @counted) }

pub data Habits {
  contacts: Map<StationId, Contact> = Map(),
  // Each contact as it was before the latest jump in the dates of its meetings.
  before_jump: Map<StationId, Contact> = Map(),
}

// Each meeting takes familiarity a quarter of the way to the full score.
pub fn Habits.record(edit self, peer: StationId, standing: Standing, now: Moment) {
  @follow_clock(peer, now)

  edit contact = @contacts.get_or_insert(peer, Contact { familiarity: 0, counted: now, standing })
  contact.standing = standing
  if contact.familiarity > 0 and (now - contact.counted).abs() < same_meeting {
    contact.uncounted = now
    return
  }

  familiarity = contact.familiarity_at(now)
  contact.familiarity = familiarity + (full_score - familiarity) / 4
  contact.counted = now
  contact.uncounted = none
}

// Sets a contact aside if the clock has jumped, and takes it up again once the clock is back.
fn Habits.follow_clock(edit self, peer: StationId, now: Moment) {
  latest = @contacts.get(peer) else return
  if @resumed(peer, now) is some(earlier) {
    @contacts[peer] = earlier
    @before_jump[peer] = latest
  } else if latest.is_jump(now) {
    @before_jump[peer] = latest
  } else if @before_jump.get(peer) is some(earlier)
      and latest.last_met() < earlier.last_met() <= now {
    // The clock was set back for good, and has now run up to the old date.
    @before_jump.swap_remove(peer)
  }
}

// Returns the contact from before a jump, if the clock has come back to it.
fn Habits.resumed(self, peer: StationId, now: Moment) -> Contact? {
  earlier = try @before_jump.get(peer)
  latest = try @contacts.get(peer)

  // A clock that was set back nears the old date just by running, so it has to jump again.
  if latest.last_met() < earlier.last_met() and not latest.is_jump(now) { return none }
  if earlier.familiarity_at(now) > latest.familiarity_at(now) { earlier } else { none }
}

// Rates the vehicle by its best way to base. A way through another vehicle counts half, so two that
// only meet each other can't talk each other up.
pub fn Habits.reach(self, now: Moment) -> Score {
  var best: Score = 0
  for peer, latest in @contacts {
    contact = @resumed(peer, now) else latest
    familiarity = contact.familiarity_at(now)
    way = match contact.standing {
      :base => familiarity
      :vehicle(reach) => familiarity * reach / full_score / 2
    }

    best = max(best, way)
  }

  best
}

// Halves a score for each half-life, with a straight line in between. A negative age means that the
// clock was wrong then or is now. It fades too, or one wrong date could keep a score up for years.
fn faded(score: Score, age: Duration) -> Score {
  claim result <= score

  seconds = age.seconds().abs()
  period = half_life.seconds()
  halvings = seconds / period
  if halvings >= 20 { return 0 }  // A score has 20 bits.

  halved = score >> halvings
  halved - halved * (seconds % period) / (2 * period)
}
