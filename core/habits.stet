// Learns from past meetings how well a vehicle gets reports to base. This follows PRoPHET (RFC
// 6693), with base as the only destination.

import ./reports { StationId }

pub const full_score = 1_000_000

// A rating from 0, for never, to a million, for all the time. Scores are only compared, and aren't
// probabilities.
pub type Score = Int where 0 <= it <= full_score

// Patrols last for days, so a habit has to outlast several of them.
const half_life = 336h

// A day parked at base or in a convoy, with the radio coming and going, isn't hundreds of meetings.
const same_meeting = 6h

// A meeting that's dated further than this from the last one suggests that the clock has jumped.
const longest_gap = 24h * 365

// How close a station is to base: it is one, or it is a vehicle with this score for reaching one.
pub type Standing = base | vehicle(Score)

// What has been learned about one station, which has been met at least once.
pub data Contact {
  // How regularly this station was met, as of `counted`.
  familiarity: Score,
  // When the latest meeting that added to `familiarity` was.
  counted: Moment,
  // What it was at the latest meeting.
  standing: Standing,
  // When that meeting was, if it came too soon to count. Saved states have the date in this form,
  // so ask `last_met` for it.
  uncounted: Moment? = none,
}

fn Contact.new(standing: Standing, now: Moment) -> Contact {
  Contact { familiarity: after_meeting(0), counted: now, standing }
}

fn Contact.last_met(self) -> Moment { @uncounted else @counted }

fn Contact.familiarity_at(self, now: Moment) -> Score { faded(@familiarity, now - @counted) }

fn Contact.meet_again(edit self, standing: Standing, now: Moment) {
  self = if (now - @counted).abs() < same_meeting {
    Contact { ..self, standing, uncounted: now }
  } else {
    Contact { familiarity: after_meeting(@familiarity_at(now)), counted: now, standing }
  }
}

// Each meeting takes familiarity a quarter of the way to the full score.
fn after_meeting(familiarity: Score) -> Score { familiarity + (full_score - familiarity) / 4 }

// What the clock has done since the last meeting with a station, as far as the dates show.
type ClockChange =
  | steady
  // It has moved by more than `longest_gap`, either way. What was learned is set aside, in case the
  // new date is wrong.
  | jumped
  // It has come back from a jump, so this contact from before the jump counts again.
  | came_back(Contact)
  // It was set back for good, and has now run up to the date of what was set aside, which can go.
  | caught_up

// This is the whole rule for wrong clocks.
fn clock_change(latest: Contact, before_jump: Contact?, now: Moment) -> ClockChange {
  has_jumped = (now - latest.last_met()).abs() > longest_gap
  if before_jump is some(earlier) {
    // A clock that was set back nears the old date just by running, so only a jump brings it back.
    was_set_back = latest.last_met() < earlier.last_met()
    if was_set_back and not has_jumped {
      return if now < earlier.last_met() { :steady } else { :caught_up }
    }

    // Familiarity fades on both sides of its date, so the higher is the better fit for this clock.
    if earlier.familiarity_at(now) > latest.familiarity_at(now) { return :came_back(earlier) }
  }

  if has_jumped { :jumped } else { :steady }
}

pub data Habits {
  contacts: Map<StationId, Contact> = Map(),
  // Each contact as it was before the latest jump in the dates of its meetings.
  before_jump: Map<StationId, Contact> = Map(),
}

// Learns from a meeting.
pub fn Habits.record(edit self, peer: StationId, standing: Standing, now: Moment) {
  edit contact = @contacts.get(peer) else {
    @contacts[peer] = Contact.new(standing, now)
    return
  }

  match clock_change(contact, @before_jump.get(peer), now) {
    :steady => {}
    :jumped => @before_jump[peer] = contact
    // That's a jump too, so the two change places.
    :came_back(earlier) => @before_jump[peer] = replace(edit contact, earlier)
    :caught_up => @before_jump.swap_remove(peer)
  }

  contact.meet_again(standing, now)
}

// Rates the vehicle by its best way to base. A way through another vehicle counts half, so two that
// only meet each other can't talk each other up.
pub fn Habits.reach(self, now: Moment) -> Score {
  var best: Score = 0
  for peer, latest in @contacts {
    change = clock_change(latest, @before_jump.get(peer), now)
    contact = if change is :came_back(earlier) { earlier } else { latest }
    familiarity = contact.familiarity_at(now)
    way = match contact.standing {
      :base => familiarity
      :vehicle(reach) => familiarity * reach / full_score / 2
    }

    best = max(best, way)
  }

  best
}

// Halves a score for each half-life, with a straight line in between. A negative age means that the
// clock was wrong then or is now. It fades too, or one wrong date could keep a score up for years.
fn faded(score: Score, age: Duration) -> Score {
  claim result <= score

  seconds = age.seconds().abs()
  period = half_life.seconds()
  halvings = seconds / period
  if halvings >= 20 { return 0 }  // A score has 20 bits.

  halved = score >> halvings
  halved - halved * (seconds % period) / (2 * period)
}
