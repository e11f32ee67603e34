// Learns from past meetings how well a vehicle gets reports to base. This follows PRoPHET (RFC
// 6693), with base as the only destination.

import ./reports { StationId }

pub const full_score = 1_000_000

// A rating from 0, for never, to a million, for all the time. Scores are only compared, and aren't
// probabilities.
pub type Score = Int where 0 <= it <= full_score

// Patrols last for days, so a habit has to outlast several of them.
const half_life = 336h

// A day parked at base or in a convoy, with the radio coming and going, isn't hundreds of meetings.
const same_meeting = 6h

// How close a station is to base: it is one, or it is a vehicle with this score for reaching one.
pub type Standing = base | vehicle(Score)

pub data Contact {
  // How regularly this station was met, as of `counted`.
  familiarity: Score,
  counted: Moment,
  // What it was at the latest meeting.
  standing: Standing,
}

pub data Habits { contacts: Map<StationId, Contact> = Map() }

// Each meeting takes familiarity a quarter of the way to the full score.
pub fn Habits.record(edit self, peer: StationId, standing: Standing, now: Moment) {
  edit contact = @contacts.get_or_insert(peer, Contact { familiarity: 0, counted: now, standing })
  contact.standing = standing
  if contact.familiarity > 0 and (now - contact.counted).abs() < same_meeting { return }

  familiarity = faded(contact.familiarity, now - contact.counted)
  contact.familiarity = familiarity + (full_score - familiarity) / 4
  contact.counted = now
}

// Rates the vehicle by its best way to base. A way through another vehicle counts half, so two that
// only meet each other can't talk each other up.
pub fn Habits.reach(self, now: Moment) -> Score {
  var best: Score = 0
  for _, contact in @contacts {
    familiarity = faded(contact.familiarity, now - contact.counted)
    way = match contact.standing {
      :base => familiarity
      :vehicle(reach) => familiarity * reach / full_score / 2
    }

    best = max(best, way)
  }

  best
}

// Halves a score for each half-life, with a straight line in between. A negative age means that the
// clock was wrong then or is now. It fades too, or one wrong date could keep a score up for years.
fn faded(score: Score, age: Duration) -> Score {
  claim result <= score

  seconds = age.seconds().abs()
  period = half_life.seconds()
  halvings = seconds / period
  if halvings >= 20 { return 0 }  // A score has 20 bits.

  halved = score >> halvings
  halved - halved * (seconds % period) / (2 * period)
}
