//! Simulates three months in a park, to show what the courier gains.
//!
//! Eight patrols work neighboring sectors, and each goes home every 16 days. A supply truck tours the
//! four nearest sectors, and is at base every other day. Meetings are brief, and often cut short.

use crate::{meet, Daemon, Result};
use std::collections::BTreeMap;
use std::time::{Duration, SystemTime, UNIX_EPOCH};
use stet_courier::{Courier, ReportId, Settings, Standing, Urgency};

const BASE: usize = 0;
const PATROLS: usize = 8;
const TRUCK: usize = PATROLS + 1;
const HOURS_OF_WRITING: u64 = 90 * 24;
const HOURS_BETWEEN_HOMECOMINGS: u64 = 16 * 24;

pub struct Season {
    pub written: usize,
    /// How many hours each delivered report took to reach base, shortest first.
    pub delays: BTreeMap<Urgency, Vec<u64>>,
    /// The score that each vehicle had learned by the end. The truck's is last.
    pub scores: Vec<i64>,
}

impl Season {
    pub fn delivered(&self) -> usize {
        self.delays.values().map(Vec::len).sum()
    }

    pub fn median_delay(&self, urgency: Urgency) -> u64 {
        let delays = &self.delays[&urgency];
        delays[delays.len() / 2]
    }
}

/// A linear congruential generator, so that a seed always gives the same season.
struct Dice(u64);

impl Dice {
    fn below(&mut self, limit: usize) -> usize {
        self.0 = self.0.wrapping_mul(6364136223846793005).wrapping_add(1442695040888963407);
        (self.0 >> 33) as usize % limit
    }
}

fn time_at(hour: u64) -> SystemTime {
    UNIX_EPOCH + Duration::from_secs(1_800_000_000 + hour * 3600)
}

/// Lists who meets in an hour, and for how many bytes. The lower station of each pair is first.
fn meetings_at(hour: u64, dice: &mut Dice) -> Vec<(usize, usize, usize)> {
    let mut meetings = Vec::new();
    if hour.is_multiple_of(48) {
        meetings.push((BASE, TRUCK, usize::MAX));
    }
    for patrol in 1..=PATROLS {
        if hour % HOURS_BETWEEN_HOMECOMINGS == (patrol as u64 * 3 % 8) * 48 {
            meetings.push((BASE, patrol, usize::MAX));
        }
        if patrol < PATROLS && dice.below(36) == 0 {
            meetings.push((patrol, patrol + 1, dice.below(30_000)));
        }
        if patrol <= 4 && dice.below(72) == 0 {
            meetings.push((patrol, TRUCK, dice.below(30_000)));
        }
    }
    meetings
}

pub fn simulate(settings: &Settings, seed: u64) -> Result<Season> {
    let mut dice = Dice(seed);
    let mut stations = vec![Daemon::new(Courier::base(BASE as u32)?)?];
    for id in 1..=TRUCK {
        stations.push(Daemon::new(Courier::vehicle(id as u32, settings)?)?);
    }

    let mut season = Season { written: 0, delays: BTreeMap::new(), scores: Vec::new() };
    let mut under_way = BTreeMap::<ReportId, (Urgency, u64)>::new();
    let end = HOURS_OF_WRITING + HOURS_BETWEEN_HOMECOMINGS;
    for hour in 0..end {
        if hour < HOURS_OF_WRITING && dice.below(2) == 0 {
            let urgency = if dice.below(6) == 0 { Urgency::Urgent } else { Urgency::Routine };
            let body = vec![0; 200 + dice.below(1000)];
            let id = stations[1 + dice.below(PATROLS)].write(urgency, &body, time_at(hour))?;
            under_way.insert(id, (urgency, hour));
            season.written += 1;
        }

        for (low, high, airtime) in meetings_at(hour, &mut dice) {
            let (before, after) = stations.split_at_mut(high);
            meet([&mut before[low], &mut after[0]], time_at(hour), airtime)?;
        }

        under_way.retain(|id, &mut (urgency, written)| {
            let has_arrived = stations[BASE].disk.bodies().contains_key(id);
            if has_arrived {
                season.delays.entry(urgency).or_default().push(hour - written);
            }
            !has_arrived
        });
    }

    season.delays.values_mut().for_each(|delays| delays.sort());
    for station in &stations {
        if let Standing::Vehicle(score) = station.courier.standing(time_at(end))? {
            season.scores.push(score);
        }
    }
    Ok(season)
}
