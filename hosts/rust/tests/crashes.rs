//! Plays a story of bodies and a story of parts many times, and each time fails a different write
//! to a disk. The daemon then either crashes or carries on. After each step, the rules have to hold
//! of what's on the disks.

mod common;

use common::{base, fail_writes, refusal, vehicle_with_storage, EACH_PROGRESS, NOW};
use patrol::{Daemon, Packet, Result};
use std::collections::{BTreeMap, BTreeSet, VecDeque};
use stet_courier::{Courier, ReportId, Settings, Standing, Urgency};

const BASE: usize = 0;
const RANGER: usize = 1;
const COUNTER: usize = 2;
const TRUCK: usize = 3;

#[derive(Clone, Copy, Debug, PartialEq)]
enum Mishap {
    Crash,
    /// This many writes in a row fail, so that recovering can fail too.
    Failures(usize),
}

#[derive(Clone, Copy)]
struct Story {
    /// A report's body has this many of each byte of its text.
    stretch: usize,
    play: fn(&mut Park) -> Result<Vec<String>>,
}

const SHORT_BODIES: Story = Story { stretch: 1, play: Park::play_story_of_bodies };
const LONG_BODIES: Story = Story { stretch: 200, play: Park::play_story_of_bodies };
const PARTS: Story = Story { stretch: 200, play: Park::play_story_of_parts };

struct Park {
    stretch: usize,
    stations: Vec<Daemon>,
    mishap: Mishap,
    /// The reports that were saved, whether or not the ranger was told so.
    written: BTreeMap<ReportId, &'static str>,
    /// Every packet that was sent, and who it was for.
    sent: Vec<(usize, Packet)>,
    failed_steps: usize,
    /// Each state that a station has had before a step, and which station that was.
    backups: BTreeSet<(usize, Vec<u8>)>,
}

impl Park {
    fn new(stretch: usize, mishap: Mishap) -> Result<Park> {
        let mut stations = vec![base(BASE as u32)?];
        for id in [RANGER, COUNTER, TRUCK] {
            stations.push(vehicle_with_storage(id as u32, 40 * stretch)?);
        }
        Ok(Park {
            stretch,
            stations,
            mishap,
            written: BTreeMap::new(),
            sent: Vec::new(),
            failed_steps: 0,
            backups: BTreeSet::new(),
        })
    }

    fn saved(&self, at: usize) -> Result<Courier> {
        Ok(Courier::restore(self.stations[at].disk.state())?)
    }

    fn body_of(&self, text: &str) -> Vec<u8> {
        text.bytes().map(|byte| vec![byte; self.stretch]).collect::<Vec<_>>().concat()
    }

    fn text_of(&self, bytes: &[u8]) -> String {
        bytes.iter().step_by(self.stretch).map(|&byte| char::from(byte)).collect()
    }

    fn bodies_at(&self, at: usize) -> Vec<String> {
        self.stations[at].disk.bodies().values().map(|body| self.text_of(&body.contents)).collect()
    }

    /// Takes one step of a daemon. Returns none if its disk failed.
    fn step<T>(
        &mut self,
        at: usize,
        step: impl FnOnce(&mut Daemon) -> Result<T>,
    ) -> Result<Option<T>> {
        let before = self.stations[at].disk.state().to_vec();
        self.backups.insert((at, before.clone()));
        let answer = match step(&mut self.stations[at]) {
            Ok(answer) => Some(answer),
            Err(error) if error.is::<std::io::Error>() => None,
            Err(other) => return Err(other),
        };

        if answer.is_none() {
            self.failed_steps += 1;
            if self.mishap == Mishap::Crash {
                // To put back the state from just before this step is only to have crashed sooner.
                self.check_replacing_state(at, Some(&before))?;

                let daemon = &mut self.stations[at];
                daemon.disk.fault = None;
                *daemon = Daemon::restart(daemon.disk.clone())?;
            }
        }
        if answer.is_some() || self.mishap == Mishap::Crash {
            self.check_is_tidy(at)?;
            self.check_replacing_state(at, None)?;
        }
        self.check_rules()?;
        Ok(answer)
    }

    /// Before a daemon sends anything, its state is saved, and it has no body or part that it
    /// shouldn't.
    fn check_is_tidy(&self, at: usize) -> Result<()> {
        let Daemon { courier, disk, .. } = &self.stations[at];
        assert!(courier.save()? == disk.state(), "station {at} is ahead of its disk");
        for id in disk.bodies().keys() {
            let is_wanted =
                if at == BASE { courier.has_receipt(id)? } else { courier.holds(id)? };
            assert!(is_wanted, "station {at} kept the body of {id:?}");
        }
        let parts = courier.parts()?;
        assert!(disk.parts().keys().eq(parts.iter().map(|part| &part.report.id)));
        Ok(())
    }

    /// Tries a station's disk with each of its backups, and with a new base's and a new vehicle's
    /// state. It has to start with every body kept, or refuse and list just those that are unknown.
    fn check_replacing_state(&self, at: usize, except: Option<&[u8]>) -> Result<()> {
        let settings = Settings::with_defaults(1000);
        let new = [Courier::base(100)?.save()?, Courier::vehicle(11, &settings)?.save()?];
        let backups = self.backups.iter().filter(|(of, _)| *of == at).map(|(_, state)| state);

        for state in backups.chain(&new).filter(|state| Some(&state[..]) != except) {
            let courier = Courier::restore(state)?;
            let is_base = courier.standing(NOW)? == Standing::Base;
            let mut disk = self.stations[at].disk.clone();
            let mut ids = Vec::new();
            for id in disk.bodies().keys() {
                if !(courier.holds(id)? || is_base && courier.has_receipt(id)?) {
                    ids.push(*id);
                }
            }

            disk.fault = None;
            disk.store_state(state.clone())?;
            if ids.is_empty() {
                assert!(Daemon::restart(disk)?.disk.bodies() == self.stations[at].disk.bodies());
            } else {
                assert_eq!(refusal(&disk), ids);
            }
        }
        Ok(())
    }

    fn check_rules(&self) -> Result<()> {
        let mut copies = BTreeMap::<ReportId, u16>::new();
        for at in 0..self.stations.len() {
            let saved = self.saved(at)?;
            for held in saved.held()? {
                let report = held.report;
                assert!(
                    self.stations[at].disk.bodies().contains_key(&report.id),
                    "no body at {at}"
                );
                let total = copies.entry(report.id).or_default();
                *total += 1 + held.allowance;
                assert!(*total <= if report.urgency == Urgency::Urgent { 8 } else { 4 });
            }

            for part in saved.parts()? {
                let (id, arrived) = (part.report.id, part.arrived);
                let confirmed = &self.body_of(self.written[&id])[..arrived];
                assert!(self.stations[at].disk.parts()[&id].starts_with(confirmed));
            }

            for (id, text) in &self.written {
                let has_body = |at: usize| {
                    let body = self.stations[at].disk.bodies().get(id);
                    body.is_some_and(|body| body.contents == self.body_of(text))
                };
                let (holds, has_receipt) = (saved.holds(id)?, saved.has_receipt(id)?);
                assert!(!holds || has_body(at), "station {at} has lost the body of {id:?}");
                assert!(!has_receipt || has_body(BASE), "base has lost the body of {id:?}");
                assert!(holds || has_receipt || id.author != at as u32, "{id:?} is lost");
            }
        }
        Ok(())
    }

    fn write(&mut self, at: usize, urgency: Urgency, text: &'static str) -> Result<()> {
        let author = at as u32;
        let number = 1 + self.written.keys().filter(|id| id.author == author).count();
        let id = ReportId { author, number };
        let body = self.body_of(text);
        let answer = self.step(at, |daemon| daemon.write(urgency, &body, NOW))?;
        assert!(answer.is_none_or(|answer| answer == id));
        if answer.is_some() || self.saved(at)?.holds(&id)? {
            self.written.insert(id, text);
        }
        self.check_rules()
    }

    fn meet(&mut self, first: usize, second: usize) -> Result<()> {
        self.meet_for(first, second, usize::MAX)
    }

    /// Has a meeting that ends after the summaries and `packets` more.
    fn meet_for(&mut self, first: usize, second: usize, packets: usize) -> Result<()> {
        let mut air = VecDeque::new();
        for (at, peer) in [(first, second), (second, first)] {
            let greeting = self.step(at, |daemon| daemon.greet(peer as u32, NOW))?;
            air.extend(greeting.map(|packet| (peer, packet)));
        }
        for _ in 0..packets.saturating_add(air.len()) {
            let Some((at, packet)) = air.pop_front() else { break };
            let answer = self.step(at, |daemon| daemon.hear(&packet, NOW))?.flatten();
            air.extend(answer.map(|packet| (first + second - at, packet)));
            self.sent.push((at, packet));
        }
        for (at, peer) in [(first, second), (second, first)] {
            self.step(at, |daemon| daemon.end_meeting(peer as u32))?;
        }
        Ok(())
    }

    /// Has a body stored or deleted in each way that one can be. Returns what the truck had after
    /// each event.
    fn play_story_of_bodies(&mut self) -> Result<Vec<String>> {
        let events: [fn(&mut Park) -> Result<()>; 11] = [
            |park| park.write(COUNTER, Urgency::Routine, "41 oryx at the north pan"),
            |park| park.meet(COUNTER, TRUCK),
            |park| park.write(RANGER, Urgency::Urgent, "The pump at Okondeka is broken"),
            |park| park.meet(RANGER, TRUCK),
            |park| park.write(TRUCK, Urgency::Routine, "Fence down at gate 4"),
            |park| park.write(TRUCK, Urgency::Urgent, "Snare found"),
            |park| park.meet(TRUCK, COUNTER),
            |park| park.meet(COUNTER, BASE),
            |park| park.meet(COUNTER, TRUCK),
            |park| park.write(RANGER, Urgency::Routine, "3 zebra"),
            |park| park.meet(TRUCK, BASE),
        ];
        let play = |event: fn(&mut Park) -> Result<()>| {
            event(self)?;
            Ok(self.bodies_at(TRUCK).join(", "))
        };
        events.into_iter().map(play).collect()
    }

    /// Has a part stored or deleted in each way that one can be on a sound disk. Returns the truck's
    /// parts after each event.
    fn play_story_of_parts(&mut self) -> Result<Vec<String>> {
        let events: [fn(&mut Park) -> Result<()>; 11] = [
            |park| park.write(COUNTER, Urgency::Routine, "41 oryx at the north pan"),
            |park| park.meet_for(COUNTER, TRUCK, 2),
            |park| park.write(RANGER, Urgency::Urgent, "The pump at Okondeka is broken"),
            |park| park.meet_for(RANGER, TRUCK, 1),
            |park| park.meet_for(RANGER, TRUCK, 2),
            |park| park.write(TRUCK, Urgency::Routine, "Snare found"),
            |park| park.meet_for(COUNTER, TRUCK, 2),
            |park| park.meet_for(COUNTER, BASE, 1),
            |park| park.meet(COUNTER, BASE),
            |park| park.meet(COUNTER, TRUCK),
            |park| park.meet_for(RANGER, BASE, 1),
        ];
        let play = |event: fn(&mut Park) -> Result<()>| {
            event(self)?;
            Ok(self.stations[TRUCK].disk.parts().values().map(|part| self.text_of(part)).collect())
        };
        events.into_iter().map(play).collect()
    }

    /// Mends the disks, repeats every packet, and brings each vehicle home.
    fn finish(&mut self) -> Result<()> {
        self.stations.iter_mut().for_each(|daemon| daemon.disk.fault = None);
        for (at, packet) in self.sent.clone() {
            self.step(at, |daemon| daemon.hear(&packet, NOW))?;
        }
        for vehicle in [RANGER, COUNTER, TRUCK] {
            self.meet(vehicle, BASE)?;
            assert!(self.bodies_at(vehicle).is_empty());
        }
        assert_eq!(self.bodies_at(BASE), self.written.values().copied().collect::<Vec<_>>());
        Ok(())
    }
}

#[test]
fn the_story_of_bodies_has_them_dropped_by_an_arrival_and_a_write_and_cleared_by_both_receipts(
) -> Result<()> {
    let mut park = Park::new(SHORT_BODIES.stretch, Mishap::Crash)?;
    let mut truck = park.play_story_of_bodies()?;
    truck.dedup();
    assert_eq!(
        truck,
        [
            "",
            "41 oryx at the north pan",
            "The pump at Okondeka is broken",
            "Fence down at gate 4",
            "Fence down at gate 4, Snare found",
            "Fence down at gate 4",
            "",
        ]
    );
    park.finish()
}

#[test]
fn the_story_of_parts_has_them_dropped_by_a_piece_and_a_write_and_cleared_by_a_receipt(
) -> Result<()> {
    let mut park = Park::new(PARTS.stretch, Mishap::Crash)?;
    let mut truck = park.play_story_of_parts()?;
    truck.dedup();
    assert_eq!(
        truck,
        ["", "41 oryx at", "The pump a", "The pump at Okondeka", "", "41 oryx at", ""]
    );
    park.finish()
}

fn fail_each_write(mishap: Mishap) -> Result<()> {
    [SHORT_BODIES, LONG_BODIES, PARTS]
        .into_iter()
        .try_for_each(|story| fail_each_write_of(story, mishap))
}

fn fail_each_write_of(Story { stretch, play }: Story, mishap: Mishap) -> Result<()> {
    let (unplayed, mut calm) = (Park::new(stretch, mishap)?, Park::new(stretch, mishap)?);
    play(&mut calm)?;
    let length = if let Mishap::Failures(count) = mishap { count } else { 1 };

    for (at, daemon) in calm.stations.iter().enumerate() {
        for skipped in 0..daemon.disk.writes() - unplayed.stations[at].disk.writes() {
            for progress in EACH_PROGRESS {
                println!("station {at}, after {skipped} writes, {progress:?}");
                let mut park = Park::new(stretch, mishap)?;
                fail_writes(&mut park.stations[at].disk, skipped, length, progress);
                play(&mut park)?;
                assert!(park.failed_steps > 0, "the failure went unnoticed");
                park.finish()?;
            }
        }
    }
    Ok(())
}

#[test]
fn a_crash_in_any_write_breaks_no_rule() -> Result<()> {
    fail_each_write(Mishap::Crash)
}

#[test]
fn a_daemon_carries_on_after_any_write_fails() -> Result<()> {
    fail_each_write(Mishap::Failures(1))
}

#[test]
fn a_daemon_carries_on_after_its_disk_fails_again_as_it_recovers() -> Result<()> {
    fail_each_write(Mishap::Failures(3))
}
