//! A small daemon around the courier, with a disk and a radio that are simulated in memory.

pub mod season;

use std::collections::{BTreeMap, VecDeque};
use std::time::SystemTime;
use stet_courier::{decode, encode, stet, Courier, Message, Outcome, Problem, ReportId, Urgency};

pub type Result<T> = std::result::Result<T, Box<dyn std::error::Error>>;

/// What outlasts a restart. A real daemon replaces `state` atomically, and syncs each write.
#[derive(Clone, Default)]
pub struct Disk {
    pub state: Vec<u8>,
    /// In a vehicle, the reports that it holds. At base, all that have been delivered.
    pub bodies: BTreeMap<ReportId, Vec<u8>>,
}

/// One transmission. Only a parcel has a body.
pub struct Packet {
    pub message: Vec<u8>,
    pub body: Vec<u8>,
}

impl Packet {
    fn new(message: Message, body: &[u8]) -> Result<Packet> {
        Ok(Packet { message: encode(&message)?, body: body.to_vec() })
    }
}

pub struct Daemon {
    pub courier: Courier,
    pub disk: Disk,
}

impl Daemon {
    pub fn new(courier: Courier) -> Result<Daemon> {
        let disk = Disk { state: courier.save()?, ..Disk::default() };
        Ok(Daemon { courier, disk })
    }

    /// Starts again from the disk, and deletes any body that a crash left behind.
    pub fn restart(mut disk: Disk, is_base: bool) -> Result<Daemon> {
        let courier = Courier::restore(&disk.state)?;
        for id in disk.bodies.keys().copied().collect::<Vec<_>>() {
            let is_wanted = if is_base { courier.has_receipt(&id)? } else { courier.holds(&id)? };
            if !is_wanted {
                disk.bodies.remove(&id);
            }
        }
        Ok(Daemon { courier, disk })
    }

    /// The order matters. A new body is stored before this, and a packet is sent after it, so a crash
    /// at any point neither loses a report nor takes back something that a peer has heard.
    fn commit(&mut self, unwanted: &[ReportId]) -> Result<()> {
        self.disk.state = self.courier.save()?;
        for id in unwanted {
            self.disk.bodies.remove(id);
        }
        Ok(())
    }

    pub fn write(&mut self, urgency: Urgency, body: &[u8], now: SystemTime) -> Result<ReportId> {
        let written = self.courier.write(urgency, body.len(), now)?;
        self.disk.bodies.insert(written.id, body.to_vec());
        self.commit(&written.dropped)?;
        Ok(written.id)
    }

    /// Returns the packet that opens a meeting with a peer that has come into range.
    pub fn greet(&mut self, peer: u32, now: SystemTime) -> Result<Packet> {
        let summary = self.courier.encounter(peer, now)?;
        self.commit(&[])?;
        Packet::new(Message::Summary(summary), &[])
    }

    /// Handles a packet that arrived whole, and returns the one to send next, if any.
    pub fn hear(&mut self, packet: &Packet, now: SystemTime) -> Result<Option<Packet>> {
        match decode(&packet.message) {
            Ok(Message::Summary(summary)) => {
                let cleared = self.courier.hear_summary(&summary, now)?;
                self.commit(&cleared)?;
                self.next_parcel(summary.from)
            }
            Ok(Message::Parcel(parcel)) => {
                let arrival = self.courier.receive(&parcel)?;
                if matches!(arrival.reply.outcome, Outcome::Carried | Outcome::Delivered) {
                    self.disk.bodies.insert(parcel.report.id, packet.body.clone());
                }
                self.commit(&arrival.dropped)?;
                Packet::new(Message::Reply(arrival.reply), &[]).map(Some)
            }
            Ok(Message::Reply(reply)) => {
                let cleared = self.courier.finish_transfer(&reply)?;
                self.commit(cleared.as_slice())?;
                self.next_parcel(reply.from)
            }
            Err(stet::Error::Failed(Problem::Damaged)) => Ok(None),
            Err(other) => Err(other.into()),
        }
    }

    fn next_parcel(&mut self, peer: u32) -> Result<Option<Packet>> {
        let offers = self.courier.offers(peer)?;
        let Some(best) = offers.first() else { return Ok(None) };
        let parcel = match self.courier.start_transfer(peer, &best.report.id) {
            // What was heard was a repeat, and the current parcel's reply is still to come.
            Err(stet::Error::Failed(Problem::TransferOpen)) => return Ok(None),
            other => other?,
        };
        self.commit(&[])?;
        Packet::new(Message::Parcel(parcel), &self.disk.bodies[&best.report.id]).map(Some)
    }
}

/// Runs a meeting, in which the two take turns until the radio has carried `airtime` bytes and cuts
/// out. Returns how many bytes arrived.
pub fn meet(pair: [&mut Daemon; 2], now: SystemTime, airtime: usize) -> Result<usize> {
    let ids = [pair[0].courier.id()?, pair[1].courier.id()?];
    let mut air =
        VecDeque::from([(1, pair[0].greet(ids[1], now)?), (0, pair[1].greet(ids[0], now)?)]);

    let mut carried = 0;
    while let Some((listener, packet)) = air.pop_front() {
        let size = packet.message.len() + packet.body.len();
        if size > airtime - carried {
            break;
        }
        carried += size;
        if let Some(answer) = pair[listener].hear(&packet, now)? {
            air.push_back((1 - listener, answer));
        }
    }

    pair[0].courier.end_meeting(ids[1])?;
    pair[1].courier.end_meeting(ids[0])?;
    Ok(carried)
}

/// Runs the README's example as a test.
#[cfg(doctest)]
#[doc = include_str!("../../../README.md")]
struct Readme;
