//! A small daemon around the courier, to start a real one from.
//!
//! Each of its steps calls the courier, commits what that changed, and only then returns a packet to
//! send. Copy this file and storage.rs, which does the committing. Replace disk.rs and radio.rs, which
//! are simulated in memory. season.rs is only the demo.

pub mod disk;
mod radio;
pub mod season;
mod storage;

pub use radio::meet;
pub use storage::UnknownBodies;

use disk::Disk;
use std::time::SystemTime;
use stet_courier::{body_checksum, decode, encode, is_whole_body, stet};
use stet_courier::{Arrival, Courier, Message, Offer, Outcome, Parcel, PartChange, Piece};
use stet_courier::{Problem, Report, ReportId, Urgency};
use storage::Changes;

pub type Result<T> = std::result::Result<T, Box<dyn std::error::Error>>;

/// What a ranger wrote, and the checksum that the author made of it. The two stay together all the
/// way to base.
#[derive(Clone, Debug, PartialEq)]
pub struct Body {
    pub contents: Vec<u8>,
    pub checksum: u32,
}

impl Body {
    fn is_whole(&self, report: &Report) -> Result<bool> {
        Ok(is_whole_body(report, &self.contents, self.checksum)?)
    }
}

/// One transmission. Only a parcel has a body, since a piece's contents are in its message.
#[derive(Clone)]
pub struct Packet {
    pub message: Vec<u8>,
    pub body: Option<Body>,
}

impl Packet {
    fn new(message: Message, body: Option<Body>) -> Result<Packet> {
        Ok(Packet { message: encode(&message)?, body })
    }
}

pub struct Daemon {
    pub courier: Courier,
    pub disk: Disk,
    /// Whether a commit was left unfinished, so that the courier may differ from the disk.
    is_in_doubt: bool,
    /// Whether the courier has said that its id is reused. It doesn't remember that itself.
    is_retired: bool,
}

impl Daemon {
    pub fn new(courier: Courier) -> Result<Daemon> {
        let mut daemon =
            Daemon { courier, disk: Disk::default(), is_in_doubt: false, is_retired: false };
        daemon.commit(Changes::default())?;
        Ok(daemon)
    }

    /// Starts again from the disk, after a crash at any point. If the state has been replaced, and
    /// doesn't account for every body, this fails with `UnknownBodies` and writes nothing.
    pub fn restart(mut disk: Disk) -> Result<Daemon> {
        let (courier, is_retired) = (Courier::restore(disk.state())?, disk.is_retired());
        storage::recover(&mut disk, &courier)?;
        Ok(Daemon { courier, disk, is_in_doubt: false, is_retired })
    }

    /// Stops the station for good, with its bodies still on the disk to be written again under a new
    /// id. If it went on, an old report's receipt could clear a new one.
    fn retire<T>(&mut self) -> Result<T> {
        self.is_retired = true;
        if !self.disk.is_retired() {
            // If the disk fails, the next step tries again.
            let _ = self.disk.mark_retired();
        }
        Err(stet::Error::Failed(Problem::IdReused).into())
    }

    /// Runs a step, and stops for good if it's told that the id is reused. If a commit failed, it first
    /// goes back to the saved state, or the step could save a report, or a receipt, whose body was
    /// never stored. Everything that changes the courier goes through this.
    fn step<T>(&mut self, step: impl FnOnce(&mut Daemon) -> Result<T>) -> Result<T> {
        if self.is_retired {
            return self.retire();
        }
        if self.is_in_doubt {
            self.courier = Courier::restore(self.disk.state())?;
            storage::recover(&mut self.disk, &self.courier)?;
            self.is_in_doubt = false;
        }
        step(self).or_else(|error| match error.downcast_ref() {
            Some(stet::Error::Failed(Problem::IdReused)) => self.retire(),
            _ => Err(error),
        })
    }

    /// Saves what a step has changed. A packet may be sent only after this.
    fn commit(&mut self, changes: Changes) -> Result<()> {
        self.is_in_doubt = true;
        storage::commit(&mut self.disk, &self.courier, changes)?;
        self.is_in_doubt = false;
        Ok(())
    }

    /// If the disk fails, the report may or may not have been saved, so the ranger should try again.
    pub fn write(
        &mut self,
        urgency: Urgency,
        contents: &[u8],
        now: SystemTime,
    ) -> Result<ReportId> {
        self.step(|daemon| {
            let written = daemon.courier.write(urgency, contents.len(), now)?;
            let checksum = body_checksum(&written.id, contents)?;
            let body = Some((written.id, Body { contents: contents.to_vec(), checksum }));
            daemon.commit(Changes { body, unwanted: &written.dropped, ..Changes::default() })?;
            Ok(written.id)
        })
    }

    /// Makes one of the vehicle's own reports urgent, even if its body is damaged. If the disk fails,
    /// the raise may or may not have been saved, so the ranger should try again.
    pub fn raise(&mut self, id: &ReportId) -> Result<()> {
        self.step(|daemon| {
            daemon.courier.raise(id)?;
            daemon.commit(Changes::default())
        })
    }

    /// Lists the vehicle's own reports whose bodies are missing or damaged, lowest number first. The
    /// vehicle can't send these, so show them to the ranger, who can write each again.
    pub fn damaged_reports(&self) -> Result<Vec<Report>> {
        // Asking changes nothing, so after a failed commit this only reads the saved state.
        let saved = self.is_in_doubt.then(|| Courier::restore(self.disk.state())).transpose()?;
        let courier = saved.as_ref().unwrap_or(&self.courier);

        let own_id = courier.id()?;
        let mut damaged = Vec::new();
        for held in courier.held()? {
            if held.report.id.author == own_id && self.whole_body(&held.report)?.is_none() {
                damaged.push(held.report);
            }
        }
        Ok(damaged)
    }

    /// Returns the packet that opens a meeting with a peer that has come into range.
    pub fn greet(&mut self, peer: u32, now: SystemTime) -> Result<Packet> {
        self.step(|daemon| {
            let summary = daemon.courier.encounter(peer, now)?;
            daemon.commit(Changes::default())?;
            Packet::new(Message::Summary(summary), None)
        })
    }

    /// Handles a packet, and returns the one to send next, if any. A damaged one counts as lost.
    pub fn hear(&mut self, packet: &Packet, now: SystemTime) -> Result<Option<Packet>> {
        self.step(|daemon| daemon.answer(packet, now))
    }

    /// Reports that a peer has gone out of range, and saves that any open transfer to it broke.
    pub fn end_meeting(&mut self, peer: u32) -> Result<()> {
        self.step(|daemon| {
            daemon.courier.end_meeting(peer)?;
            daemon.commit(Changes::default())
        })
    }

    fn answer(&mut self, packet: &Packet, now: SystemTime) -> Result<Option<Packet>> {
        match decode(&packet.message) {
            Ok(Message::Summary(summary)) => {
                let cleared = self.courier.hear_summary(&summary, now)?;
                self.commit(Changes { unwanted: &cleared, ..Changes::default() })?;
                self.send_next(summary.from)
            }
            Ok(Message::Parcel(parcel)) => match &packet.body {
                Some(body) if body.is_whole(&parcel.report)? => {
                    self.receive(&parcel, body).map(Some)
                }
                _ => Ok(None),
            },
            Ok(Message::Piece(piece)) => self.receive_piece(&piece).map(Some),
            Ok(Message::Reply(reply)) => {
                let cleared = self.courier.finish_transfer(&reply)?;
                self.commit(Changes { unwanted: cleared.as_slice(), ..Changes::default() })?;
                self.send_next(reply.from)
            }
            Err(stet::Error::Failed(Problem::Damaged)) => Ok(None),
            Err(other) => Err(other.into()),
        }
    }

    /// Takes in a parcel whose body is whole, and returns the reply.
    fn receive(&mut self, parcel: &Parcel, body: &Body) -> Result<Packet> {
        let arrival = self.courier.receive(parcel)?;
        let mut changes = Changes::deletions_for(&arrival);
        if is_kept(&arrival) {
            changes.body = Some((parcel.report.id, body.clone()));
        }
        self.commit(changes)?;
        Packet::new(Message::Reply(arrival.reply), None)
    }

    /// Takes in a piece, and returns the reply.
    fn receive_piece(&mut self, piece: &Piece) -> Result<Packet> {
        let id = piece.parcel.report.id;
        let stored = self.disk.parts().get(&id).map_or(&[][..], Vec::as_slice);
        let arrival = self.courier.receive_piece(piece, stored)?;
        let mut changes = Changes::deletions_for(&arrival);
        if is_kept(&arrival) {
            let contents = [&stored[..piece.start], &piece.contents].concat();
            changes.body = Some((id, Body { contents, checksum: piece.checksum }));
        }
        if arrival.part == PartChange::Extend {
            changes.piece = Some(piece);
        }
        self.commit(changes)?;
        Packet::new(Message::Reply(arrival.reply), None)
    }

    /// Starts on the best offer. It passes over a body that the disk has lost or damaged, which would
    /// hold up the reports behind it at every meeting.
    fn send_next(&mut self, peer: u32) -> Result<Option<Packet>> {
        for offer in self.courier.offers(peer)? {
            match self.start(peer, &offer) {
                Ok(packet) => {
                    self.commit(Changes::default())?;
                    return Ok(Some(packet));
                }
                Err(error) => match error.downcast_ref() {
                    Some(stet::Error::Failed(Problem::Damaged)) => continue,
                    // What was heard was a repeat, and the reply to what's open is still to come.
                    Some(stet::Error::Failed(Problem::TransferOpen)) => break,
                    _ => return Err(error),
                },
            }
        }
        Ok(None)
    }

    /// Returns an offer's parcel or its next piece, or fails with `Damaged` if its body isn't whole.
    fn start(&mut self, peer: u32, offer: &Offer) -> Result<Packet> {
        let id = offer.report.id;
        let damaged = stet::Error::Failed(Problem::Damaged);
        if offer.is_in_pieces {
            let body = self.disk.bodies().get(&id).ok_or(damaged)?;
            let piece = self.courier.start_piece(peer, &id, &body.contents, body.checksum)?;
            Packet::new(Message::Piece(piece), None)
        } else {
            let body = self.whole_body(&offer.report)?.ok_or(damaged)?.clone();
            Packet::new(Message::Parcel(self.courier.start_transfer(peer, &id)?), Some(body))
        }
    }

    /// Returns a report's body, unless the disk has lost or damaged it.
    fn whole_body(&self, report: &Report) -> Result<Option<&Body>> {
        match self.disk.bodies().get(&report.id) {
            Some(body) if body.is_whole(report)? => Ok(Some(body)),
            _ => Ok(None),
        }
    }
}

/// Says whether a parcel or a piece has brought a whole report, whose body is to be stored.
fn is_kept(arrival: &Arrival) -> bool {
    matches!(arrival.reply.outcome, Outcome::Carried | Outcome::Delivered)
}

/// Runs the README's example as a test.
#[cfg(doctest)]
#[doc = include_str!("../../../README.md")]
struct Readme;
